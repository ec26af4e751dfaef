// The Train Doesn't Stop: reads the player's lines, and prints the game's replies.
import cli
import io
import ./game { Game, NightNumber }
import ./replies

// A timetable puzzle about relaying mailbags by express trains.
data Options {
  night: NightNumber = 1,  // the night to start on
}

Options is cli.Cli { night as "NIGHT" }

fn main() -> u8 {
  options = cli.read<Options>("night-mail") catch e { return cli.report(e) }
  play(options.night) catch e { return io.report(1, "night-mail: {e}") }

  0
}

fn play(first_night: NightNumber) {
  var sitting = Game.new(first_night), input = io.stdin()
  Console.print("THE TRAIN DOESN'T STOP\nType \"help\" for the rules and the commands.\n")
  Console.print("{replies.opening(sitting)}\n")
  while input.read_line() is some(line) {
    match replies.answer(edit sitting, line.utf8_lossy()) {
      :say(text) => Console.print("{text}\n")
      :nothing => {}
      :goodbye => return
    }
  }
}
