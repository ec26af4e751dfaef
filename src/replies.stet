// Takes a line from the player, obeys it, and returns the reply.
import ./advice
import ./clock
import ./commands { Command }
import ./delays
import ./editing
import ./game { Game, NightNumber, has_same_orders }
import ./hints
import ./night { met_deadline }
import ./orders { Refusal, count_bags }
import ./posters
import ./report

pub type Reply = say(Text) | nothing | goodbye

pub fn opening(game: Game) -> Text {
  overview = posters.overview(game.tonight, game.undelayed.network)
  "NIGHT {game.number}: {game.tonight.title}\n{game.tonight.briefing}\n\n{overview}"
}

pub fn answer(edit game: Game, line: Str) -> Reply {
  words = orders.split_words(line)
  if words.is_empty() { return :nothing }
  obey(edit game, commands.identify(words), words[1..]) catch refusal { :say(refusal.message) }
}

fn obey(edit game: Game, command: Command, words: [Text]) -> Reply {
  // A line that's refused changes nothing, and nor does `check`.
  claim if fails or command == :check { identical(game, old game) }

  // Only going to a night changes the letters, or the times that delays are counted from. Apart
  // from that, only `delay` and `delay none` change the trains.
  claim if command is not :next | :night {
    game.tonight.letters == old game.tonight.letters and game.undelayed == old game.undelayed
  }

  claim if command is not :next | :night | :delay | :delay_none { game.tonight == old game.tonight }

  // A delay keeps the plan, and starts the hints afresh exactly if some time has changed.
  claim if command is :delay | :delay_none {
    has_same_orders(game.plan, old game.plan)
      and game.has_hinted
        == (old game.has_hinted and game.tonight.network == (old game.tonight).network)
  }

  // Whatever has been delayed, `delay none` isn't refused, and brings back the night's own times.
  claim if command == :delay_none { succeeds and game.tonight == game.undelayed }

  :say(match (command, words) {
    (:bag, _) => editing.add_bag(edit game, words)
    (:put, _) => editing.put_in(edit game, words)
    (:take, _) => editing.take_out(edit game, words)
    (:scrap, [_, ..]) => editing.scrap(edit game, words)
    (:clear, []) => editing.clear(edit game)
    (:plan, []) => editing.list_plan(game)
    (:run, []) => run(game)
    (:at, [time]) => look_at(game, time)
    (:board, [name]) =>
      posters.board(game.tonight.network, orders.parse_station(game.tonight.network, name))
    (:show, []) => opening(game)
    (:check, []) => hints.check(game)
    (:hint, []) => hints.hint(edit game)
    (:delay, [name, word]) if delays.parse_minutes(word) is some(minutes) =>
      delays.delay(edit game, name, minutes)
    (:delay_none, _) => delays.end_delays(edit game)
    (:next, []) => go_to(edit game, game.number.checked_add(1))
    (:night, [number]) => go_to(edit game, number.to_int())
    (:help, _) => commands.help()
    (:quit, []) => return :goodbye
    else => fail command.reminder()
  })
}

fn run(game: Game) -> Text {
  // The player is congratulated exactly if the plan gets each of tonight's letters there in time.
  claim if night.run(game.tonight.network.offices, game.plan) returns ran {
    result.ends_with("Type \"next\" for another night.")
      == every letter in game.tonight.letters { met_deadline(ran.trips, letter) }
  }

  letters = game.tonight.letters
  outcome = game.outcome()
  on_time_count = letters.count(letter => outcome.is_on_time(letter))
  verdict = if outcome.is_won(letters) {
    "Every letter is on time! You used {count_bags(game.plan.size)}, and the postmaster "
      + "used {advice.fewest_bags(game.tonight)}.\nType \"next\" for another night."
  } else {
    "On time: {on_time_count} of {letters.size}. Change the plan, and run it again."
  }

  "{report.journeys(outcome, game.plan, letters)}\n\n{verdict}"
}

fn look_at(game: Game, word: Str) -> Text {
  time = clock.parse(word) else fail Refusal { message: "Give a time such as 23:15 or 00:40." }
  report.whereabouts(game.outcome(), game.plan, game.tonight.letters, time)
}

fn go_to(edit game: Game, number: Int?) -> Text {
  if number is some(given) and NightNumber.of(given) is some(chosen) {
    game = Game.new(chosen)
    return opening(game)
  }

  fail Refusal { message: "There's no such night." }
}
