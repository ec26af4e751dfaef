// The commands that make a train run late, and put the trains back on time.
import ./advice
import ./game { Game }
import ./orders { Refusal }
import ./railway { Delay }

const way_back = "Type \"delay none\" to put every train back on time."

pub fn parse_minutes(word: Str) -> Delay? { Delay.of(try word.parse_digits(10)) }

pub fn delay(edit game: Game, name: Str, minutes: Delay) -> Text {
  spec before = (old game.tonight).network

  // The named train runs that late by the night's own timetable, whatever its delay was before.
  // The other trains keep their times, and every train keeps its place.
  claim game.tonight.network.services.size == before.services.size
  claim if succeeds and orders.parse_service(game.undelayed.network, name) returns named {
    every at, was in before.services {
      if was.train == named.train {
        game.tonight.network.services[at].runs_behind(named, minutes)
      } else {
        game.tonight.network.services[at] == was
      }
    }
  }

  // No bag rides it at any other times.
  claim if succeeds and orders.parse_service(game.undelayed.network, name) returns named {
    every bag in game.plan {
      every ride in bag.rides {
        if ride.train == named.train { ride.runs_behind(named, minutes) }
      }
    }
  }

  // The map stays as it was.
  claim game.tonight.network.sites == before.sites
    and game.tonight.network.offices == before.offices

  own = orders.parse_service(game.undelayed.network, name)
  lateness = if minutes == 0 { "on time" } else { "{minutes.with_noun("minute", "minutes")} late" }
  network = game.tonight.network.with_service(own.late_by(minutes))
  if network != game.tonight.network {
    tonight = advice.rescheduled(game.tonight, network) else {
      refusal = "No plan could win the night with the {own.train.title} running {lateness}."
      fail Refusal { message: if minutes == 0 { "{refusal}\n{way_back}" } else { refusal } }
    }

    game.apply(:go_by(tonight))
  }

  "The {own.train.title} is running {lateness}."
}

pub fn end_delays(edit game: Game) -> Text {
  game.apply(:go_by(game.undelayed))
  "Every train is running on time."
}
