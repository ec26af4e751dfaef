// What the postmaster says to `check` and `hint`. His advice itself comes from advice.stet.
import ./advice
import ./game { Game }
import ./orders { count_bags }
import ./railway { Bag }

const no_help = "Your plan needs no help. Type \"run\"."

// The first hint is a clue, and the second is the line to type.
data Step { clue: Text, line: Text }

pub fn check(game: Game) -> Text {
  // The player is told that the plan can still win only if the postmaster has a finish for it.
  claim if advice.advise(game.tonight, game.plan) returns given {
    result.ends_with(" in all.") == (given is :can_win(_))
  }

  match advice.advise(game.tonight, game.plan) {
    :needs_no_help => no_help
    :can_win(finish) => "Your plan can still win, with {count_bags(finish.size)} in all."
    :scrap(positions) =>
      "Your plan has gone wrong. The postmaster would scrap {count_bags(positions.size)}."
  }
}

pub fn hint(edit game: Game) -> Text {
  match advice.advise(game.tonight, game.plan) {
    :needs_no_help => no_help
    :can_win(finish) => {
      step = next_step(game.plan, finish)
      if game.has_hinted { return would_say(step.line) }
      game.note_hint()
      step.clue
    }
    :scrap(positions) =>
      would_say("scrap {positions.map(position => game.plan[position].label).join(" ")}")
  }
}

// Returns the step that adds or fills the finish's first bag that the plan lacks or hasn't filled.
fn next_step(plan: [Bag], finish: [Bag]) -> Step {
  wanted = finish
      .filter(bag => not plan.has(bag))
      .min_by(bag => (bag.rides[0].hung_at(), bag.rides[0].from.station.title))
    else panic("a plan that doesn't win isn't its own finish")
  if plan.first_where(bag => bag.rides == wanted.rides) is some(mine) {
    missing = wanted.letters.filter(letter => not mine.letters.has(letter))
    return Step {
      clue: "Bag {mine.label} should hold more.\nAsk again for its letters.",
      line: "put {orders.format_numbers(missing)} in {mine.label}",
    }
  }

  clue = "The postmaster has a bag from {wanted.rides[0].from.station.title} that holds just "
    + "{orders.format_numbers(wanted.letters)}.\nAsk again for its trains."
  Step { clue, line: "bag {orders.format_bag(wanted)}" }
}

fn would_say(line: Str) -> Text { "The postmaster would say: {line}" }
