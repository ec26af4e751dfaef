// What the postmaster makes of the player's plan. The searches propose a finish, and it's only
// offered once it has been run through the night.
import ./chart { Chart }
import ./finish
import ./night { met_deadline }
import ./puzzle { Puzzle }
import ./railway { Bag, Network }
import ./salvage

pub type Advice =
  | needs_no_help
  | can_win(finish: List<Bag>)    // A best finish. It begins with the plan's bags, filled.
  | scrap(positions: List<Size>)  // There's no finish unless these go.

pub fn advise(tonight: Puzzle, plan: [Bag]) -> Advice {
  // A plan needs no help exactly if it gets each letter there in time.
  claim if night.run(tonight.network.offices, plan) returns ran {
    (result is :needs_no_help)
      == every letter in tonight.letters { met_deadline(ran.trips, letter) }
  }

  claim if result is :can_win(bags) { is_finish(tonight, plan, bags) }

  if night.run(tonight.network.offices, plan).is_won(tonight.letters) { return :needs_no_help }

  chart = Chart.new(tonight.network, tonight.letters)
  positions = salvage.bags_to_scrap(chart, plan)
  if positions.is_empty() {
    :can_win(checked_finish(tonight, chart, plan))
  } else {
    :scrap(positions)
  }
}

// A win with a miss needs no fewer, since it would still win without whatever was left behind.
pub fn fewest_bags(tonight: Puzzle) -> Size {
  checked_finish(tonight, Chart.new(tonight.network, tonight.letters), []).size
}

// Returns the same night on another timetable, or none if no plan could win it there.
pub fn rescheduled(tonight: Puzzle, network: Network) -> Puzzle? {
  claim if result is some(late) { late.network == network and late.letters == tonight.letters }

  solution = try finish.best_finish(Chart.new(network, tonight.letters), [])
  Puzzle.checked(tonight.title, tonight.briefing, network, tonight.letters, solution)
    else panic("routes that fit together win the night")
}

fn checked_finish(tonight: Puzzle, chart: Chart, plan: [Bag]) -> List<Bag> {
  claim is_finish(tonight, plan, result)

  bags = finish.best_finish(chart, plan) else panic("a plan with nothing to scrap has a finish")
  if not is_finish(tonight, plan, bags) { panic("routes that fit together finish the plan") }
  bags
}

fn is_finish(tonight: Puzzle, plan: [Bag], bags: [Bag]) -> Bool {
  // A finish undoes nothing that the player has done, and has only tonight's letters and trains.
  claim if result { only_adds_to(plan, bags) }
  claim if result {
    every bag in bags { bag.belongs_to(tonight.network, tonight.letters) }
  }

  // It gets each letter there in time, and none of them misses a train.
  claim if result and night.run(tonight.network.offices, bags) returns ran {
    every letter in tonight.letters {
      met_deadline(ran.trips, letter) and ran.misses_of(letter).is_empty()
    }
  }

  if bags.size < plan.size { return false }
  for position, mine in plan {
    full = bags[position]
    if full.rides != mine.rides or not mine.letters.all(letter => full.letters.has(letter)) {
      return false
    }
  }

  outcome = night.run(tonight.network.offices, bags)
  puzzle.solves(tonight.network, tonight.letters, bags)
    and tonight.letters.all(letter => outcome.misses_of(letter).is_empty())
}

spec fn only_adds_to(plan: [Bag], bags: [Bag]) -> Bool {
  plan.size <= bags.size and every position, mine in plan {
    bags[position].rides == mine.rides
      and every letter in mine.letters { bags[position].letters.has(letter) }
  }
}
