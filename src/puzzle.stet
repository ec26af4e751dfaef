// A night that's known to be winnable, because it comes with a plan that wins it.
import ./night
import ./railway { Bag, Letter, Network }

pub type Puzzle {
  pub readonly title: Text,
  pub readonly briefing: Text,
  pub readonly network: Network,
  pub readonly letters: List<Letter>,
  pub readonly solution: List<Bag>,
}
  claim solves(@network, @letters, @solution)

// Returns none unless the solution wins.
pub fn Puzzle.checked(
  title: Str,
  briefing: Str,
  network: Network,
  letters: List<Letter>,
  solution: List<Bag>,
) -> Puzzle? {
  if not solves(network, letters, solution) { return none }
  Puzzle { title, briefing, network, letters, solution }
}

// The plan uses only tonight's letters and trains, and it delivers every letter on time.
pub fn solves(network: Network, letters: [Letter], plan: [Bag]) -> Bool {
  claim if result {
    every bag in plan { bag.belongs_to(network, letters) }
  }

  claim if result and night.run(network.offices, plan) returns ran {
    every letter in letters { night.met_deadline(ran.trips, letter) }
  }

  plan.all(bag => bag.letters.all(letter => letters.has(letter)))
    and plan.all(bag => bag.rides.all(ride => network.offers(ride)))
    and night.run(network.offices, plan).is_won(letters)
}
