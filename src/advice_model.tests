// A slow model of the postmaster's help, from the words of its rules. It lists every plan that wins
// with no missed connection, and reads its answers from the list.
import random { Rng }
import ./inventor { Level }
import ./lessons
import ./orders
import ./puzzle { Puzzle }
import ./railway { Bag }
import ./routes_model { Way }

pub type AdviceModel {
  pub readonly tonight: Puzzle,
  wins: List<List<Bag>>,
  ways_alone: List<List<Way>>,  // by letter
}

pub fn AdviceModel.new(tonight: Puzzle) -> AdviceModel {
  ways_alone = tonight.letters.map(letter => routes_model.ways_alone(tonight.network, letter))
  AdviceModel {
    tonight,
    wins: routes_model.every_win(tonight.network, tonight.letters),
    ways_alone,
  }
}

// Returns a lesson, or else a night of any level.
pub fn sample_night(number: Int) -> Puzzle {
  lessons.lesson(number) else inventor.invent(Level.all[number % 3], number)
}

pub fn AdviceModel.best_finishes(self, plan: [Bag]) -> List<List<Bag>> {
  finishes = @wins.filter(win => not survivors(plan, win).has(false))
  fewest = finishes.map(win => win.size).min()
  finishes.filter(win => win.size == fewest)
}

// The fewest bags whose loss leaves a plan with a finish. In a tie, the oldest on which the choices
// differ is kept, and true sorts after false.
pub fn AdviceModel.scrapped(self, plan: [Bag]) -> List<Bag> {
  choices = @wins.map(win => survivors(plan, win))
  kept = choices.max_by(choice => (choice.count(is_kept => is_kept), choice[..]))
    else panic("every night can be won")
  var lost = List<Bag>()
  for position, bag in plan {
    if not kept[position] { lost.push(bag) }
  }

  lost
}

// Says which of the plan's bags the win can be made from, if it prefers older ones.
fn survivors(plan: [Bag], win: [Bag]) -> List<Bool> {
  var kept = List.filled(plan.size, false)
  for full in win {
    oldest = plan.find_where(bag => {
      bag.rides == full.rides and bag.letters.all(letter => full.letters.has(letter))
    })

    if oldest is some(position) { kept[position] = true }
  }

  kept
}

// The line that a hint has to give, if it takes this finish.
pub fn line_towards(plan: [Bag], finish: [Bag]) -> Text {
  for bag in finish.sorted_by(each => (each.rides[0].from.time, each.rides[0].from.station.name)) {
    mine =
      plan.first_where(each => each.rides == bag.rides) else return "bag {orders.format_bag(bag)}"
    missing = bag.letters.filter(letter => not mine.letters.has(letter))
    if missing.size > 0 {
      return "put {orders.format_numbers(missing)} in {mine.label}"
    }
  }

  panic("the plan isn't finished")
}

// Most of the bags come from one win. The rest come from other wins, or would only do for a letter
// that had the night to itself, or have a letter that doesn't belong.
pub fn AdviceModel.random_plan(self, edit rng: Rng, size: Size) -> List<Bag> {
  letters = @tonight.letters
  var favorite = copy @wins[rng.below(@wins.size)]
  rng.shuffle(edit favorite)
  List.filled_by(size, position => {
    letter = letters[rng.below(letters.size)]
    source = match rng.below(10) {
      0 => {
        ways = @ways_alone[letter.number - 1]
        ways[rng.below(ways.size)].map(rides => Bag { label: "", letters: [letter], rides })
      }
      1..=7 if favorite.pop() is some(bag) => [bag]
      else => copy @wins[rng.below(@wins.size)]
    }

    bag = source[rng.below(source.size)]
    var held = rng.sample(bag.letters, rng.between(1, bag.letters.size))
    if rng.chance(0.05) { held.push_unique(letter) }
    held.sort_by(each => each.number)
    Bag { label: railway.bag_label(position), letters: held, rides: bag.rides }
  })
}
