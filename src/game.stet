// The state of a sitting: the night, its late trains and the player's plan. Other modules read it,
// and change it by `Game.apply`.
import ./inventor { Level }
import ./lessons
import ./night { Night }
import ./puzzle { Puzzle }
import ./railway { Bag, Letter }

pub type NightNumber = Int where it >= 1

pub type Game {
  pub readonly number: NightNumber,
  pub readonly tonight: Puzzle,  // Its trains are as they now run, and every command goes by them.
  pub readonly undelayed: Puzzle,  // It has the night's own times, which delays count from.
  pub readonly plan: List<Bag> = [],
  pub readonly has_hinted: Bool = false,  // A clue has been given since the last change.
  bags_made: Size = 0,                    // Labels aren't used again after a bag is scrapped.
}
  // Whatever the player types, the plan has only tonight's letters and tonight's trains.
  claim every bag in @plan { bag.belongs_to(@tonight.network, @tonight.letters) }
  claim @tonight.letters == @undelayed.letters

// Everything that a line can do to the plan or the trains.
pub type Change =
  | add(Bag)
  | refill(position: Size, letters: List<Letter>)
  | scrap(labels: Set<Text>)
  | clear
  | go_by(Puzzle)  // The same night on another timetable.

pub fn Game.new(number: NightNumber) -> Game {
  // A night opens with every train on time.
  claim result.tonight == result.undelayed

  tonight = lessons.lesson(number) else inventor.invent(level(number), seed: number)
  Game { number, tonight, undelayed: tonight }
}

table level(number: NightNumber) -> Level {
  1..=10  => :branch_line
  11..=20 => :main_line
  else    => :christmas
}

pub fn Game.outcome(self) -> Night { night.run(@tonight.network.offices, @plan) }

pub fn Game.next_label(self) -> Text { railway.bag_label(@bags_made) }

pub fn Game.note_hint(edit self) { @has_hinted = true }

// The plan and the trains are changed here, and nowhere else.
pub fn Game.apply(edit self, take change: Change) {
  proved require @allows(change)

  // Hints begin afresh exactly if the plan or some train's times have changed.
  claim @has_hinted
    == (old @has_hinted and @plan == old @plan and @tonight.network == (old @tonight).network)

  if @is_altered_by(change) { @has_hinted = false }
  match take change {
    :add(bag) => {
      @plan.push(bag)
      @bags_made += 1
    }
    :refill(position, letters) => @refill(position, letters)
    :scrap(labels) => @plan.retain(bag => not labels.has(bag.label))
    :clear => {
      @plan.clear()
      @bags_made = 0
    }
    :go_by(tonight) => @go_by(tonight)
  }
}

// The change brings in no letter or ride that tonight doesn't have.
pub spec fn Game.allows(self, change: Change) -> Bool {
  match change {
    :add(bag) => bag.belongs_to(@tonight.network, @tonight.letters)
    :refill(_, letters) => every letter in letters { @tonight.letters.has(letter) }
    :scrap(_) | :clear => true
    :go_by(tonight) => tonight.letters == @tonight.letters
  }
}

fn Game.is_altered_by(self, change: Change) -> Bool {
  match change {
    :add(_) => true
    :refill(position, letters) => @plan[position].letters != letters
    :scrap(labels) => @plan.any(bag => labels.has(bag.label))
    :clear => not @plan.is_empty()
    :go_by(tonight) => tonight.network != @tonight.network
  }
}

fn Game.refill(edit self, position: Size, letters: [Letter]) {
  proved require every letter in letters { @tonight.letters.has(letter) }

  // The bag keeps its label, its rides and its place, and no other bag changes.
  claim @plan.size == (old @plan).size
  claim every at, bag in old @plan {
    @plan[at].label == bag.label
      and @plan[at].rides == bag.rides
      and @plan[at].letters == if at == position { letters } else { bag.letters[..] }
  }

  @plan[position].letters = letters
}

// Moves the plan to the same night on another timetable.
fn Game.go_by(edit self, take tonight: Puzzle) {
  proved require tonight.letters == @tonight.letters
  claim @tonight == old tonight and has_same_orders(@plan, old @plan)

  if tonight.network == @tonight.network {
    @tonight = tonight  // It may still come with another solution.
  } else {
    plan = @plan.map(bag => bag.retimed(tonight.network))
    self = Game { ..self, tonight, plan }
  }
}

// Each bag has the same order, apart from its times, and the same place in ties.
pub spec fn has_same_orders(plan: [Bag], before: [Bag]) -> Bool {
  plan.size == before.size and every at, bag in before { plan[at].is_same_order(bag) }
}
