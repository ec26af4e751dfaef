// One sitting: takes a line from the player, and returns the reply.
import ./advice
import ./clock
import ./commands { Command }
import ./delays
import ./editing
import ./hints
import ./inventor { Level }
import ./lessons
import ./night { Night, met_deadline }
import ./orders { Refusal, count_bags }
import ./posters
import ./puzzle { Puzzle }
import ./railway { Bag, Letter }
import ./report

pub type NightNumber = Int where it >= 1

pub type Reply = say(Text) | nothing | goodbye

pub type Game {
  pub readonly number: NightNumber,
  pub readonly tonight: Puzzle,  // Its trains are as they now run, and every command goes by them.
  pub readonly undelayed: Puzzle,  // It has the night's own times, which delays count from.
  pub readonly plan: List<Bag> = [],
  bags_made: Size = 0,                    // Labels aren't used again after a bag is scrapped.
  pub readonly has_hinted: Bool = false,  // A clue has been given since the last change.
}
  // Whatever the player types, the plan has only tonight's letters and tonight's trains.
  claim every bag in @plan { bag.belongs_to(@tonight.network, @tonight.letters) }
  claim @tonight.letters == @undelayed.letters

// Everything that a line can do to the plan or the trains.
pub type Change =
  | add(Bag)
  | refill(position: Size, letters: List<Letter>)
  | scrap(labels: Set<Text>)
  | clear
  | go_by(Puzzle)  // The same night on another timetable.

pub fn Game.new(number: NightNumber) -> Game {
  // A night opens with every train on time.
  claim result.tonight == result.undelayed

  tonight = lessons.lesson(number) else inventor.invent(level(number), seed: number)
  Game { number, tonight, undelayed: tonight }
}

table level(number: NightNumber) -> Level {
  1..=10  => :branch_line
  11..=20 => :main_line
  else    => :christmas
}

pub fn Game.next_label(self) -> Text { railway.bag_label(@bags_made) }

pub fn Game.note_hint(edit self) { @has_hinted = true }

// The plan and the trains are changed here, and nowhere else.
pub fn Game.apply(edit self, take change: Change) {
  proved require @allows(change)

  // Hints begin afresh exactly if the plan or some train's times have changed.
  claim @has_hinted
    == (old @has_hinted and @plan == old @plan and @tonight.network == (old @tonight).network)

  if @is_altered_by(change) { @has_hinted = false }
  match take change {
    :add(bag) => {
      @plan.push(bag)
      @bags_made += 1
    }
    :refill(position, letters) => @refill(position, letters)
    :scrap(labels) => @plan.retain(bag => not labels.has(bag.label))
    :clear => {
      @plan.clear()
      @bags_made = 0
    }
    :go_by(tonight) => @go_by(tonight)
  }
}

// The change brings in no letter or ride that tonight doesn't have.
pub spec fn Game.allows(self, change: Change) -> Bool {
  match change {
    :add(bag) => bag.belongs_to(@tonight.network, @tonight.letters)
    :refill(_, letters) => every letter in letters { @tonight.letters.has(letter) }
    :scrap(_) | :clear => true
    :go_by(tonight) => tonight.letters == @tonight.letters
  }
}

fn Game.is_altered_by(self, change: Change) -> Bool {
  match change {
    :add(_) => true
    :refill(position, letters) => @plan[position].letters != letters
    :scrap(labels) => @plan.any(bag => labels.has(bag.label))
    :clear => not @plan.is_empty()
    :go_by(tonight) => tonight.network != @tonight.network
  }
}

fn Game.refill(edit self, position: Size, letters: [Letter]) {
  proved require every letter in letters { @tonight.letters.has(letter) }

  // The bag keeps its label, its rides and its place, and no other bag changes.
  claim @plan.size == (old @plan).size
  claim every at, bag in old @plan {
    @plan[at].label == bag.label
      and @plan[at].rides == bag.rides
      and @plan[at].letters == if at == position { letters } else { bag.letters[..] }
  }

  @plan[position].letters = letters
}

// Moves the plan to the same night on another timetable.
fn Game.go_by(edit self, take tonight: Puzzle) {
  proved require tonight.letters == @tonight.letters
  claim @tonight == old tonight and has_same_orders(@plan, old @plan)

  if tonight.network == @tonight.network {
    @tonight = tonight
  } else {
    plan = @plan.map(bag => bag.retimed(tonight.network))
    self = Game { ..self, tonight, plan }
  }
}

// Each bag has the same order, apart from its times, and the same place in ties.
pub spec fn has_same_orders(plan: [Bag], before: [Bag]) -> Bool {
  plan.size == before.size and every at, bag in before { plan[at].is_same_order(bag) }
}

pub fn Game.opening(self) -> Text {
  overview = posters.overview(@tonight, @undelayed.network)
  "NIGHT {@number}: {@tonight.title}\n{@tonight.briefing}\n\n{overview}"
}

pub fn Game.answer(edit self, line: Str) -> Reply {
  words = orders.split_words(line)
  if words.is_empty() { return :nothing }
  @obey(commands.identify(words), words[1..]) catch refusal { :say(refusal.message) }
}

fn Game.obey(edit self, command: Command, words: [Text]) -> Reply {
  // A line that's refused changes nothing, and nor does `check`.
  claim if fails or command == :check { identical(self, old self) }

  // Only going to a night changes the letters, or the times that delays are counted from. Apart
  // from that, only `delay` changes the trains.
  claim if command is not :next | :night {
    @tonight.letters == old @tonight.letters and @undelayed == old @undelayed
  }

  claim if command is not :next | :night | :delay | :delay_none { @tonight == old @tonight }

  // Late trains leave the plan's orders alone, and start the hints afresh exactly if a time
  // changes.
  claim if command is :delay | :delay_none {
    has_same_orders(@plan, old @plan)
      and @has_hinted == (old @has_hinted and @tonight.network == (old @tonight).network)
  }

  // Whatever has been delayed, `delay none` isn't refused, and brings back the night's own times.
  claim if command == :delay_none { succeeds and @tonight == @undelayed }

  :say(match (command, words) {
    (:bag, _) => editing.add_bag(edit self, words)
    (:put, _) => editing.put_in(edit self, words)
    (:take, _) => editing.take_out(edit self, words)
    (:scrap, [_, ..]) => editing.scrap(edit self, words)
    (:clear, []) => editing.clear(edit self)
    (:plan, []) => editing.list_plan(self)
    (:run, []) => @run()
    (:at, [time]) => @look_at(time)
    (:board, [name]) =>
      posters.board(@tonight.network, orders.parse_station(@tonight.network, name))
    (:show, []) => @opening()
    (:check, []) => hints.check(self)
    (:hint, []) => hints.hint(edit self)
    (:delay, [name, word]) if delays.parse_minutes(word) is some(minutes) =>
      delays.delay(edit self, name, minutes)
    (:delay_none, _) => delays.end_delays(edit self)
    (:next, []) => @go_to(@number.checked_add(1))
    (:night, [number]) => @go_to(number.to_int())
    (:help, _) => commands.help()
    (:quit, []) => return :goodbye
    else => fail command.reminder()
  })
}

pub fn Game.outcome(self) -> Night { night.run(@tonight.network.offices, @plan) }

fn Game.look_at(self, word: Str) -> Text {
  time = clock.parse(word) else fail Refusal { message: "Give a time such as 23:15 or 00:40." }
  report.whereabouts(@outcome(), @plan, @tonight.letters, time)
}

fn Game.run(self) -> Text {
  // The player is congratulated exactly if the plan gets each of tonight's letters there in time.
  claim if night.run(@tonight.network.offices, @plan) returns ran {
    result.ends_with("Type \"next\" for another night.")
      == every letter in @tonight.letters { met_deadline(ran.trips, letter) }
  }

  letters = @tonight.letters
  outcome = @outcome()
  on_time_count = letters.count(letter => outcome.is_on_time(letter))
  verdict = if outcome.is_won(letters) {
    "Every letter is on time! You used {count_bags(@plan.size)}, and the postmaster "
      + "used {advice.fewest_bags(@tonight)}.\nType \"next\" for another night."
  } else {
    "On time: {on_time_count} of {letters.size}. Change the plan, and run it again."
  }

  "{report.journeys(outcome, @plan, letters)}\n\n{verdict}"
}

fn Game.go_to(edit self, number: Int?) -> Text {
  if number is some(given) and NightNumber.of(given) is some(chosen) {
    self = Game.new(chosen)
    return @opening()
  }

  fail Refusal { message: "There's no such night." }
}
