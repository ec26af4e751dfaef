import ./game { Game }
import ./lessons
import ./orders
import ./railway { Train }
import ./routes_model

fn finishes(plan: [Str], bags: [Str]) -> Bool {
  tonight = lessons.lesson(1) else panic("there's a first lesson")
  is_finish(tonight, to_bags(tonight, plan), to_bags(tonight, bags))
}

fn to_bags(tonight: Puzzle, lines: [Str]) -> List<Bag> {
  lines.map(
    line => orders.parse_bag(tonight.network, tonight.letters, "", orders.split_words(line))
  )
}

test "the check refuses a finish that loses, misses a train, or undoes any of the plan" {
  win = ["1 2 a l c", "3 b o a"]
  expect finishes(["1 a l c"], win)
  expect not finishes(["1 a l c"], ["1 a l c", "3 b o a"])
  expect not finishes(["1 a l c"], ["1 2 a l c", "3 b o a", "2 a l b"])
  expect not finishes(["1 3 a l c"], win)
  expect not finishes(["1 a l b"], win)
  expect not finishes(["1 a l c", "3 b o a", "2 a l c"], win)
}

test "the fewest bags may be fewer than the night was invented with" {
  tonight = Game.new(14).tonight
  expect tonight.solution.size == 7 and fewest_bags(tonight) == 6
}

fn with_late_train(tonight: Puzzle, train: Train, minutes: Int) -> Network {
  tonight.network.with_service(tonight.network.service_of(train).late_by(minutes))
}

test "a night is rescheduled only while its letters can make their deadlines" {
  tonight = lessons.lesson(1) else panic("there's a first lesson")
  network = with_late_train(tonight, :lark, 5)
  late = rescheduled(tonight, network) else panic("letter 2 has five minutes to spare")
  expect late.network == network and late.letters == tonight.letters
  expect late.title == tonight.title and late.briefing == tonight.briefing
  expect rescheduled(tonight, with_late_train(tonight, :lark, 6)) is none
}

test "a night isn't rescheduled if its letters can only get there one at a time" {
  // The Lark would pass Ashby nine minutes before the Meteor, and the two letters need one each.
  tonight = lessons.lesson(2) else panic("there's a second lesson")
  network = with_late_train(tonight, :lark, 16)
  expect tonight.letters.all(letter => not routes_model.ways_alone(network, letter).is_empty())
  expect rescheduled(tonight, network) is none
}

test "with any one delay, a lesson is rescheduled exactly if the model has a win" {
  tonight = lessons.lesson(each(1..=lessons.count)) else panic("there's such a lesson")
  for service in tonight.network.services {
    for minutes in 0..=60 {
      network = with_late_train(tonight, service.train, minutes)
      expect (rescheduled(tonight, network) is none)
        == routes_model.every_win(network, tonight.letters).is_empty()
    }
  }
}
