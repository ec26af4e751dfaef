import ./railway { Ride }
import ./sample { bag }

fn is_accepted(plan: List<Bag>) -> Bool {
  Puzzle.checked("", "", sample.network(), [sample.letter(2)], plan) is not none
}

test "a puzzle needs a plan that wins" {
  expect is_accepted([bag("A", [2], :ashby, [(:lark, :crewe)])])
  expect not is_accepted([])
  expect not is_accepted([bag("A", [2], :ashby, [(:lark, :brook)])])
}

test "the plan can't invent a letter or a train" {
  expect not is_accepted([bag("A", [1, 2], :ashby, [(:lark, :crewe)])])

  honest = bag("A", [2], :ashby, [(:lark, :crewe)])
  expect not is_accepted([Bag { ..honest, rides: [Ride { ..honest.rides[0], train: :owl }] }])
}
