import ./lessons
import ./orders

fn finishes(plan: [Str], bags: [Str]) -> Bool {
  tonight = lessons.lesson(1) else panic("there's a first lesson")
  is_finish(tonight, to_bags(tonight, plan), to_bags(tonight, bags))
}

fn to_bags(tonight: Puzzle, lines: [Str]) -> List<Bag> {
  lines.map(
    line => orders.parse_bag(tonight.network, tonight.letters, "", orders.split_words(line))
  )
}

test "the check refuses a finish that loses, misses a train, or undoes any of the plan" {
  win = ["1 2 a l c", "3 b o a"]
  expect finishes(["1 a l c"], win)
  expect not finishes(["1 a l c"], ["1 a l c", "3 b o a"])
  expect not finishes(["1 a l c"], ["1 2 a l c", "3 b o a", "2 a l b"])
  expect not finishes(["1 3 a l c"], win)
  expect not finishes(["1 a l b"], win)
  expect not finishes(["1 a l c", "3 b o a", "2 a l c"], win)
}
