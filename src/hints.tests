import ./railway { service }
import ./sample
import ./typing { enter, follow_hints_to_a_win, said }

const fill_a = "Bag A should hold more.\nAsk again for its letters."

test "check changes nothing, and a hint to scrap bags is the same each time" {
  var game = Game.new(5)
  enter(edit game, ["bag 2 a l d", "bag 3 4 b l d", "bag 2 a l b m d", "bag 1 a l b"])
  before = copy game
  enter(edit game, ["check", "check 1"])
  expect game == before
  for _ in 0..2 {
    expect said(edit game, "hint") == "The postmaster would say: scrap A D"
  }
}

test "a hint gives a bag's letters first, and its trains next" {
  var game = Game.new(4)
  expect said(edit game, "hint")
    == "The postmaster has a bag from Brook that holds just 1 3.\nAsk again for its trains."
  expect said(edit game, "hint") == "The postmaster would say: bag 1 3 from Brook by Lark to Ashby"
}

test "of two bags that are hung together, a hint picks by the station's name" {
  // Letter 2's bag is hung at Ashby at 21:50, just as letter 1's is at Derby.
  from_derby = service(:lark, [(:derby, 22, 0), (:brook, 22, 20)]).rides()
  from_ashby = service(:owl, [(:ashby, 22, 0), (:brook, 22, 30)]).rides()
  finish = [
    Bag { label: "", letters: [sample.letter(1)], rides: from_derby },
    Bag { label: "", letters: [sample.letter(2)], rides: from_ashby },
  ]

  expect next_step([], finish).line == "bag 2 from Ashby by Owl to Brook"
}

test "the second hint repeats for as long as the plan is the same" {
  var game = Game.new(1)
  enter(edit game, ["bag 1 a l c"])
  expect said(edit game, "hint") == fill_a
  for line in ["check", "run", "put 1 in A", "take 2 from A", "scrap A Z", "bag 9 a l c"] {
    enter(edit game, [line])
    expect said(edit game, "hint") == "The postmaster would say: put 2 in A"
  }

  enter(edit game, ["clear", "hint", "clear"])
  expect said(edit game, "hint") == "The postmaster would say: bag 1 2 from Ashby by Lark to Crewe"
}

test "hints begin afresh after any change to the plan" {
  var game = Game.new(3)
  enter(edit game, ["bag 1 2 a l b", "bag 3 b o d", "hint"])
  enter(edit game, [
    each("bag 4 d m b", "put 3 in A", "take 2 from A", "take 3 B", "scrap B", "clear"),
  ])
  expect said(edit game, "hint").contains("\nAsk again")
}

test "hints begin afresh exactly when a train's times change, even if no bag is on it" {
  var game = Game.new(1)
  enter(edit game, ["bag 1 a l c", "delay Lark 5", "hint"])
  for line in ["delay Lark 5", "delay Owl 0", "delay Lark 6", "delay Lark 61"] {
    enter(edit game, [line])
    expect said(edit game, "hint") == "The postmaster would say: put 2 in A"
  }

  enter(edit game, ["delay Lark 0"])
  expect said(edit game, "hint") == fill_a
  enter(edit game, ["night 2", "hint", "delay Nomad 1"])
  expect said(edit game, "hint").contains("\nAsk again")
}

test "from an empty plan, the hints win the night just by adding bags" {
  var game = Game.new(each(1..=30))
  expect follow_hints_to_a_win(edit game).all(hint => hint.line.starts_with("bag "))
  expect said(edit game, "hint") == "Your plan needs no help. Type \"run\"."
}

test "after a first bag of my own, no bag that the postmaster gave or filled is said to need more" {
  var game = Game.new(795), settled = Set<Text>()
  enter(edit game, ["bag 4 from Brook by Lark to Ashby"])
  for hint in follow_hints_to_a_win(edit game) {
    // A bag that's made or filled is read back, as in "Bag A: 1 from…".
    if hint.reply.cut(':') is (bag, some(_)) { expect settled.add(bag) }
  }
}
