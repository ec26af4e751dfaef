import ./typing { enter, said }

test "scrapping a bag leaves the other labels alone" {
  var game = Game.new(1)
  enter(edit game, ["bag 1 a l c", "bag 2 a l b"])
  expect said(edit game, "scrap a") == "Scrapped bag A."
  expect said(edit game, "scrap a") == "There's no bag \"A\" in the plan."
  expect said(edit game, "bag 3 b o a").starts_with("Bag C:")
  expect said(edit game, "plan") == """
    Bag B: 2 from Ashby by Lark to Brook
    Bag C: 3 from Brook by Owl to Ashby
    Not in any bag: 1
    """
  enter(edit game, ["clear"])
  expect said(edit game, "plan") == "Not in any bag: 1 2 3"
}

test "several bags are scrapped as typed, or else none is" {
  var game = Game.new(1)
  enter(edit game, ["bag 1 a l c", "bag 2 a l b", "bag 3 b o a"])
  before = copy game
  expect said(edit game, "scrap A Z Y") == "There's no bag \"Z\" in the plan."
  expect game == before
  expect said(edit game, "scrap c, a, C") == "Scrapped bag C.\nScrapped bag A."
  expect game.plan == [before.plan[1]]
}

test "a letter that's put in a bag twice, or taken out twice, counts once" {
  var game = Game.new(3)
  enter(edit game, ["bag 2 a l b"])
  expect said(edit game, "put 3, 1 3 a") == "Bag A: 1 2 3 from Ashby by Lark to Brook"
  before = copy game
  enter(edit game, ["put 1 in A"])
  expect game == before
  expect said(edit game, "take 2 2 from A") == "Bag A: 1 3 from Ashby by Lark to Brook"
}

test "a bag that's refilled keeps its place in a tie" {
  var game = Game.new(1)
  enter(edit game, ["bag 3 a l c", "bag 2 a l b", "put 1 in A", "take 3 from A"])
  expect said(edit game, "run").contains("(bag B):\n        bag A was on the hook at 21:50")
}

test "put and take refuse a form, then a letter, then a bag, and change nothing" {
  var game = Game.new(3)
  enter(edit game, ["bag 1 2 a l b"])
  before = copy game
  for rest in ["", "A", "in A", "9", "2 3", "9 in", "9 from Z", "1 to 3 in A", "3 in A B", "A 3"] {
    expect said(edit game, "put {rest}") == "Try it like this: put 2 3 in A"
  }

  for rest in ["", "A", "from A", "2", "2 from", "2 in A", "1 and 2 from A", "2 from from A"] {
    expect said(edit game, "take {rest}") == "Try it like this: take 2 from A"
  }

  for command in ["put", "take"] {
    expect said(edit game, "{command} 4 9 8 Z") == "There's no letter 9 tonight."
    expect said(edit game, "{command} 4 Z") == "There's no bag \"Z\" in the plan."
  }

  expect said(edit game, "take 2 4 3 from A") == "Letter 4 isn't in bag A."
  expect game == before
}

test "a bag may be called IN" {
  var game = Game.new(1)
  for _ in 0..248 { enter(edit game, ["bag 1 a l c"]) }
  expect said(edit game, each("put 2 in", "put 2 in IN"))
    == "Bag IN: 1 2 from Ashby by Lark to Crewe"
}
