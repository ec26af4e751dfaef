import ./typing { enter, order, said }

test "the first night is won by its briefing's bag and one more" {
  var game = Game.new(1)
  expect said(edit game, "bag 1 2 from Ashby by Lark to Crewe")
    == "Bag A: 1 2 from Ashby by Lark to Crewe"
  expect said(edit game, "run").ends_with("On time: 2 of 3. Change the plan, and run it again.")
  enter(edit game, ["bag 3 b o a"])
  expect said(edit game, "RUN")
    .contains("Every letter is on time! You used 2 bags, and the postmaster used 2.")
}

test "another night starts with an empty plan" {
  var game = Game.new(1)
  enter(edit game, ["bag 1 a l c"])
  expect said(edit game, "next").starts_with("NIGHT 2: Changing trains")
  expect said(edit game, "plan") == "Not in any bag: 1 2"
  expect said(edit game, "night 4").starts_with("NIGHT 4: The wrong way")
}

test "a line that's refused changes nothing" {
  var game = Game.new(1)
  enter(edit game, ["bag 1 a l c"])
  before = copy game
  expect said(edit game, each("night 0", "night x", "night 99999999999999999999"))
    == "There's no such night."
  expect said(edit game, "scrap") == "Try it like this: scrap A"
  expect said(edit game, "bag 1 c l a") == "The Lark doesn't run from Crewe to Ashby."
  expect said(edit game, "sing") == "I don't know \"sing\". Type \"help\" for the commands."
  expect game == before
}

test "any line at all gets an answer" (command: Command, rest: Text) {
  var game = Game.new(3)
  expect answer(edit game, "{command.first_word()} {rest}") is not :nothing
}

test "each night is won by typing in the postmaster's bags, and fits an 80-column screen" {
  var game = Game.new(each(1..=200))
  for bag in copy game.tonight.solution { order(edit game, bag) }
  expect said(edit game, "run").contains("Every letter is on time!")
  for command in ["show", "run", "help"] {
    expect said(edit game, command).lines().all(line => line.size <= 80)
  }
}

test "the last night has no next" {
  var game = Game.new(Int.max_value())
  expect said(edit game, "next") == "There's no such night."
}

test "at shows each letter's one place" {
  var game = Game.new(4)
  enter(edit game, ["bag 1 2 b l a", "bag 2 a m c"])
  expect said(edit game, "at 22:35") == """
    At 22:35
      Letter 1 is delivered, at 22:20
      Letter 2 is in bag B on the hook at Ashby
      Letter 3 is waiting at Brook
    """
  expect said(edit game, "at midnight") == "Give a time such as 23:15 or 00:40."
}

test "a station's board is in order of time" {
  var game = Game.new(3)
  expect said(edit game, "board b") == """
    Trains through Brook*
      22:20 Lark    from Ashby   for Crewe
      22:30 Meteor  from Derby   for Ashby
      22:45 Nomad   starts here  for Crewe
      22:55 Owl     from Crewe   for Derby
    """
}
