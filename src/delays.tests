import ./railway { service }
import ./typing { enter, said }

test "a new delay replaces the train's old one, and leaves the other trains and the letters" {
  var game = Game.new(2)
  before = copy game
  shown = said(edit game, "show")
  expect said(edit game, "delay Nomad 60") == "The Nomad is running 60 minutes late."
  expect said(edit game, "delay l 15") == "The Lark is running 15 minutes late."
  expect said(edit game, "DELAY NO 1") == "The Nomad is running 1 minute late."

  var expected = copy before.tonight.network
  expected.services[0] = service(:lark, [(:ashby, 22, 15), (:brook, 22, 35), (:crewe, 22, 55)])
  expected.services[2] = service(:nomad, [(:brook, 22, 26), (:derby, 22, 46)])
  expect game.tonight.network == expected and game.tonight.letters == before.tonight.letters
  expect said(edit game, "delay Lark 0") == "The Lark is running on time."
  enter(edit game, ["delay Nomad 0"])
  expect said(edit game, "show") == shown
}

test "a delay keeps each bag's label and its place in a tie" {
  var game = Game.new(1)
  enter(edit game, ["bag 3 b o a", "bag 2 a l b", "bag 1 a l c", "scrap A"])
  listed = said(edit game, "plan")
  enter(edit game, ["delay Lark 3"])
  expect said(edit game, "plan") == listed
  expect said(edit game, "run")
    .contains("22:03 MISSED the Lark at Ashby (bag C):\n        bag B was on the hook at 21:53")
  expect said(edit game, "bag 3 b o a").starts_with("Bag D:")
}

test "clear leaves a train late, and going to a night doesn't" {
  var game = Game.new(1)
  enter(edit game, ["delay Lark 5", "bag 1 a l c", "clear"])
  expect said(edit game, "board Ashby").contains("22:05 Lark")
  enter(edit game, [each("night 1", "night 2", "next")])
  expect game == Game.new(game.number)
}

test "delay refuses a form, then a train, then a night that can't be won, and changes nothing" {
  var game = Game.new(1)
  enter(edit game, ["bag 1 a l c", "delay Lark 2", "hint"])
  before = copy game
  name = each("Lark", "Zephyr", "Raven")
  for minutes in ["", "5 5", "61", "-1", "+5", "2.5", "five", "99999999999999999999"] {
    expect said(edit game, "delay {name} {minutes}") == "Try it like this: delay Owl 15"
  }

  expect said(edit game, "delay Zephyr 5") == "There's no train called \"zephyr\"."
  expect said(edit game, "delay r 0") == "The Raven isn't running tonight."
  expect said(edit game, "delay Lark 6")
    == "No plan could win the night with the Lark running 6 minutes late."
  expect game == before
}

test "a train can't be put back on time while a late train needs it to wait" {
  var game = Game.new(2)
  enter(edit game, ["delay Owl 5", "delay Meteor 10", "delay Lark 25"])
  before = copy game
  expect said(edit game, "delay Owl 0") == """
    No plan could win the night with the Owl running on time.
    Type "delay none" to put every train back on time.
    """
  expect game == before
}

test "delay none frees two late trains that each need the other to wait, and keeps the plan" {
  var game = Game.new(830)
  enter(edit game, ["bag 1 a w c"])
  before = copy game
  enter(edit game, ["delay Pilot 5", "delay Meteor 15", "delay Pilot 10"])
  expect said(edit game, each("delay Pilot 0", "delay Meteor 0")).starts_with("No plan could win")
  expect said(edit game, each("delay none", "DELAY NONE")) == "Every train is running on time."
  expect game == before
}

test "delay none changes nothing if no train is late, and has just the one form" {
  var game = Game.new(2)
  enter(edit game, ["bag 1 a m c", "hint"])
  before = copy game
  expect said(edit game, "delay none") == "Every train is running on time."
  for rest in ["n", "non", "none*", "none none", "none now", "Owl none"] {
    expect said(edit game, "delay {rest}") == "Try it like this: delay Owl 15"
  }

  expect said(edit game, "delay none 0") == "There's no train called \"none\"."
  expect game == before
}
