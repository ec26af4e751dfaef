// What the tests use to play a game, a line at a time.
import random { Rng }
import ./game { Game }
import ./orders
import ./railway { Bag }
import ./replies

// Types the line, and returns what the game said to it.
pub fn said(edit game: Game, line: Str) -> Text {
  :say(text) = replies.answer(edit game, line) else panic("the game answers this line")
  text
}

pub fn enter(edit game: Game, lines: [Str]) {
  for line in lines { _ = said(edit game, line) }
}

pub fn order(edit game: Game, bag: Bag) { enter(edit game, ["bag {orders.format_bag(bag)}"]) }

// Orders one ride of tonight's, for one or two letters that may well be somewhere else.
pub fn order_at_random(edit game: Game, edit rng: Rng) {
  rides = game.tonight.network.services.flat_map(service => service.rides())
  letters = rng.sample(game.tonight.letters, rng.between(1, 2))
  order(edit game, Bag { label: "", letters, rides: [rides[rng.below(rides.size)]] })
}

pub fn is_won(game: Game) -> Bool { game.outcome().is_won(game.tonight.letters) }

// The postmaster's first hint, the line that his second one gave, and the game's reply to that.
pub data FollowedHint { first: Text, line: Text, reply: Text }

pub fn follow_hint(edit game: Game) -> FollowedHint {
  first = said(edit game, "hint")
  second = said(edit game, "hint")
  line = second.strip_prefix("The postmaster would say: ") else panic("a second hint has a line")
  FollowedHint { first, line, reply: said(edit game, line) }
}

pub fn follow_hints_to_a_win(edit game: Game) -> List<FollowedHint> {
  var followed = List<FollowedHint>()
  while not is_won(game) { followed.push(follow_hint(edit game)) }
  followed
}
