// The commands that make, change and list the plan's bags.
import ./commands { Command }
import ./game { Game }
import ./orders { Refusal }
import ./railway { Bag, Letter }

pub fn add_bag(edit game: Game, words: [Text]) -> Text {
  bag = orders.parse_bag(game.tonight.network, game.tonight.letters, game.next_label(), words)
  reply = describe(bag)
  game.apply(:add(bag))
  reply
}

pub fn put_in(edit game: Game, words: [Text]) -> Text {
  (letters, position) = parse_change(game, :put, "in", words)
  held = game.plan[position].letters
  filled = game.tonight.letters.filter(letter => held.has(letter) or letters.has(letter))
  game.apply(:refill(position, filled))
  describe(game.plan[position])
}

pub fn take_out(edit game: Game, words: [Text]) -> Text {
  (letters, position) = parse_change(game, :take, "from", words)
  bag = game.plan[position]
  if letters.first_where(letter => not bag.letters.has(letter)) is some(absent) {
    fail Refusal { message: "Letter {absent.number} isn't in bag {bag.label}." }
  }

  left = bag.letters.filter(letter => not letters.has(letter))
  if left.is_empty() { return scrap(edit game, [bag.label]) }
  game.apply(:refill(position, left))
  describe(game.plan[position])
}

// Reads words such as "2 3 in A", and returns the letters as typed and the bag's position.
fn parse_change(
  game: Game,
  command: Command,
  small_word: Str,
  words: [Text],
) -> (List<Letter>, Size) {
  count = words.find_where(word => word.to_int() is none) else words.size
  label = match words[count..] {
    [first, last] if count > 0 and first == small_word => last
    // A long sitting's labels run on to IN and FROM.
    [last] if count > 0 and (last != small_word or game.plan.any(bag => bag.is_called(last))) =>
      last
    else => fail command.reminder()
  }

  letters = orders.parse_letters(game.tonight.letters, words[..count])
  (letters, game.plan.find_where(bag => bag.is_called(label)) else fail no_such_bag(label))
}

pub fn scrap(edit game: Game, words: [Text]) -> Text {
  known = Set.of(game.plan.map(bag => bag.label))
  labels = words.map(word => word.upper_ascii())
  if labels.first_where(label => not known.has(label)) is some(label) { fail no_such_bag(label) }

  scrapped = Set.of(labels)
  reply = scrapped.map(label => "Scrapped bag {label}.").join("\n")
  game.apply(:scrap(scrapped))
  reply
}

fn no_such_bag(label: Str) -> Refusal {
  Refusal { message: "There's no bag {orders.quote(label.upper_ascii())} in the plan." }
}

pub fn clear(edit game: Game) -> Text {
  game.apply(:clear)
  "The plan is empty."
}

pub fn list_plan(game: Game) -> Text {
  var lines = game.plan.map(bag => describe(bag))
  unbagged =
    game.tonight.letters.filter(letter => not game.plan.any(bag => bag.letters.has(letter)))
  if not unbagged.is_empty() {
    lines.push("Not in any bag: {orders.format_numbers(unbagged)}")
  }

  lines.join("\n")
}

fn describe(bag: Bag) -> Text { "Bag {bag.label}: {orders.format_bag(bag)}" }
