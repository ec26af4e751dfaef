import ./sample

fn parse(line: Str) -> Bag {
  parse_bag(sample.network(), sample.letters(), "A", split_words(line))
}

fn refusal(line: Str) -> Text {
  _ = parse(line) catch e { return e.message }
  "accepted"
}

test "an order may be written in full or by initials" {
  bag = sample.bag("A", [1, 2], :ashby, [(:lark, :crewe), (:owl, :derby)])
  expect format_bag(bag) == "1 2 from Ashby by Lark to Crewe by Owl to Derby"
  expect parse(format_bag(bag)) == bag
  expect parse("1 2 a l c o d") == bag
  expect parse(" 2,1 and 2 at ASH on the Lark to Crewe*, then Owl to Der") == bag
}

test "no filler word is the start of a name" {
  titles = Station.all.map(each => each.title) + Train.all.map(each => each.title)
  expect fillers.all(word => titles.all(title => not is_short_for(word, title)))
}

test "an order with a part missing is refused" {
  expect refusal(each("", "1", "a l c", "1 a", "1 a l", "1 a l c o")) == shape
}

test "a refusal names what's wrong" {
  expect refusal("4 a l c") == "There's no letter 4 tonight."
  expect refusal("-1 a l c") == "There's no letter -1 tonight."
  expect refusal("1 goole l c") == "There's no station called \"goole\" on tonight's map."
  expect refusal("1 * l c") == "There's no station called \"*\" on tonight's map."
  expect refusal("1 a larks c") == "There's no train called \"larks\"."
  expect refusal("1 a 2 3") == "There's no train called \"2\"."
  expect refusal("1 a swift c") == "The Swift isn't running tonight."
  expect refusal("1 a l d") == "The Lark doesn't pass Derby."
  expect refusal("1 c l a") == "The Lark doesn't run from Crewe to Ashby."
}

test "an order that names its drop first isn't taken for the opposite journey" {
  expect refusal("1 to Crewe by Owl from Brook") == shape
  expect refusal("1 to Crewe by Lark from Ashby") == shape
}

test "letters 1 to 3 aren't taken for 1 and 3" {
  expect refusal("1 to 3 from Ashby by Lark to Crewe") == shape
}

// Says whether the small word is true of the bag, when it stands just before that term.
fn is_true_of(bag: Bag, small_word: Str, term: Str) -> Bool {
  station = Station.from_name(term)
  match small_word {
    "from" if station is not none => bag.rides.any(ride => ride.from.station == station)
    "to" if station is not none => bag.rides.any(ride => ride.to.station == station)
    "to" => term.to_int() is none  // Before a number, it would make a range.
    else => true
  }
}

test "wherever small words are put, an order is accepted exactly if they're true of its bag" {
  plain = each("1 ashby lark crewe", "1 3 ashby lark crewe owl derby")
  bag = parse(plain)
  terms = split_words(plain)
  added = [(each(0..=terms.size), each(fillers)), (each(0..=terms.size), each(fillers))]

  var line = "", is_true = true
  for gap in 0..=terms.size {
    term = terms.get(gap) else ""
    for (at, small_word) in added {
      if at != gap { continue }
      line.add("{small_word} ")
      is_true = is_true and is_true_of(bag, small_word, term)
    }

    line.add("{term} ")
  }

  if is_true { expect parse(line) == bag } else { expect refusal(line) == shape }
}
