// Reads and writes the order for a bag, such as "1 2 from Ashby by Lark to Crewe by Owl to Derby".
import printf
import ./railway { Bag, Letter, Network, NoRide, Ride, Service, Station, Train }

// A line that the game can't act on. The message is for the player.
pub data Refusal { message: Text }

const fillers: List<Text> = ["from", "by", "on", "to", "at", "then", "and", "the"]
const shape = "Give the letters, a station, a train and a drop: bag 1 2 from Ashby by Lark to Crewe"

// Commas count as spaces, and case doesn't matter.
pub fn split_words(line: Str) -> List<Text> {
  line.lower_ascii().replace(",", " ").words().map(word => copy word)
}

pub fn parse_bag(network: Network, post: [Letter], label: Str, words: [Text]) -> Bag {
  claim if succeeds { result.belongs_to(network, post) }

  terms = words.filter(word => is_term(word))
  letter_count = terms.find_where(word => word.to_int() is none) else terms.size
  route = terms[letter_count..]
  if letter_count == 0 or route.size < 3 or route.size % 2 == 0 { fail Refusal { message: shape } }
  if not small_words_agree(words) { fail Refusal { message: shape } }

  letters = parse_letters(post, terms[..letter_count])
  var rides = List<Ride>(), from = parse_station(network, route[0])
  for leg in route[1..].chunks(2) {
    train = parse_train(leg[0])
    to = parse_station(network, leg[1])
    rides.push(network.ride(train, from, to) catch e { fail Refusal { message: explain(e) } })
    from = to
  }

  Bag { label, letters: letters.sorted_by(letter => letter.number), rides }
}

// Returns the letters in the order that they're given. A repeat counts once.
pub fn parse_letters(post: [Letter], words: [Text]) -> List<Letter> {
  claim if succeeds {
    every letter in result { post.has(letter) }
  }

  var letters = List<Letter>()
  for word in words {
    letter = post.first_where(each => word.to_int() == each.number)
      else fail Refusal { message: "There's no letter {word} tonight." }
    letters.push_unique(letter)
  }

  letters
}

// An order is read by position, so its small words mustn't say otherwise, as they do in "1 to 3"
// and in "to Crewe by Lark from Ashby".
fn small_words_agree(words: [Text]) -> Bool {
  start = words.find_where(word => is_term(word) and word.to_int() is none)
    else panic("an order has a first station")
  drop = words.find_last_where(word => is_term(word)) else panic("an order has a drop")
  last_train =
    words[..drop].find_last_where(word => is_term(word)) else panic("an order has a train")
  not words[..start].has("to") and not words[last_train..drop].has("from")
}

fn is_term(word: Str) -> Bool { not fillers.has(word) }

pub fn parse_station(network: Network, word: Str) -> Station {
  site = network.sites.first_where(each => is_short_for(word, each.station.title))
    else fail Refusal { message: "There's no station called {quote(word)} on tonight's map." }
  site.station
}

pub fn parse_service(network: Network, word: Str) -> Service {
  claim if succeeds { network.services.has(result) }

  train = parse_train(word)
  network.service_of(train) catch e { fail Refusal { message: explain(e) } }
}

fn parse_train(word: Str) -> Train {
  Train.all.first_where(train => is_short_for(word, train.title))
    else fail Refusal { message: "There's no train called {quote(word)}." }
}

// The timetable stars its sorting offices, so a name may be copied with its star.
fn is_short_for(word: Str, title: Str) -> Bool {
  name = word.trim_suffix("*")
  not name.is_empty() and title.lower_ascii().starts_with(name)
}

pub fn quote(word: Str) -> Text { "\"{printf.replace_control_chars(word)}\"" }

fn explain(problem: NoRide) -> Text {
  match problem {
    :not_running(train) => "The {train.title} isn't running tonight."
    :not_passing(train, station) => "The {train.title} doesn't pass {station.title}."
    :wrong_order(train, from, to) =>
      "The {train.title} doesn't run from {from.title} to {to.title}."
  }
}

pub fn format_bag(bag: Bag) -> Text {
  legs = bag.rides.map(ride => "by {ride.train.title} to {ride.to.station.title}").join(" ")
  "{format_numbers(bag.letters)} from {bag.rides[0].from.station.title} {legs}"
}

pub fn format_numbers(letters: [Letter]) -> Text {
  letters.map(letter => "{letter.number}").join(" ")
}

pub fn count_bags(count: Size) -> Text { count.with_noun("bag", "bags") }
