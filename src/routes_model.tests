// A slow model of a letter's routes, and of which routes win together. It tries everything, and
// knows nothing of routes.stet: a letter may double back, or stay sealed at a sorting office, and
// only the night itself says whether a plan wins.
import ./night
import ./puzzle { Puzzle }
import ./railway { Bag, Letter, Network, Ride, Station }

// A handicap only has to hold for ways of up to this many rides.
const max_rides = 3

pub type Handicap = no_handicap | never_sets_off_away | never_shares_a_bag

// The rides of each bag that a letter travels in.
pub type Way = List<List<Ride>>

data Choice { letter: Letter, ways: List<Way> }

pub fn can_win(tonight: Puzzle, handicap: Handicap) -> Bool {
  network = tonight.network
  rides = network.services.flat_map(service => service.rides())
  choices = tonight.letters.map(letter => {
    starts = rides.filter(ride => {
      ride.from.station == letter.from
        and not (handicap == :never_sets_off_away and leads_away(network, ride, letter.to))
    })

    Choice { letter, ways: starts.flat_map(ride => ways_from([[ride]], rides, letter, max_rides)) }
  })

  can_finish(network.offices, [], [], choices, may_share: handicap != :never_shares_a_bag)
}

fn leads_away(network: Network, ride: Ride, address: Station) -> Bool {
  network.distance(ride.to.station, address) > network.distance(ride.from.station, address)
}

// Returns every way to the letter's address that begins like this, even those that can't work.
fn ways_from(start: Way, rides: [Ride], letter: Letter, limit: Int) -> List<Way> {
  bag = start[start.size - 1]
  here = bag[bag.size - 1].to
  if here.time > letter.due { return [] }

  var ways = List<Way>()
  if here.station == letter.to { ways.push(start) }
  if start.sum(each => each.size) == limit { return ways }

  for ride in rides {
    if ride.from.station == here.station and ride.from.time >= here.time {
      ways.append(ways_from(start + [[ride]], rides, letter, limit))
      ways.append(ways_from(copy start[..start.size - 1] + [bag + [ride]], rides, letter, limit))
    }
  }

  ways
}

// Adding a letter never helps the others, so a way that fails now needn't be tried again.
fn can_finish(
  offices: [Station],
  plan: [Bag],
  sent: [Letter],
  choices: [Choice],
  may_share: Bool,
) -> Bool {
  var open = choices.map(choice => Choice {
    letter: choice.letter,
    ways: choice.ways.filter(way => {
      bags = with_letter(plan, choice.letter, way)
      (may_share or bags.all(bag => bag.letters.size == 1))
        and night.run(offices, bags).is_won(copy sent + [choice.letter])
    }),
  })

  next = open.remove(open.find_min_by(choice => choice.ways.size) else return true)
  next.ways.any(way => {
    bags = with_letter(plan, next.letter, way)
    can_finish(offices, bags, copy sent + [next.letter], open, may_share)
  })
}

fn with_letter(plan: [Bag], letter: Letter, way: Way) -> List<Bag> {
  var bags = copy plan
  for rides in way {
    if bags.find_where(bag => bag.rides == rides) is some(position) {
      bags[position].letters.push(letter)
    } else {
      bags.push(Bag { label: "", letters: [letter], rides })
    }
  }

  bags
}

// Returns every way, of any length, that delivers the letter when it has the night to itself.
pub fn ways_alone(network: Network, letter: Letter) -> List<Way> {
  rides = network.services.flat_map(service => service.rides())
  rides
    .filter(ride => ride.from.station == letter.from)
    .flat_map(ride => ways_from([[ride]], rides, letter, limit: rides.size))
    .filter(way => wins_cleanly(network.offices, with_letter([], letter, way), [letter]))
}

// The letters are on time, and every bag makes all of its rides with all of its letters.
pub fn wins_cleanly(offices: [Station], plan: [Bag], letters: [Letter]) -> Bool {
  outcome = night.run(offices, plan)
  outcome.is_won(letters)
    and outcome.trips.sum(trip => trip.letters.size)
      == plan.sum(bag => bag.rides.size * bag.letters.size)
}

// Returns every plan that wins with no missed connection, each in just one order of its bags.
pub fn every_win(network: Network, letters: [Letter]) -> List<List<Bag>> {
  choices = letters.map(letter => Choice { letter, ways: ways_alone(network, letter) })
  var wins: List<List<Bag>> = [[]], sent = List<Letter>()
  for Choice { letter, ways } in choices.sorted_by(choice => choice.ways.size) {
    sent.push(letter)
    wins = wins.flat_map(plan => ways.filter_map(way => {
      bags = with_letter(plan, letter, way)
      if wins_cleanly(network.offices, bags, sent) { bags } else { none }
    }))
  }

  for edit win in wins {
    for edit bag in win { bag.letters.sort_by(letter => letter.number) }
  }

  wins
}
