// Plans a night by giving each letter a route. Letters whose routes have a stage in common share a
// bag for it, so a set of routes works if each pair of them does.
import ./clock { Minute }
import ./railway { Bag, Letter, Network, Ride, Station }

// The rides of one bag. A route has a new stage after each sorting office.
type Stage = List<Ride> where it.size > 0

pub data Route { from: Station, to: Station, arrival: Minute, stages: List<Stage> }
  where stages.size > 0

// Returns every route of up to `max_rides` rides that's at no station twice, by order of arrival.
pub fn all_routes(network: Network, max_rides: Int) -> List<Route> {
  rides = network.services.flat_map(service => service.rides())
  routes = grow(network, rides, rides, max_rides, (route, next) => {
    not route.has_ride(ride => ride.from.station == next.to.station)
  })

  routes.sorted_by(route => route.arrival)
}

// Returns the letter's routes that are on time, even those that double back. That can pay: a letter
// may pass its address in a shared bag, be sorted farther on, and return.
pub fn routes_for(network: Network, letter: Letter, max_rides: Int) -> List<Route> {
  rides = network.services.flat_map(each => each.rides()).filter(ride => ride.to.time <= letter.due)
  starts = rides.filter(ride => ride.from.station == letter.from)
  routes = grow(network, starts, rides, max_rides, (route, _) => {
    not (route.to == letter.to and network.offices.has(route.to))  // It has been delivered.
  })

  routes.filter(route => route.suits(letter))
}

// Returns every route that a player could send the letter by in time, with the fewest rides first.
// Besides doubling back, it may stay sealed at a sorting office, even the one that it's for.
pub fn every_route_for(network: Network, letter: Letter) -> List<Route> {
  rides = network.services.flat_map(each => each.rides()).filter(ride => ride.to.time <= letter.due)
  var longest = rides.filter(ride => ride.from.station == letter.from).map(ride => Route.of(ride))
  var routes = List<Route>()
  while not longest.is_empty() {
    routes.append(longest.filter(route => route.suits(letter)))
    longest = longest.flat_map(route => {
      onward = rides.filter(ride => route.connects_with(ride))
      sealed = onward.map(ride => route.continued(ride, offices: []))
      if route.to == letter.to or not network.offices.has(route.to) { return sealed }
      onward.map(ride => route.continued(ride, network.offices)) + sealed
    })
  }

  routes
}

// Returns the routes that begin with one of `starts`, and go on by any of `rides` that they may
// take.
fn grow(
  network: Network,
  starts: [Ride],
  rides: [Ride],
  max_rides: Int,
  may_take: fn(Route, Ride) -> Bool,
) -> List<Route> {
  var longest = starts.map(ride => Route.of(ride))
  var routes = copy longest
  for _ in 1..max_rides {
    longest = longest.flat_map(route => rides.filter_map(ride => {
      if not (route.connects_with(ride) and may_take(route, ride)) { return none }
      route.continued(ride, network.offices)
    }))

    routes.extend(longest)
  }

  routes
}

fn Route.of(ride: Ride) -> Route {
  Route { from: ride.from.station, to: ride.to.station, arrival: ride.to.time, stages: [[ride]] }
}

fn Route.connects_with(self, ride: Ride) -> Bool {
  ride.from.station == @to and @arrival <= ride.hung_at()
}

// The letter goes on in a new bag if it's at one of `offices`, and otherwise in the same one.
fn Route.continued(self, ride: Ride, offices: [Station]) -> Route {
  var stages = copy @stages
  if offices.has(@to) { stages.push([ride]) } else { stages[stages.size - 1].push(ride) }
  Route { from: @from, to: ride.to.station, arrival: ride.to.time, stages }
}

fn Route.has_ride(self, test: fn(Ride) -> Bool) -> Bool { @stages.any(stage => stage.any(test)) }

pub fn Route.suits(self, letter: Letter) -> Bool {
  @from == letter.from and @to == letter.to and @arrival <= letter.due
}

pub fn Route.shares_bag_with(self, other: Route) -> Bool {
  @stages.any(stage => other.stages.has(stage))
}

pub fn Route.fits_with(self, other: Route) -> Bool {
  @stages.all(mine => other.stages.all(theirs => mine == theirs or not clash(mine, theirs)))
}

pub fn clash(one: [Ride], other: [Ride]) -> Bool {
  one.any(a => other.any(b => a.shares_hook_with(b) or a.shares_drop_with(b)))
}

// Says whether one route can be picked from each list so that they all fit together.
pub fn can_combine(choices: [List<Route>], may_share_bags: Bool) -> Bool {
  tightest = choices.find_min_by(routes => routes.size) else return true
  others = copy choices[..tightest] + copy choices[tightest + 1..]
  choices[tightest].any(picked => {
    remaining = others.map(routes => routes.filter(route => {
      route.fits_with(picked) and (may_share_bags or not route.shares_bag_with(picked))
    }))

    can_combine(remaining, may_share_bags)
  })
}

// Returns the bags that send each letter by its route, in the order that they set off.
pub fn to_plan(routed: [(Letter, Route)]) -> List<Bag> {
  var bags = List<Bag>()
  for (letter, route) in routed {
    for stage in route.stages {
      if edit bags.first_where(bag => bag.rides == stage) is some(bag) {
        bag.letters.push(letter)
      } else {
        bags.push(Bag { label: "", letters: [letter], rides: stage })
      }
    }
  }

  bags.sorted_by(bag => bag.rides[0].from.time)
}
