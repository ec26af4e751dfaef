// Plans a night by giving each letter a route. Letters whose routes have a stage in common share a
// bag for it, so a set of routes works if each pair of them does.
import ./clock { Minute }
import ./railway { Bag, Letter, Network, Ride, Station }

// The rides of one bag. A route has a new stage wherever a sorting office opens its bag.
type Stage = List<Ride> where it.size > 0

pub data Route { from: Station, to: Station, arrival: Minute, stages: List<Stage> }
  where stages.size > 0

// Returns the routes between any two stations that have up to `max_rides` rides and are at no
// station twice, by order of arrival. A night's letters are invented from these.
pub fn loop_free_routes(network: Network, max_rides: Int) -> List<Route> {
  rides = network.rides()
  routes = grow(rides, max_rides, route => {
    rides.filter_map(next => {
      if not route.connects_with(next) or route.has_left(next.to.station) { return none }
      route.continued(next, network)
    })
  })

  routes.sorted_by(route => route.arrival)
}

// Returns the letter's routes that are on time and have up to `max_rides` rides, even those that
// double back. That can pay: a letter may pass its address in a shared bag, be sorted farther on,
// and return. An invented night's difficulty is judged by these.
pub fn short_routes_for(network: Network, letter: Letter, max_rides: Int) -> List<Route> {
  grow_for(network, letter, max_rides, (route, onward) => {
    is_delivered = route.to == letter.to and network.offices.has(route.to)
    if is_delivered { [] } else { onward.map(next => route.continued(next, network)) }
  })
}

// Returns every route that a player could send the letter by in time, with the fewest rides first.
// Besides doubling back, it may stay sealed at a sorting office, even the one that it's for. The
// postmaster's advice comes from these, and their order settles his ties.
pub fn playable_routes_for(network: Network, letter: Letter) -> List<Route> {
  grow_for(network, letter, max_rides: none, (route, onward) => {
    sealed = onward.map(next => route.in_same_bag(next))
    if route.to == letter.to or not network.offices.has(route.to) { return sealed }
    onward.map(next => route.in_new_bag(next)) + sealed
  })
}

// Grows routes from the letter's station, and returns those that get it to its address in time.
// `longer` is given a route, and the rides that connect with it and land by the deadline.
fn grow_for(
  network: Network,
  letter: Letter,
  max_rides: Int?,
  longer: fn(Route, [Ride]) -> List<Route>,
) -> List<Route> {
  rides = network.rides().filter(ride => ride.to.time <= letter.due)
  starts = rides.filter(ride => ride.from.station == letter.from)
  var routes = grow(starts, max_rides, route => {
    longer(route, rides.filter(ride => route.connects_with(ride)))
  })

  routes.retain(route => route.suits(letter))
  routes
}

// Returns the routes that begin with one of `starts`, with the fewest rides first. `longer` gives
// the ways to add one ride to a route.
fn grow(starts: [Ride], max_rides: Int?, longer: fn(Route) -> List<Route>) -> List<Route> {
  var routes = List<Route>(), longest = starts.map(ride => Route.of(ride)), rides = 1
  while not longest.is_empty() {
    next = if rides == max_rides { [] } else { longest.flat_map(longer) }
    routes.append(replace(edit longest, next))
    rides += 1
  }

  routes
}

fn Route.of(ride: Ride) -> Route {
  Route { from: ride.from.station, to: ride.to.station, arrival: ride.to.time, stages: [[ride]] }
}

fn Route.connects_with(self, ride: Ride) -> Bool {
  ride.from.station == @to and @arrival <= ride.hung_at()
}

// The letter goes on in a new bag if it's at a sorting office, and otherwise in the same one.
fn Route.continued(self, ride: Ride, network: Network) -> Route {
  if network.offices.has(@to) { @in_new_bag(ride) } else { @in_same_bag(ride) }
}

fn Route.in_new_bag(self, ride: Ride) -> Route {
  var stages = copy @stages
  stages.push([ride])
  Route { from: @from, to: ride.to.station, arrival: ride.to.time, stages }
}

fn Route.in_same_bag(self, ride: Ride) -> Route {
  var stages = copy @stages
  stages[stages.size - 1].push(ride)
  Route { from: @from, to: ride.to.station, arrival: ride.to.time, stages }
}

fn Route.has_left(self, station: Station) -> Bool {
  @stages.any(stage => stage.any(ride => ride.from.station == station))
}

pub fn Route.suits(self, letter: Letter) -> Bool {
  @from == letter.from and @to == letter.to and @arrival <= letter.due
}

pub fn Route.shares_bag_with(self, other: Route) -> Bool {
  @stages.any(stage => other.stages.has(stage))
}

pub fn Route.fits_with(self, other: Route) -> Bool {
  @stages.all(mine => other.stages.all(theirs => mine == theirs or not clash(mine, theirs)))
}

pub fn clash(one: [Ride], other: [Ride]) -> Bool {
  one.any(a => other.any(b => a.shares_hook_with(b) or a.shares_drop_with(b)))
}

// Says whether one route can be picked from each list so that they all fit together.
pub fn can_combine(choices: [List<Route>], may_share_bags: Bool) -> Bool {
  tightest = choices.find_min_by(routes => routes.size) else return true
  others = copy choices[..tightest] + copy choices[tightest + 1..]
  choices[tightest].any(picked => {
    remaining = others.map(routes => routes.filter(route => {
      route.fits_with(picked) and (may_share_bags or not route.shares_bag_with(picked))
    }))

    can_combine(remaining, may_share_bags)
  })
}

// Returns the bags that send each letter by its route, in the order that they set off.
pub fn to_plan(routed: [(Letter, Route)]) -> List<Bag> {
  var bags = List<Bag>()
  for (letter, route) in routed {
    for stage in route.stages {
      if edit bags.first_where(bag => bag.rides == stage) is some(bag) {
        bag.letters.push(letter)
      } else {
        bags.push(Bag { label: "", letters: [letter], rides: stage })
      }
    }
  }

  bags.sorted_by(bag => bag.rides[0].from.time)
}
