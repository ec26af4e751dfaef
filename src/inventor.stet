// Makes up a night from its number. Each letter is posted together with a route that fits the
// routes before it, and is due just after that route arrives, so the night can be won.
import random { Rng }
import ./puzzle { Puzzle }
import ./railway { Letter, Network, Site, Station }
import ./routes { Route }
import ./surveyor { Extent }

pub table Level | title: Str | letters: Size | stations: Size | offices: Size | lines: Size
    | trains: Size {
  branch_line | "The branch line"    | 5 | 6 | 1 | 2 | 6
  main_line   | "The main line"      | 7 | 7 | 1 | 3 | 8
  christmas   | "The Christmas rush" | 9 | 8 | 2 | 3 | 9
}

// Routes of up to this many rides are considered, since longer ones are a chore to find by eye.
const max_rides = 3
const deadline_step = 15

const briefing = "They can all be delivered, but the obvious routes get in each other's way."

// Draws networks until one makes a good puzzle. Most don't, but a try is quick.
pub fn invent(level: Level, seed: Int) -> Puzzle {
  var rng = random.new(seed)
  extent = Extent {
    stations: level.stations,
    offices: level.offices,
    lines: level.lines,
    trains: level.trains,
  }

  loop {
    network = surveyor.survey(edit rng, extent)
    loop_free = routes.loop_free_routes(network, max_rides)
    routed = post_letters(edit rng, network, loop_free, level.letters) else continue
    letters = routed.map(((letter, _)) => letter)
    choices = letters.map(letter => loop_free.filter(route => route.suits(letter)))
    if needs_wrong_way(network, letters, choices) and needs_bundling(choices) {
      return Puzzle.checked(level.title, briefing, network, letters, routes.to_plan(routed))
        else panic("routes that fit together win the night")
    }
  }
}

// Returns none if the timetable has no room for that many letters.
fn post_letters(
  edit rng: Rng,
  network: Network,
  loop_free: [Route],
  count: Size,
) -> List<(Letter, Route)>? {
  quickest = earliest_by_ends(loop_free)
  var open = copy loop_free, chosen = List<Route>()
  while chosen.size < count {
    candidates = earliest_by_ends(open).values()
    scores = candidates.map(route => {
      interest(network, route, quickest[(route.from, route.to)], chosen) + rng.below(4)
    })

    route = candidates[try scores.find_max_by(score => score)]
    open.retain(
      other => (other.from, other.to) != (route.from, route.to) and other.fits_with(route)
    )
    chosen.push(route)
  }

  // Numbering the letters by address hides the order in which they got their routes.
  chosen.sort_by(route => (Int(route.from), Int(route.to)))
  List.filled_by(count, index => {
    route = chosen[index]
    due = route.arrival.round_up(deadline_step)
    (Letter { number: index + 1, from: route.from, to: route.to, due }, route)
  })
}

fn earliest_by_ends(by_arrival: [Route]) -> Map<(Station, Station), Route> {
  var earliest = Map<(Station, Station), Route>()
  for route in by_arrival {
    _ = earliest.get_or_insert_by((route.from, route.to), () => route)
  }

  earliest
}

// Favors a letter that the others have pushed off its quickest route, or that shares their bags.
fn interest(network: Network, route: Route, quickest: Route, others: [Route]) -> Int {
  var points = 0
  if route.arrival > quickest.arrival { points += 2 }
  if is_wrong_way(network, route) and not is_wrong_way(network, quickest) { points += 3 }
  if others.any(other => other.shares_bag_with(route)) { points += 2 }
  if route.stages.sum(stage => stage.size) > 1 { points += 1 }

  points
}

// `choices` has each letter's loop-free routes. Doubling back can't help here, since a letter with
// bags of its own could leave out the loop.
fn needs_bundling(choices: [List<Route>]) -> Bool {
  not routes.can_combine(choices, may_share_bags: false)
}

// No win has each letter set off the right way. Such a win is sought in two forms, and neither
// covers the other, so leaving one out would change which night a number gives.
fn needs_wrong_way(network: Network, letters: [Letter], choices: [List<Route>]) -> Bool {
  // Each letter takes a loop-free route, which goes the wrong way only if all of them do.
  obvious = choices.map(loop_free => {
    right_way = going_the_right_way(network, loop_free)
    if right_way.is_empty() { loop_free } else { right_way }
  })

  if routes.can_combine(obvious, may_share_bags: true) { return false }

  // Every letter sets off the right way, and may double back later.
  roundabout = letters.map(letter => {
    going_the_right_way(network, routes.short_routes_for(network, letter, max_rides))
  })

  not routes.can_combine(roundabout, may_share_bags: true)
}

fn going_the_right_way(network: Network, choices: [Route]) -> List<Route> {
  choices.filter(route => not is_wrong_way(network, route))
}

// The first ride leaves the letter farther from its address, on the map, than it began.
fn is_wrong_way(network: Network, route: Route) -> Bool {
  network.distance(route.stages[0][0].to.station, route.to) > network.distance(route.from, route.to)
}
