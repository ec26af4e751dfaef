import ./clock
import ./inventor { Level }
import ./lessons
import ./night
import ./routes_model
import ./sample

fn letter_for(route: Route, number: Int) -> Letter {
  Letter { number, from: route.from, to: route.to, due: route.arrival }
}

// Every route between two stations, even those that double back.
fn roundabout_routes(network: Network) -> List<Route> {
  network.sites.flat_map(start => network.sites.flat_map(end => {
    if start == end { return List<Route>() }
    letter = Letter { number: 1, from: start.station, to: end.station, due: clock.last_minute }
    short_routes_for(network, letter, 4)
  }))
}

test "a letter may pass its address, be sorted, and come back" {
  routes = short_routes_for(sample.network(), sample.letter(1), 3)
  expect routes.map(route => route.stages.map(stage => stage.map(ride => ride.to.station)))
    == [[[:brook]], [[:crewe], [:brook]]]
}

test "two routes fit together exactly when the night delivers both letters by them" {
  network = sample.network()
  routes = roundabout_routes(network)
  expect loop_free_routes(network, 4).all(route => routes.has(route))
  for one in routes {
    for other in routes {
      letters = [letter_for(one, 1), letter_for(other, 2)]
      outcome = night.run(network.offices, to_plan([(letters[0], one), (letters[1], other)]))
      expect outcome.is_won(letters) == one.fits_with(other)
    }
  }
}

test "a route changes bags at a sorting office, and nowhere else" {
  routes = loop_free_routes(sample.network(), 2)
    .filter(route => route.from == :ashby and route.to == :derby)
  expect routes.map(route => route.stages.map(stage => stage.map(ride => ride.train)))
    == [[[:lark, :nomad]], [[:lark, :owl]], [[:lark], [:owl]]]
}

test "the fourth lesson needs a shared bag, and a letter that sets off the wrong way" {
  lesson = lessons.lesson(4) else panic("there's a fourth lesson")
  routes = loop_free_routes(lesson.network, 4)
  choices = lesson.letters.map(letter => routes.filter(route => route.suits(letter)))
  expect can_combine(choices, may_share_bags: true)
  expect not can_combine(choices, may_share_bags: false)

  direct = choices.map(
    each => each.filter(route => route.to == :ashby or route.stages[0][0].train != :lark)
  )
  expect direct.all(each => each.size > 0) and not can_combine(direct, may_share_bags: true)
}

test "a letter's routes are all the ways that the night delivers it by" (level: Level, seed: Int) {
  set_time_limit(120s)
  tonight = inventor.invent(level, seed)
  for letter in tonight.letters {
    routes = playable_routes_for(tonight.network, letter)
    ways = routes_model.ways_alone(tonight.network, letter)
    expect routes.size == ways.size
    expect ways.all(way => routes.any(route => route.stages.map(stage => copy stage[..]) == way))
  }
}
