// Compares the night, and the text that the player reads, with the model on random plans.
import random
import ./night
import ./night_model { World }
import ./railway { Bag, Letter, Pass, Ride, Service, Station, Train }
import ./report

const stations: List<Station> = [:ashby, :brook, :crewe]
const dusk = 600
const dawn = 800

// The trains crowd three stations, so that ties and near misses are common. Each time is a
// multiple of `step` minutes.
fn random_services(edit rng: random.Rng, step: Int) -> List<Service> {
  Train.all.map(train => {
    start = dusk + 10 + step * rng.below(120 / step)
    pace = 5 + step * rng.below(15 / step)
    route = rng.sample(stations, 3)
    Service {
      train,
      passes: List.filled_by(3, i => Pass { station: route[i], time: start + pace * i }),
    }
  })
}

fn random_bag(edit rng: random.Rng, services: [Service], letters: [Letter]) -> Bag? {
  var station = stations[rng.below(3)], rides = List<Ride>()
  for _ in 0..rng.between(1, 5) {
    service = services[rng.below(services.size)]
    from = service.passes.find_where(pass => pass.station == station) else continue
    if from == 2 { continue }
    to = service.passes[rng.between(from + 1, 2)]
    rides.push(Ride { train: service.train, from: service.passes[from], to })
    station = to.station
  }

  if rides.is_empty() { return none }
  Bag { label: "", letters: rng.sample(letters, rng.between(1, 4)), rides }
}

fn compare_with_model(seed: Int, step: Int) {
  var rng = random.new(seed)
  services = random_services(edit rng, step)
  offices = rng.sample(stations, rng.below(4))
  letters = List.filled_by(6, number => {
    ends = rng.sample(stations, 2)
    Letter { number, from: ends[0], to: ends[1], due: dusk + step * rng.below(200 / step) }
  })

  var plan = List<Bag>()
  for _ in 0..rng.between(2, 24) {
    if random_bag(edit rng, services, letters) is some(bag) {
      plan.push(Bag { ..bag, label: "b{plan.size}" })
    }
  }

  actual = night.run(offices, plan)
  var world = World.new(offices, services, letters, plan)
  for now in dusk..dawn {
    world.tick(now)
    for letter in letters {
      expect world.places(letter) == [actual.place_of(letter, now)]
    }

    if now % 25 == seed % 25 {
      expect report.whereabouts(actual, plan, letters, now) == world.snapshot(now)
    }
  }

  for letter in letters {
    expect actual.delivered_at(letter) == world.arrival(letter)
    expect actual.is_on_time(letter) == world.is_on_time(letter)
    expect actual.misses_of(letter).map(miss => (miss.bag, miss.leg)).sorted()
      == world.missed.filter(each => each.0 == letter).map(each => (each.1, each.2)).sorted()
  }

  expect report.journeys(actual, plan, letters) == world.journeys()
}

test "every letter is where the model has it, and nowhere else, and the report says so" {
  compare_with_model(each(0..1000), step: 5)
}

test "the night agrees with the model where a train or a deadline is missed by one minute" {
  compare_with_model(each(0..1000), step: 1)
}
