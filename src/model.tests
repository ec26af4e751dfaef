// Compares the night with a slow model, which moves real bags between hooks, trains and platforms,
// minute by minute. The model calls none of the night's rules.
import random
import ./night { Place }
import ./railway { Bag, Letter, Pass, Ride, Service, Station, Train }

const stations: List<Station> = [:ashby, :brook, :crewe]
const dusk = 600
const dawn = 800

data Sack { bag: Size, leg: Size, letters: List<Letter> }

data World {
  loose: List<(Station, Letter)>,
  platforms: List<(Station, Sack)> = [],
  abandoned: List<(Station, Sack)> = [],
  hooks: Map<Station, Sack> = Map(),
  trains: List<Sack> = [],  // in the order that they were snatched
  delivered: List<(Int, Letter)> = [],
  missed: List<(Letter, Size, Size)> = [],  // with the bag and the leg
}

fn Sack.ride(self, plan: [Bag]) -> Ride { plan[@bag].rides[@leg] }

fn World.pass(edit self, offices: [Station], plan: [Bag], train: Train, pass: Pass) {
  here = pass.station
  due = @trains.find_where(sack => sack.ride(plan).train == train and sack.ride(plan).to == pass)
  if due is some(position) {
    sack = @trains.remove(position)
    if sack.leg + 1 < plan[sack.bag].rides.size {
      next = Sack { ..sack, leg: sack.leg + 1 }
      if next.ride(plan).from.time - 10 < pass.time {
        @strand(here, next)
      } else {
        @platforms.push((here, next))
      }
    } else if offices.has(here) or sack.letters.all(letter => letter.to == here) {
      for letter in sack.letters {
        if letter.to == here {
          @delivered.push((pass.time, letter))
        } else {
          @loose.push((here, letter))
        }
      }
    } else {
      @abandoned.push((here, sack))
    }
  }

  if @hooks.get(here) is some(sack) and sack.ride(plan).train == train {
    @trains.push(sack)
    _ = @hooks.swap_remove(here)
  }
}

fn World.strand(edit self, station: Station, sack: Sack) {
  for letter in sack.letters { @missed.push((letter, sack.bag, sack.leg)) }
  @abandoned.push((station, sack))
}

fn World.hang(edit self, plan: [Bag], bag: Size, now: Int) {
  first = plan[bag].rides[0].from
  if first.time - 10 == now {
    is_free = not @hooks.has(first.station)
    var letters = List<Letter>()
    for letter in plan[bag].letters {
      if is_free and @loose.find((first.station, letter)) is some(position) {
        letters.push(@loose.remove(position).1)
      } else {
        @missed.push((letter, bag, 0))
      }
    }

    if letters.size > 0 { @hooks[first.station] = Sack { bag, leg: 0, letters } }
  }

  position = @platforms.find_where(((_, sack)) => {
    sack.bag == bag and sack.ride(plan).from.time - 10 == now
  }) else return

  (station, sack) = @platforms.remove(position)
  if @hooks.has(station) { @strand(station, sack) } else { @hooks[station] = sack }
}

// Searches everywhere, so that a lost or doubled letter would show.
fn World.places(self, plan: [Bag], letter: Letter) -> List<Place> {
  var places = List<Place>()
  for (station, each) in @loose {
    if each == letter { places.push(:loose(station)) }
  }

  for (time, each) in @delivered {
    if each == letter { places.push(:delivered(time)) }
  }

  for (station, sack) in @platforms + @abandoned {
    if sack.letters.has(letter) { places.push(:sealed(sack.bag, station)) }
  }

  for station, sack in @hooks {
    if sack.letters.has(letter) { places.push(:on_hook(sack.bag, station)) }
  }

  for sack in @trains {
    if sack.letters.has(letter) { places.push(:aboard(sack.bag, sack.ride(plan).train)) }
  }

  places
}

// The trains crowd three stations, so that ties and near misses are common.
fn random_services(edit rng: random.Rng) -> List<Service> {
  Train.all.map(train => {
    start = dusk + 10 + 5 * rng.below(24)
    pace = 5 + 5 * rng.below(3)
    route = rng.sample(stations, 3)
    Service {
      train,
      passes: List.filled_by(3, i => Pass { station: route[i], time: start + pace * i }),
    }
  })
}

fn random_bag(edit rng: random.Rng, services: [Service], letters: [Letter]) -> Bag? {
  var station = stations[rng.below(3)], rides = List<Ride>()
  for _ in 0..rng.between(1, 5) {
    service = services[rng.below(services.size)]
    from = service.passes.find_where(pass => pass.station == station) else continue
    if from == 2 { continue }
    to = service.passes[rng.between(from + 1, 2)]
    rides.push(Ride { train: service.train, from: service.passes[from], to })
    station = to.station
  }

  if rides.is_empty() { return none }
  Bag { label: "", letters: rng.sample(letters, rng.between(1, 4)), rides }
}

fn compare_with_model(seed: Int) {
  var rng = random.new(seed)
  services = random_services(edit rng)
  offices = rng.sample(stations, rng.below(4))
  letters = List.filled_by(6, number => {
    ends = rng.sample(stations, 2)
    Letter { number, from: ends[0], to: ends[1], due: dusk + 5 * rng.below(40) }
  })

  var plan = List<Bag>()
  for _ in 0..rng.between(2, 24) {
    if random_bag(edit rng, services, letters) is some(bag) { plan.push(bag) }
  }

  actual = night.run(offices, plan)
  var world = World { loose: letters.map(letter => (letter.from, letter)) }
  for now in dusk..dawn {
    for service in services {
      for pass in service.passes {
        if pass.time == now { world.pass(offices, plan, service.train, pass) }
      }
    }

    for bag in 0..plan.size { world.hang(plan, bag, now) }
    for letter in letters {
      expect world.places(plan, letter) == [actual.place_of(letter, now)]
    }
  }

  for letter in letters {
    arrival = world.delivered.first_where(each => each.1 == letter).map(each => each.0)
    expect actual.delivered_at(letter) == arrival
    expect actual.is_on_time(letter) == (arrival is some(time) and time <= letter.due)
    expect actual.misses_of(letter).map(miss => (miss.bag, miss.leg)).sorted()
      == world.missed.filter(each => each.0 == letter).map(each => (each.1, each.2)).sorted()
  }
}

test "every letter is where the model has it, and nowhere else, in every minute" {
  compare_with_model(each(0..1000))
}
