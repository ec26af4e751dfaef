// A slow model of the night, which moves real bags between hooks, trains and platforms, minute by
// minute, and writes down what the player should be told. It calls none of the night's rules, and
// none of the code that words a report.
import ./night { Place }
import ./railway { Bag, Letter, Pass, Ride, Service, Station, Train }

data Sack { bag: Size, leg: Size, letters: List<Letter> }

data Entry { letter: Letter, time: Int, is_missed_train: Bool, bag: Size, text: Text }

pub type World {
  offices: List<Station>,
  services: List<Service>,
  letters: List<Letter>,
  plan: List<Bag>,
  loose: List<(Station, Letter)>,
  platforms: List<(Station, Sack)> = [],
  abandoned: List<(Station, Sack)> = [],
  hooks: Map<Station, Sack> = Map(),
  trains: List<Sack> = [],  // in the order that they were snatched
  delivered: List<(Int, Letter)> = [],
  pub readonly missed: List<(Letter, Size, Size)> = [],  // with the bag and the leg
  diary: List<Entry> = [],
}

pub fn World.new(offices: [Station], services: [Service], letters: [Letter], plan: [Bag]) -> World {
  World { offices, services, letters, plan, loose: letters.map(letter => (letter.from, letter)) }
}

// Call this for each minute in turn.
pub fn World.tick(edit self, now: Int) {
  for service in copy @services {
    for pass in service.passes {
      if pass.time == now { @pass(service.train, pass) }
    }
  }

  var absent = List<Sack>()
  for bag in 0..@plan.size {
    @fill(bag, now, edit absent)
    @relay(bag, now)
  }

  for sack in absent {
    @miss(sack, "at {hour(now)} the letter was {@whereabouts(sack.letters[0])}")
  }
}

fn World.ride(self, sack: Sack) -> Ride { @plan[sack.bag].rides[sack.leg] }

fn World.label(self, sack: Sack) -> Text { @plan[sack.bag].label }

fn World.pass(edit self, train: Train, pass: Pass) {
  here = pass.station
  due = @trains.filter(sack => @ride(sack).train == train and @ride(sack).to == pass)
  if due.first() is some(first) {
    @trains.retain(sack => sack != first)
    @land(first, pass)
    for sack in due[1..] {
      @write(sack, pass.time, "MISSED the drop at {here.title}: bag {@label(first)} had the net")
    }
  }

  if @hooks.get(here) is some(sack) and @ride(sack).train == train {
    @trains.push(sack)
    @write(sack, pass.time, "{here.title}, in bag {@label(sack)} on the {train.title}")
    _ = @hooks.swap_remove(here)
  }
}

fn World.land(edit self, sack: Sack, pass: Pass) {
  here = pass.station
  if sack.leg + 1 < @plan[sack.bag].rides.size {
    @write(sack, pass.time, "{here.title}, relayed")
    next = Sack { ..sack, leg: sack.leg + 1 }
    due = @ride(next).from.time - 10
    if due < pass.time {
      @miss(next, "it was due on the hook at {hour(due)}, and landed at {hour(pass.time)}")
      @abandoned.push((here, next))
    } else {
      @platforms.push((here, next))
    }
  } else if @offices.has(here) or sack.letters.all(letter => letter.to == here) {
    for letter in sack.letters {
      if letter.to == here {
        @delivered.push((pass.time, letter))
      } else {
        @loose.push((here, letter))
      }

      fate = if letter.to == here { "delivered" } else { "sorted" }
      @write(Sack { ..sack, letters: [letter] }, pass.time, "{here.title}, {fate}")
    }
  } else {
    @write(sack, pass.time, "{here.title}, left sealed, as there's no sorting office")
    @abandoned.push((here, sack))
  }
}

// Makes up the bag if its first train is due. Each letter that isn't there is added to `absent`.
fn World.fill(edit self, bag: Size, now: Int, edit absent: List<Sack>) {
  first = @plan[bag].rides[0].from
  if first.time - 10 != now { return }

  var sack = Sack { bag, leg: 0, letters: [] }
  for letter in @plan[bag].letters {
    if @loose.has((first.station, letter)) {
      sack.letters.push(letter)
    } else {
      absent.push(Sack { bag, leg: 0, letters: [letter] })
    }
  }

  if sack.letters.size > 0 and @try_hook(first.station, sack, now) {
    @loose.retain(((_, letter)) => not sack.letters.has(letter))
  }
}

fn World.relay(edit self, bag: Size, now: Int) {
  position = @platforms.find_where(((_, sack)) => {
    sack.bag == bag and @ride(sack).from.time - 10 == now
  }) else return

  (station, sack) = @platforms.remove(position)
  if not @try_hook(station, sack, now) { @abandoned.push((station, sack)) }
}

fn World.try_hook(edit self, station: Station, sack: Sack, now: Int) -> Bool {
  if @hooks.get(station) is some(rival) {
    @miss(sack, "bag {@label(rival)} was on the hook at {hour(now)}")
    return false
  }

  @hooks[station] = sack
  true
}

fn World.write(edit self, sack: Sack, time: Int, text: Str, is_missed_train: Bool = false) {
  for letter in sack.letters {
    @diary.push(Entry { letter, time, is_missed_train, bag: sack.bag, text })
  }
}

fn World.miss(edit self, sack: Sack, why: Str) {
  for letter in sack.letters { @missed.push((letter, sack.bag, sack.leg)) }
  Ride { train, from, .. } = @ride(sack)
  what = "MISSED the {train.title} at {from.station.title} (bag {@label(sack)})"
  @write(sack, from.time, "{what}:\n        {why}", is_missed_train: true)
}

// Searches everywhere, so that a lost or doubled letter would show.
pub fn World.places(self, letter: Letter) -> List<Place> {
  var places = List<Place>()
  for (station, each) in @loose {
    if each == letter { places.push(:loose(station)) }
  }

  for (time, each) in @delivered {
    if each == letter { places.push(:delivered(time)) }
  }

  for (station, sack) in @platforms + @abandoned {
    if sack.letters.has(letter) { places.push(:sealed(sack.bag, station)) }
  }

  for station, sack in @hooks {
    if sack.letters.has(letter) { places.push(:on_hook(sack.bag, station)) }
  }

  for sack in @trains {
    if sack.letters.has(letter) { places.push(:aboard(sack.bag, @ride(sack).train)) }
  }

  places
}

pub fn World.arrival(self, letter: Letter) -> Int? {
  @delivered.first_where(each => each.1 == letter).map(each => each.0)
}

pub fn World.is_on_time(self, letter: Letter) -> Bool {
  @arrival(letter) is some(time) and time <= letter.due
}

// Times count from noon.
pub fn hour(time: Int) -> Text {
  "{((time / 60 + 12) % 24).zero_pad(2)}:{(time % 60).zero_pad(2)}"
}

fn World.whereabouts(self, letter: Letter) -> Text {
  [place] = @places(letter) else panic("a letter is in exactly one place")
  match place {
    :loose(station) => "waiting at {station.title}"
    :sealed(bag, station) => "sealed in bag {@plan[bag].label} at {station.title}"
    :on_hook(bag, station) => "in bag {@plan[bag].label} on the hook at {station.title}"
    :aboard(bag, train) => "in bag {@plan[bag].label} on the {train.title}"
    :delivered(time) => "delivered, at {hour(time)}"
  }
}

// What `at` should print, just after that minute's tick.
pub fn World.snapshot(self, now: Int) -> Text {
  var text = "At {hour(now)}"
  for letter in @letters {
    text.add("\n  Letter {letter.number} is {@whereabouts(letter)}")
  }

  text
}

// What `run` should print about the letters, once the last train has gone.
pub fn World.journeys(self) -> Text {
  entries = @diary.sorted_by(entry => (entry.time, entry.is_missed_train, entry.bag))
  var lines = List<Text>()
  for letter in @letters {
    address = "{letter.from.title} to {letter.to.title} by {hour(letter.due)}"
    lines.push("Letter {letter.number}, {address}: {@verdict(letter)}")
    for entry in entries {
      if entry.letter == letter { lines.push("  {hour(entry.time)} {entry.text}") }
    }
  }

  lines.join("\n")
}

fn World.verdict(self, letter: Letter) -> Text {
  time = @arrival(letter) else return "NOT DELIVERED, {@whereabouts(letter)}"
  match time - letter.due {
    late if late > 1 => "LATE by {late} minutes"
    1 => "LATE by 1 minute"
    else => "on time"
  }
}
