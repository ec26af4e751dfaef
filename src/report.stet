// Tells the player what happened in the night: each letter's journey, and what it missed.
import ./clock { Minute }
import ./night { Miss, Night, Place, Trip, is_at, is_delivery, met_deadline }
import ./posters
import ./railway { Bag, Letter, Pass }

data Entry { time: Minute, text: Text }

pub fn journeys(outcome: Night, plan: [Bag], letters: [Letter]) -> Text {
  letters.map(letter => journey(outcome, plan, letter)).join("\n")
}

pub fn whereabouts(outcome: Night, plan: [Bag], letters: [Letter], time: Minute) -> Text {
  lines = letters.map(letter => {
    "  Letter {letter.number} is {describe(plan, outcome.place_of(letter, time))}"
  })

  "At {clock.format(time)}\n{lines.join("\n")}"
}

fn journey(outcome: Night, plan: [Bag], letter: Letter) -> Text {
  // The journey is headed by this letter's own verdict.
  claim result.starts_with(
    "Letter {letter.number}, {posters.address(letter)}: {verdict(outcome, plan, letter)}"
  )

  var entries = List<Entry>()
  for trip in outcome.trips {
    if trip.letters.has(letter) { entries.append(trip_entries(outcome, plan, trip, letter)) }
  }

  for miss in outcome.misses_of(letter) { entries.push(miss_entry(outcome, plan, miss)) }

  var text = "Letter {letter.number}, {posters.address(letter)}: {verdict(outcome, plan, letter)}"
  for entry in entries.sorted_by(each => each.time) {
    text.add("\n  {clock.format(entry.time)} {entry.text}")
  }

  text
}

fn verdict(outcome: Night, plan: [Bag], letter: Letter) -> Text {
  // A letter is called on time exactly if it reached its address by its deadline.
  claim (result == "on time") == met_deadline(outcome.trips, letter)

  // If it got there later, the player is told by how much.
  claim every trip in outcome.trips {
    if is_delivery(trip, letter) and trip.ride.to.time > letter.due {
      result == "LATE by {(trip.ride.to.time - letter.due).with_noun("minute", "minutes")}"
    }
  }

  // If it never did, the player is told where the night left it.
  claim if not any trip in outcome.trips { is_delivery(trip, letter) } {
    every place: Place {
      if is_at(outcome.trips, letter, clock.last_minute, place) {
        result == "NOT DELIVERED, {describe(plan, place)}"
      }
    }
  }

  match outcome.place_of(letter, clock.last_minute) {
    :delivered(_) if outcome.is_on_time(letter) => "on time"
    :delivered(time) => "LATE by {(time - letter.due).with_noun("minute", "minutes")}"
    place => "NOT DELIVERED, {describe(plan, place)}"
  }
}

fn trip_entries(outcome: Night, plan: [Bag], trip: Trip, letter: Letter) -> List<Entry> {
  ride = trip.ride
  label = plan[trip.bag].label
  start = "{ride.from.station.title}, in bag {label} on the {ride.train.title}"
  fate = match trip.ending {
    _ if trip.delivers(letter) => "delivered"
    :relayed => "relayed"
    :opened => "sorted"
    :handed_over => panic("a bag is handed over only where all of its letters are going")
    :left_sealed => "left sealed, as there's no sorting office"
    :carried_on =>
      return [Entry { time: ride.from.time, text: start }, missed_drop(outcome, plan, trip)]
  }

  [
    Entry { time: ride.from.time, text: start },
    Entry { time: ride.to.time, text: "{ride.to.station.title}, {fate}" },
  ]
}

fn missed_drop(outcome: Night, plan: [Bag], trip: Trip) -> Entry {
  Pass { station, time } = trip.ride.to
  rival = outcome.trips.first_where(each => each.ride.shares_drop_with(trip.ride))
    else panic("a bag is carried on only because another was dropped")
  Entry {
    time,
    text: "MISSED the drop at {station.title}: bag {plan[rival.bag].label} had the net",
  }
}

fn miss_entry(outcome: Night, plan: [Bag], miss: Miss) -> Entry {
  bag = plan[miss.bag]
  hung_at = clock.format(miss.ride.hung_at())
  why = match miss.cause {
    :hook_taken(rival) => "bag {plan[rival].label} was on the hook at {hung_at}"
    :not_ready if miss.leg > 0 => {
      landed_at = clock.format(bag.rides[miss.leg - 1].to.time)
      "it was due on the hook at {hung_at}, and landed at {landed_at}"
    }
    :not_ready => {
      "at {hung_at} the letter was {describe(plan, outcome.place_of(miss.letter, miss.ride.hung_at()))}"
    }
  }

  Pass { station, time } = miss.ride.from
  Entry {
    time,
    text: "MISSED the {miss.ride.train.title} at {station.title} (bag {bag.label}):\n        {why}",
  }
}

fn describe(plan: [Bag], place: Place) -> Text {
  match place {
    :loose(station) => "waiting at {station.title}"
    :sealed(bag, station) => "sealed in bag {plan[bag].label} at {station.title}"
    :on_hook(bag, station) => "in bag {plan[bag].label} on the hook at {station.title}"
    :aboard(bag, train) => "in bag {plan[bag].label} on the {train.title}"
    :delivered(time) => "delivered, at {clock.format(time)}"
  }
}
