// Why hanging one more bag keeps the claims on a Night.
part of night

spec fn last_holder(trips: [Trip], letter: Letter) -> Int? {
  trips.find_last_where(trip => trip.letters.has(letter))
}

// The letter is lying where the trip starts: loose for a first ride, or else in the same bag.
spec fn can_join(trips: [Trip], trip: Trip, letter: Letter) -> Bool {
  at = last_holder(trips, letter)
    else return trip.leg == 0 and letter.from == trip.ride.from.station
  last = trips[at]
  last.ride.to.station == trip.ride.from.station
    and lands_before(last, trip)
    and if trip.leg == 0 {
      last.ending == :opened and letter.to != trip.ride.from.station
    } else {
      last.ending == :relayed and last.bag == trip.bag and last.leg + 1 == trip.leg
    }
}

// Each letter can join the trip, and a relayed bag goes on as it came.
spec fn may_follow(trips: [Trip], trip: Trip) -> Bool {
  trip.letters.size > 0 and every letter in trip.letters {
    can_join(trips, trip, letter)
      and if trip.leg > 0 and last_holder(trips, letter) is some(at) {
        hold_the_same(trips[at], trip)
      }
  }
}

// If one letter of a relayed bag is ready for the next ride, they all are.
proof fn relay_is_whole(night: Night, order: Bag, trip: Trip) {
  require every each in night.trips {
    if each.bag == trip.bag { follows_order(each, order) }
  }

  require trip.letters.size > 0,
    every letter in trip.letters { can_join(night.trips, trip, letter) }
  require every letter in order.letters {
    if can_join(night.trips, trip, letter) { trip.letters.has(letter) }
  }

  claim may_follow(night.trips, trip)

  trips = night.trips
  prove every letter in trip.letters {
    if trip.leg > 0 and last_holder(trips, letter) is some(at) { hold_the_same(trips[at], trip) }
  } by {
    if trip.leg > 0 and last_holder(trips, letter) is some(at) {
      // This letter hasn't gone on, so nor has any that came with it.
      prove every other in trips[at].letters { last_holder(trips, other) == at }

      // The bag made that ride just once, or it would have shared a hook with itself.
      prove every j in 0..trips.size {
        if trips[j].bag == trip.bag and trips[j].leg == trips[at].leg { j == at }
      }
    }
  }
}

proof fn keeps_relays(night: Night, trip: Trip) {
  require may_follow(night.trips, trip)
  claim if trip.leg > 0 {
    any i in 0..night.trips.size { is_relay(night.trips[i], trip) }
  }
}

proof fn keeps_together(night: Night, trip: Trip) {
  require may_follow(night.trips, trip)
  claim every i in 0..=night.trips.size {
    if (night.trips + [trip])[i].ending == :relayed { stays_together(night.trips + [trip], i) }
  }
}

proof fn keeps_apart(night: Night, trip: Trip) {
  require may_follow(night.trips, trip)
  claim every earlier in night.trips {
    every letter in trip.letters {
      if earlier.letters.has(letter) {
        lands_before(earlier, trip) and not is_delivery(earlier, letter)
      }
    }
  }
}

proof fn keeps_journeys(night: Night, trip: Trip) {
  require may_follow(night.trips, trip)
  claim every letter in trip.letters { continues_journey(night.trips, trip, letter) }
}

// Nothing that has happened so far is after this ride's time on the hook.
spec fn Night.is_no_later_than(self, ride: Ride) -> Bool {
  (every trip in @trips { trip.ride.from.time <= ride.from.time })
    and every miss in @misses { miss.ride.from.time <= ride.from.time }
}

spec fn comes_before(one: Booking, other: Booking) -> Bool {
  one.ride.from.time <= other.ride.from.time and (one.bag != other.bag or one.leg != other.leg)
}

spec fn has_no_repeats(bookings: [Booking]) -> Bool {
  every j in 0..bookings.size {
    every i in 0..j {
      bookings[i].bag != bookings[j].bag or bookings[i].leg != bookings[j].leg
    }
  }
}

// The night hasn't yet come to this booking.
spec fn Night.is_before(self, booking: Booking) -> Bool {
  @is_no_later_than(booking.ride)
    and (every trip in @trips { trip.bag != booking.bag or trip.leg != booking.leg })
    and every miss in @misses { miss.bag != booking.bag or miss.leg != booking.leg }
}

// The night is as it was, but for what became of this booking.
spec fn Night.only_adds(self, was: Night, booking: Booking) -> Bool {
  was.trips.is_prefix_of(@trips)
    and was.misses.is_prefix_of(@misses)
    and (every trip in @trips[was.trips.size..] {
      trip.bag == booking.bag and trip.leg == booking.leg and trip.ride == booking.ride
    })
    and every miss in @misses[was.misses.size..] {
      miss.bag == booking.bag and miss.leg == booking.leg and miss.ride == booking.ride
    }
}

spec fn Night.accounts_for(self, booking: Booking, order: Bag) -> Bool {
  every letter in order.letters {
    made(@trips, booking.bag, booking.leg, letter)
      or missed(@misses, booking.bag, booking.leg, letter)
  }
}

proof fn keeps_causes(night: Night, trip: Trip) {
  require night.is_no_later_than(trip.ride)
  claim every miss in night.misses { has_cause(night.trips + [trip], miss) }
}

// A letter that isn't ready for a ride isn't lying there for it, by the meaning of `is_at`.
proof fn absence_is_real(night: Night, booking: Booking, letter: Letter) {
  require night.is_no_later_than(booking.ride) and not night.is_ready(letter, booking)
  claim has_cause(night.trips, booking.miss(letter, :not_ready))

  trips = night.trips
  prove every i in 0..trips.size {
    if trips[i].letters.has(letter)
        and is_untouched(
          trips,
          letter,
          trips[i].ride.to.time,
          booking.ride.from.time - hook_minutes,
        ) {
      last_holder(trips, letter) == i
    }
  }
}

// A bag made each of its earlier rides before it set off on this trip.
proof fn came_by(night: Night, j: Int, leg: Int) {
  require 0 <= j < night.trips.size and 0 <= leg < night.trips[j].leg
  claim any trip in night.trips {
    trip.bag == night.trips[j].bag
      and trip.leg == leg
      and trip.ride.to.time <= night.trips[j].ride.from.time
  }

  decreases j

  trips = night.trips
  prove every i in 0..j {
    if leg < trips[i].leg {
      any trip in trips {
        trip.bag == trips[i].bag
          and trip.leg == leg
          and trip.ride.to.time <= trips[i].ride.from.time
      }
    }
  } by {
    if leg < trips[i].leg { came_by(night, i, leg) }
  }
}

// A bag that's ready for a ride has finished its earlier ones, and hasn't begun its later ones.
proof fn is_not_its_own_rival(night: Night, booking: Booking, order: Bag, letter: Letter) {
  require every trip in night.trips {
    if trip.bag == booking.bag { follows_order(trip, order) }
  }

  require every trip in night.trips { trip.bag != booking.bag or trip.leg != booking.leg }
  require night.is_ready(letter, booking)
  claim every trip in night.trips {
    if trip.bag == booking.bag { not trip.ride.shares_hook_with(booking.ride) }
  }

  trips = night.trips
  prove every j in 0..trips.size {
    if trips[j].bag == booking.bag { trips[j].ride.to.time <= booking.ride.hung_at() }
  } by {
    if booking.leg < trips[j].leg { came_by(night, j, booking.leg) }
    if last_holder(trips, letter) is some(at) and trips[j].leg < trips[at].leg {
      came_by(night, at, trips[j].leg)
    }
  }
}
