// Runs a plan through the night. The only record is the list of trips that bags made, and a
// letter's place is always read from that.
part night_proofs

import ./clock { Minute }
import ./railway { Bag, Letter, Pass, Ride, Station, Train, hook_minutes }

// What becomes of a bag at the end of a ride.
pub type Ending =
  | relayed      // It waits, sealed, for its next train.
  | opened       // A sorting office empties it.
  | handed_over  // All of its letters are for this station.
  | left_sealed  // It has letters for elsewhere, and nobody here may open it.
  | carried_on   // The train drops another bag here, and keeps this one for the rest of the night.

// A ride that a bag really made. `bag` is a position in the plan, and `leg` one in that bag's
// rides.
pub data Trip { bag: Size, leg: Size, ride: Ride, letters: List<Letter>, ending: Ending }

pub type Cause = not_ready | hook_taken(by_bag: Size)

// A ride that the plan had for a letter, and that left without it.
pub data Miss { bag: Size, leg: Size, ride: Ride, letter: Letter, cause: Cause }

pub type Place =
  | loose(Station)
  | sealed(bag: Size, Station)
  | on_hook(bag: Size, Station)
  | aboard(bag: Size, Train)
  | delivered(Minute)

pub type Night {
  pub readonly offices: List<Station>,
  pub readonly trips: List<Trip> = [],
  misses: List<Miss> = [],
}
  // A hook holds one bag at a time, and a train drops one bag at a time.
  claim every j in 0..@trips.size {
    every i in 0..j {
      take_turns_on_hook(@trips[i].ride, @trips[j].ride) and take_turns_in_net(@trips[i], @trips[j])
    }
  }
  // No bag leaves a station before it has arrived there, and it leaves with the letters it brought.
  claim every j in 0..@trips.size {
    if @trips[j].leg > 0 {
      any i in 0..j { is_relay(@trips[i], @trips[j]) }
    }
  }
  // A letter is never in two bags at once.
  claim every j in 0..@trips.size {
    every i in 0..j {
      every letter in @trips[j].letters {
        if @trips[i].letters.has(letter) { lands_before(@trips[i], @trips[j]) }
      }
    }
  }
  // A letter's journey starts where it was posted and has no gaps, and it changes bags only where
  // one was opened.
  claim every j in 0..@trips.size {
    every letter in @trips[j].letters { continues_journey(@trips[..j], @trips[j], letter) }
  }
  // Only a sorting office opens a bag, and it opens every one that ends there. Any other station
  // accepts a bag exactly if all of its letters are for that station.
  claim every trip in @trips { ends_rightly(trip, @offices) }
  // No letter leaves a bag that's waiting for its next train.
  claim every i in 0..@trips.size {
    if @trips[i].ending == :relayed { stays_together(@trips, i) }
  }
  // A letter that has been delivered never travels again.
  claim every j in 0..@trips.size {
    every i in 0..j {
      every letter in @trips[j].letters { not is_delivery(@trips[i], letter) }
    }
  }
  // A bag is carried past its drop only if another was dropped there.
  claim every j in 0..@trips.size {
    if @trips[j].ending == :carried_on {
      any i in 0..j { took_net(@trips[i], @trips[j]) }
    }
  }
  // A letter misses a ride only if it wasn't there to be hung, or another bag had the hook.
  claim every miss in @misses { has_cause(@trips, miss) }
  // No letter is said to have missed a ride that it made.
  claim every miss in @misses { not made(@trips, miss.bag, miss.leg, miss.letter) }

spec fn take_turns_on_hook(one: Ride, other: Ride) -> Bool {
  one.from.station != other.from.station
    or one.from.time <= other.from.time - hook_minutes
    or other.from.time <= one.from.time - hook_minutes
}

spec fn take_turns_in_net(earlier: Trip, later: Trip) -> Bool {
  earlier.ride.train != later.ride.train
    or earlier.ride.to.station != later.ride.to.station
    or later.ending == :carried_on
}

spec fn took_net(earlier: Trip, later: Trip) -> Bool {
  earlier.ride.train == later.ride.train
    and earlier.ride.to.station == later.ride.to.station
    and earlier.ending != :carried_on
}

spec fn has_cause(trips: [Trip], miss: Miss) -> Bool {
  Pass { station, time } = miss.ride.from
  due = time - hook_minutes
  match miss.cause {
    :hook_taken(rival) => any trip in trips {
      trip.bag == rival
        and rival != miss.bag
        and trip.ride.from.station == station
        and trip.ride.from.time - hook_minutes <= due < trip.ride.from.time
    }
    :not_ready if miss.leg == 0 => not is_at(trips, miss.letter, due, :loose(station))
    :not_ready => not any trip in trips {
      trip.leg + 1 == miss.leg
        and trip.ending == :relayed
        and trip.letters.has(miss.letter)
        and puts_at(trips, trip, miss.letter, due, :sealed(miss.bag, station))
    }
  }
}

// The earlier bag is off its train by the time that the later one goes on the hook.
spec fn lands_before(earlier: Trip, later: Trip) -> Bool {
  earlier.ending != :carried_on and earlier.ride.to.time <= later.ride.from.time - hook_minutes
}

spec fn is_relay(earlier: Trip, later: Trip) -> Bool {
  earlier.ending == :relayed
    and earlier.bag == later.bag
    and earlier.leg + 1 == later.leg
    and hold_the_same(earlier, later)
    and earlier.ride.to.station == later.ride.from.station
    and lands_before(earlier, later)
}

spec fn hold_the_same(one: Trip, other: Trip) -> Bool {
  (every letter in one.letters { other.letters.has(letter) })
    and every letter in other.letters { one.letters.has(letter) }
}

// The trip leaves from where the letter last was, in the same bag unless that one was opened.
spec fn continues_journey(before: [Trip], trip: Trip, letter: Letter) -> Bool {
  last = before.find_last_where(each => each.letters.has(letter))
    else return trip.leg == 0 and trip.ride.from.station == letter.from
  if trip.leg > 0 { return is_relay(before[last], trip) }
  before[last].ending == :opened and before[last].ride.to.station == trip.ride.from.station
}

spec fn ends_rightly(trip: Trip, offices: [Station]) -> Bool {
  here = trip.ride.to.station
  is_all_for_here = every letter in trip.letters { letter.to == here }
  match trip.ending {
    :opened => offices.has(here)
    :handed_over => not offices.has(here) and is_all_for_here
    :left_sealed => not offices.has(here) and not is_all_for_here
    :relayed | :carried_on => true
  }
}

// The trip's letters go on all together, or else none of them travels again.
spec fn stays_together(trips: [Trip], i: Int) -> Bool {
  require 0 <= i < trips.size

  (any j in i + 1..trips.size { hold_the_same(trips[i], trips[j]) })
    or every j in i + 1..trips.size {
      every letter in trips[i].letters { not trips[j].letters.has(letter) }
    }
}

// The trip leaves the letter at its address, and out of its bag.
pub spec fn is_delivery(trip: Trip, letter: Letter) -> Bool {
  trip.letters.has(letter)
    and trip.ending is :opened | :handed_over
    and trip.ride.to.station == letter.to
}

// One ride of one bag in the plan.
data Booking { bag: Size, leg: Size, ride: Ride }

fn Booking.miss(self, letter: Letter, cause: Cause) -> Miss {
  Miss { bag: @bag, leg: @leg, ride: @ride, letter, cause }
}

pub fn run(offices: [Station], plan: [Bag]) -> Night {
  // Nothing travels except as the plan says, a bag stays sealed until its last ride has ended, and
  // the sorting offices are the ones that were given.
  claim every trip in result.trips { follows_plan(trip, plan) }
  claim result.offices == offices

  // Only a ride that the plan has for a letter can be missed.
  claim every miss in result.misses { miss.bag < plan.size and was_ordered(miss, plan[miss.bag]) }

  // Each ride that the plan has for a letter is either made or recorded as a miss.
  claim every bag, order in plan {
    every leg in 0..order.rides.size {
      every letter in order.letters {
        made(result.trips, bag, leg, letter) or missed(result.misses, bag, leg, letter)
      }
    }
  }

  var night = Night { offices }
  bookings = in_hanging_order(plan)
  for done, booking in bookings {
    invariant every trip in night.trips { follows_plan(trip, plan) }
    invariant every later in bookings[done..] { night.is_before(later) }
    invariant every past in bookings[..done] { night.accounts_for(past, plan[past.bag]) }

    night.hang(booking, plan[booking.bag])
  }

  night
}

spec fn made(trips: [Trip], bag: Int, leg: Int, letter: Letter) -> Bool {
  any trip in trips {
    trip.bag == bag and trip.leg == leg and trip.letters.has(letter)
  }
}

spec fn missed(misses: [Miss], bag: Int, leg: Int, letter: Letter) -> Bool {
  any miss in misses {
    miss.bag == bag and miss.leg == leg and miss.letter == letter
  }
}

spec fn was_ordered(miss: Miss, order: Bag) -> Bool {
  order.rides.get(miss.leg) == miss.ride and order.letters.has(miss.letter)
}

spec fn follows_plan(trip: Trip, plan: [Bag]) -> Bool {
  trip.bag < plan.size and follows_order(trip, plan[trip.bag])
}

spec fn follows_order(trip: Trip, order: Bag) -> Bool {
  is_last = trip.leg == order.rides.size - 1
  order.rides.get(trip.leg) == trip.ride
    and (trip.ending == :carried_on or (trip.ending == :relayed) != is_last)
    and every letter in trip.letters { order.letters.has(letter) }
}

// The sort is stable, so if two bags are due on a hook together, the earlier in the plan gets it.
fn in_hanging_order(plan: [Bag]) -> List<Booking> {
  claim every booking in result {
    booking.bag < plan.size and plan[booking.bag].rides.get(booking.leg) == booking.ride
  }

  claim every bag, order in plan {
    every leg in 0..order.rides.size {
      any booking in result { booking.bag == bag and booking.leg == leg }
    }
  }

  claim every j in 0..result.size {
    every i in 0..j { comes_before(result[i], result[j]) }
  }

  var bookings = List<Booking>()
  for position, bag in plan {
    invariant every each in bookings { each.bag < position }
    invariant has_no_repeats(bookings)

    for leg, ride in bag.rides { bookings.push(Booking { bag: position, leg, ride }) }
  }

  bookings.sorted_by(booking => booking.ride.hung_at())
}

// Hangs the bag with those of its letters that are ready, and records a miss for the others.
fn Night.hang(edit self, booking: Booking, order: Bag) {
  proved require every trip in @trips {
    if trip.bag == booking.bag { follows_order(trip, order) }
  }

  proved require @is_before(booking)
  claim @only_adds(old self, booking)
  claim @accounts_for(booking, order)
  claim every miss in @misses[(old @misses).size..] { order.letters.has(miss.letter) }

  Booking { bag, leg, ride } = booking
  letters = order.letters.filter(letter => @is_ready(letter, booking))
  absent = order.letters.filter(letter => not letters.has(letter))
  prove every letter in absent { has_cause(@trips, booking.miss(letter, :not_ready)) } by {
    absence_is_real(self, booking, letter)
  }

  @record_misses(booking, absent, :not_ready)
  if letters.is_empty() { return }
  if @trips.first_where(trip => trip.ride.shares_hook_with(ride)) is some(rival) {
    proof is_not_its_own_rival(self, booking, order, letters[0])
    @record_misses(booking, letters, :hook_taken(rival.bag))
    return
  }

  ending = @ending_of(ride, letters, is_last: leg == order.rides.size - 1)
  trip = Trip { bag, leg, ride, letters, ending }
  proof relay_is_whole(self, order, trip)
  proof keeps_relays(self, trip)
  proof keeps_together(self, trip)
  proof keeps_apart(self, trip)
  proof keeps_journeys(self, trip)
  proof keeps_causes(self, trip)
  @trips.push(trip)
}

fn Night.record_misses(edit self, booking: Booking, letters: [Letter], cause: Cause) {
  proved require every letter in letters {
    has_cause(@trips, booking.miss(letter, cause))
      and not made(@trips, booking.bag, booking.leg, letter)
  }

  claim @misses == old @misses + letters.map(letter => booking.miss(letter, cause))
  claim every letter in letters { missed(@misses, booking.bag, booking.leg, letter) }

  @misses.append(letters.map(letter => booking.miss(letter, cause)))
}

// A bag is filled from loose letters for its first ride, and after that it keeps what it has.
fn Night.is_ready(self, letter: Letter, booking: Booking) -> Bool {
  station = booking.ride.from.station
  last = @last_trip(letter) else return booking.leg == 0 and letter.from == station
  if last.ride.to.station != station or last.ride.to.time > booking.ride.hung_at() { return false }
  if booking.leg == 0 { return last.ending == :opened and letter.to != station }

  last.ending == :relayed and last.bag == booking.bag and last.leg == booking.leg - 1
}

fn Night.ending_of(self, ride: Ride, letters: [Letter], is_last: Bool) -> Ending {
  if @trips.any(trip => trip.ride.shares_drop_with(ride)) { return :carried_on }
  if not is_last { return :relayed }
  if @offices.has(ride.to.station) { return :opened }
  if letters.all(letter => letter.to == ride.to.station) { :handed_over } else { :left_sealed }
}

pub fn Night.last_trip(self, letter: Letter) -> read Trip? {
  @trips.last_where(trip => trip.letters.has(letter))
}

pub fn Trip.delivers(self, letter: Letter) -> Bool {
  @ending is :opened | :handed_over and @ride.to.station == letter.to
}

pub fn Night.delivered_at(self, letter: Letter) -> Minute? {
  claim every trip in @trips {
    if is_delivery(trip, letter) { result == trip.ride.to.time }
  }

  claim result is none or any trip in @trips { is_delivery(trip, letter) }

  last = try @last_trip(letter)
  if last.delivers(letter) { last.ride.to.time } else { none }
}

pub fn Night.is_on_time(self, letter: Letter) -> Bool {
  claim result == met_deadline(@trips, letter)

  @delivered_at(letter) is some(time) and time <= letter.due
}

pub fn Night.is_won(self, letters: [Letter]) -> Bool {
  // A night is won exactly if each letter was dropped at its address by its deadline.
  claim result == every letter in letters { met_deadline(@trips, letter) }

  letters.all(letter => @is_on_time(letter))
}

pub spec fn met_deadline(trips: [Trip], letter: Letter) -> Bool {
  any trip in trips {
    is_delivery(trip, letter) and trip.ride.to.time <= letter.due
  }
}

// Returns the letter's place once everything that happens in that minute has happened.
pub fn Night.place_of(self, letter: Letter, time: Minute) -> Place {
  // Every letter is always in exactly one place, and this is it.
  claim is_at(@trips, letter, time, result)
  claim every other: Place {
    if is_at(@trips, letter, time, other) { other == result }
  }

  trip = @trips.last_where(each => each.letters.has(letter) and each.ride.hung_at() <= time)
    else return :loose(letter.from)
  Ride { train, from, to } = trip.ride
  if time < from.time { return :on_hook(trip.bag, from.station) }
  if time < to.time or trip.ending == :carried_on { return :aboard(trip.bag, train) }
  if trip.delivers(letter) { return :delivered(to.time) }
  if trip.ending == :opened { :loose(to.station) } else { :sealed(trip.bag, to.station) }
}

// What it means for a letter to be in a place. Any of its trips could put it there, so nothing here
// says that there's only one such place, or that there's one at all.
pub spec fn is_at(trips: [Trip], letter: Letter, time: Int, place: Place) -> Bool {
  (place == :loose(letter.from) and is_untouched(trips, letter, 0, time)) or any trip in trips {
    trip.letters.has(letter) and puts_at(trips, trip, letter, time, place)
  }
}

spec fn puts_at(trips: [Trip], trip: Trip, letter: Letter, time: Int, place: Place) -> Bool {
  Ride { train, from, to } = trip.ride
  is_lying_there = to.time <= time and is_untouched(trips, letter, to.time, time)
  match place {
    :on_hook(bag, station) =>
      bag == trip.bag and station == from.station and from.time - hook_minutes <= time < from.time
    :aboard(bag, carrier) => bag == trip.bag
      and carrier == train
      and from.time <= time
      and (time < to.time or trip.ending == :carried_on)
    :sealed(bag, station) => bag == trip.bag
      and station == to.station
      and trip.ending is :relayed | :left_sealed
      and is_lying_there
    :loose(station) =>
      station == to.station and station != letter.to and trip.ending == :opened and is_lying_there
    :delivered(at) => is_delivery(trip, letter) and at == to.time and at <= time
  }
}

// No bag with the letter in it went on a hook in those minutes.
spec fn is_untouched(trips: [Trip], letter: Letter, first: Int, last: Int) -> Bool {
  every trip in trips {
    if trip.letters.has(letter) { not (first <= trip.ride.from.time - hook_minutes <= last) }
  }
}

// Returns the connections that a letter missed. Once it has fallen out of a bag's plan, that bag's
// later rides are left out, since they'd only repeat the news.
pub fn Night.misses_of(self, letter: Letter) -> List<Miss> {
  // These are all of the letter's misses of rides that it was due on, and no others.
  claim every miss: Miss {
    result.has(miss)
      == (@misses.has(miss)
        and miss.letter == letter
        and was_due(@trips, miss.bag, miss.leg, letter))
  }

  @misses.filter(miss => miss.letter == letter and (miss.leg == 0 or @was_relayed_for(miss)))
}

// It's the bag's first ride, or the bag was dropped for it with the letter inside.
spec fn was_due(trips: [Trip], bag: Int, leg: Int, letter: Letter) -> Bool {
  leg == 0 or any trip in trips {
    trip.bag == bag and trip.leg + 1 == leg and trip.ending == :relayed and trip.letters.has(letter)
  }
}

// If a letter was due on a ride and didn't make it, that's among its misses.
pub proof fn no_miss_is_left_out(
  offices: [Station],
  plan: [Bag],
  bag: Size,
  leg: Size,
  letter: Letter,
) {
  require bag < plan.size and leg < plan[bag].rides.size and plan[bag].letters.has(letter)

  claim if run(offices, plan) returns night and night.misses_of(letter) returns told {
    if was_due(night.trips, bag, leg, letter) {
      made(night.trips, bag, leg, letter) or missed(told, bag, leg, letter)
    }
  }
}

fn Night.was_relayed_for(self, miss: Miss) -> Bool {
  @trips.any(trip => {
    trip.bag == miss.bag
      and trip.leg == miss.leg - 1
      and trip.ending == :relayed
      and trip.letters.has(miss.letter)
  })
}
