// What a night is made of: stations, trains and letters, and the bags that the player makes up.
import ./clock { Minute }

// How long a bag hangs on the hook before its train passes.
pub const hook_minutes = 10

// How many minutes late a train may run.
pub type Delay = Int where 0 <= it <= 60

// No two names begin with the same letter, so that the player can type just that.
pub table Station | title: Str {
  ashby           | "Ashby"
  brook           | "Brook"
  crewe           | "Crewe"
  derby           | "Derby"
  eling           | "Eling"
  fleet           | "Fleet"
  goole           | "Goole"
  hythe           | "Hythe"
  isley           | "Isley"
}

pub table Train | title: Str {
  lark          | "Lark"
  meteor        | "Meteor"
  nomad         | "Nomad"
  owl           | "Owl"
  pilot         | "Pilot"
  raven         | "Raven"
  swift         | "Swift"
  vixen         | "Vixen"
  wraith        | "Wraith"
}

// A station's place on the map's grid.
pub data Site { station: Station, column: u8, row: u8 }

// The moment when a train goes through a station.
pub data Pass { station: Station, time: Minute } where time >= hook_minutes

// A train's one run of the night. It passes no station twice.
pub data Service { train: Train, passes: List<Pass> }
  where every j in 0..passes.size {
    every i in 0..j {
      passes[i].time < passes[j].time and passes[i].station != passes[j].station
    }
  }

pub data Letter { number: Int, from: Station, to: Station, due: Minute } where from != to

pub data Network { sites: List<Site>, offices: List<Station>, services: List<Service> }

// A bag's way from one station's hook to a later station's net.
pub data Ride { train: Train, from: Pass, to: Pass } where from.time < to.time

// The player's order for one bag: what goes in it, and the trains that relay it.
pub data Bag { label: Text, letters: List<Letter>, rides: List<Ride> } where rides.size > 0

pub type NoRide =
  | not_running(Train)
  | not_passing(Train, Station)
  | wrong_order(Train, Station, Station)

pub fn Network.ride(self, train: Train, from: Station, to: Station) -> Ride {
  claim if succeeds {
    result.train == train
      and result.from.station == from
      and result.to.station == to
      and @runs(result)
  }

  service = @service_of(train)
  start = service.pass_at(from) else fail NoRide.not_passing(train, from)
  end = service.pass_at(to) else fail NoRide.not_passing(train, to)
  if start.time >= end.time { fail NoRide.wrong_order(train, from, to) }

  Ride { train, from: start, to: end }
}

pub fn Network.rides(self) -> List<Ride> { @services.flat_map(service => service.rides()) }

pub fn Network.service_of(self, train: Train) -> Service {
  @services.first_where(each => each.train == train) else fail NoRide.not_running(train)
}

// Returns the network with this run in place of its train's old one.
pub fn Network.with_service(self, changed: Service) -> Network {
  Network {
    ..self,
    services: @services.map(each => if each.train == changed.train { changed } else { each }),
  }
}

// Returns the trains that are behind their own timetable, in its order, and by how many minutes.
pub fn Network.late_trains(self, own: Network) -> List<(Train, Int)> {
  require @services.size == own.services.size

  // Every train that's late is listed, with its true delay.
  claim every at, service in @services {
    every minutes in 1..=60 {
      if service.runs_behind(own.services[at], minutes) { result.has((service.train, minutes)) }
    }
  }

  // Nothing else is.
  claim every late in result {
    late.1 > 0 and any at in 0..@services.size {
      @services[at].train == late.0 and every minutes in 0..=60 {
        if @services[at].runs_behind(own.services[at], minutes) { late.1 == minutes }
      }
    }
  }

  var late = List<(Train, Int)>()
  for at, service in @services {
    minutes = service.passes[0].time - own.services[at].passes[0].time
    if minutes > 0 { late.push((service.train, minutes)) }
  }

  late
}

// The timetable has this train passing both stations at those times.
pub spec fn Network.runs(self, ride: Ride) -> Bool {
  any each in @services {
    each.train == ride.train
      and (any pass in each.passes { pass == ride.from })
      and any pass in each.passes { pass == ride.to }
  }
}

// The bag has only letters from this post, and takes only rides from this timetable.
pub spec fn Bag.belongs_to(self, network: Network, post: [Letter]) -> Bool {
  (every letter in @letters { post.has(letter) }) and every ride in @rides { network.runs(ride) }
}

// The same train passes the same stations, each that many minutes later.
pub spec fn Service.runs_behind(self, own: Service, minutes: Int) -> Bool {
  @train == own.train and @passes.size == own.passes.size and every i, pass in own.passes {
    @passes[i].station == pass.station and @passes[i].time == pass.time + minutes
  }
}

// The ride starts and ends that many minutes after its train's own times.
pub spec fn Ride.runs_behind(self, own: Service, minutes: Int) -> Bool {
  (any pass in own.passes {
    pass.station == @from.station and pass.time + minutes == @from.time
  })
    and any pass in own.passes {
      pass.station == @to.station and pass.time + minutes == @to.time
    }
}

// The two orders differ in nothing but their times.
pub spec fn Bag.is_same_order(self, other: Bag) -> Bool {
  @label == other.label
    and @letters == other.letters
    and @rides.size == other.rides.size
    and every leg, ride in other.rides {
      @rides[leg].train == ride.train
        and @rides[leg].from.station == ride.from.station
        and @rides[leg].to.station == ride.to.station
    }
}

pub fn Network.offers(self, ride: Ride) -> Bool {
  @services.any(
    each => each.train == ride.train and each.passes.has(ride.from) and each.passes.has(ride.to)
  )
}

// Counts steps along the map's rows and columns, whether or not there's track.
pub fn Network.distance(self, from: Station, to: Station) -> Int {
  one = @site(from)
  other = @site(to)
  (Int(one.column) - other.column).abs() + (Int(one.row) - other.row).abs()
}

fn Network.site(self, station: Station) -> Site {
  @sites.first_where(site => site.station == station) else panic("the station is on the map")
}

pub fn Service.pass_at(self, station: Station) -> Pass? {
  @passes.first_where(pass => pass.station == station)
}

pub fn Service.late_by(self, minutes: Delay) -> Service {
  claim result.runs_behind(self, minutes)

  Service { train: @train, passes: @passes.map(pass => Pass { ..pass, time: pass.time + minutes }) }
}

pub fn Service.rides(self) -> List<Ride> {
  var rides = List<Ride>()
  for index, from in @passes {
    for to in @passes[index + 1..] { rides.push(Ride { train: @train, from, to }) }
  }

  rides
}

pub fn Ride.hung_at(self) -> Minute { @from.time - hook_minutes }

// The hook is free again in the minute when a train snatches its bag.
pub fn Ride.shares_hook_with(self, other: Ride) -> Bool {
  @from.station == other.from.station and (@from.time - other.from.time).abs() < hook_minutes
}

pub fn Ride.shares_drop_with(self, other: Ride) -> Bool {
  @train == other.train and @to.station == other.to.station
}

// Returns the same order, with its rides' times read from this timetable.
pub fn Bag.retimed(self, network: Network) -> Bag {
  claim result.is_same_order(self)
  claim every ride in result.rides { network.runs(ride) }

  rides = @rides.map(ride => network.ride(ride.train, ride.from.station, ride.to.station)) catch _ {
    panic("a late train passes the same stations")
  }

  Bag { ..self, rides }
}

pub fn Bag.is_called(self, word: Str) -> Bool { @label.equals_no_case_ascii(word) }

// Returns A to Z, then AA, AB and so on.
pub fn bag_label(bags_before: Size) -> Text {
  last = "{Char(u8('A' + bags_before % 26))}"
  if bags_before < 26 { last } else { bag_label(bags_before / 26 - 1) + last }
}

// Lets a timetable be written as it's printed: each pass is a station, an hour and a minute.
pub fn service(train: Train, passes: [(Station, Int, Int)]) -> Service {
  Service {
    train,
    passes: passes.map(((station, hour, minute)) => Pass { station, time: clock.at(hour, minute) }),
  }
}
