// A small network that the tests share.
//
//   Ashby --- Brook --- Crewe*
//               |
//             Derby
import ./clock
import ./railway { Bag, Letter, Network, Ride, Site, Station, Train, service }

pub fn network() -> Network {
  Network {
    sites: [
      Site { station: :ashby, column: 0, row: 0 },
      Site { station: :brook, column: 1, row: 0 },
      Site { station: :crewe, column: 2, row: 0 },
      Site { station: :derby, column: 1, row: 1 },
    ],
    offices: [:crewe],
    services: [
      service(:lark, [(:ashby, 23, 0), (:brook, 23, 20), (:crewe, 23, 40)]),
      service(:meteor, [(:derby, 23, 5), (:brook, 23, 25), (:ashby, 23, 45)]),
      service(:nomad, [(:brook, 23, 30), (:derby, 23, 50)]),
      service(:owl, [(:crewe, 23, 50), (:brook, 0, 10), (:derby, 0, 30)]),
      service(:pilot, [(:crewe, 23, 45), (:brook, 0, 5), (:ashby, 0, 25)]),
    ],
  }
}

pub fn letters() -> List<Letter> {
  [
    Letter { number: 1, from: :ashby, to: :brook, due: clock.at(0, 10) },
    Letter { number: 2, from: :ashby, to: :crewe, due: clock.at(23, 40) },
    Letter { number: 3, from: :brook, to: :derby, due: clock.at(0, 0) },
  ]
}

pub fn letter(number: Int) -> Letter { letters()[number - 1] }

// Each leg is a train and the station where it drops the bag.
pub fn bag(label: Str, numbers: [Int], from: Station, legs: [(Train, Station)]) -> Bag {
  var rides = List<Ride>(), station = from
  for (train, to) in legs {
    rides.push(network().ride(train, station, to) catch _ { panic("the sample has no such ride") })
    station = to
  }

  Bag { label, letters: numbers.map(number => letter(number)), rides }
}
