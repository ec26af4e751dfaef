// The first nights, which are made by hand. Each teaches one idea.
import ./clock
import ./orders
import ./puzzle { Puzzle }
import ./railway { Letter, Network, Site, Station, service }

pub const count = 5

pub fn lesson(number: Int) -> Puzzle? {
  match number {
    1 => first_bag()
    2 => changing_trains()
    3 => sorting_office()
    4 => wrong_way()
    5 => one_drop()
    else => none
  }
}

const straight_line: List<Site> = [
  Site { station: :ashby, column: 0, row: 0 },
  Site { station: :brook, column: 1, row: 0 },
  Site { station: :crewe, column: 2, row: 0 },
]

const branch_line = straight_line + [Site { station: :derby, column: 1, row: 1 }]
const long_line = straight_line + [Site { station: :derby, column: 3, row: 0 }]

fn first_bag() -> Puzzle {
  assemble(
    "The first bag",
    """
      The night trains never stop. They snatch a bag from a hook at one station, and
      drop it in a net at another. Try this, add a bag for letter 3, and type "run":
        bag 1 2 from Ashby by Lark to Crewe
      """,
    Network {
      sites: straight_line,
      offices: [],
      services: [
        service(:lark, [(:ashby, 22, 0), (:brook, 22, 20), (:crewe, 22, 40)]),
        service(:owl, [(:crewe, 22, 50), (:brook, 23, 10), (:ashby, 23, 30)]),
      ],
    },
    post: [(:ashby, :crewe, 23, 0), (:ashby, :crewe, 22, 45), (:brook, :ashby, 23, 30)],
    solution: ["1 2 Ashby Lark Crewe", "3 Brook Owl Ashby"],
  )
}

fn changing_trains() -> Puzzle {
  assemble(
    "Changing trains",
    """
      A sealed bag can change trains anywhere: add "by TRAIN to STATION" to its order.
      It goes on the hook 10 minutes before its train, so it must have landed by then.
      A station has one hook, and a hook holds one bag.
      """,
    Network {
      sites: branch_line,
      offices: [],
      services: [
        service(:lark, [(:ashby, 22, 0), (:brook, 22, 20), (:crewe, 22, 40)]),
        service(:meteor, [(:ashby, 22, 25), (:brook, 22, 45), (:crewe, 23, 5)]),
        service(:nomad, [(:brook, 22, 25), (:derby, 22, 45)]),
        service(:owl, [(:brook, 22, 50), (:derby, 23, 10)]),
      ],
    },
    post: [(:ashby, :crewe, 23, 15), (:ashby, :derby, 23, 15)],
    solution: ["2 Ashby Lark Brook Owl Derby", "1 Ashby Meteor Crewe"],
  )
}

fn sorting_office() -> Puzzle {
  assemble(
    "The sorting office",
    """
      A sorting office (*) opens any bag that ends its journey there, so that you can
      put its letters in new bags. Any other station accepts a bag only if all the
      letters in it are for that station.
      """,
    Network {
      sites: branch_line,
      offices: [:brook],
      services: [
        service(:lark, [(:ashby, 22, 0), (:brook, 22, 20), (:crewe, 22, 40)]),
        service(:meteor, [(:derby, 22, 10), (:brook, 22, 30), (:ashby, 22, 50)]),
        service(:owl, [(:crewe, 22, 35), (:brook, 22, 55), (:derby, 23, 15)]),
        service(:nomad, [(:brook, 22, 45), (:crewe, 23, 5)]),
      ],
    },
    post: [
      (:ashby, :brook, 22, 30),
      (:ashby, :crewe, 23, 15),
      (:ashby, :derby, 23, 15),
      (:derby, :crewe, 23, 30),
    ],
    solution: [
      "1 2 3 Ashby Lark Brook",
      "4 Derby Meteor Brook",
      "2 4 Brook Nomad Crewe",
      "3 Brook Owl Derby",
    ],
  )
}

fn wrong_way() -> Puzzle {
  assemble(
    "The wrong way",
    """
      Two letters need the Meteor, and Brook has one hook. But a train can carry any
      number of bags, if it snatches them at different stations.
      """,
    Network {
      sites: long_line,
      offices: [:ashby],
      services: [
        service(:lark, [(:derby, 21, 20), (:crewe, 21, 40), (:brook, 22, 0), (:ashby, 22, 20)]),
        service(:meteor, [(:ashby, 22, 40), (:brook, 23, 0), (:crewe, 23, 20), (:derby, 23, 40)]),
      ],
    },
    post: [(:brook, :ashby, 22, 30), (:brook, :crewe, 23, 30), (:brook, :derby, 23, 45)],
    solution: ["1 2 Brook Lark Ashby", "2 Ashby Meteor Crewe", "3 Brook Meteor Derby"],
  )
}

fn one_drop() -> Puzzle {
  assemble(
    "One drop",
    """
      A train drops just one bag at each station. If two aboard are meant for the same
      net, the one that was snatched later is carried off into the night.
      """,
    Network {
      sites: branch_line,
      offices: [:derby],
      services: [
        service(:lark, [(:ashby, 22, 0), (:brook, 22, 20), (:derby, 22, 40)]),
        service(:meteor, [(:crewe, 22, 15), (:brook, 22, 35), (:derby, 22, 55)]),
        service(:nomad, [(:ashby, 22, 30), (:brook, 22, 50)]),
        service(:owl, [(:derby, 23, 10), (:brook, 23, 30), (:crewe, 23, 50)]),
      ],
    },
    post: [
      (:ashby, :brook, 23, 0),
      (:ashby, :crewe, 0, 0),
      (:brook, :crewe, 0, 0),
      (:brook, :derby, 23, 0),
    ],
    solution: [
      "2 Ashby Lark Derby",
      "3 4 Brook Meteor Derby",
      "1 Ashby Nomad Brook",
      "2 3 Derby Owl Crewe",
    ],
  )
}

// Each item of `post` is a letter's origin, its address, and the hour and minute when it's due.
fn assemble(
  title: Str,
  briefing: Str,
  network: Network,
  post: [(Station, Station, Int, Int)],
  solution: [Str],
) -> Puzzle {
  var letters = List<Letter>()
  for index, (from, to, hour, minute) in post {
    letters.push(Letter { number: index + 1, from, to, due: clock.at(hour, minute) })
  }

  bags = solution.map(
    order => orders.parse_bag(network, letters, "", orders.split_words(order))
  ) catch _ {
    panic("a lesson's solution is a valid order")
  }

  Puzzle.checked(title, briefing, network, letters, bags) else panic("a lesson's solution wins")
}

test "every lesson can be won" { expect lesson(each(1..=count)) is not none }

expect lesson(count + 1) is none
