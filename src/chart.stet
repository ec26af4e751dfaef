// Every route of every letter, and which of them fit together. A plan wins with no missed
// connection exactly if it sends each letter by one of its routes, and each pair of those fits.
//
// A route is known by its position in the chart, so that a search can keep the routes that are
// still open to it in a BitSet.
import bitset { BitSet }
import ./railway { Bag, Letter, Network, Ride }
import ./routes { Route }

// The positions of one letter's routes.
pub data Span { letter: Letter, start: Size, end: Size }

pub type Chart {
  pub readonly routes: List<Route> = [],
  pub readonly spans: List<Span> = [],
  pub readonly takers: Map<List<Ride>, BitSet> = Map(),  // For each stage, the routes that have it.
  rivals: Map<Ride, BitSet> = Map(),  // For each ride, those that need its hook or its net.
  companions: List<BitSet> = [],  // For each route, the other letters' that fit with it.
}

pub fn Chart.new(network: Network, letters: [Letter]) -> Chart {
  var chart = Chart {}
  for letter in letters {
    start = chart.routes.size
    chart.routes.append(routes.playable_routes_for(network, letter))
    chart.spans.push(Span { letter, start, end: chart.routes.size })
  }

  for position, route in chart.routes {
    for stage in route.stages { chart.takers.get_or_insert(stage, BitSet()).add(position) }
  }

  for ride in network.rides() {
    var rivals = BitSet()
    for stage, takers in chart.takers {
      if routes.clash([ride], stage) { rivals.add_all(takers) }
    }

    chart.rivals[ride] = rivals
  }

  chart.companions = chart.spans.flat_map(span => {
    chart.routes[span.start..span.end].map(route => chart.fitting_with(route, span))
  })

  chart
}

fn Chart.fitting_with(self, route: Route, own: Span) -> BitSet {
  var fitting = own.to_set().complement(below: @routes.size)
  for stage in route.stages { fitting.remove_all(@clashing_with(stage)) }
  fitting
}

// A route that has the same stage shares its bag, so that isn't a clash.
fn Chart.clashing_with(self, stage: [Ride]) -> BitSet {
  var clashing = BitSet()
  for ride in stage { clashing.add_all(@rivals[ride]) }
  clashing.remove_all(@takers[stage])
  clashing
}

pub fn Chart.all_open(self) -> BitSet { BitSet().complement(below: @routes.size) }

// Returns the routes that can be taken if the bag is to make all of its rides with its letters.
pub fn Chart.allowed_by(self, bag: Bag) -> BitSet {
  takers = @takers.get(bag.rides) else return BitSet()
  var allowed = @clashing_with(bag.rides).complement(below: @routes.size)
  for span in @spans {
    if not bag.letters.has(span.letter) { continue }
    var elsewhere = span.to_set()
    elsewhere.remove_all(takers)
    allowed.remove_all(elsewhere)
  }

  allowed
}

// Returns what's open to the other letters once this route is picked.
pub fn Chart.after(self, open: BitSet, route: Size) -> BitSet { common(open, @companions[route]) }

pub fn common(one: BitSet, other: BitSet) -> BitSet {
  var both = copy one
  both.retain_all(other)
  both
}

// Says whether each of these letters still has a route.
pub fn has_room(open: BitSet, spans: [Span]) -> Bool {
  spans.all(span => open.first_from(span.start) is some(route) and route < span.end)
}

// Says whether each of these letters can take an open route, so that they all fit together.
pub fn Chart.has_win(self, open: BitSet, waiting: [Span]) -> Bool {
  if not has_room(open, waiting) { return false }
  spans = tightest_first(open, waiting)
  span = spans.first() else return true
  span.routes_in(open).any(route => @has_win(@after(open, route), spans[1..]))
}

// Puts the letters with the fewest open routes first, which is the quickest order to search in.
pub fn tightest_first(open: BitSet, spans: [Span]) -> List<Span> {
  spans.sorted_by(span => open.count_in(span.start, span.end))
}

pub fn Span.routes_in(self, open: BitSet) -> List<Size> {
  var found = List<Size>()
  open.each_in(@start, @end, route => found.push(route))
  found
}

fn Span.to_set(self) -> BitSet {
  var set = BitSet()
  _ = set.add_range(@start, @end)
  set
}
