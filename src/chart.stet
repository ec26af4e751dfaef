// Every route of every letter, and which of them fit together. A plan wins with no missed
// connection exactly if it sends each letter by one of its routes, and each pair of those fits.
//
// The chart gives each route and each stage an id, so that a search can keep them in a BitSet.
import bitset { BitSet }
import ./railway { Bag, Letter, Network, Ride }
import ./routes { Route }

pub type RouteId = Size  // A position in `Chart.routes`.
pub type StageId = Size  // The same rides have the same id in every route, and make one bag.

// The ids of one letter's routes.
pub data Span { letter: Letter, start: RouteId, end: RouteId }

pub type Chart {
  pub readonly routes: List<Route> = [],
  pub readonly spans: List<Span> = [],
  pub readonly stages_of: List<List<StageId>> = [],  // For each route, its stages.
  pub readonly takers: List<BitSet> = [],            // For each stage, the routes that have it.
  stage_ids: Map<List<Ride>, StageId> = Map(),
  clashing: List<BitSet> = [],  // For each stage, the routes that need one of its hooks or nets.
  fitting: List<BitSet> = [],   // For each route, the other letters' that fit with it.
}

pub fn Chart.new(network: Network, letters: [Letter]) -> Chart {
  var chart = Chart {}
  for letter in letters {
    start = chart.routes.size
    for route in take routes.playable_routes_for(network, letter) { chart.add(route) }
    chart.spans.push(Span { letter, start, end: chart.routes.size })
  }

  chart.clashing = chart.find_clashes(network)
  chart.fitting = chart.spans.flat_map(span => {
    chart.stages_of[span.start..span.end].map(stages => chart.fitting_with(stages, span))
  })

  chart
}

fn Chart.add(edit self, take route: Route) {
  var stages = List<StageId>()
  for rides in route.stages {
    stage = @stage_ids.get_or_insert(rides, @takers.size)
    if stage == @takers.size { @takers.push(BitSet()) }
    @takers[stage].add(@routes.size)
    stages.push(stage)
  }

  @stages_of.push(stages)
  @routes.push(route)
}

// Returns, for each stage, the routes that clash with it.
fn Chart.find_clashes(self, network: Network) -> List<BitSet> {
  var by_ride = Map<Ride, BitSet>()
  for ride in network.rides() {
    var clashing = BitSet()
    for rides, stage in @stage_ids {
      if routes.clash([ride], rides) { clashing.add_all(@takers[stage]) }
    }

    by_ride[ride] = clashing
  }

  var by_stage = List.filled(@takers.size, BitSet())
  for rides, stage in @stage_ids {
    for ride in rides { by_stage[stage].add_all(by_ride[ride]) }

    // A route that has the same stage shares its bag, so that isn't a clash.
    by_stage[stage].remove_all(@takers[stage])
  }

  by_stage
}

fn Chart.fitting_with(self, stages: [StageId], own: Span) -> BitSet {
  var fitting = own.to_set().complement(below: @routes.size)
  for stage in stages { fitting.remove_all(@clashing[stage]) }
  fitting
}

// Before anything is picked, every route is open.
pub fn Chart.all_open(self) -> BitSet { BitSet().complement(below: @routes.size) }

// Returns the routes that can be taken if the bag is to make all of its rides with its letters.
pub fn Chart.allowed_by(self, bag: Bag) -> BitSet {
  stage = @stage_ids.get(bag.rides) else return BitSet()
  var allowed = @clashing[stage].complement(below: @routes.size)
  for span in @spans {
    if not bag.letters.has(span.letter) { continue }
    var elsewhere = span.to_set()
    elsewhere.remove_all(@takers[stage])
    allowed.remove_all(elsewhere)
  }

  allowed
}

// Returns what's open to the other letters once this route is picked.
pub fn Chart.after(self, open: BitSet, route: RouteId) -> BitSet { common(open, @fitting[route]) }

pub fn common(one: BitSet, other: BitSet) -> BitSet {
  var both = copy one
  both.retain_all(other)
  both
}

// Says whether each of these letters still has a route.
pub fn has_room(open: BitSet, spans: [Span]) -> Bool {
  spans.all(span => open.first_from(span.start) is some(route) and route < span.end)
}

// Says whether each of these letters can take an open route, so that they all fit together.
pub fn Chart.has_win(self, open: BitSet, waiting: [Span]) -> Bool {
  if not has_room(open, waiting) { return false }
  spans = tightest_first(open, waiting)
  span = spans.first() else return true
  span.routes_in(open).any(route => @has_win(@after(open, route), spans[1..]))
}

// Puts the letters with the fewest open routes first, which is the quickest order to search in.
pub fn tightest_first(open: BitSet, spans: [Span]) -> List<Span> {
  spans.sorted_by(span => open.count_in(span.start, span.end))
}

pub fn Span.routes_in(self, open: BitSet) -> List<RouteId> {
  var found = List<RouteId>()
  open.each_in(@start, @end, route => found.push(route))
  found
}

fn Span.to_set(self) -> BitSet {
  var set = BitSet()
  _ = set.add_range(@start, @end)
  set
}
