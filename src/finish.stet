// Finds a best finish: the win with the fewest bags, of those that only add to the player's plan.
//
// Ties are settled by the wins alone, and never by the plan or the order of the search. A step
// towards the chosen finish only rules out others, so it's still the one chosen after that step.
import bitset { BitSet }
import ./chart { Chart, RouteId, Span, StageId, common, has_room, tightest_first }
import ./railway { Bag, Letter }
import ./routes

// A route has been picked for some letters, and the others are waiting.
data Branch {
  picked: List<(Letter, RouteId)>,
  stages: BitSet,  // Each stage of the picked routes takes one bag.
  waiting: List<Span>,
  open: BitSet,
}

type Search { best: (Rank, Branch)? = none }

// The better win sorts first: it has fewer bags, or else the earlier route in the chart for the
// first letter on which the two differ.
type Rank = (Int, List<RouteId>)

// Returns the plan's bags in their places, each with all that it has to hold, and then the new
// bags, which have no labels.
pub fn best_finish(chart: Chart, plan: [Bag]) -> List<Bag>? {
  // Two bags with the same rides would want the same hook.
  if Set.of(plan.map(bag => bag.rides)).size < plan.size { return none }

  var open = chart.all_open()
  for bag in plan { open = common(open, chart.allowed_by(bag)) }

  var search = Search {}
  waiting = tightest_first(open, chart.spans)
  search.explore(chart, Branch { picked: [], stages: BitSet(), waiting, open })

  picked = (try search.best).1.picked.sorted_by(((letter, _)) => letter.number)
  bags = routes.to_plan(picked.map(((letter, route)) => (letter, chart.routes[route])))
  filled = plan.map(mine => {
    full = bags.first_where(bag => bag.rides == mine.rides) else panic("a finish keeps each bag")
    Bag { ..mine, letters: full.letters }
  })

  filled + bags.filter(bag => not plan.any(mine => mine.rides == bag.rides))
}

// Tries the next letter's routes, most promising first, while they could still do better.
fn Search.explore(edit self, chart: Chart, branch: Branch) {
  span = branch.waiting.first() else {
    @best = (rank_at_best(chart, branch), branch)
    return
  }

  var children = List<Branch>()
  for route in span.routes_in(branch.open) {
    open = chart.after(branch.open, route)
    if not has_room(open, branch.waiting[1..]) { continue }

    var stages = copy branch.stages
    for stage in chart.stages_of[route] { stages.add(stage) }
    shareable = chart.stages_of[route].filter(stage => chart.takers[stage].has_any(open))
    if children.any(earlier => earlier.does_as_well(open, stages.count(), shareable)) { continue }

    waiting = tightest_first(open, branch.waiting[1..])
    children.push(Branch { picked: branch.picked + [(span.letter, route)], stages, waiting, open })
  }

  ranked = children.map(child => (rank_at_best(chart, child), child))
  for (hope, child) in ranked.sorted_by(each => each.0) {
    if @best is some((rank, _)) and rank <= hope { return }
    @explore(chart, child)
  }
}

// Says whether the waiting letters could do here whatever they could on another branch, with no
// more bags in all. That one has these routes open, this many bags, and these that they might
// share.
fn Branch.does_as_well(self, open: BitSet, bags: Size, shareable: [StageId]) -> Bool {
  @open.has_all(open) and @stages.count() + shareable.count(stage => not @stages.has(stage)) <= bags
}

// No win on this branch ranks better. Once every letter has its route, this is the win's own rank.
fn rank_at_best(chart: Chart, branch: Branch) -> Rank {
  hoped_for = branch.waiting.map(span => {
    branch.open.first_from(span.start) else panic("a waiting letter has a route")
  })

  (bags_at_least(chart, branch), (branch.picked.map(((_, route)) => route) + hoped_for).sorted())
}

// A waiting letter needs a bag for one stage of any set that has a stage of each of its routes. No
// stage is put in two such sets, so no bag is counted twice.
fn bags_at_least(chart: Chart, branch: Branch) -> Int {
  var bags: Int = branch.stages.count(), counted = copy branch.stages
  for span in branch.waiting {
    open = span.routes_in(branch.open)
    while one_stage_of_each(chart, open, except: counted) is some(stages) {
      counted.add_all(stages)
      bags += 1
    }
  }

  bags
}

fn one_stage_of_each(chart: Chart, open: [RouteId], except: BitSet) -> BitSet? {
  var stages = BitSet()
  for route in open {
    if chart.stages_of[route].any(stage => stages.has(stage)) { continue }
    stages.add(try chart.stages_of[route].first_where(stage => not except.has(stage)))
  }

  if stages.is_empty() { none } else { stages }
}
