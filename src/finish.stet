// Finds a best finish: the win with the fewest bags, of those that only add to the player's plan.
//
// Ties are settled by the wins alone, and never by the plan or the order of the search. A step
// towards the chosen finish only rules out others, so it's still the one chosen after that step.
import bitset { BitSet }
import ./chart { Chart, Span, common, has_room, tightest_first }
import ./railway { Bag, Letter, Ride }
import ./routes

// A route has been picked for some letters, and the others are waiting.
data Branch {
  picked: List<(Letter, Size)>,
  stages: BitSet,  // Each stage of the picked routes takes one bag.
  waiting: List<Span>,
  open: BitSet,
}

type Search {
  stages_of: List<List<Size>>,  // Each route's stages, by a number that's the same in every route.
  best: (Rank, Branch)? = none,
}

// The better win sorts first: it has fewer bags, or else the earlier route in the chart for the
// first letter on which the two differ.
type Rank = (Int, List<Size>)

// Returns the plan's bags in their places, each with all that it has to hold, and then the new
// bags, which have no labels.
pub fn best_finish(chart: Chart, plan: [Bag]) -> List<Bag>? {
  // Two bags with the same rides would want the same hook.
  if Set.of(plan.map(bag => bag.rides)).size < plan.size { return none }

  var open = chart.all_routes()
  for bag in plan { open = common(open, chart.allowed_by(bag)) }

  var search = Search { stages_of: number_stages(chart) }
  waiting = tightest_first(open, chart.spans)
  search.explore(chart, Branch { picked: [], stages: BitSet(), waiting, open })

  picked = (try search.best).1.picked.sorted_by(((letter, _)) => letter.number)
  bags = routes.to_plan(picked.map(((letter, route)) => (letter, chart.routes[route])))
  filled = plan.map(mine => {
    full = bags.first_where(bag => bag.rides == mine.rides) else panic("a finish keeps each bag")
    Bag { ..mine, letters: full.letters }
  })

  filled + bags.filter(bag => not plan.any(mine => mine.rides == bag.rides))
}

fn number_stages(chart: Chart) -> List<List<Size>> {
  var numbers = Map<List<Ride>, Size>()
  chart.routes.map(route => route.stages.map(stage => {
    unused = numbers.size
    numbers.get_or_insert(stage, unused)
  }))
}

// Tries the next letter's routes, most promising first, while they could still do better.
fn Search.explore(edit self, chart: Chart, branch: Branch) {
  span = branch.waiting.first() else {
    @best = (@rank_at_best(branch), branch)
    return
  }

  children = span.routes_in(branch.open).filter_map(route => {
    open = chart.after(branch.open, route)
    if not has_room(open, branch.waiting[1..]) { return none }

    var stages = copy branch.stages
    for stage in @stages_of[route] { stages.add(stage) }
    waiting = tightest_first(open, branch.waiting[1..])
    child = Branch { picked: branch.picked + [(span.letter, route)], stages, waiting, open }
    (@rank_at_best(child), child)
  })

  for (hope, child) in children.sorted_by(each => each.0) {
    if @best is some((rank, _)) and rank <= hope { return }
    @explore(chart, child)
  }
}

// No win on this branch ranks better. Once every letter has its route, this is the win's own rank.
fn Search.rank_at_best(self, branch: Branch) -> Rank {
  hoped_for = branch.waiting.map(span => {
    branch.open.first_from(span.start) else panic("a waiting letter has a route")
  })

  (@bags_at_least(branch), (branch.picked.map(((_, route)) => route) + hoped_for).sorted())
}

// A waiting letter adds to the count only the stages that it can't share with any letter that has
// been counted, so no bag is counted twice.
fn Search.bags_at_least(self, branch: Branch) -> Int {
  var bags: Int = branch.stages.count(), counted = copy branch.stages
  for span in branch.waiting {
    open = span.routes_in(branch.open)
    more = open.map(route => @stages_of[route].count(stage => not counted.has(stage))).min()
      else panic("a waiting letter has a route")
    if more == 0 { continue }

    bags += more
    for route in open {
      for stage in @stages_of[route] { counted.add(stage) }
    }
  }

  bags
}
