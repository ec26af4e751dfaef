// Finds a best finish: the win with the fewest bags, of those that only add to the player's plan.
//
// Ties are settled by the wins alone, and never by the plan or the order of the search. A step
// towards the chosen finish only rules out others, so it's still the one chosen after that step.
import bitset { BitSet }
import ./chart { Chart, RouteId, Span, StageId, common, has_room, tightest_first }
import ./railway { Bag, Letter }
import ./routes

data Pick { letter: Letter, route: RouteId }

// A route has been picked for some letters, and the others are waiting.
data Branch {
  picked: List<Pick>,
  stages: BitSet,  // Each stage of the picked routes takes one bag.
  waiting: List<Span>,
  open: BitSet,
}

// What a branch would become if its next letter took this route.
data Choice {
  route: RouteId,
  stages: BitSet,
  open: BitSet,
  shareable: List<StageId>,  // The route's stages that a waiting letter could still join.
}

// The better win sorts first: it has fewer bags, or else the earlier route in the chart for the
// first letter on which the two differ.
data Rank { bags: Int, routes: List<RouteId> }

Rank is Ordered

data Win { rank: Rank, picked: List<Pick> }

// No win on the branch ranks better than `hope`.
data Prospect { hope: Rank, branch: Branch }

// Returns the plan's bags in their places, each with all that it has to hold, and then the new
// bags, which have no labels.
pub fn best_finish(chart: Chart, plan: [Bag]) -> List<Bag>? {
  // Two bags with the same rides would want the same hook.
  if Set.of(plan.map(bag => bag.rides)).size < plan.size { return none }

  var open = chart.all_open()
  for bag in plan { open = common(open, chart.allowed_by(bag)) }

  var best: Win? = none
  waiting = tightest_first(open, chart.spans)
  explore(chart, Branch { picked: [], stages: BitSet(), waiting, open }, edit best)

  picked = (try best).picked.sorted_by(pick => pick.letter.number)
  bags = routes.to_plan(picked.map(pick => (pick.letter, chart.routes[pick.route])))
  filled = plan.map(mine => {
    full = bags.first_where(bag => bag.rides == mine.rides) else panic("a finish keeps each bag")
    Bag { ..mine, letters: full.letters }
  })

  filled + bags.filter(bag => not plan.any(mine => mine.rides == bag.rides))
}

// Tries the next letter's routes, most promising first, while they could still do better.
fn explore(chart: Chart, branch: Branch, edit best: Win?) {
  span = branch.waiting.first() else {
    best = Win { rank: rank_at_best(chart, branch), picked: branch.picked }
    return
  }

  var prospects = List<Prospect>()
  for choice in take choices_worth_trying(chart, branch, span) {
    Choice { route, stages, open, .. } = take choice
    picked = branch.picked + [Pick { letter: span.letter, route }]
    child = Branch { picked, stages, waiting: tightest_first(open, branch.waiting[1..]), open }
    prospects.push(Prospect { hope: rank_at_best(chart, child), branch: child })
  }

  prospects.sort_with((one, other) => one.hope < other.hope)
  for prospect in prospects {
    if best is some(win) and win.rank <= prospect.hope { return }
    explore(chart, prospect.branch, edit best)
  }
}

// Returns the next letter's open routes in the chart's order, without those that would leave
// another letter no route, or that an earlier one does as well as.
//
// Passing over such a route can't change which tied finish is chosen. Take any win that uses it,
// and give the letter the earlier route instead. That's still a finish, with no more bags, and it
// differs only by a route that comes first in the chart. So it ranks better.
fn choices_worth_trying(chart: Chart, branch: Branch, span: Span) -> List<Choice> {
  var choices = List<Choice>()
  for route in span.routes_in(branch.open) {
    open = chart.after(branch.open, route)
    if not has_room(open, branch.waiting[1..]) { continue }

    var stages = copy branch.stages
    for stage in chart.stages_of[route] { stages.add(stage) }
    shareable = chart.stages_of[route].filter(stage => chart.takers[stage].has_any(open))
    choice = Choice { route, stages, open, shareable }
    if not choices.any(earlier => earlier.does_as_well_as(choice)) { choices.push(choice) }
  }

  choices
}

// Says whether the waiting letters could do here whatever they could after the other choice, with
// no more bags in all. At worst, they need a new bag for each stage that they'd have shared there.
fn Choice.does_as_well_as(self, other: Choice) -> Bool {
  @open.has_all(other.open)
    and @stages.count() + other.shareable.count(stage => not @stages.has(stage))
      <= other.stages.count()
}

// No win on this branch ranks better. Once every letter has its route, this is the win's own rank.
fn rank_at_best(chart: Chart, branch: Branch) -> Rank {
  hoped_for = branch.waiting.map(span => {
    branch.open.first_from(span.start) else panic("a waiting letter has a route")
  })

  // The chart has one letter's routes after another's, so sorting puts these in the letters' order.
  by_letter = (branch.picked.map(pick => pick.route) + hoped_for).sorted()
  Rank { bags: bags_at_least(chart, branch), routes: by_letter }
}

// A waiting letter needs a bag for one stage of any set that has a stage of each of its routes. No
// stage is put in two such sets, so no bag is counted twice.
fn bags_at_least(chart: Chart, branch: Branch) -> Int {
  var bags: Int = branch.stages.count(), counted = copy branch.stages
  for span in branch.waiting {
    open = span.routes_in(branch.open)
    while one_stage_of_each(chart, open, except: counted) is some(stages) {
      counted.add_all(stages)
      bags += 1
    }
  }

  bags
}

fn one_stage_of_each(chart: Chart, open: [RouteId], except: BitSet) -> BitSet? {
  var stages = BitSet()
  for route in open {
    if chart.stages_of[route].any(stage => stages.has(stage)) { continue }
    stages.add(try chart.stages_of[route].first_where(stage => not except.has(stage)))
  }

  if stages.is_empty() { none } else { stages }
}
