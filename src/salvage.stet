// Finds the fewest bags to scrap so that a plan has a finish. It looks for the win that keeps the
// most of them.
import bitset { BitSet }
import ./chart { Chart, Span, common, has_room, tightest_first }
import ./railway { Bag, Letter, Ride }

// A bag that might be kept, with its position in the plan. Candidates are numbered oldest first.
data Candidate { position: Size, bag: Bag, allowed: BitSet }

// What's left once some letters have their routes: the other letters' routes, and the candidates.
data Branch { open: BitSet, keepable: BitSet }

type Search {
  spared_by: List<BitSet>,   // For each route, the candidates that allow it.
  companions: List<BitSet>,  // For each candidate, those that might be kept along with it.
  best: List<Size>? = none,
}

// Returns positions in the plan, in order. Between two choices of as few bags, it keeps the oldest
// on which they differ.
pub fn bags_to_scrap(chart: Chart, plan: [Bag]) -> List<Size> {
  candidates = candidates_in(chart, plan)
  var search = Search.new(chart, candidates)
  start = Branch { open: chart.all_routes(), keepable: BitSet().complement(below: candidates.size) }
  search.explore(chart, start, chart.spans)

  best = search.best else panic("every night can be won")
  kept = BitSet.of(best.map(number => candidates[number].position))
  kept.complement(below: plan.size).list()
}

// Leaves out the bags that plainly can't be kept, and the copies of an older bag.
fn candidates_in(chart: Chart, plan: [Bag]) -> List<Candidate> {
  var candidates = List<Candidate>(), seen = Set<(List<Letter>, List<Ride>)>()
  for position, bag in plan {
    if not seen.add((bag.letters, bag.rides)) { continue }
    allowed = chart.allowed_by(bag)
    if has_room(allowed, chart.spans) { candidates.push(Candidate { position, bag, allowed }) }
  }

  candidates
}

fn Search.new(chart: Chart, candidates: [Candidate]) -> Search {
  var spared_by = List.filled(chart.routes.size, BitSet())
  var companions = List.filled(candidates.size, BitSet())
  for number, one in candidates {
    for route in one.allowed.iter() { spared_by[route].add(number) }
    for older, other in candidates[..number] {
      if one.bag.rides != other.bag.rides
          and has_room(common(one.allowed, other.allowed), chart.spans) {
        companions[number].add(older)
        companions[older].add(number)
      }
    }
  }

  Search { spared_by, companions }
}

// Tries the next letter's routes, most promising first, while they could still do better.
fn Search.explore(edit self, chart: Chart, branch: Branch, waiting: [Span]) {
  spans = tightest_first(branch.open, waiting)
  span = spans.first() else {
    @best = @kept_at_best(branch)
    return
  }

  // Most routes leave no more than some other does. Passing over those is what makes this quick.
  var children = List<Branch>()
  for route in span.routes_in(branch.open) {
    child = Branch {
      open: chart.after(branch.open, route),
      keepable: common(branch.keepable, @spared_by[route]),
    }

    if not has_room(child.open, spans[1..]) or children.any(each => each.covers(child)) { continue }
    children.retain(each => not child.covers(each))
    children.push(child)
  }

  ranked = children.map(child => (rank(@kept_at_best(child)), child))
  for (hope, child) in ranked.sorted_by(each => each.0) {
    if @best is some(best) and rank(best) <= hope { return }
    @explore(chart, child, spans[1..])
  }
}

fn Branch.covers(self, other: Branch) -> Bool {
  @keepable.has_all(other.keepable) and @open.has_all(other.open)
}

// Sorts the candidates into groups of which only one can be kept, and returns the oldest of each.
// No win does better. Once every letter has its route, a group is the bags that have the same
// rides, so this is just what the win keeps.
fn Search.kept_at_best(self, branch: Branch) -> List<Size> {
  var groups = List<BitSet>(), oldest = List<Size>()
  for number in branch.keepable.iter() {
    if edit groups.first_where(each => not each.has_any(@companions[number])) is some(group) {
      group.add(number)
    } else {
      groups.push(BitSet.of([number]))
      oldest.push(number)
    }
  }

  oldest
}

// The better choice sorts first: it keeps more bags, or else the oldest on which the two differ.
fn rank(kept: [Size]) -> (Int, List<Size>) { (-kept.size, kept) }
