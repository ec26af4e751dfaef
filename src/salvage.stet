// Finds the fewest bags to scrap so that a plan has a finish. It counts how many can be kept, and
// then keeps each bag, oldest first, if that count can still be reached with it.
import bitset { BitSet }
import ./chart { Chart, common, has_room }
import ./railway { Bag, Letter, Ride }

// A bag that might be kept, with its position in the plan and the routes that it allows.
data Candidate { position: Size, bag: Bag, allowed: BitSet }

// What's left once some bags are kept: the routes that they allow, and the undecided candidates.
data Branch { open: BitSet, waiting: BitSet }

type Search {
  candidates: List<Candidate>,
  keepable_with: List<BitSet>,  // For each candidate, those that can be kept along with it.
}

// Returns positions in the plan, in order. Between two choices of as few bags, it keeps the oldest
// on which they differ.
pub fn bags_to_scrap(chart: Chart, plan: [Bag]) -> List<Size> {
  candidates = candidates_in(chart, plan)
  search = Search { candidates, keepable_with: keepable_pairs(chart, candidates) }
  waiting = BitSet().complement(below: candidates.size)
  var branch = Branch { open: chart.all_open(), waiting }
  var most = 0
  while search.can_keep(chart, branch, most + 1) { most += 1 }

  var kept = BitSet()
  for number in waiting.list().sorted_by(each => candidates[each].position) {
    if not branch.waiting.remove(number) { continue }
    keeping = search.keeping(chart, branch, number)
    if search.can_keep(chart, keeping, most - kept.count() - 1) {
      kept.add(candidates[number].position)
      branch = keeping
    }
  }

  kept.complement(below: plan.size).list()
}

// Leaves out the bags that no win has, and the copies of an older bag.
fn candidates_in(chart: Chart, plan: [Bag]) -> List<Candidate> {
  var candidates = List<Candidate>(), seen = Set<(List<Letter>, List<Ride>)>()
  for position, bag in plan {
    if not seen.add((bag.letters, bag.rides)) { continue }
    allowed = chart.allowed_by(bag)
    if chart.has_win(allowed, chart.spans) { candidates.push(Candidate { position, bag, allowed }) }
  }

  // Bags that want the same hook come together, which makes for few groups of rivals.
  candidates.sorted_by(each => (each.bag.rides[0].from.station.title, each.bag.rides[0].from.time))
}

fn keepable_pairs(chart: Chart, candidates: [Candidate]) -> List<BitSet> {
  var keepable_with = List.filled(candidates.size, BitSet())
  for number, one in candidates {
    for earlier, other in candidates[..number] {
      if one.bag.rides != other.bag.rides
          and chart.has_win(common(one.allowed, other.allowed), chart.spans) {
        keepable_with[earlier].add(number)
        keepable_with[number].add(earlier)
      }
    }
  }

  keepable_with
}

// Returns what's left if this candidate is kept too.
fn Search.keeping(self, chart: Chart, branch: Branch, number: Size) -> Branch {
  open = common(branch.open, @candidates[number].allowed)
  waiting = common(branch.waiting, @keepable_with[number]).list().filter(other => {
    has_room(common(open, @candidates[other].allowed), chart.spans)
  })

  Branch { open, waiting: BitSet.of(waiting) }
}

// Says whether the branch has a finish that keeps this many of its waiting bags.
fn Search.can_keep(self, chart: Chart, branch: Branch, count: Int) -> Bool {
  groups = @rival_groups(branch.waiting)
  if groups.size < count or not chart.has_win(branch.open, chart.spans) { return false }
  if count <= 0 { return true }

  // The first groups give too few by themselves, so a bag from a later one has to be kept.
  var rest = copy branch
  for group in reverse groups[count - 1..] {
    for number in group.iter() {
      rest.waiting.remove(number)
      if @can_keep(chart, @keeping(chart, rest, number), count - 1) { return true }
    }
  }

  false
}

// Sorts the candidates into groups of which only one can be kept.
fn Search.rival_groups(self, waiting: BitSet) -> List<BitSet> {
  var groups = List<BitSet>()
  for number in waiting.iter() {
    if edit groups.first_where(each => not each.has_any(@keepable_with[number])) is some(group) {
      group.add(number)
    } else {
      groups.push(BitSet.of([number]))
    }
  }

  groups
}
