// Searches for the plan that loses least to a budget. Merges and moves go a step at a time, and can
// stop far from it. This tries every grouping that could do better, until its work runs out.
import ./conflicts { Graph }
import ./design { Design }
import ./layout { Layout, max_cost_ratio }
import ./lossless { Groups }
import ./overlap { Overlaps }

// With more variables to lock, the work would run out among the choices for the last few.
const max_variables = 40

// A unit of work is pricing one pair of routines.
const max_work = 25_000_000

// A variable that hasn't been placed yet has a lock to itself, which loses nothing.
type Search {
  layout: Layout,
  budget: Int,
  routine_count: Size,
  variables: List<Size>,  // those that need a lock, in the order that they're placed
  best: Groups,
  to_beat: F64,
  work_left: Int = max_work,
}
  claim @best.size <= @budget

// Returns groups that lose less than the known ones, or else those.
pub fn find(
  design: Design,
  graph: Graph,
  overlaps: Overlaps,
  budget: Int,
  take known: Groups,
) -> Groups {
  require known.size <= budget
  claim result.size <= budget

  variables = known.flatten()
  if variables.size > max_variables { return known }

  layout = Layout.new(design, graph, overlaps)
  to_beat = loss_of(layout, known) * max_cost_ratio
  var search = Search {
    layout,
    budget,
    routine_count: design.routines.size,
    variables,
    best: known,
    to_beat,
  }

  search.place_from(0, [], 0.0)
  search.best
}

fn loss_of(take layout: Layout, groups: Groups) -> F64 {
  var lost = 0.0
  for group in groups {
    for variable in group[1..] {
      prices = layout.prices(layout.locks[variable].members)
      lost += prices.cost(layout.locks[group[0]]) else panic("a cost is finite")
      layout.merge(variable, group[0])
    }
  }

  lost
}

// Tries the next variable in each of the locks so far, and then in its own. A loss never shrinks as
// variables are added, so a choice is dropped once it has lost too much.
fn Search.place_from(edit self, next: Size, locks: [Size], lost: F64) {
  require locks.size <= @budget
  claim @budget == old @budget

  if lost >= @to_beat { return }
  variable = @variables.get(next) else {
    @best = locks.map(lock => @layout.locks[lock].variables.keys())
    @to_beat = lost * max_cost_ratio
    return
  }

  if @work_left <= 0 { return }
  members = @layout.locks[variable].members
  @work_left -= (members.users.count() + locks.size) * @routine_count
  prices = @layout.prices(members)
  for lock in locks {
    cost = prices.cost(@layout.locks[lock], @to_beat - lost) else continue
    @layout.merge(variable, lock)
    @place_from(next + 1, locks, lost + cost)
    @layout.lift(variable)
    @layout.place(variable, variable)
  }

  if locks.size < @budget { @place_from(next + 1, locks + [variable], lost) }
}
