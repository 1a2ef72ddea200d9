// Searches for the plan that loses least to a budget. Merges and moves go a step at a time, and can
// stop far from it. This tries every grouping that could do better, until its work runs out.
import ./groups { Best, Groups }
import ./kept { extends }
import ./layout { Layout, max_cost_ratio }
import ./overlap { Overlaps }
import ./problem { Problem }

// With more variables to place, the work would run out among the choices for the last few.
const max_variables = 40

// A unit of work is pricing one pair of routines.
const max_work = 25_000_000

// A variable that hasn't been placed yet has a lock to itself, which loses nothing.
type Search {
  layout: Layout,
  budget: Int,
  variables: List<Size>,  // those with no kept lock, in the order that they're placed
  best: Groups,
  to_beat: F64,
  work_left: Int,
  is_cut_short: Bool = false,
}
  claim @best.size <= @budget and extends(@best, @layout.problem.kept)

// Returns groups that lose less than the known ones, or else those. If it's settled, no groups
// within the budget lose less, rounding aside.
pub fn find(
  problem: Problem,
  overlaps: Overlaps,
  budget: Int,
  take known: Groups,
  work: Int = max_work,
) -> Best {
  require known.size <= budget
  proved require extends(known, problem.kept)
  claim result.groups.size <= budget and extends(result.groups, problem.kept)
  claim if budget == 1 { result.is_settled }

  // One lock leaves nothing to choose.
  if budget == 1 { return Best { groups: known, is_settled: true } }

  to_place = Set.of(problem.variables_to_place())
  variables = known.flatten().filter(variable => to_place.has(variable))
  if variables.size > max_variables { return Best { groups: known, is_settled: false } }

  layout = Layout.new(problem, overlaps)
  to_beat = loss_of(layout, known) * max_cost_ratio
  var search = Search { layout, budget, variables, best: known, to_beat, work_left: work }

  search.place_from(0, [], 0.0)
  Best { groups: search.best, is_settled: not search.is_cut_short }
}

// What these groups lose, beyond what the kept locks do.
fn loss_of(take layout: Layout, groups: Groups) -> F64 {
  kept_locks = layout.kept_locks()
  var lost = 0.0
  for at, group in groups {
    lock = kept_locks.get(at) else group[0]
    for variable in group {
      if variable == lock or layout.lock_of[variable] is none { continue }
      prices = layout.prices(layout.locks[variable].members)
      lost += prices.cost(layout.locks[lock]) else panic("a cost is finite")
      layout.merge(variable, lock)
    }
  }

  lost
}

// Tries the next variable in each kept lock, in each that's been added so far, and then in its own.
// A loss never shrinks as variables are added, so a choice is dropped once it has lost too much.
fn Search.place_from(edit self, next: Size, added: [Size], lost: F64) {
  require @layout.problem.kept.size + added.size <= @budget
  claim @budget == old @budget and @layout.problem.kept == old @layout.problem.kept

  if lost >= @to_beat { return }
  variable = @variables.get(next) else {
    @best = @layout.groups(added)
    @to_beat = lost * max_cost_ratio
    return
  }

  if @work_left <= 0 {
    @is_cut_short = true
    return
  }

  locks = @layout.kept_locks() + added
  members = @layout.locks[variable].members
  @work_left -= (members.users.count() + locks.size) * @layout.problem.free.size
  prices = @layout.prices(members)
  for lock in locks {
    cost = prices.cost(@layout.locks[lock], @to_beat - lost) else continue
    @layout.merge(variable, lock)
    @place_from(next + 1, added, lost + cost)
    @layout.lift(variable)
    @layout.place(variable, variable)
  }

  if locks.size < @budget { @place_from(next + 1, added + [variable], lost) }
}
