// The planner's heuristic, which merges locks a pair at a time and then moves variables between
// them. It's quick on a large design, but can miss the best plan, which the searches look for.
import parallel
import ./groups { Groups }
import ./kept { extends }
import ./layout { Layout, max_cost_ratio }

// A round makes one in this many of the merges that are still needed. So the last ones, which cost
// the most, are chosen one at a time, and a large design takes few rounds.
const round_divisor = 8

// Later passes of moves gain very little, so the search stops after this many.
const max_passes = 8

// Limits that a merge's cost has to be below. No float lies between zero and the first.
const only_free = F64.from_bits(1)
const any_cost = F64.infinity()

// Makes every merge that loses no parallelism.
pub fn merge_free(edit layout: Layout) {
  claim (old layout).in_use.has_all(layout.in_use)

  loop {
    count = layout.in_use.size
    merge_each(edit layout, layout.in_use.keys(), only_free)
    if layout.in_use.size == count { return }
  }
}

// Meets the budget by the merges and moves that look cheapest, which may not be the best. The free
// merges have to have been made.
pub fn merge_and_move(edit layout: Layout, budget: Int) -> Groups {
  require budget >= max(layout.problem.kept.size, 1)
  claim result.size <= budget and extends(result, old layout.problem.kept)

  // Variables that merged for free move together first, since one of them often gains nothing by
  // moving without the others.
  groups = (layout.kept_locks() + layout.in_use.keys())
    .map(lock => layout.locks[lock].variables.keys())
    .filter(group => not group.is_empty())
  merge_to_fit(edit layout, budget)
  spec fitting = layout.in_use
  improve(edit layout, groups)
  improve(edit layout, groups.flatten().map(variable => List.filled(1, variable)))
  merge_free(edit layout)

  // Nothing since `merge_to_fit` has added a lock.
  prove layout.in_use.size <= fitting.size
  layout.all_groups()
}

fn merge_to_fit(edit layout: Layout, budget: Int) {
  claim layout.lock_count() <= budget

  while layout.lock_count() > budget {
    ranked = parallel
      .map(layout.in_use.keys(), lock => {
        offer =
          layout.best_merge(lock, any_cost) else panic("over budget, there are at least two locks")
        (offer.cost, lock)
      })
      .sorted_by(entry => entry)

    quota = (layout.lock_count() - budget).ceil_div(round_divisor)
    merge_each(edit layout, ranked[..quota].map(((_, lock)) => lock), any_cost)
  }
}

// Merges each of these locks into its cheapest partner. One that has just grown is left for the
// next round, so that a large lock isn't priced and moved over and over.
fn merge_each(edit layout: Layout, locks: [Size], limit: F64) {
  claim (old layout).in_use.has_all(layout.in_use)

  var grown = Set<Size>()
  for lock in locks {
    if grown.has(lock) { continue }
    if layout.best_merge(lock, limit) is some(offer) {
      layout.merge(lock, offer.lock)
      grown.add(offer.lock)
    }
  }
}

// A merge that was cheap when it was made may look poor after later ones, so this tries each group
// of variables in the other locks. A group has to be in one lock, and lose nothing by sharing it.
fn improve(edit layout: Layout, groups: [List<Size>]) {
  claim (old layout).in_use.has_all(layout.in_use)

  for _ in 0..max_passes {
    var has_moved = false
    for group in groups {
      if move_if_cheaper(edit layout, group) { has_moved = true }
    }

    if not has_moved { return }
  }
}

fn move_if_cheaper(edit layout: Layout, group: [Size]) -> Bool {
  claim (old layout).in_use.has_all(layout.in_use)

  home = layout.lock_of[group[0]] else panic("a group's variables need a lock")
  if not layout.is_kept(home) and layout.locks[home].variables.size == group.size { return false }

  for variable in group { layout.lift(variable) }
  prices = layout.prices(layout.problem.members_of(group))
  staying = prices.cost(layout.locks[home], any_cost) else panic("a cost is finite")
  target = if staying == 0.0 {
    home
  } else {
    layout.best_offer(prices, home, staying * max_cost_ratio)?.lock else home
  }

  for variable in group { layout.place(variable, target) }
  target != home
}
