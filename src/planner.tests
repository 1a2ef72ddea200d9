import ./design { Variable }
import ./merging { merged_and_moved }
import ./model
import ./parser
import ./setup { plan_for, problem_of }

// Makes a plan, and checks what has to hold of every plan.
fn planned(
  design: Design,
  budget: Budget? = none,
  kept: [List<Size>] = [],
  work: Int = lossless.max_work,
) -> Planned {
  result = plan_for(design, budget, kept, work)
  plan = result.plan
  model.expect_sound(design, plan)
  expect plan.lock_count() <= (budget else design.variables.size)
  expect Set.of(plan.lock_of.filter_map(lock => lock)).size == plan.lock_count()
  for lock, group in kept { expect group.all(variable => plan.lock_of[variable] == lock) }

  // New locks are numbered from the quietest to the busiest.
  loads = lock_loads(design, plan)
  for lock in kept.size + 1..loads.size { expect loads[lock - 1] < loads[lock] + 1e-9 }
  result
}

fn lock_loads(design: Design, plan: Plan) -> List<F64> {
  var loads = List.filled(plan.lock_count(), 0.0)
  for at, routine in design.routines {
    load = routine.callers.sum(caller => F64(routine.takes.micros()) / F64(caller.period.micros()))
    for hold in plan.lists[at].holds { loads[hold.lock] += load }
  }

  loads
}

// Runs the test both without kept locks and with some.
fn none_or_some_kept(seed: u64, design: Design) -> Groups {
  if each(false, true) { model.random_kept(seed, design) } else { [] }
}

test "variables that are always used together share a lock, and unrelated ones don't" {
  design = parser.parse("""
    routine a
      writes x y
    routine b
      writes z
    thread t u
      calls a every 1ms
      calls b every 1s
    """)

  expect planned(design).plan.lock_of == [1, 1, 0]
}

test "with no budget, nothing is lost, and any further merge would lose something" (seed: u64) {
  design = model.random_design(seed, 7, 8)
  plan = planned(design).plan
  expect model.lost_share(design, plan) == 0.0

  for from in 0..plan.lock_count() {
    for into in 0..from {
      merged = plan.lock_of.map(lock => if lock == from { some(into) } else { lock })
      expect model.lost_share(design, Plan.new(design, merged)) > 0.0
    }
  }
}

fn expect_fewest(design: Design) {
  plan = planned(design).plan
  expect plan.lock_count() == model.fewest_locks(design) and model.lost_share(design, plan) == 0.0
  for budget in max(plan.lock_count(), 1)..=design.variables.size {
    expect planned(design, budget).plan.lock_of == plan.lock_of
  }
}

test "a plan has the fewest locks that lose nothing, whatever budget allows them" (seed: u64) {
  expect_fewest(model.random_design(seed, 8, 10))
  expect_fewest(model.busy_design(seed, 6, 10))
}

test "a budget is met, and costs nothing unless it forces a merge" (seed: u64, extra: u8) {
  design = model.random_design(seed, 8, 12)
  budget: Budget = 1 + Int(extra) % 6
  plan = planned(design, budget).plan
  if planned(design).plan.lock_count() <= budget { expect model.lost_share(design, plan) == 0.0 }
}

test "a budget costs something only if no plan that meets it loses nothing" (seed: u64) {
  design = model.random_design(seed, 8, 10)
  fewest = model.fewest_locks(design)
  for budget in max(fewest - 1, 1)..=fewest + 1 {
    plan = planned(design, budget).plan
    expect (model.lost_share(design, plan) > 0.0) == (budget < fewest)
  }
}

test "a merge that's free doesn't hide a plan that loses nothing" {
  design = parser.parse(model.misleading)
  expect merged_and_moved(design, 3).lock_count() == 3

  plan = planned(design, each(none, 2, 3)).plan
  expect plan.lock_count() == 2 and model.lost_share(design, plan) == 0.0
}

test "a search that runs out of work says so, and the budget is still met" {
  design = parser.parse(model.misleading)
  expect planned(design, 2, work: 3).doubt == :needless_loss
}

test "a budget whose own search is cut short still gets the plan that no budget gets" {
  design = parser.parse(model.misleading)
  expect lossless.find(problem_of(design), 2, 10) == :cut_short

  result = planned(design, 2, work: 10)
  expect result.doubt is none and result.plan.lock_of == planned(design).plan.lock_of
}

// With little work, either search may be cut short while the other isn't.
test "whatever the work, a plan's doubts are true, and a roomy budget changes nothing" (
  seed: u64,
  work: u8,
) {
  design = model.busy_design(seed, 6, 10)
  kept = none_or_some_kept(seed, design)
  fewest = model.fewest_locks(design, kept)
  unlimited = planned(design, none, kept, work)
  expect unlimited.plan.lock_count() <= merged_and_moved(design, 10, kept).lock_count()

  for budget in max(kept.size, 1)..=10 {
    Planned { plan, doubt } = planned(design, budget, kept, work)
    if budget >= unlimited.plan.lock_count() {
      expect plan.lock_of == unlimited.plan.lock_of and doubt == unlimited.doubt
    }

    if model.loses_more(design, kept, plan) {
      expect doubt == :needless_loss or (doubt is none and budget < fewest)
    } else if doubt == :spare_locks {
      expect plan.lock_count() > kept.size
    } else {
      expect doubt is none and plan.lock_count() == fewest
    }
  }
}

test "the routines that are called least give up their parallelism first" {
  design = parser.parse("""
    routine busy
      writes x
    routine rare
      writes y
    routine steady
      writes z
    thread t u
      calls busy every 1ms
      calls rare every 1s
      calls steady every 10ms
    """)

  expect planned(design, 2).plan.lock_of == [1, 0, 0]
}

test "any budget gets a sound plan, numbered from the quietest lock to the busiest" (
  seed: u64,
  budget: Budget?,
) {
  _ = planned(model.random_design(seed, 8, 10), budget)
}

// Two locks have to keep apart either b and e, or else a and f, which overlap 50 times less.
test "a small design doesn't give up a busy pair of routines to spare a quiet one" {
  design = parser.parse("""
    routine a
      writes v1
      reads v4 v6
    routine b
      writes v0
      reads v5
      writes v6
    routine c
      writes v0 v2 v3 v4
    routine d
      reads v0
      writes v1 v2 v5
    routine e
      writes v2
      reads v3
    routine f
      writes v3
      reads v5
    thread t
      calls a every 50ms
      calls e every 50ms
    thread u
      calls b every 1ms
      calls f every 50ms
    thread v
      calls c every 1ms
    thread w
      calls d every 50ms
    """)

  expect (model.lost_share(design, planned(design, 2).plan) - 1.0 / 51.0).abs() < 1e-9
}

fn expect_least_loss(design: Design, budget: Budget) {
  Planned { plan, doubt } = planned(design, budget)
  expect doubt is none
  expect model.lost_share(design, plan) < model.least_loss(design, budget) + 1e-9
}

test "the plan of a small design loses the least that any plan can" (seed: u64) {
  expect_least_loss(model.random_design(seed, 12, 10), 2)
  expect_least_loss(model.random_design(seed, 12, 7), 3)
}

test "so does the plan of one with fewer variables and more routines" {
  for seed in 0..60 { expect_least_loss(model.random_design(u64(seed), 14, 6), 2) }
}

test "a dozen routines and ten variables leave no doubt, whatever the budget" (seed: u64) {
  design = model.busy_design(seed, 12, 10)
  kept = none_or_some_kept(seed, design)
  for budget in max(kept.size, 1)..=10 { expect planned(design, budget, kept).doubt is none }
}

test "no variable that's placed would be better off in another lock, even with no search" {
  seed = u64(each(0..10))
  design = model.random_design(seed, 16, 16)
  kept = none_or_some_kept(seed, design)
  plans = [
    planned(design, 3, kept).plan,
    planned(design, 3, kept, work: 0).plan,
    merged_and_moved(design, 3, kept),
  ]
  for plan in plans {
    lost = model.lost_share(design, plan)
    for variable in 0..16 {
      if kept.flatten().has(variable) { continue }
      for lock in 0..plan.lock_count() {
        var moved = copy plan.lock_of
        moved[variable] = lock
        expect model.lost_share(design, Plan.new(design, moved)) > lost - 1e-6
      }
    }
  }
}

test "a plan adds the fewest locks to the kept ones, or else loses the least" (seed: u64) {
  design = if each(true, false) {
    model.random_design(seed, 10, 8)
  } else {
    model.busy_design(seed, 6, 7)
  }

  kept = model.random_kept(seed, design)
  fewest = model.fewest_locks(design, kept)
  unlimited = planned(design, kept: kept)
  expect unlimited.doubt is none and unlimited.plan.lock_count() == fewest
  expect not model.loses_more(design, kept, unlimited.plan)

  for budget in max(kept.size, 1)..=fewest + 1 {
    Planned { plan, doubt } = planned(design, budget, kept)
    expect doubt is none
    if budget >= fewest {
      expect plan.lock_of == unlimited.plan.lock_of
    } else if budget <= 3 {
      expect model.lost_share(design, plan) < model.least_loss(design, budget, kept) + 1e-6
    }
  }
}

// Copies of a variable can follow it for free, so they make the search harder without changing the
// least that a plan can lose.
fn with_copies(design: Design, count: Size) -> Design {
  copies = List.filled_by(count, at => {
    Variable { ..design.variables[at % design.variables.size], name: "copy{at}" }
  })

  Design { ..design, variables: design.variables + copies }
}

test "a plan of any size loses the least, or else it owns up" (seed: u64, is_keeping: Bool) {
  small = model.busy_design(seed, 8, 7)
  kept: Groups = if is_keeping { model.random_kept(seed, small) } else { [] }
  for budget in max(kept.size, 1)..=3 {
    least = model.least_loss(small, budget, kept)
    for copies in [0, 14, 50] {
      design = with_copies(small, copies)
      Planned { plan, doubt } = planned(design, budget, kept)
      expect doubt is not none or model.lost_share(design, plan) < least + 1e-6
      if budget == 1 or copies == 0 { expect doubt is none }
    }
  }
}

// One lock for y and z holds up a and b. That's free just when one kept lock has both w and x.
test "a new lock may hold up a pair that a kept lock does" {
  design = parser.parse("""
    routine a
      writes w y
    routine b
      writes x z
    routine c
      writes w x
    routine d
      reads y z
    thread t
      calls a every 1ms
    thread u
      calls b every 1ms
    thread v
      calls c every 1ms
    thread w
      calls d every 1ms
    """)

  expect planned(design, kept: [[0, 2]]).plan.lock_of == [0, 1, 0, 1]
  expect planned(design, kept: [[0], [2]]).plan.lock_count() == 4
}
