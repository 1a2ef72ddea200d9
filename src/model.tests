// Designs for the tests, and a slow, plain model of the spec that calls none of the real code.
import random
import ./design { Caller, Design, Mode, Routine, Use, Variable }
import ./plan { Plan }

// Some of the routines aren't called, and some of the variables aren't written or aren't shared.
pub fn random_design(seed: u64, routine_count: Size, variable_count: Size) -> Design {
  var rng = random.new(seed)
  thread_count = rng.between(1, 5)
  routines = List.filled_by(routine_count, at => {
    caller_count: Size = [0, 1, 1, 1, 1, 1, 2, 3][rng.below(8)]
    callers = List.filled_by(caller_count, _ => {
      Caller { thread: rng.below(thread_count), period: 1ms * rng.between(1, 50) }
    })

    Routine { name: "r{at}", takes: 1us * rng.between(1, 500), callers }
  })

  variables = List.filled_by(variable_count, at => {
    var uses = List<Use>()
    for routine in 0..routine_count {
      if rng.below(routine_count) >= 3 { continue }
      uses.push(Use { routine, mode: if rng.chance(0.4) { :write } else { :read } })
    }

    Variable { name: "v{at}", uses }
  })

  Design { threads: List.filled_by(thread_count, at => "t{at}"), routines, variables }
}

// Each routine has its own thread, and each variable has a writer and a reader or two. Merging free
// pairs of locks often leaves spare ones in these.
pub fn busy_design(seed: u64, routine_count: Size, variable_count: Size) -> Design {
  var rng = random.new(seed)
  routines = List.filled_by(routine_count, at => {
    Routine { name: "r{at}", takes: 50us, callers: [Caller { thread: at, period: 10ms }] }
  })

  var order = List<Size>.filled_by(routine_count, at => at)
  variables = List.filled_by(variable_count, at => {
    rng.shuffle(edit order)
    uses = order[..rng.between(2, 3)].sorted().map(routine => {
      Use { routine, mode: if routine == order[0] { :write } else { :read } }
    })

    Variable { name: "v{at}", uses }
  })

  Design { threads: List.filled_by(routine_count, at => "t{at}"), routines, variables }
}

// Up to three locks to keep, with some, all or none of the variables that need one. They're drawn
// with no thought for what they lose.
pub fn random_kept(seed: u64, design: Design) -> List<List<Size>> {
  var rng = random.new(~seed), kept = List.filled(3, List<Size>())
  choices = rng.between(3, 9)
  for variable in shared_variables(design) {
    if edit kept.get(rng.below(choices)) is some(group) { group.push(variable) }
  }

  kept.filter(group => not group.is_empty())
}

// The plan whose locks are these groups. Any other variable has a lock to itself.
pub fn plan_of(design: Design, groups: [List<Size>]) -> Plan {
  choice = List<Size?>.filled_by(design.variables.size, variable => {
    groups.find_where(group => group.has(variable)) else groups.size + variable
  })

  Plan.new(design, choice)
}

// Each variable that needs a lock is in one group, and the kept locks' are where they were.
pub fn expect_extension(design: Design, groups: [List<Size>], kept: [List<Size>]) {
  expect groups.flatten().sorted() == shared_variables(design)
  for at, group in kept { expect group.all(variable => groups[at].has(variable)) }
}

// Two locks are enough to lose nothing, but merging free pairs of them stops at three.
pub const misleading: Str = embed "../test/misleading.txt"

pub fn run_together(design: Design, a: Size, b: Size) -> Bool {
  for x in design.routines[a].callers {
    for y in design.routines[b].callers {
      if x.thread != y.thread { return true }
    }
  }

  false
}

fn mode_of(variable: Variable, routine: Size) -> Mode? {
  variable.uses.first_where(use => use.routine == routine)?.mode
}

pub fn conflict_on(design: Design, variable: Variable, a: Size, b: Size) -> Bool {
  a_mode = mode_of(variable, a) else return false
  b_mode = mode_of(variable, b) else return false
  run_together(design, a, b) and (a_mode == :write or b_mode == :write)
}

pub fn conflict(design: Design, a: Size, b: Size) -> Bool {
  design.variables.any(variable => conflict_on(design, variable, a, b))
}

pub fn is_shared(design: Design, variable: Variable) -> Bool {
  var threads = Set<Size>(), is_written = false
  for use in variable.uses {
    for caller in design.routines[use.routine].callers {
      threads.add(caller.thread)
      if use.mode == :write { is_written = true }
    }
  }

  is_written and threads.size > 1
}

pub fn shared_variables(design: Design) -> List<Size> {
  List<Size>
    .filled_by(design.variables.size, at => at)
    .filter(at => is_shared(design, design.variables[at]))
}

pub fn kept_apart(plan: Plan, a: Size, b: Size) -> Bool {
  plan.lists[a].holds.any(x => {
    plan.lists[b].holds.any(y => x.lock == y.lock and (x.mode == :write or y.mode == :write))
  })
}

// The spec's three rules.
pub fn expect_sound(design: Design, plan: Plan) {
  for a in 0..design.routines.size {
    for b in 0..design.routines.size {
      if conflict(design, a, b) { expect kept_apart(plan, a, b) }
    }

    locks = plan.lists[a].holds.map(hold => hold.lock)
    expect locks.is_sorted() and Set.of(locks).size == locks.size
  }

  for at, variable in design.variables {
    expect (plan.lock_of[at] is not none) == is_shared(design, variable)
  }
}

// Adds up how much the chosen pairs of routines would overlap, for each two calls on two threads.
fn overlap_where(design: Design, is_chosen: fn(Size, Size) -> Bool) -> F64 {
  var total = 0.0
  for a, first in design.routines {
    for b, second in design.routines {
      if not is_chosen(a, b) { continue }
      for x in first.callers {
        for y in second.callers {
          if x.thread >= y.thread { continue }
          busy = F64(first.takes.micros()) * F64(second.takes.micros())
          total += busy / (F64(x.period.micros()) * F64(y.period.micros()))
        }
      }
    }
  }

  total
}

pub fn lost_overlap(design: Design, plan: Plan) -> F64 {
  overlap_where(design, (a, b) => kept_apart(plan, a, b) and not conflict(design, a, b))
}

// The part of the safe parallelism that a plan gives up, from 0 to 1.
pub fn lost_share(design: Design, plan: Plan) -> F64 {
  lost = lost_overlap(design, plan)
  if lost == 0.0 {
    0.0
  } else {
    lost / overlap_where(design, (a, b) => not conflict(design, a, b))
  }
}

// The least share that's lost by any way of adding to these groups within the budget.
pub fn least_loss(design: Design, budget: Int, groups: [List<Size>] = []) -> F64 {
  next = shared_variables(design).first_where(variable => not groups.flatten().has(variable))
    else return lost_share(design, plan_of(design, groups))

  losses = List.filled_by(min(groups.size + 1, budget), at => {
    var grown = copy groups
    grown.grow_to(at + 1, [])
    grown[at].push(next)
    least_loss(design, budget, grown)
  })

  losses.min() else panic("there's at least one way")
}

// The part of the safe parallelism that's between these two routines.
pub fn pair_share(design: Design, first: Size, second: Size) -> F64 {
  overlap_where(design, (a, b) => (a, b) == (first, second) or (b, a) == (first, second))
    / overlap_where(design, (a, b) => not conflict(design, a, b))
}

// Whether a routine takes this variable's lock.
pub fn must_lock(design: Design, variable: Variable, routine: Size) -> Bool {
  variable.uses.any(use => conflict_on(design, variable, routine, use.routine))
}

// The uses for which routines would take one lock for all of these variables.
fn takers(design: Design, group: [Size]) -> List<Use> {
  group.flat_map(at => {
    variable = design.variables[at]
    variable.uses.filter(use => must_lock(design, variable, use.routine))
  })
}

// Whether the kept locks, with only their own variables, keep two routines apart.
pub fn is_held_up(design: Design, kept: [List<Size>], a: Size, b: Size) -> Bool {
  kept.any(group => {
    uses = takers(design, group)
    uses.any(x => {
      x.routine == a and uses.any(y => y.routine == b and (x.mode == :write or y.mode == :write))
    })
  })
}

// Whether one lock for all of these variables would hold up two routines that don't conflict, and
// that the kept locks don't hold up already.
pub fn is_wasteful(design: Design, group: [Size], kept: [List<Size>] = []) -> Bool {
  uses = takers(design, group)
  uses.any(a => {
    a.mode == :write and uses.any(b => {
      run_together(design, a.routine, b.routine)
        and not conflict(design, a.routine, b.routine)
        and not is_held_up(design, kept, a.routine, b.routine)
    })
  })
}

// The fewest locks, counting the kept ones, that lose nothing more than those do.
pub fn fewest_locks(design: Design, kept: [List<Size>] = []) -> Size {
  fewest_from(design, kept, kept, 0)
}

// Tries every way to add the variables from `next` on to the groups.
fn fewest_from(design: Design, kept: [List<Size>], groups: [List<Size>], next: Size) -> Size {
  if next == design.variables.size { return groups.size }
  if not is_shared(design, design.variables[next]) or kept.flatten().has(next) {
    return fewest_from(design, kept, groups, next + 1)
  }

  var fewest: Size = design.variables.size
  for at in 0..=groups.size {
    var grown = copy groups
    grown.grow_to(at + 1, [])
    grown[at].push(next)
    if grown.size < fewest and not is_wasteful(design, grown[at], kept) {
      fewest = min(fewest, fewest_from(design, kept, grown, next + 1))
    }
  }

  fewest
}

// Whether a plan holds up two routines that don't conflict, and that the kept locks left free.
pub fn loses_more(design: Design, kept: [List<Size>], plan: Plan) -> Bool {
  for a in 0..design.routines.size {
    for b in 0..design.routines.size {
      if kept_apart(plan, a, b) and run_together(design, a, b) and not conflict(design, a, b) {
        if not is_held_up(design, kept, a, b) { return true }
      }
    }
  }

  false
}
