// The locks that a new plan has to keep: which they are, what it means to keep them, and what the
// plan's locks are then called. `kept` is always a list of groups, one for each of the file's locks
// that isn't retired, with those of its variables that still need a lock.
import big { Nat }
import ./conflicts { Graph, are_independent, is_contested, is_graph_of }
import ./design { Design, Mode }
import ./groups { Groups, are_disjoint, are_started, lock_in }
import ./locking { Locking }
import ./plan { Plan }

// Each kept lock has some variables, which all need a lock and are in no other.
pub spec fn can_keep(graph: Graph, kept: [List<Size>]) -> Bool {
  are_started(graph.needs, kept) and are_disjoint(kept)
}

// The kept locks come first, in their order, and each still has its variables.
pub spec fn extends(groups: [List<Size>], kept: [List<Size>]) -> Bool {
  kept.size <= groups.size and every at, group in kept {
    every variable in group { groups[at].has(variable) }
  }
}

// The kept locks have the first numbers, in their order, and each still guards its variables.
pub spec fn keeps(lock_of: [Size?], kept: [List<Size>]) -> Bool {
  every lock, group in kept {
    every variable in group { lock_in(lock_of, variable) == lock }
  }
}

// A routine has to lock one of these variables for a use in this mode.
pub spec fn must_lock(design: Design, group: [Size], routine: Int, mode: Mode) -> Bool {
  any at in group {
    at < design.variables.size and any use in design.variables[at].uses {
      use.routine == routine
        and use.mode == mode
        and is_contested(design.routines, design.variables[at], use)
    }
  }
}

// One lock for these variables would keep two routines apart.
pub spec fn separates(design: Design, group: [Size], a: Int, b: Int) -> Bool {
  (must_lock(design, group, a, :write) and must_lock(design, group, b, :write))
    or (must_lock(design, group, a, :write) and must_lock(design, group, b, :read))
    or (must_lock(design, group, a, :read) and must_lock(design, group, b, :write))
}

// Two routines are independent, and none of the kept locks holds them up already.
pub spec fn are_free(design: Design, kept: [List<Size>], a: Int, b: Int) -> Bool {
  are_independent(design, a, b) and every group in kept { not separates(design, group, a, b) }
}

// The file's lock for this variable, if there's a file and the variable still needs a lock.
spec fn old_lock(design: Design, existing: Locking?, at: Int) -> Size? {
  locking = existing else return none
  variable = design.variables.get(at) else return none
  if not any use in variable.uses { is_contested(design.routines, variable, use) } { return none }
  locking.lock_of.get(variable.name)
}

// Each variable that still needs its lock has one of the same name. Two of them share a lock just
// if they did before, and otherwise their locks are in the same order.
pub spec fn honors(design: Design, existing: Locking?, plan: Plan, names: [Text]) -> Bool {
  every a in 0..design.variables.size {
    if old_lock(design, existing, a) is some(was) {
      plan.lock_of.get(a) is some(some(now))
        and now < names.size
        and existing is some(locking)
        and locking.locks.get(was) == names[now]
        and every b in 0..design.variables.size {
          if old_lock(design, existing, b) is some(other_was) {
            plan.lock_of.get(b) is some(some(other_now)) and (now < other_now) == (was < other_was)
          }
        }
    }
  }
}

// The groups are just the file's locks that still have a variable to guard, in the file's order.
pub spec fn is_kept_from(design: Design, existing: Locking?, kept: [List<Size>]) -> Bool {
  (every group in kept { group.size > 0 })
    and (every i, first in kept {
      every j, second in kept {
        every a in first {
          every b in second {
            old_lock(design, existing, a) is some(was)
              and old_lock(design, existing, b) is some(other_was)
              and (i < j) == (was < other_was)
          }
        }
      }
    })
    and every at in 0..design.variables.size {
      old_lock(design, existing, at) is none or any group in kept { group.has(at) }
    }
}

pub fn find_kept(design: Design, graph: Graph, existing: Locking?) -> Groups {
  proved require is_graph_of(design, graph)
  claim is_kept_from(design, existing, result) and can_keep(graph, result)

  locking = existing else return []
  var guarded = List.filled(locking.locks.size, List<Size>())
  for at, variable in design.variables {
    invariant every lock, group in guarded {
      every each in group { old_lock(design, existing, each) == lock }
    }

    invariant every done in 0..at {
      old_lock(design, existing, done) is not some(lock)
        or (lock < guarded.size and guarded[lock].has(done))
    }

    if not graph.needs[at].is_empty() and locking.lock_of.get(variable.name) is some(lock) {
      guarded[lock].push(at)
    }
  }

  guarded.filter(group => not group.is_empty())
}

// Names the locks of a plan that keeps these.
pub fn name_locks(
  design: Design,
  existing: Locking?,
  kept: [List<Size>],
  plan: Plan,
) -> List<Text> {
  claim if is_kept_from(design, existing, kept) and keeps(plan.lock_of, kept) {
    honors(design, existing, plan, result)
  }

  locking = existing else return new_names([], plan.lock_count())
  kept_names = kept.map(group => {
    variable = design.variables[group[0]].name
    lock = locking.lock_of.get(variable) else panic("a kept lock's variables are in the file")
    locking.locks[lock]
  })

  kept_names + new_names(locking.locks, plan.lock_count() - kept.size)
}

// Retired locks count too, so that no new lock is taken for one of those.
pub fn new_names(old_names: [Text], count: Size) -> List<Text> {
  var highest = Nat.zero()
  for name in old_names {
    digits = name.strip_prefix("L") else continue
    number = Nat.parse_decimal(digits, max_digits: digits.size) else continue
    if number.compare(highest) > 0 { highest = number }
  }

  List.filled_by(count, at => "L{highest.add(Nat.from_u64(u64(at + 1))).decimal()}")
}
