// Turns a choice of lock for each variable into the list of locks that each routine takes. The
// spec's rules are proved here for every such choice, so the code that chooses can't break them.
import ./conflicts { Need, find_needs, is_conflict, is_contested }
import ./design { Design, Mode, Use, Variable }

pub data Hold { lock: Size, mode: Mode }

// The locks that a routine takes, in the order that it takes them.
pub type LockList { pub readonly holds: List<Hold> = [] }
  claim are_in_order(@holds)

// The locks are taken from the lowest number up, and none of them twice.
pub spec fn are_in_order(holds: [Hold]) -> Bool {
  every j in 0..holds.size {
    every i in 0..j { holds[i].lock < holds[j].lock }
  }
}

pub type Plan {
  pub readonly lock_of: List<Size?>,   // for each variable
  pub readonly lists: List<LockList>,  // for each routine
}

// The list holds this lock in this mode, or a stronger one.
spec fn covers(list: LockList, lock: Int, mode: Mode) -> Bool {
  any hold in list.holds { hold.lock == lock and (hold.mode == :write or mode == :read) }
}

// The two lists share a lock, and at least one of them holds it for writing.
pub spec fn share_a_write_lock(a: [Hold], b: [Hold]) -> Bool {
  any x in a {
    any y in b { x.lock == y.lock and (x.mode == :write or y.mode == :write) }
  }
}

pub spec fn exclude_each_other(a: LockList, b: LockList) -> Bool {
  share_a_write_lock(a.holds, b.holds)
}

// No routine writes the variable, apart from routines that no thread calls.
pub spec fn is_never_written(design: Design, variable: Variable) -> Bool {
  every use in variable.uses {
    use.routine < design.routines.size
      and (use.mode == :read or design.routines[use.routine].callers.is_empty())
  }
}

pub spec fn is_used_only_by(design: Design, variable: Variable, thread: Int) -> Bool {
  every use in variable.uses {
    use.routine < design.routines.size
      and every caller in design.routines[use.routine].callers { caller.thread == thread }
  }
}

// A variable that's never written, or that only one thread uses, gets no lock.
pub spec fn locks_only_shared_variables(design: Design, plan: Plan) -> Bool {
  plan.lock_of.size == design.variables.size and every at, variable in design.variables {
    (if is_never_written(design, variable) { plan.lock_of[at] is none }) and every thread: Size {
      if is_used_only_by(design, variable, thread) { plan.lock_of[at] is none }
    }
  }
}

// One thread makes all of this routine's calls, and all the calls that write the variable.
pub spec fn is_own_data(design: Design, variable: Variable, routine: Int, thread: Int) -> Bool {
  every use in variable.uses {
    use.routine < design.routines.size
      and if use.mode == :write or use.routine == routine {
        every caller in design.routines[use.routine].callers { caller.thread == thread }
      }
  }
}

// Each use that conflicts with another takes its variable's lock, in a mode that's strong enough.
pub spec fn guards_every_conflict(design: Design, plan: Plan) -> Bool {
  plan.lists.size == design.routines.size
    and plan.lock_of.size == design.variables.size
    and every at, variable in design.variables {
      every use in variable.uses {
        if is_contested(design.routines, variable, use) {
          plan.lock_of[at] is some(lock) and covers(plan.lists[use.routine], lock, use.mode)
        }
      }
    }
}

// A routine only takes a lock that guards a variable of its own, on which it has a conflict, and
// only takes it for writing if it writes such a variable.
pub spec fn takes_only_needed_locks(design: Design, plan: Plan) -> Bool {
  plan.lock_of.size == design.variables.size and every routine, list in plan.lists {
    every hold in list.holds {
      any at, variable in design.variables {
        plan.lock_of[at] == some(hold.lock) and any use in variable.uses {
          use.routine == routine
            and use.mode == hold.mode
            and is_contested(design.routines, variable, use)
        }
      }
    }
  }
}

// The locks are numbered from 0, so this says that there are at most `budget` of them.
pub spec fn is_within(plan: Plan, budget: Int) -> Bool {
  (every guard in plan.lock_of { guard is not some(lock) or lock < budget })
    and every list in plan.lists {
      every hold in list.holds { hold.lock < budget }
    }
}

pub fn LockList.new() -> LockList { LockList {} }

// Adds a lock in its place, or strengthens its mode if the list has it already.
fn LockList.add(edit self, new: Hold) {
  claim covers(self, new.lock, new.mode)
  claim every hold in (old self).holds { covers(self, hold.lock, hold.mode) }
  claim every hold in @holds { hold == new or (old self).holds.has(hold) }

  at = @holds.find_where(hold => hold.lock >= new.lock) else @holds.size
  if at == @holds.size or @holds[at].lock != new.lock {
    @holds.insert(at, new)
  } else if new.mode == :write {
    @holds[at] = new
  }
}

// Adds one variable's lock to the list of each routine that needs it, and returns the lock.
fn guard(edit lists: [LockList], needs: [Need], choice: Size?) -> Size? {
  require needs.all(need => need.use.routine < lists.size)
  claim (result is none) == needs.is_empty()
  claim result is none or result == choice
  claim every need in needs {
    result is some(lock) and covers(lists[need.use.routine], lock, need.use.mode)
  }

  claim every routine, list in old lists {
    every hold in list.holds { covers(lists[routine], hold.lock, hold.mode) }
  }

  claim every routine, list in lists {
    every hold in list.holds {
      (old lists)[routine].holds.has(hold)
        or (result == some(hold.lock)
          and any need in needs { need.use == Use { routine, mode: hold.mode } })
    }
  }

  if needs.is_empty() { return none }
  lock = choice else panic("a lock was chosen for each variable that needs one")
  for need in needs {
    lists[need.use.routine].add(Hold { lock, mode: need.use.mode })
  }

  lock
}

// `choice` has to have a lock for each variable that needs one. Its other entries are ignored.
pub fn Plan.new(design: Design, choice: [Size?]) -> Plan {
  claim result.lists.size == design.routines.size and result.lock_of.size == design.variables.size

  // Two routines that can run together and conflict on a variable share a lock that excludes them.
  claim every variable in design.variables {
    every a in variable.uses {
      every b in variable.uses {
        if is_conflict(design.routines, a, b) {
          exclude_each_other(result.lists[a.routine], result.lists[b.routine])
        }
      }
    }
  }

  // The lock that's said to guard a variable is the one that does, and is the one that was chosen.
  claim guards_every_conflict(design, result)
  claim every at, lock in result.lock_of { lock is none or choice.get(at) == some(lock) }

  claim locks_only_shared_variables(design, result)
  claim takes_only_needed_locks(design, result)

  // A routine that no thread calls takes no locks.
  claim every at, routine in design.routines {
    if routine.callers.is_empty() { result.lists[at].holds.is_empty() }
  }

  // Nor is a lock ever taken just for reads on the only thread that writes.
  claim every routine, list in result.lists {
    every hold in list.holds {
      any at, variable in design.variables {
        result.lock_of[at] == some(hold.lock)
          and variable.uses.has(Use { routine, mode: hold.mode })
          and (hold.mode == :write
            or every thread: Size { not is_own_data(design, variable, routine, thread) })
      }
    }
  }

  var lock_of = List<Size?>(), lists = List.filled(design.routines.size, LockList {})
  for at, variable in design.variables {
    invariant lock_of.size == at and lists.size == design.routines.size
    invariant every done in 0..at {
      every a in design.variables[done].uses {
        every b in design.variables[done].uses {
          if is_conflict(design.routines, a, b) {
            lock_of[done] is some(lock) and covers(lists[a.routine], lock, a.mode)
          }
        }
      }
    }

    lock_of.push(guard(edit lists, find_needs(design.routines, variable), choice[at]))
  }

  Plan { lock_of, lists }
}

// Locks are numbered from 0, with no gaps.
pub fn Plan.lock_count(self) -> Size {
  claim every guard in @lock_of { guard is not some(lock) or lock < result }
  claim every budget: Size {
    if is_within(self, budget) { result <= budget }
  }

  (@lock_of.filter_map(lock => lock).max() else -1) + 1
}

// A thread that has taken the first `taken` locks of its routine's list, and waits for the next.
// `place` is where it stands in that lock's line.
pub data Waiter { list: LockList, taken: Size, place: Size } where taken < list.holds.size

spec fn wanted(waiter: Waiter) -> Int { waiter.list.holds[waiter.taken].lock }

// Under a fair lock, a thread waits for those ahead of it in line, as well as for the holders.
spec fn waits_for(a: Waiter, b: Waiter) -> Bool {
  (any at in 0..b.taken { b.list.holds[at].lock == wanted(a) })
    or (wanted(b) == wanted(a) and b.place < a.place)
}

// No deadlock: if each thread in a chain waits for the next one, the last can't be waiting for the
// first.
pub proof fn waiting_never_goes_in_a_circle(chain: [Waiter]) {
  require chain.size > 0, every at in 1..chain.size { waits_for(chain[at - 1], chain[at]) }
  claim wanted(chain[0]) <= wanted(chain[chain.size - 1])
  claim wanted(chain[0]) < wanted(chain[chain.size - 1])
    or chain[chain.size - 1].place <= chain[0].place
  claim not waits_for(chain[chain.size - 1], chain[0])

  if chain.size > 1 { waiting_never_goes_in_a_circle(chain[..chain.size - 1]) }
}
