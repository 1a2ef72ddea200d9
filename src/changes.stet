// Writes how the locking that a controller has falls short, and how to get from it to the plan.
import ./dangers { Dangers }
import ./design { Design }
import ./locking { Locking }
import ./plan { Plan }
import ./report { lock_list, section }

pub fn describe_dangers(design: Design, dangers: Dangers) -> Text {
  claim result.is_empty() == dangers.is_empty()

  var out = ""
  for pair in dangers.unguarded {
    first = design.routines[pair.first].name
    second = report.name_beside(design, pair.first, pair.second)
    variables = pair.variables.map(at => design.variables[at].name[..])
    out.add("  {first} and {second} can collide on {variables.join(", ")}\n")
  }

  for at in dangers.out_of_order {
    out.add("  {design.routines[at].name} takes its locks out of order\n")
  }

  section(:dangers, out)
}

// A kept lock has the same name in the plan, and no new lock has the name of one in the file.
pub fn describe(design: Design, locking: Locking, plan: Plan, lock_names: [Text]) -> Text {
  var out = ""
  before = Set.of(locking.locks)
  after = Set.of(lock_names)
  described = Map.of(design.variables, variable => (variable.name, variable))
  for lock, variables in locking.variables_by_lock() {
    if after.has(locking.locks[lock]) { continue }
    out.add("  retire {locking.locks[lock]}\n")
    for name in variables {
      reason = described.get(name).map(variable => report.why_unlocked(design, variable))
      out.add("    {name}: {reason else "not in the description"}\n")
    }
  }

  for name in lock_names {
    if not before.has(name) { out.add("  add {name}\n") }
  }

  var called = Set<Text>()
  for at, routine in design.routines {
    if routine.callers.is_empty() { continue }
    called.add(routine.name)
    was = lock_list(locking.list_of(routine.name), locking.locks)
    now = lock_list(plan.lists[at].holds, lock_names)
    if was != now { out.add("  {routine.name}: was {was}; now {now}\n") }
  }

  for routine, list in locking.lists {
    if not list.is_empty() and not called.has(routine) { out.add("  {routine}: not checked\n") }
  }

  section(:changes, if out.is_empty() { "  nothing\n" } else { out[..] })
}
