// Finds which routines get in each other's way, and on which variables.
import bitset { BitSet }
import ./design { Design, Mode, Routine, Use, Variable }

// A use of a variable that has to be locked, and one of the uses that it conflicts with.
pub data Need { use: Use, rival: Use }

// The routines that use some variables or hold a lock. Every writer is also a user.
pub data Members { writers: BitSet = BitSet.new(), users: BitSet = BitSet.new() }

pub data Graph {
  needs: List<List<Need>>,    // for each variable
  conflicting: List<BitSet>,  // for each routine, those that must be kept apart from it
  independent: List<BitSet>,  // for each routine, those that can safely run at the same time
}

// The spec's words: two routines can run together, and conflict on the variable of these two uses.
// The two may be one routine, if several threads call it.
pub spec fn is_conflict(routines: [Routine], a: Use, b: Use) -> Bool {
  a.routine < routines.size
    and b.routine < routines.size
    and (a.mode == :write or b.mode == :write)
    and any x in routines[a.routine].callers {
      any y in routines[b.routine].callers { x.thread != y.thread }
    }
}

// This use of the variable conflicts with one of its uses, which may be the same one.
pub spec fn is_contested(routines: [Routine], variable: Variable, use: Use) -> Bool {
  any rival in variable.uses { is_conflict(routines, use, rival) }
}

fn can_run_together(a: Routine, b: Routine) -> Bool {
  a.callers.any(x => b.callers.any(y => x.thread != y.thread))
}

// Returns the uses of a variable that have to be locked. A read on the only thread that writes the
// variable isn't one of them, since no write can overlap it.
pub fn find_needs(routines: [Routine], variable: Variable) -> List<Need> {
  require variable.uses.all(use => use.routine < routines.size)
  claim every a in variable.uses {
    every b in variable.uses {
      if is_conflict(routines, a, b) {
        any need in result { need.use == a }
      }
    }
  }

  claim every need in result {
    variable.uses.has(need.use)
      and variable.uses.has(need.rival)
      and is_conflict(routines, need.use, need.rival)
  }

  writes = variable.uses.filter(use => use.mode == :write)
  var needs = List<Need>()
  for use in variable.uses {
    candidates = if use.mode == :write { variable.uses[..] } else { writes[..] }
    rival = candidates.first_where(other => {
      can_run_together(routines[use.routine], routines[other.routine])
    })

    if rival is some(found) { needs.push(Need { use, rival: found }) }
  }

  needs
}

pub fn Members.of(needs: [Need]) -> Members {
  var members = Members {}
  for need in needs { members.add(need.use.routine, need.use.mode) }
  members
}

pub fn Members.add(edit self, routine: Size, mode: Mode) {
  @users.add(routine)
  if mode == :write { @writers.add(routine) }
}

// Returns the members that can't overlap this routine, which has to be a member too.
pub fn Members.rivals_of(self, routine: Size) -> read BitSet {
  if @writers.has(routine) { @users } else { @writers }
}

pub fn Graph.new(design: Design) -> Graph {
  needs = design.variables.map(variable => find_needs(design.routines, variable))

  var conflicting = List.filled(design.routines.size, BitSet.new())
  for variable_needs in needs {
    members = Members.of(variable_needs)
    for routine in members.users.iter() { conflicting[routine].add_all(members.rivals_of(routine)) }
  }

  var independent = List<BitSet>()
  for at, routine in design.routines {
    var together = BitSet.new()
    for other_at, other in design.routines {
      if can_run_together(routine, other) { together.add(other_at) }
    }

    conflicting[at].retain_all(together)
    together.remove_all(conflicting[at])
    independent.push(together)
  }

  Graph { needs, conflicting, independent }
}

// The routines that would take one lock for all of these variables.
pub fn Graph.members_of(self, variables: [Size]) -> Members {
  Members.of(variables.flat_map(variable => copy @needs[variable]))
}
