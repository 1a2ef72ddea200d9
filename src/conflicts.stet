// Finds which routines get in each other's way, and on which variables.
import bitset { BitSet }
import ./design { Design, Mode, Routine, Use, Variable }

// A use of a variable that has to be locked, and one of the uses that it conflicts with.
pub data Need { use: Use, other_use: Use }

// The routines that use some variables or hold a lock. Every writer is also a user.
pub data Members { writers: BitSet = BitSet.new(), users: BitSet = BitSet.new() }

pub data Graph {
  needs: List<List<Need>>,    // for each variable
  conflicting: List<BitSet>,  // for each routine, those that must be kept apart from it
  independent: List<BitSet>,  // for each routine, those that can safely run at the same time
}

// The spec's words: two routines can run together, and conflict on the variable of these two uses.
// The two may be one routine, if several threads call it.
pub spec fn is_conflict(routines: [Routine], a: Use, b: Use) -> Bool {
  a.routine < routines.size
    and b.routine < routines.size
    and (a.mode == :write or b.mode == :write)
    and any x in routines[a.routine].callers {
      any y in routines[b.routine].callers { x.thread != y.thread }
    }
}

// This use of the variable conflicts with one of its uses, which may be the same one.
pub spec fn is_contested(routines: [Routine], variable: Variable, use: Use) -> Bool {
  any other in variable.uses { is_conflict(routines, use, other) }
}

pub spec fn are_concurrent(routines: [Routine], a: Int, b: Int) -> Bool {
  0 <= a < routines.size and 0 <= b < routines.size and any x in routines[a].callers {
    any y in routines[b].callers { x.thread != y.thread }
  }
}

pub spec fn conflict_on(routines: [Routine], variable: Variable, a: Int, b: Int) -> Bool {
  any x in variable.uses {
    any y in variable.uses {
      x.routine == a and y.routine == b and is_conflict(routines, x, y)
    }
  }
}

pub spec fn are_in_conflict(design: Design, a: Int, b: Int) -> Bool {
  any variable in design.variables { conflict_on(design.routines, variable, a, b) }
}

// Two routines can run together, and it's safe to let them.
pub spec fn are_independent(design: Design, a: Int, b: Int) -> Bool {
  are_concurrent(design.routines, a, b) and not are_in_conflict(design, a, b)
}

// The needs are just the variable's contested uses.
pub spec fn are_needs_of(routines: [Routine], variable: Variable, needs: [Need]) -> Bool {
  (every need in needs {
    variable.uses.has(need.use) and is_contested(routines, variable, need.use)
  })
    and every use in variable.uses {
      if is_contested(routines, variable, use) {
        any need in needs { need.use == use }
      }
    }
}

pub spec fn is_graph_of(design: Design, graph: Graph) -> Bool {
  graph.needs.size == design.variables.size
    and graph.independent.size == design.routines.size
    and (every at, variable in design.variables {
      are_needs_of(design.routines, variable, graph.needs[at])
    })
    and every a, others in graph.independent {
      every b: Int { others.has(b) == are_independent(design, a, b) }
    }
}

pub spec fn has_conflicts_of(design: Design, graph: Graph) -> Bool {
  graph.conflicting.size == design.routines.size and every a, others in graph.conflicting {
    every b: Int { others.has(b) == are_in_conflict(design, a, b) }
  }
}

fn can_run_together(a: Routine, b: Routine) -> Bool {
  a.callers.any(x => b.callers.any(y => x.thread != y.thread))
}

// Returns the uses of a variable that have to be locked. A read on the only thread that writes the
// variable isn't one of them, since no write can overlap it.
pub fn find_needs(routines: [Routine], variable: Variable) -> List<Need> {
  require variable.uses.all(use => use.routine < routines.size)
  claim every a in variable.uses {
    every b in variable.uses {
      if is_conflict(routines, a, b) {
        any need in result { need.use == a }
      }
    }
  }

  claim every need in result {
    variable.uses.has(need.use)
      and variable.uses.has(need.other_use)
      and is_conflict(routines, need.use, need.other_use)
  }

  writes = variable.uses.filter(use => use.mode == :write)
  var needs = List<Need>()
  for use in variable.uses {
    candidates = if use.mode == :write { variable.uses[..] } else { writes[..] }
    other_use = candidates.first_where(other => {
      can_run_together(routines[use.routine], routines[other.routine])
    })

    if other_use is some(found) { needs.push(Need { use, other_use: found }) }
  }

  needs
}

pub fn Members.of(needs: [Need]) -> Members {
  claim every routine: Int {
    result.users.has(routine) == any need in needs { need.use.routine == routine }
  }

  claim every routine: Int {
    result.writers.has(routine)
      == any need in needs { need.use.routine == routine and need.use.mode == :write }
  }

  var members = Members {}
  for need in needs { members.add(need.use.routine, need.use.mode) }
  members
}

pub fn Members.add(edit self, routine: Size, mode: Mode) {
  @users.add(routine)
  if mode == :write { @writers.add(routine) }
}

// Returns the members that can't overlap this routine, which has to be a member too.
pub fn Members.excluded_by(self, routine: Size) -> read BitSet {
  if @writers.has(routine) { @users } else { @writers }
}

// Marks each two routines that have to lock a variable, if either of them writes it.
pub fn mark_excluded(edit excluded: [BitSet], needs: [Need]) {
  claim every a, others in excluded {
    every b: Int {
      others.has(b) == ((old excluded)[a].has(b) or are_excluded(needs, a, b))
    }
  }

  members = Members.of(needs)
  users = members.users.list()
  for at, routine in users {
    invariant every a, others in excluded {
      every b: Int {
        others.has(b)
          == ((old excluded)[a].has(b) or (users[..at].has(a) and are_excluded(needs, a, b)))
      }
    }

    excluded[routine].add_all(members.excluded_by(routine))
  }
}

pub spec fn are_excluded(needs: [Need], a: Int, b: Int) -> Bool {
  any x in needs {
    any y in needs {
      x.use.routine == a and y.use.routine == b and (x.use.mode == :write or y.use.mode == :write)
    }
  }
}

proof fn concurrent_exclusions_are_conflicts(
  routines: [Routine],
  variable: Variable,
  needs: [Need],
) {
  require are_needs_of(routines, variable, needs)
  claim every a: Int {
    every b: Int {
      conflict_on(routines, variable, a, b)
        == (are_concurrent(routines, a, b) and are_excluded(needs, a, b))
    }
  }
}

// Returns the routines that can run together with this one.
fn concurrent_with(routines: [Routine], routine: Size) -> BitSet {
  require routine < routines.size
  claim every other: Int {
    result.has(other) == are_concurrent(routines, routine, other)
  }

  var together = BitSet.new()
  for at, other in routines {
    if can_run_together(routines[routine], other) { together.add(at) }
  }

  together
}

pub fn Graph.new(design: Design) -> Graph {
  claim is_graph_of(design, result) and has_conflicts_of(design, result)

  needs = design.variables.map(variable => find_needs(design.routines, variable))
  prove every at, variable in design.variables {
    are_needs_of(design.routines, variable, needs[at])
  }

  var conflicting = List.filled(design.routines.size, BitSet.new())
  for at, variable_needs in needs {
    invariant every a, others in conflicting {
      every b: Int {
        (others.has(b) and are_concurrent(design.routines, a, b))
          == any done in 0..at { conflict_on(design.routines, design.variables[done], a, b) }
      }
    }

    proof concurrent_exclusions_are_conflicts(design.routines, design.variables[at], variable_needs)
    mark_excluded(edit conflicting, variable_needs)
  }

  var independent = List<BitSet>()
  for at in 0..design.routines.size {
    invariant independent.size == at and conflicting.size == design.routines.size
    invariant every a, others in conflicting {
      every b: Int {
        (others.has(b) and (a < at or are_concurrent(design.routines, a, b)))
          == are_in_conflict(design, a, b)
      }
    }

    var together = concurrent_with(design.routines, at)
    conflicting[at].retain_all(together)
    together.remove_all(conflicting[at])
    independent.push(together)
  }

  Graph { needs, conflicting, independent }
}
