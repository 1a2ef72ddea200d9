// What's left for the planner to decide once the kept locks are in place. Its heuristic and its
// searches all work on this.
import bitset { BitSet }
import ./conflicts { Graph, Members, Need, are_needs_of, are_excluded, is_graph_of, mark_excluded }
import ./design { Design, Mode }
import ./groups { Groups, needs_lock }
import ./kept { are_free, must_lock, separates }

// Two routines are free if they're independent, and no kept lock holds them up. Only holding up a
// free pair costs anything, since the rest of the parallelism is unsafe or already lost.
pub data Problem {
  needs: List<List<Need>>,  // for each variable
  free: List<BitSet>,       // for each routine, those with which it's free
  kept: Groups,
}

pub spec fn is_problem_of(design: Design, kept: [List<Size>], problem: Problem) -> Bool {
  problem.kept == kept
    and problem.needs.size == design.variables.size
    and problem.free.size == design.routines.size
    and (every at, variable in design.variables {
      are_needs_of(design.routines, variable, problem.needs[at])
    })
    and every a, others in problem.free {
      every b: Int { others.has(b) == are_free(design, kept, a, b) }
    }
}

pub fn Problem.new(design: Design, graph: Graph, kept: [List<Size>]) -> Problem {
  proved require is_graph_of(design, graph)
  claim is_problem_of(design, kept, result)

  var problem = Problem { needs: copy graph.needs, free: copy graph.independent, kept: copy kept }
  var held_up = List.filled(design.routines.size, BitSet.new())
  for at, group in kept {
    invariant held_up.size == design.routines.size and every a, others in held_up {
      every b: Int {
        others.has(b) == any done in 0..at { separates(design, kept[done], a, b) }
      }
    }

    needs = problem.needs_of(group)
    prove every a: Int {
      every mode: Mode {
        must_lock(design, group, a, mode)
          == any need in needs { need.use.routine == a and need.use.mode == mode }
      }
    }

    prove every a: Int {
      every b: Int { separates(design, group, a, b) == are_excluded(needs, a, b) }
    }

    mark_excluded(edit held_up, needs)
  }

  for routine, others in held_up { problem.free[routine].remove_all(others) }
  problem
}

// The variables that need a lock, and have no kept one.
pub fn Problem.variables_to_place(self) -> List<Size> {
  claim every variable in result { needs_lock(@needs, variable) }

  fixed = Set.of(@kept.flatten())
  var variables = List<Size>()
  for variable, needs in @needs {
    if not needs.is_empty() and not fixed.has(variable) { variables.push(variable) }
  }

  variables
}

pub fn Problem.needs_of(self, variables: [Size]) -> List<Need> {
  claim every variable in variables {
    variable < @needs.size and every need in @needs[variable] { result.has(need) }
  }

  claim every need in result {
    any variable in variables { @needs[variable].has(need) }
  }

  variables.flat_map(variable => copy @needs[variable])
}

// The routines that would take one lock for all of these variables.
pub fn Problem.members_of(self, variables: [Size]) -> Members { Members.of(@needs_of(variables)) }
