// Ties what the search says about variables to what a plan does to routines.
part of planner

proof fn freedom_is_mutual(design: Design, kept: [List<Size>], a: Int, b: Int) {
  claim are_free(design, kept, a, b) == are_free(design, kept, b, a)
}

// A routine that has to lock a variable, in this mode.
spec fn has_need(graph: Graph, variable: Int, routine: Int, mode: Mode) -> Bool {
  0 <= variable < graph.needs.size
    and any need in graph.needs[variable] { need.use.routine == routine and need.use.mode == mode }
}

// A writer of a variable is never independent of its other users.
proof fn rivals_are_not_independent(
  design: Design,
  kept: [List<Size>],
  graph: Graph,
  at: Int,
  a: Int,
  b: Int,
  mode: Mode,
) {
  require is_graph_beyond(design, kept, graph),
    has_need(graph, at, a, :write),
    has_need(graph, at, b, mode)
  claim not are_free(design, kept, a, b)
}

proof fn kept_locks_lose_nothing_more(design: Design, kept: [List<Size>], graph: Graph) {
  require is_graph_beyond(design, kept, graph)
  claim is_each_free_alone(graph) and are_lossless(graph, kept)

  prove every variable, needs in graph.needs {
    every x in needs {
      every y in needs {
        if x.use.mode == :write { not are_free(design, kept, x.use.routine, y.use.routine) }
      }
    }
  } by {
    rivals_are_not_independent(
      design, kept, graph, variable, x.use.routine, y.use.routine, y.use.mode,
    )
  }
}

proof fn hold_has_a_need(
  design: Design,
  kept: [List<Size>],
  graph: Graph,
  groups: [List<Size>],
  plan: Plan,
  routine: Int,
  hold: Hold,
) {
  require is_graph_beyond(design, kept, graph),
    takes_only_needed_locks(design, plan),
    follows(plan.lock_of, groups)
  require 0 <= routine < plan.lists.size, plan.lists[routine].holds.has(hold)
  claim hold.lock < groups.size
    and any at in groups[hold.lock] { has_need(graph, at, routine, hold.mode) }
}

proof fn group_holds_up_nobody(
  design: Design,
  kept: [List<Size>],
  graph: Graph,
  group: [Size],
  a: Int,
  b: Int,
  mode: Mode,
) {
  require is_graph_beyond(design, kept, graph)
  require every first in group {
    every second in group { not holds_up(graph, first, second) }
  }

  require any at in group { has_need(graph, at, a, :write) }
  require any at in group { has_need(graph, at, b, mode) }
  claim not are_free(design, kept, a, b)

  if group.first_where(at => has_need(graph, at, a, :write)) is some(first)
      and group.first_where(at => has_need(graph, at, b, mode)) is some(second) {
    if first == second {
      rivals_are_not_independent(design, kept, graph, first, a, b, mode)
    }
  }
}

proof fn lossless_groups_make_a_lossless_plan(
  design: Design,
  kept: [List<Size>],
  graph: Graph,
  groups: [List<Size>],
  plan: Plan,
) {
  require is_graph_beyond(design, kept, graph), are_lossless(graph, groups)
  require takes_only_needed_locks(design, plan), follows(plan.lock_of, groups)
  claim is_lossless(design, kept, plan)

  prove every a, first in plan.lists {
    every b, second in plan.lists {
      every x in first.holds {
        every y in second.holds {
          if x.lock == y.lock and x.mode == :write {
            not are_free(design, kept, a, b) and not are_free(design, kept, b, a)
          }
        }
      }
    }
  } by {
    hold_has_a_need(design, kept, graph, groups, plan, a, x)
    hold_has_a_need(design, kept, graph, groups, plan, b, y)
    group_holds_up_nobody(design, kept, graph, groups[x.lock], a, b, y.mode)
    freedom_is_mutual(design, kept, a, b)
  }
}

proof fn no_solution_forces_loss(design: Design, kept: [List<Size>], graph: Graph, budget: Int) {
  require is_graph_beyond(design, kept, graph), has_no_solution(graph, kept, budget)
  claim is_loss_forced(design, kept, budget)

  prove every plan: Plan {
    if guards_every_conflict(design, plan)
        and is_within(plan, budget)
        and is_lossless(design, kept, plan) {
      is_solution(graph, plan.lock_of, budget)
    }
  }
}
