// Ties what the search says about variables to what a plan does to routines.
part of planner

proof fn freedom_is_mutual(design: Design, kept: [List<Size>], a: Int, b: Int) {
  claim are_free(design, kept, a, b) == are_free(design, kept, b, a)
}

// A routine that has to lock a variable, in this mode.
spec fn has_need(problem: Problem, variable: Int, routine: Int, mode: Mode) -> Bool {
  0 <= variable < problem.needs.size and any need in problem.needs[variable] {
    need.use.routine == routine and need.use.mode == mode
  }
}

// A variable's writer and any of its users either conflict or can't run together.
proof fn a_writer_is_never_free_of_a_user(
  design: Design,
  kept: [List<Size>],
  problem: Problem,
  at: Int,
  a: Int,
  b: Int,
  mode: Mode,
) {
  require is_problem_of(design, kept, problem),
    has_need(problem, at, a, :write),
    has_need(problem, at, b, mode)
  claim not are_free(design, kept, a, b)
}

proof fn kept_locks_lose_nothing_more(design: Design, kept: [List<Size>], problem: Problem) {
  require is_problem_of(design, kept, problem)
  claim is_each_free_alone(problem) and are_lossless(problem, kept)

  prove every variable, needs in problem.needs {
    every x in needs {
      every y in needs {
        if x.use.mode == :write { not are_free(design, kept, x.use.routine, y.use.routine) }
      }
    }
  } by {
    a_writer_is_never_free_of_a_user(
      design, kept, problem, variable, x.use.routine, y.use.routine, y.use.mode,
    )
  }
}

proof fn hold_has_a_need(
  design: Design,
  kept: [List<Size>],
  problem: Problem,
  groups: [List<Size>],
  plan: Plan,
  routine: Int,
  hold: Hold,
) {
  require is_problem_of(design, kept, problem),
    takes_only_needed_locks(design, plan),
    follows(plan.lock_of, groups)
  require 0 <= routine < plan.lists.size, plan.lists[routine].holds.has(hold)
  claim hold.lock < groups.size
    and any at in groups[hold.lock] { has_need(problem, at, routine, hold.mode) }
}

proof fn group_holds_up_nobody(
  design: Design,
  kept: [List<Size>],
  problem: Problem,
  group: [Size],
  a: Int,
  b: Int,
  mode: Mode,
) {
  require is_problem_of(design, kept, problem)
  require every first in group {
    every second in group { not holds_up(problem, first, second) }
  }

  require any at in group { has_need(problem, at, a, :write) }
  require any at in group { has_need(problem, at, b, mode) }
  claim not are_free(design, kept, a, b)

  if group.first_where(at => has_need(problem, at, a, :write)) is some(first)
      and group.first_where(at => has_need(problem, at, b, mode)) is some(second) {
    if first == second {
      a_writer_is_never_free_of_a_user(design, kept, problem, first, a, b, mode)
    }
  }
}

proof fn lossless_groups_make_a_lossless_plan(
  design: Design,
  kept: [List<Size>],
  problem: Problem,
  groups: [List<Size>],
  plan: Plan,
) {
  require is_problem_of(design, kept, problem), are_lossless(problem, groups)
  require takes_only_needed_locks(design, plan), follows(plan.lock_of, groups)
  claim is_lossless(design, kept, plan)

  prove every a, first in plan.lists {
    every b, second in plan.lists {
      every x in first.holds {
        every y in second.holds {
          if x.lock == y.lock and x.mode == :write {
            not are_free(design, kept, a, b) and not are_free(design, kept, b, a)
          }
        }
      }
    }
  } by {
    hold_has_a_need(design, kept, problem, groups, plan, a, x)
    hold_has_a_need(design, kept, problem, groups, plan, b, y)
    group_holds_up_nobody(design, kept, problem, groups[x.lock], a, b, y.mode)
    freedom_is_mutual(design, kept, a, b)
  }
}

proof fn no_solution_forces_loss(
  design: Design,
  kept: [List<Size>],
  problem: Problem,
  budget: Int,
) {
  require is_problem_of(design, kept, problem), has_no_solution(problem, budget)
  claim is_loss_forced(design, kept, budget)

  prove every plan: Plan {
    if guards_every_conflict(design, plan)
        and is_within(plan, budget)
        and is_lossless(design, kept, plan) {
      is_solution(problem, plan.lock_of, budget)
    }
  }
}
