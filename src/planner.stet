// Chooses which variables share a lock.
part proofs/planner

import ./cheapest
import ./conflicts { Graph, is_graph_of }
import ./design { Design, Mode }
import ./groups { Best, Groups, are_disjoint }
import ./kept { are_free, can_keep, extends, keeps }
import ./layout { Layout }
import ./lossless {
  Answer, are_lossless, has_no_solution, holds_up, is_each_free_alone, is_searchable, is_solution,
}
import ./merging
import ./overlap { Overlaps }
import ./plan {
  Hold, Plan, exclude_each_other, guards_every_conflict, is_within, locks_only_shared_variables,
  takes_only_needed_locks,
}
import ./problem { Problem, is_problem_of }

// The most locks that a plan may have.
pub type Budget = Int where it >= 1, "has to be at least 1"

// What a search left open when it ran out of work. What the kept locks lose doesn't count.
pub type Doubt =
  | needless_loss  // the plan loses parallelism, and one that doesn't may fit the budget
  | excess_loss    // every plan that fits the budget loses parallelism, but another may lose less
  | spare_locks    // the plan loses nothing, but may have more locks than it needs

pub data Planned { plan: Plan, doubt: Doubt? }

data Choice { groups: Groups, doubt: Doubt? }

// The doubt only applies if the search wasn't settled.
fn Choice.of(take best: Best, doubt: Doubt) -> Choice {
  Choice { groups: best.groups, doubt: if best.is_settled { none } else { doubt } }
}

// No lock keeps apart two routines that could safely run together, unless the kept locks would with
// just their own variables.
pub spec fn is_lossless(design: Design, kept: [List<Size>], plan: Plan) -> Bool {
  every a, first in plan.lists {
    every b, second in plan.lists {
      if are_free(design, kept, a, b) { not exclude_each_other(first, second) }
    }
  }
}

// Every plan that keeps these locks and meets the budget holds up some routines that don't
// conflict, and that those locks left free. That's only of plans that give each variable one lock,
// which its writers take for writing.
pub spec fn is_loss_forced(design: Design, kept: [List<Size>], budget: Int) -> Bool {
  every plan: Plan {
    if guards_every_conflict(design, plan)
        and is_within(plan, budget)
        and keeps(plan.lock_of, kept) {
      not is_lossless(design, kept, plan)
    }
  }
}

// No plan with fewer locks than this one keeps these locks and loses nothing more.
pub spec fn has_no_spare_lock(design: Design, kept: [List<Size>], plan: Plan) -> Bool {
  every budget: Size {
    is_within(plan, budget) or is_loss_forced(design, kept, budget)
  }
}

// `kept` has the variables of each lock that's kept. Those locks get the first numbers.
pub fn make_plan(
  design: Design,
  graph: Graph,
  overlaps: Overlaps,
  budget: Budget?,
  work: Int = lossless.max_work,
  kept: [List<Size>] = [],
) -> Planned {
  proved require is_graph_of(design, graph) and can_keep(graph, kept)
  proved require budget is not some(limit) or kept.size <= limit
  claim guards_every_conflict(design, result.plan) and takes_only_needed_locks(design, result.plan)
  claim locks_only_shared_variables(design, result.plan)
  claim if budget is some(limit) { is_within(result.plan, limit) }
  claim keeps(result.plan.lock_of, kept)

  // This one holds because the answer is checked.
  claim if budget is none { is_lossless(design, kept, result.plan) }

  // If any plan meets the budget and loses nothing, so does this one, or else it owns up.
  claim if budget is some(limit) and result.doubt != :needless_loss {
    is_lossless(design, kept, result.plan) or is_loss_forced(design, kept, limit)
  }

  // It has no more locks than it needs, or else it owns up.
  claim if result.doubt is none | some(:excess_loss) {
    has_no_spare_lock(design, kept, result.plan)
  }

  // It only says that another plan may lose less if the budget costs something and leaves a choice.
  claim if result.doubt == :excess_loss {
    budget is some(limit) and limit > 1 and is_loss_forced(design, kept, limit)
  }

  problem = Problem.new(design, graph, kept)
  proof kept_locks_lose_nothing_more(design, kept, problem)
  Choice { groups, doubt } = choose(problem, overlaps, budget, work)
  ranked = groups[..kept.size] + quietest_first(design, problem, groups[kept.size..])
  plan = Plan.new(design, numbered(design.variables.size, ranked, kept))
  prove if are_lossless(problem, groups) { is_lossless(design, kept, plan) } by {
    lossless_groups_make_a_lossless_plan(design, kept, problem, ranked, plan)
  }

  prove every limit: Size {
    if has_no_solution(problem, limit) { is_loss_forced(design, kept, limit) }
  } by {
    if has_no_solution(problem, limit) { no_solution_forces_loss(design, kept, problem, limit) }
  }

  Planned { plan, doubt }
}

// What `make_plan` claims, in terms of variables and not of routines.
spec fn is_honest(problem: Problem, choice: Choice, budget: Budget?) -> Bool {
  extends(choice.groups, problem.kept)
    and (budget is not some(limit) or choice.groups.size <= limit)
    and (are_lossless(problem, choice.groups)
      or (budget is some(limit)
        and (choice.doubt == :needless_loss or has_no_solution(problem, limit))))
    and (choice.doubt is some(:needless_loss | :spare_locks)
      or every fewer in 0..choice.groups.size { has_no_solution(problem, fewer) })
    and (choice.doubt != :excess_loss
      or (budget is some(limit) and limit > 1 and has_no_solution(problem, limit)))
}

// Each way out of this function is one kind of plan, with the only doubt that it can have.
fn choose(problem: Problem, overlaps: Overlaps, budget: Budget?, work: Int) -> Choice {
  proved require is_searchable(problem)
    and (budget is not some(limit) or problem.kept.size <= limit)
  claim is_honest(problem, result, budget)

  var layout = Layout.new(problem, overlaps)
  merging.merge_free(edit layout)
  merged = layout.all_groups()

  // If the free merges meet the budget, it costs nothing.
  limit = budget else merged.size
  if merged.size <= limit { return choose_fewest(problem, merged, work) }

  // Merges and moves meet the budget. If they lose something, a search asks whether that's forced.
  fitted = merging.merge_and_move(edit layout, limit)
  answer: Answer = if lossless.loses_nothing(problem, fitted) {
    :found(fitted)
  } else {
    lossless.find(problem, limit, work)
  }

  match answer {
    // The budget forces a loss, so what's left is to make it small.
    :impossible => Choice.of(cheapest.find(problem, overlaps, limit, fitted), :excess_loss)

    // These groups lose nothing. They're only known to be the fewest if they add no lock.
    :found(groups) => fewest_within(limit, problem, merged, work)
      else Choice.of(Best { groups, is_settled: groups.size == problem.kept.size }, :spare_locks)

    // The loss may be needless.
    :cut_short => fewest_within(limit, problem, merged, work)
      else Choice { groups: fitted, doubt: :needless_loss }
  }
}

// Returns the plan with no budget if it fits, since every budget that has room for it gets it.
fn fewest_within(budget: Budget, problem: Problem, merged: Groups, work: Int) -> Choice? {
  proved require is_searchable(problem) and extends(merged, problem.kept)
  claim if result is some(choice) { is_honest(problem, choice, budget) }

  fewest = choose_fewest(problem, merged, work)
  if fewest.groups.size <= budget { fewest } else { none }
}

// The plan with no budget, which starts from what the free merges left.
fn choose_fewest(problem: Problem, merged: Groups, work: Int) -> Choice {
  proved require is_searchable(problem) and extends(merged, problem.kept)
  claim result.groups.size <= merged.size and is_honest(problem, result, none)

  if not lossless.loses_nothing(problem, merged) { panic("every merge so far was free") }
  Choice.of(lossless.find_fewest(problem, merged, work), :spare_locks)
}

// Sorts new locks from the quietest to the busiest. Any order avoids deadlock, and with this one
// a routine never holds a busy lock while it waits for a quieter one.
fn quietest_first(design: Design, problem: Problem, groups: [List<Size>]) -> Groups {
  claim result.size == groups.size and every group in result { groups.has(group) }

  loads = design.routines.map(routine => overlap.load(routine))
  totals = groups.map(group => problem.members_of(group).users.list().sum(user => loads[user]))
  order = List<Size>.filled_by(groups.size, at => at).sorted_by(at => totals[at])
  order.map(at => copy groups[at])
}

// A variable's lock, if it has one, is the position of its group.
spec fn follows(lock_of: [Size?], groups: [List<Size>]) -> Bool {
  every variable, guard in lock_of {
    guard is not some(lock) or (lock < groups.size and groups[lock].has(variable))
  }
}

// A kept lock has the last word on its variables, so no slip in a search can move one.
fn numbered(variable_count: Size, groups: [List<Size>], kept: [List<Size>] = []) -> List<Size?> {
  proved require extends(groups, kept)
  claim follows(result, groups)
  claim if are_disjoint(kept) { keeps(result, kept) }

  var choice = List<Size?>.filled(variable_count, none)
  for number, group in groups {
    for variable in group { choice[variable] = number }
  }

  for number, group in kept {
    for variable in group { choice[variable] = number }
  }

  choice
}
