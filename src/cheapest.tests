import ./model
import ./setup { problem_of }

test "it finds the way to add to kept locks that loses least" (seed: u64, extra: Bool) {
  design = model.random_design(seed, 12, 8)
  kept = model.random_kept(seed, design)
  if kept.is_empty() { return }

  // It starts with all the other variables in the first lock.
  var known = copy kept
  known[0].append(model.shared_variables(design).filter(each => not kept.flatten().has(each)))
  budget = kept.size + Int(extra)
  Best { groups, is_settled } = find(problem_of(design, kept), Overlaps.new(design), budget, known)

  expect is_settled
  model.expect_extension(design, groups, kept)
  expect groups.size <= budget
  expect model.lost_share(design, model.plan_of(design, groups))
    < model.least_loss(design, budget, kept) + 1e-6
}

test "whatever the work, a search that's settled has found the least loss" (seed: u64) {
  design = model.busy_design(seed, 8, 6)
  problem = problem_of(design)
  overlaps = Overlaps.new(design)
  least = model.least_loss(design, 2)
  for work in 0..1000 by 40 {
    found = find(problem, overlaps, 2, [model.shared_variables(design)], work)
    lost = model.lost_share(design, model.plan_of(design, found.groups))
    expect not found.is_settled or lost < least + 1e-6
  }
}

// The search prices each way to group fewer than ten variables at most once, and there are 26,443.
test "the work is enough for a dozen routines and ten variables, even if no choice is dropped" {
  expect 26_443 * (12 + 10) * 12 < max_work
}
