import ./model

test "it finds the way to add to kept locks that loses least" (seed: u64, extra: Bool) {
  design = model.random_design(seed, 12, 8)
  kept = model.random_kept(seed, design)
  if kept.is_empty() { return }

  // It starts with all the other variables in the first lock.
  var known = copy kept
  known[0].append(model.shared_variables(design).filter(each => not kept.flatten().has(each)))
  budget = kept.size + Int(extra)
  groups = find(design, Graph.new(design), Overlaps.new(design), budget, known, kept)

  model.expect_extension(design, groups, kept)
  expect groups.size <= budget
  expect model.lost_share(design, model.plan_of(design, groups))
    < model.least_loss(design, budget, kept) + 1e-6
}
