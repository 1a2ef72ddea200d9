import ./model

test "the losses add up to the model's" (seed: u64, picks: [u8; 6]) {
  design = model.random_design(seed, 7, 6)
  plan = Plan.new(design, picks.map(pick => some(Size(pick % 3))))
  losses = Overlaps.new(design).losses(Graph.new(design), plan)
  expect (losses.sum(loss => loss.share) - model.lost_share(design, plan)).abs() < 1e-12

  for loss in losses {
    expect loss.share > 0.0 and not model.conflict(design, loss.first, loss.second)
    for routine in [loss.first, loss.second] {
      expect plan.lists[routine].holds.any(hold => hold.lock == loss.lock)
    }
  }
}
