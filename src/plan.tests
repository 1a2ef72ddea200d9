import ./model

test "any choice of locks makes a plan that keeps the rules" (seed: u64, picks: [u8; 6]) {
  design = model.random_design(seed, 7, 6)
  plan = Plan.new(design, picks.map(pick => some(Size(pick % 4))))
  model.expect_sound(design, plan)
}

test "a lock that guards a read and a write is taken once, for writing" {
  var list = LockList {}
  list.add(Hold { lock: 2, mode: :read })
  list.add(Hold { lock: 0, mode: :read })
  list.add(Hold { lock: 2, mode: :write })
  list.add(Hold { lock: 2, mode: :read })
  expect list.holds == [Hold { lock: 0, mode: :read }, Hold { lock: 2, mode: :write }]
}
