import ./design { Design }
import ./model
import ./plan { Plan }
import ./setup { problem_of }

fn expect_true_prices(design: Design, merges: [(u8, u8)]) {
  problem = problem_of(design)
  overlaps = Overlaps.new(design)
  var layout = Layout.new(problem, overlaps), paid = 0.0
  for (first, second) in merges {
    locks = layout.in_use.keys()
    if locks.size < 2 { break }
    from = locks[Int(first) % locks.size]
    into = locks[Int(second) % locks.size]
    if from == into { continue }

    prices = layout.prices(layout.locks[from].members)
    paid += prices.cost(layout.locks[into]) else panic("there's no limit")
    layout.merge(from, into)
    expect layout.in_use.size == locks.size - 1
    expect (paid - model.lost_overlap(design, Plan.new(design, layout.lock_of))).abs() < 1e-12
  }
}

test "a merge costs just what it was priced at" (seed: u64, merges: List<(u8, u8)>) {
  expect_true_prices(model.random_design(seed, 7, 8), merges)
}

test "so does a merge into a kept lock, which keeps its variables" (seed: u64, picks: List<u8>) {
  design = model.random_design(seed, 7, 8)
  kept = model.random_kept(seed, design)
  problem = problem_of(design, kept)
  overlaps = Overlaps.new(design)
  var layout = Layout.new(problem, overlaps)
  var paid = model.lost_overlap(design, model.plan_of(design, kept))
  for pick in picks {
    from = layout.in_use.keys().first() else break
    others = layout.kept_locks() + layout.in_use.keys()[1..]
    if others.is_empty() { break }

    into = others[Int(pick) % others.size]
    prices = layout.prices(layout.locks[from].members)
    paid += prices.cost(layout.locks[into]) else panic("there's no limit")
    layout.merge(from, into)

    groups = layout.groups(layout.in_use.keys())
    model.expect_extension(design, groups, kept)
    expect groups.size == others.size
    expect (paid - model.lost_overlap(design, model.plan_of(design, groups))).abs() < 1e-12
  }
}

test "prices are right for routines in several words of a bit set" {
  routine_count: Size = each(64, 65, 150)
  expect_true_prices(
    model.random_design(3, routine_count, 40),
    List.filled_by(12, at => (u8(at), 0)),
  )
}
