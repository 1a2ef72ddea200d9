import ./design { Design }
import ./model
import ./setup { problem_of }

// Each merge is of a new lock into any other, and is picked by their positions.
fn expect_true_prices(design: Design, kept: [List<Size>], merges: [(u8, u8)]) {
  problem = problem_of(design, kept)
  overlaps = Overlaps.new(design)
  var layout = Layout.new(problem, overlaps)
  var paid = model.lost_overlap(design, model.plan_of(design, kept))
  for (first, second) in merges {
    added = layout.in_use.keys()
    locks = layout.kept_locks() + added
    if added.is_empty() or locks.size < 2 { break }
    from = added[Int(first) % added.size]
    others = locks.filter(lock => lock != from)
    into = others[Int(second) % others.size]

    prices = layout.prices(layout.locks[from].members)
    paid += prices.cost(layout.locks[into]) else panic("there's no limit")
    layout.merge(from, into)

    groups = layout.all_groups()
    model.expect_extension(design, groups, kept)
    expect groups.size == others.size
    expect (paid - model.lost_overlap(design, model.plan_of(design, groups))).abs() < 1e-12
    for lock in others {
      expect layout.locks[lock].variables.all(variable => layout.lock_of[variable] == lock)
    }
  }
}

test "a merge costs just what it was priced at" (seed: u64, merges: List<(u8, u8)>) {
  expect_true_prices(model.random_design(seed, 7, 8), [], merges)
}

test "so does a merge into a kept lock, which keeps its variables" (
  seed: u64,
  merges: List<(u8, u8)>,
) {
  design = model.random_design(seed, 7, 8)
  expect_true_prices(design, model.random_kept(seed, design), merges)
}

test "prices are right for routines in several words of a bit set" {
  routine_count: Size = each(64, 65, 150)
  expect_true_prices(
    model.random_design(3, routine_count, 40),
    [],
    List.filled_by(12, at => (u8(at), 0)),
  )
}
