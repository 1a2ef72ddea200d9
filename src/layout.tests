import ./model
import ./plan { Plan }

fn expect_true_prices(design: Design, merges: [(u8, u8)]) {
  graph = Graph.new(design)
  overlaps = Overlaps.new(design)
  var layout = Layout.new(design, graph, overlaps), paid = 0.0
  for (first, second) in merges {
    locks = layout.in_use.keys()
    if locks.size < 2 { break }
    from = locks[Int(first) % locks.size]
    into = locks[Int(second) % locks.size]
    if from == into { continue }

    prices = layout.prices(layout.locks[from].members)
    paid += prices.cost(layout.locks[into]) else panic("there's no limit")
    layout.merge(from, into)
    expect layout.in_use.size == locks.size - 1
    expect (paid - model.lost_overlap(design, Plan.new(design, layout.lock_of))).abs() < 1e-12
  }
}

test "a merge costs just what it was priced at" (seed: u64, merges: List<(u8, u8)>) {
  expect_true_prices(model.random_design(seed, 7, 8), merges)
}

test "prices are right for routines in several words of a bit set" {
  routine_count: Size = each(64, 65, 150)
  expect_true_prices(
    model.random_design(3, routine_count, 40),
    List.filled_by(12, at => (u8(at), 0)),
  )
}
