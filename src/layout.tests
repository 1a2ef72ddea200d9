import ./model
import ./plan { Plan }

test "a merge costs just what it was priced at" (seed: u64, merges: List<(u8, u8)>) {
  design = model.random_design(seed, 7, 8)
  graph = Graph.new(design)
  overlaps = Overlaps.new(design)
  var layout = Layout.new(design, graph, overlaps), paid = 0.0
  for (first, second) in merges {
    locks = layout.in_use.keys()
    if locks.size < 2 { break }
    from = locks[Int(first) % locks.size]
    into = locks[Int(second) % locks.size]
    if from == into { continue }

    paid += layout.prices(layout.locks[from].members).cost(layout.locks[into].members)
    layout.merge(from, into)
    expect layout.in_use.size == locks.size - 1
    expect (paid - model.lost_overlap(design, Plan.new(design, layout.lock_of))).abs() < 1e-12
  }
}
