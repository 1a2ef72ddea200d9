import ./design { Design }
import ./model

fn expect_fewest(design: Design) {
  graph = Graph.new(design)
  fewest = model.fewest_locks(design)
  if fewest > 0 { expect find(graph, fewest - 1) == :impossible }

  :found(groups) = find(graph, fewest) else panic("{fewest} locks are enough")
  expect groups.size == fewest and not groups.any(group => model.is_wasteful(design, group))
  expect groups.flatten().sorted() == model.shared_variables(design)
}

test "it finds the fewest locks that lose nothing, and no fewer" (seed: u64) {
  expect_fewest(model.random_design(seed, 7, 9))
}

test "a group loses nothing just when the model says so" (seed: u64, picks: List<u8>) {
  design = model.random_design(seed, 7, 9)
  group = picks.first_items(3).map(pick => Size(pick % 9))
  expect loses_nothing(Graph.new(design), [[], group]) == not model.is_wasteful(design, group)
}
