import ./model
import ./overlap { Overlaps }
import ./printed

fn report_on(design: Design, budget: planner.Budget) -> Text {
  graph = Graph.new(design)
  overlaps = Overlaps.new(design)
  planned = planner.make_plan(design, graph, overlaps, budget)
  describe(design, graph, planned, overlaps.losses(graph, planned.plan))
}

test "the report is true of a design that loses many pairs to its budget" (seed: u64) {
  design = model.random_design(seed, 12, 10)
  _ = printed.expect_true_report(design, report_on(design, 2))
}
