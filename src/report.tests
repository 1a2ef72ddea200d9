import ./model
import ./overlap { Overlaps }
import ./parser
import ./printed

fn report_on(design: Design, budget: planner.Budget) -> Text {
  graph = Graph.new(design)
  overlaps = Overlaps.new(design)
  planned = planner.make_plan(design, graph, overlaps, budget)
  describe(design, graph, planned, overlaps.losses(graph, planned.plan))
}

test "the report is true of a design that loses many pairs to its budget" (seed: u64) {
  design = model.random_design(seed, 12, 10)
  _ = printed.expect_true_report(design, report_on(design, 2))
}

test "the third line says when fewer locks may do" {
  design = parser.parse(model.misleading)
  graph = Graph.new(design)
  planned = planner.make_plan(design, graph, Overlaps.new(design), none, work: 1)
  expect describe(design, graph, planned, []).lines()[1..4] == [
    "The plan has 3 locks, and loses no parallelism.",
    "The search was cut short, so fewer locks may also lose nothing.",
    "",
  ]
}
