// Takes a design through the real code, for tests of a later step.
import ./conflicts { Graph }
import ./design { Design }
import ./kept { new_names }
import ./lossless
import ./overlap { Overlaps }
import ./planner { Budget, Planned }
import ./problem { Problem }
import ./report

pub fn problem_of(design: Design, kept: [List<Size>] = []) -> Problem {
  Problem.new(design, Graph.new(design), kept)
}

pub fn plan_for(
  design: Design,
  budget: Budget? = none,
  kept: [List<Size>] = [],
  work: Int = lossless.max_work,
) -> Planned {
  planner.make_plan(design, Graph.new(design), Overlaps.new(design), budget, work, kept)
}

// The plan's locks are named L1, L2 and so on.
pub fn report_on(design: Design, planned: Planned) -> Text {
  graph = Graph.new(design)
  losses = Overlaps.new(design).losses(graph, planned.plan)
  report.describe(design, graph, planned, losses, new_names([], planned.plan.lock_count()))
}
