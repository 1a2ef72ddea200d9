import ./design { Design }
import ./model
import ./overlap { Overlaps }
import ./plan { Plan }
import ./setup { problem_of }

// A large design has to make do with this plan, but in a small one the searches would hide its
// faults.
pub fn merged_and_moved(design: Design, budget: Int, kept: [List<Size>] = []) -> Plan {
  problem = problem_of(design, kept)
  overlaps = Overlaps.new(design)
  var layout = Layout.new(problem, overlaps)
  merge_free(edit layout)
  model.plan_of(design, merge_and_move(edit layout, budget))
}

test "merges and moves alone nearly always find the best plan of a small design" {
  var best_count = 0
  for seed in 0..60 {
    design = model.random_design(u64(seed), 14, 6)
    lost = model.lost_share(design, merged_and_moved(design, 2))
    if lost < model.least_loss(design, 2) + 1e-9 { best_count += 1 }
  }

  // They're a heuristic, and miss one of these.
  expect best_count >= 59
}
