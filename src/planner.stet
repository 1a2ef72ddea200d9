// Chooses which variables share a lock.
import ./conflicts { Graph }
import ./design { Design }
import ./plan { Plan }

// Gives each variable that needs a lock one of its own.
pub fn make_plan(design: Design, graph: Graph) -> Plan {
  var choice = List<Size?>(), count: Size = 0
  for needs in graph.needs {
    choice.push(count)
    if not needs.is_empty() { count += 1 }
  }

  Plan.new(design, choice)
}
