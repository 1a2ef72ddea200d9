// Writes what the command prints.
import ./conflicts { Graph }
import ./design { Design }

pub fn summary(design: Design) -> Text {
  routines = design.routines.size.with_noun("routine", "routines")
  threads = design.threads.size.with_noun("thread", "threads")
  variables = design.variables.size.with_noun("variable", "variables")
  "{routines}, {threads}, {variables}.\n"
}

pub fn conflicts(design: Design, graph: Graph) -> Text {
  var out = ""
  for at, routine in design.routines {
    if graph.conflicting[at].is_empty() { continue }
    others = graph.conflicting[at].iter().map(other => {
      if other == at { "itself" } else { design.routines[other].name[..] }
    })

    out.add("  {routine.name}: {others.join(", ")}\n")
  }

  section("Conflicts: the routines that each one must not overlap", out)
}

// A section with nothing to say is left out.
fn section(title: Str, body: Str) -> Text {
  if body.is_empty() { "" } else { "\n{title}\n{body}" }
}
