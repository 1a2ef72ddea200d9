// Writes what the command prints.
import ./design { Design }

pub fn summary(design: Design) -> Text {
  routines = design.routines.size.with_noun("routine", "routines")
  threads = design.threads.size.with_noun("thread", "threads")
  variables = design.variables.size.with_noun("variable", "variables")
  "{routines}, {threads}, {variables}.\n"
}
