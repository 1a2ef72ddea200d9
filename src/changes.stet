// Writes how the locking that a controller has falls short, and how to get from it to the plan.
import ./dangers { Dangers }
import ./design { Design }
import ./report { section }

pub fn describe_dangers(design: Design, dangers: Dangers) -> Text {
  claim result.is_empty() == dangers.is_empty()

  var out = ""
  for collision in dangers.collisions {
    first = design.routines[collision.first].name
    second = report.rival_name(design, collision.first, collision.second)
    variables = collision.variables.map(at => design.variables[at].name[..])
    out.add("  {first} and {second} can collide on {variables.join(", ")}\n")
  }

  for at in dangers.out_of_order {
    out.add("  {design.routines[at].name} takes its locks out of order\n")
  }

  section("Dangers in the locking that you have", out)
}
