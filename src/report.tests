import ./model
import ./parser
import ./printed
import ./setup { plan_for, report_on }

test "the report is true of a design that loses many pairs to its budget" (seed: u64) {
  design = model.random_design(seed, 12, 10)
  _ = printed.expect_true_report(design, report_on(design, plan_for(design, 2)))
}

test "the third line says when fewer locks may do" {
  design = parser.parse(model.misleading)
  expect report_on(design, plan_for(design, work: 1)).lines()[1..4] == [
    "The plan has 3 locks, and loses no parallelism.",
    "The search was cut short, so fewer locks may also lose nothing.",
    "",
  ]
}

fn conflicts_in(report: Str) -> List<Str> {
  paragraph = report.split_text("\n\n").first_where(each => each.starts_with("Conflicts"))
  paragraph.map(each => copy each.lines()[1..]) else []
}

// A reader takes a routine's name to mean that routine, and anything else to mean the line's own.
fn expect_clear_conflicts(design: Design) {
  names = design.routines.map(routine => routine.name)
  for line in conflicts_in(report_on(design, plan_for(design, 2))) {
    (name, some(entries)) = line.trim().cut_text(": ") else panic("not a list: {line}")
    own = names.find_where(each => each == name) else panic("not a routine: {name}")
    understood =
      entries.split_text(", ").map(entry => names.find_where(each => each == entry) else own)
    expect understood
      == List<Size>.filled_by(names.size, at => at).filter(at => model.conflict(design, own, at))
  }
}

test "the conflicts are clear when a routine is named with one of the list's own words" (
  seed: u64,
) {
  design = model.random_design(seed, 7, 8)
  for line in conflicts_in(report_on(design, plan_for(design, 2))) {
    for word in line.split_in(ascii_set(" ,:()")) {
      if word.is_empty() or design.routines.any(routine => routine.name == word) { continue }
      var renamed = copy design
      renamed.routines[0].name = word
      expect_clear_conflicts(renamed)
    }
  }
}
