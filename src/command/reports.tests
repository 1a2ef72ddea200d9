// A test first expects the few lines that it's about, and then that the whole report is the one in
// reports/, which catches a change anywhere else.
const files = embed "reports/"

pub fn whole_report(name: Str) -> Text {
  (_, bytes) = files.first_where(file => file.0 == "{name}.txt") else panic("no report {name}")
  bytes.utf8_lossy()
}

// Returns the lines of the section whose heading begins with these words, without their
// indentation.
pub fn lines_under(report: Str, heading: Str) -> List<Text> {
  section = report.split_text("\n\n").first_where(each => each.starts_with(heading))
    else panic("the report has no section `{heading}`")
  section.lines()[1..].map(line => Text(line.trim()))
}
