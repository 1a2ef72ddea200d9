// Reads a printed report, as a technician would, and checks each of its lines against the model.
import ./design { Design, Use, Variable }
import ./drawn_locking
import ./locking { Locking }
import ./model
import ./plan { Plan }

const plan_titles: List<Text> = [
  "Conflicts: the routines that each one must not overlap",
  "Locks, in the order that they are taken",
  "Variables with no lock",
  "Routines, with the locks to take from left to right",
]

// Returns the plan that the report gives.
pub fn expect_true_report(design: Design, report: Str) -> Plan {
  lock_names = List.filled_by(design.variables.size, at => "L{at + 1}")
  expect_true_plan(design, report, lock_names, "the budget")
}

// The plan's locks have to have the first of these names, and any loss has to be put down to
// `cause`.
pub fn expect_true_plan(design: Design, report: Str, lock_names: [Text], cause: Str) -> Plan {
  titles = plan_titles + ["What {cause} costs: pairs that wait though they don't conflict"]
  paragraphs = report.split_text("\n\n").map(paragraph => paragraph.lines())
  found = paragraphs[1..].map(lines => Text(lines[0]))
  expect found == titles.filter(title => found.has(title))
  sections = titles.map(title => {
    paragraphs.first_where(lines => lines[0] == title).map(lines => copy lines[1..]) else []
  })

  expect sections[0].join("\n") == conflict_lines(design).join("\n")
  lock_of = read_locks(design, lock_names, sections[1])
  expect sections[2].join("\n") == unlocked_lines(design).join("\n")

  for at, variable in design.variables {
    expect (lock_of[at] is not none) == model.is_shared(design, variable)
  }

  // The model needs a Plan, so this makes one, and checks that its lists are the printed ones.
  plan = Plan.new(design, lock_of)
  model.expect_sound(design, plan)
  expect plan.lock_of == lock_of
  expect_routines(design, plan, lock_names, sections[3])
  expect_costs(design, plan, lock_names, sections[4])
  expect_summary(design, plan, sections[1].size, paragraphs[0])
  plan
}

fn expect_summary(design: Design, plan: Plan, lock_count: Size, lines: [Str]) {
  expect lines.size == 2
  expect lines[0].split(' ').filter_map(word => word.to_int())
    == [design.routines.size, design.threads.size, design.variables.size]

  (locks, lost) = lines[1].cut_text(", and loses ")
  expect locks == "The plan has {lock_count} {if lock_count == 1 { "lock" } else { "locks" }}"
  share = model.lost_share(design, plan)
  if share == 0.0 {
    expect lost == "no parallelism."
  } else {
    expect is_percent(lost?.strip_suffix(" of the safe parallelism.") else "", share)
  }
}

fn is_percent(shown: Str, share: F64) -> Bool {
  if shown == "under 0.01%" { return 0.0 < share < 0.000_100_001 }
  percent = shown.strip_suffix("%")?.to_float() else return false
  percent > 0.0 and (percent - 100.0 * share).abs() < 0.005_001
}

fn conflict_lines(design: Design) -> List<Text> {
  var lines = List<Text>()
  for a, routine in design.routines {
    var others = List<Str>()
    for b, other in design.routines {
      if model.conflict(design, a, b) {
        others.push(if a == b { "(itself)" } else { other.name })
      }
    }

    if not others.is_empty() { lines.push("  {routine.name}: {others.join(", ")}") }
  }

  lines
}

// No variable may be under two locks.
fn read_locks(design: Design, lock_names: [Text], lines: [Str]) -> List<Size?> {
  var lock_of = List<Size?>.filled(design.variables.size, none)
  for lock, line in lines {
    names = line.strip_prefix("  {lock_names[lock]} guards ") else panic("not a lock: {line}")
    for name in names.split_text(", ") {
      at = design.variables.find_where(each => each.name == name) else panic("not a name: {name}")
      expect lock_of[at] is none
      lock_of[at] = lock
    }
  }

  lock_of
}

pub fn unlocked_lines(design: Design) -> List<Text> {
  design.variables.filter(variable => not model.is_shared(design, variable)).map(variable => {
    writes = variable.uses.filter(use => use.mode == :write)
    callers = writes.flat_map(use => copy design.routines[use.routine].callers)
    reason: Text = if writes.is_empty() {
      "never written"
    } else if callers.is_empty() {
      "never written, since no thread calls a routine that writes it"
    } else {
      "only thread {design.threads[callers[0].thread]} uses it"
    }

    "  {variable.name}: {reason}"
  })
}

fn expect_routines(design: Design, plan: Plan, lock_names: [Text], lines: [Str]) {
  var rest = lines
  for at, routine in design.routines {
    reasons = rest[1..].split_where(line => not line.starts_with("    "))[0]
    if routine.callers.is_empty() {
      expect rest[0] == "  {routine.name}: NOT PLANNED, since no thread calls it"
      expect reasons.is_empty()
    } else {
      list = drawn_locking.list_text(plan.lists[at].holds, lock_names)
      expect rest[0] == "  {routine.name}: {list}"
      expect_reasons(design, plan, lock_names, at, reasons)
    }

    rest = rest[1 + reasons.size..]
  }

  expect rest.is_empty()
}

// Each locked variable that the routine uses has one true reason, and there are no other lines.
fn expect_reasons(design: Design, plan: Plan, lock_names: [Text], routine: Size, lines: [Str]) {
  var count = 0
  for at, variable in design.variables {
    lock = plan.lock_of[at] else continue
    use = variable.uses.first_where(each => each.routine == routine) else continue
    allowed = true_reasons(design, variable, use, lock_names[lock])
    expect lines.count(line => allowed.has(line)) == 1
    count += 1
  }

  expect lines.size == count
}

fn true_reasons(design: Design, variable: Variable, use: Use, lock: Str) -> List<Text> {
  other_uses =
    variable.uses.filter(other => model.conflict_on(design, variable, use.routine, other.routine))
  if other_uses.is_empty() {
    expect use.mode == :read
    return ["    it reads {variable.name} with no lock, since only its own thread writes that"]
  }

  start = "    {lock}: it {use.mode.name}s {variable.name}"
  other_uses.map(other => {
    if other.routine == use.routine { return "{start}, and more than one thread calls it" }
    "{start}, which {design.routines[other.routine].name} {other.mode.name}s on another thread"
  })
}

// The ten pairs that lose most are named, from the most down, and the rest are added up.
fn expect_costs(design: Design, plan: Plan, lock_names: [Text], lines: [Str]) {
  var unnamed = Map<Text, (Size, Size, F64)>()
  for a, first in design.routines {
    for b, second in design.routines {
      if a > b or not model.kept_apart(plan, a, b) { continue }
      if not model.run_together(design, a, b) or model.conflict(design, a, b) { continue }
      unnamed["  {first.name} and {second.name}"] = (a, b, model.pair_share(design, a, b))
    }
  }

  expect lines.size == min(unnamed.size, 11)
  for line in lines.first_items(10) {
    (pair, some(rest)) = line.cut_text(" share ") else panic("not a pair: {line}")
    (name, some(shown)) = rest.cut_text(": ") else panic("no share: {line}")
    (a, b, share) = unnamed.swap_remove(pair) else panic("nothing is lost by {pair}")
    expect is_percent(shown, share)
    expect unnamed.all((_, other) => other.2 <= share * 1.000_001)

    lock = lock_names.find_where(each => each == name) else panic("not a lock: {line}")
    holds = (plan.lists[a].holds + plan.lists[b].holds).filter(hold => hold.lock == lock)
    expect holds.size == 2 and holds.any(hold => hold.mode == :write)
  }

  if unnamed.is_empty() { return }
  (count, shown) = lines[10].cut_text(": ")
  expect count == "  {unnamed.size} more {if unnamed.size == 1 { "pair" } else { "pairs" }}"
  expect is_percent(shown else "", unnamed.values().sum(pair => pair.2))
}

// The lines that README.md and NOTES.md call for under "What to change". `kept` has the names of
// the file's locks that still guard something.
pub fn expected_changes(
  design: Design,
  file: Locking,
  plan: Plan,
  names: [Text],
  kept: [Text],
) -> Text {
  var lines = List<Text>()
  for lock, name in file.locks {
    if kept.has(name) { continue }
    lines.push("  retire {name}\n")
    for variable, guard in file.lock_of {
      if guard != lock { continue }
      unlocked = unlocked_lines(design).first_where(line => { line.starts_with("  {variable}: ") })

      expect (unlocked is none) == design.variables.all(each => each.name != variable)
      lines.push("  {unlocked else "  {variable}: not in the description"}\n")
    }
  }

  lines.append(names[kept.size..plan.lock_count()].map(name => "  add {name}\n"))
  for at, routine in design.routines {
    was = drawn_locking.list_text(file.lists.get(routine.name) else [], file.locks)
    now = drawn_locking.list_text(plan.lists[at].holds, names)
    if routine.callers.size > 0 and was != now {
      lines.push("  {routine.name}: was {was}; now {now}\n")
    }
  }

  for name, list in file.lists {
    is_called = design.routines.any(routine => routine.name == name and routine.callers.size > 0)
    if list.size > 0 and not is_called { lines.push("  {name}: not checked\n") }
  }

  if lines.is_empty() { "  nothing\n" } else { lines.join("") }
}
