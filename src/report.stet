// Writes a plan and the reasons for it.
import ./conflicts { Graph, Need }
import ./design { Design, Mode, Use, Variable }
import ./headings { Heading }
import ./locking { Locking }
import ./overlap { Loss }
import ./plan { Hold, Plan }
import ./planner { Doubt, Planned }

const losses_shown = 10

// A variable that a routine uses, and why it locks it, if it does.
data Access { variable: Size, need: Need? }

pub fn describe(
  design: Design,
  graph: Graph,
  planned: Planned,
  losses: [Loss],
  lock_names: [Text],
  existing: Locking? = none,
) -> Text {
  plan = planned.plan
  costs_heading: Heading = if existing is none { :budget_costs } else { :sharing_costs }
  summary(design, plan, losses)
    + notice(planned.doubt)
    + section(:conflicts, conflicts(design, graph))
    + section(:locks, locks(design, plan, lock_names))
    + section(:unlocked, unlocked_variables(design, plan))
    + section(:routines, routines(design, graph, plan, lock_names))
    + section(costs_heading, costs(design, losses, lock_names))
}

// A section with nothing to say is left out.
pub fn section(heading: Heading, body: Str) -> Text {
  if body.is_empty() { "" } else { "\n{heading.title}\n{body}" }
}

fn summary(design: Design, plan: Plan, losses: [Loss]) -> Text {
  routines = design.routines.size.with_noun("routine", "routines")
  threads = design.threads.size.with_noun("thread", "threads")
  variables = design.variables.size.with_noun("variable", "variables")
  locks = plan.lock_count().with_noun("lock", "locks")
  lost = if losses.is_empty() {
    "no parallelism"
  } else {
    "{percent(losses.sum(loss => loss.share))} of the safe parallelism"
  }

  "{routines}, {threads}, {variables}.\nThe plan has {locks}, and loses {lost}.\n"
}

table notice(doubt: Doubt?) -> Str {
  none                 => ""
  some(:needless_loss) => "The search was cut short, so a plan that loses nothing may still fit.\n"
  some(:excess_loss)   => "The search was cut short, so another plan may lose less.\n"
  some(:spare_locks)   => "The search was cut short, so fewer locks may also lose nothing.\n"
}

// A share that's above zero is never shown as zero.
fn percent(share: F64) -> Text {
  if share < 0.0001 { "under 0.01%" } else { "{(100.0 * share).to_fixed(2)}%" }
}

fn conflicts(design: Design, graph: Graph) -> Text {
  var out = ""
  for at, routine in design.routines {
    if graph.conflicting[at].is_empty() { continue }
    others = graph.conflicting[at].iter().map(other => name_beside(design, at, other))
    out.add("  {routine.name}: {others.join(", ")}\n")
  }

  out
}

// What another routine is called on a line that's about this one.
pub fn name_beside(design: Design, routine: Size, other: Size) -> Str {
  if other == routine { "(itself)" } else { design.routines[other].name }
}

fn locks(design: Design, plan: Plan, lock_names: [Text]) -> Text {
  var guarded = List.filled(plan.lock_count(), List<Str>()), out = ""
  for at, variable in design.variables {
    if plan.lock_of[at] is some(lock) { guarded[lock].push(variable.name) }
  }

  for lock, names in guarded { out.add("  {lock_names[lock]} guards {names.join(", ")}\n") }
  out
}

fn unlocked_variables(design: Design, plan: Plan) -> Text {
  var out = ""
  for at, variable in design.variables {
    if plan.lock_of[at] is none {
      out.add("  {variable.name}: {why_unlocked(design, variable)}\n")
    }
  }

  out
}

pub fn why_unlocked(design: Design, variable: Variable) -> Text {
  writers = variable.uses.filter(use => use.mode == :write)
  if writers.is_empty() { return "never written" }

  // All of its users run on one thread, so any writer's caller names that thread.
  for writer in writers {
    if design.routines[writer.routine].callers.first() is some(caller) {
      return "only thread {design.threads[caller.thread]} uses it"
    }
  }

  "never written, since no thread calls a routine that writes it"
}

// Returns each routine's accesses.
fn accesses(design: Design, graph: Graph) -> List<List<Access>> {
  var all = List.filled(design.routines.size, List<Access>())
  for at, variable in design.variables {
    needs = Map.of(graph.needs[at], need => (need.use.routine, need))
    for use in variable.uses {
      all[use.routine].push(Access { variable: at, need: needs.get(use.routine) })
    }
  }

  all
}

fn routines(design: Design, graph: Graph, plan: Plan, lock_names: [Text]) -> Text {
  var out = ""
  for at, used in accesses(design, graph) {
    routine = design.routines[at]
    if routine.callers.is_empty() {
      out.add("  {routine.name}: NOT PLANNED, since no thread calls it\n")
      continue
    }

    out.add("  {routine.name}: {lock_list(plan.lists[at].holds, lock_names)}\n")
    for access in used.sorted_by(
      access => (access.need is none, plan.lock_of[access.variable] else 0)
    ) {
      lock = plan.lock_of[access.variable] else continue
      name = design.variables[access.variable].name
      if access.need is some(need) {
        out.add(
          "    {lock_names[lock]}: it {verb(need.use.mode)} {name}, {why_locked(design, need)}\n"
        )
      } else {
        out.add("    it reads {name} with no lock, since only its own thread writes that\n")
      }
    }
  }

  out
}

pub fn lock_list(holds: [Hold], lock_names: [Text]) -> Text {
  if holds.is_empty() { return "no locks" }
  holds.map(hold => "{hold.mode.name} {lock_names[hold.lock]}").join(", ")
}

fn why_locked(design: Design, need: Need) -> Text {
  if need.other_use.routine == need.use.routine { return "and more than one thread calls it" }
  "which {design.routines[need.other_use.routine].name} {verb(need.other_use.mode)} on another thread"
}

table verb(mode: Mode) -> Str {
  :read  => "reads"
  :write => "writes"
}

fn costs(design: Design, losses: [Loss], lock_names: [Text]) -> Text {
  ranked = losses.sorted_by(loss => -loss.share)
  var out = ""
  for loss in ranked.first_items(losses_shown) {
    pair = "{design.routines[loss.first].name} and {design.routines[loss.second].name}"
    out.add("  {pair} share {lock_names[loss.lock]}: {percent(loss.share)}\n")
  }

  if ranked.size > losses_shown {
    rest = ranked[losses_shown..]
    pairs = rest.size.with_noun("more pair", "more pairs")
    out.add("  {pairs}: {percent(rest.sum(loss => loss.share))}\n")
  }

  out
}
