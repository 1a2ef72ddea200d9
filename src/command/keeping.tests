// The plan, the dangers and what to change, for a controller that already has locks.
import server/scenarios { CommandResult, run_command }
import ../drawn
import ../drawn_locking
import ../main { run_keeping, saved_report, with_tool }
import ../model
import ../printed
import ./reports { lines_under, whole_report }
import ./samples { edited, small_junction, two_routines, with_bus_sensor }

test "kept locks have their names and order, and a new one is numbered on from them"
    with scenarios {
  saved = """
    Locks, in the order that they are taken
      phase_lock guards phase
      L4 guards old_phase
      L2 guards timing_plan

    Routines, with the locks to take from left to right
    """

  with_tool(() => {
    report = run_keeping(with_bus_sensor(), saved).stdout
    expect report.contains(
      "taken\n  phase_lock guards phase\n  L2 guards timing_plan\n  L5 guards bus_priority\n\n"
    )
    expect report.contains("\n  advance_phase: write phase_lock, read L2, read L5\n")

    // The retired lock isn't counted.
    expect run_keeping(with_bus_sensor(), saved, " --budget 2").exit_code == 0
    expect run_command("junction.txt --keep - --no-trial", input: saved).stdout == report
  })
}

test "a new variable gets a new lock, and a saved trial is skipped" with scenarios {
  trial_text = """

    Trial: 3 threads for 1s
      routine        calls  waited  total wait  longest
      advance_phase    100      10     1.878ms  0.881ms
      drive_lamps      500       2     0.129ms  0.071ms
      load_timing       10       0     0.000ms  0.000ms
      (all)            610      12     2.007ms  0.881ms

      lock  requests  waited  total wait  longest
      L1         110       1     0.881ms  0.881ms
      L2         600      11     1.126ms  0.173ms

      There were 0 collisions on variables.

    The same calls under other locking
      locking    calls  waited  total wait  longest  missed  collisions
      this plan    610      12     2.007ms  0.881ms       0           0
      one lock     610      21     7.220ms  0.999ms       0           0
      no locks     610       0     0.000ms  0.000ms       0          11

    """

  with_tool(() => {
    result = run_keeping(with_bus_sensor(), saved_report(small_junction) + trial_text)
    expect lines_under(result.stdout, "What to change") == [
      "add L3",
      "advance_phase: was read L1, write L2; now read L1, write L2, read L3",
      "sense_bus: was no locks; now write L3",
    ]
    expect result == CommandResult { stdout: whole_report("new_lock") }
  })
}

test "under a budget, a new variable joins the kept lock that costs least" with scenarios {
  with_tool(() => {
    result = run_keeping(with_bus_sensor(), saved_report(small_junction), " --budget 2")
    expect lines_under(result.stdout, "Locks")
      == ["L1 guards timing_plan, bus_priority", "L2 guards phase"]
    expect result == CommandResult { stdout: whole_report("joined_lock") }
  })
}

test "a kept lock isn't split, and what it loses is reported" with scenarios {
  with_tool(() => {
    result = run_keeping(small_junction, saved_report(small_junction, " --budget 1"))
    expect lines_under(result.stdout, "Locks") == ["L1 guards timing_plan, phase"]
    expect lines_under(result.stdout, "What sharing locks costs")
      == ["drive_lamps and load_timing share L1: 100.00%"]
    expect result == CommandResult { stdout: whole_report("not_split") }
  })
}

test "locking that's written by hand is checked" with scenarios {
  description = "routine count_cars\n  writes counts, total\n"
    + "thread north south\n  calls count_cars every 2ms\n"
    + edited(two_routines, "writes phase", "reads counts\n  writes phase")
    + "routine send_status\n  reads total, counts\n"
    + "thread office_link\n  calls send_status every 100ms\n"

  saved = """
    Locks, in the order that they are taken
      phase_lock guards phase
      count_lock guards counts, total

    Routines, with the locks to take from left to right
      count_cars: read count_lock
      advance_phase: read count_lock, write phase_lock
      drive_lamps: read phase_lock
      send_status: no locks

    """

  with_tool(() => {
    result = run_keeping(description, saved)
    expect lines_under(result.stdout, "Dangers") == [
      "count_cars and (itself) can collide on counts, total",
      "count_cars and advance_phase can collide on counts",
      "count_cars and send_status can collide on counts, total",
      "advance_phase takes its locks out of order",
    ]
    expect result == CommandResult { stdout: whole_report("by_hand") }
  })
}

test "a lock that guards nothing now is retired, and its number isn't used again" with scenarios {
  timed = two_routines.replace(" phase\n", " phase, phase_timer\n")
  description = edited(timed, "writes phase", "reads timing_plan, walk_calls\n  writes phase")
    + "routine sense_button\n  writes walk_calls\nthread inputs\n  calls sense_button every 20ms\n"

  saved = """
    Locks, in the order that they are taken
      L7 guards timing_plan
      L2 guards phase, old_phase

    Routines, with the locks to take from left to right
      load_timing: write L7
      advance_phase: read L7, write L2
      drive_lamps: read L2
      self_test: NOT PLANNED, since no thread calls it

    """

  with_tool(() => {
    result = run_keeping(description, saved)
    expect lines_under(result.stdout, "What to change")[..3]
      == ["retire L7", "timing_plan: never written", "add L8"]
    expect result == CommandResult { stdout: whole_report("retired") }
  })
}

test "a lock that's retired for a misspelled variable says why" with scenarios {
  misspelled = edited(two_routines, "reads phase", "reads Phase")
  with_tool(() => {
    result = run_keeping(misspelled, saved_report(two_routines))
    expect lines_under(result.stdout, "What to change")[..2]
      == ["retire L1", "phase: only thread sequencer uses it"]
    expect result == CommandResult { stdout: whole_report("misspelled") }
  })
}

test "a retired lock's variables are in the file's order, and its report can be kept"
    with scenarios {
  description = edited(two_routines, "writes phase", "reads timing_plan safe_pairs\n  writes phase")
    + "routine load_timing\n  writes timing_plan\n"

  saved = """
    Locks, in the order that they are taken
      setup_lock guards safe_pairs, old_plan, timing_plan
      phase_lock guards phase, old_phase

    Routines, with the locks to take from left to right
      advance_phase: read setup_lock, write phase_lock
      drive_lamps: read phase_lock
      load_timing: write setup_lock

    """

  with_tool(() => {
    result = run_keeping(description, saved)
    expect lines_under(result.stdout, "What to change")[..4] == [
      "retire setup_lock",
      "safe_pairs: never written",
      "old_plan: not in the description",
      "timing_plan: never written, since no thread calls a routine that writes it",
    ]

    stdout = whole_report("retired_in_order")
    expect result == CommandResult { stdout }
    expect run_keeping(description, stdout).stdout == stdout.cut_text("  retire").0 + "  nothing\n"
  })
}

test "keeping any report with its own description changes nothing" (seed: u64) with scenarios {
  description = drawn.draw(seed)
  text = description.text()
  with_tool(() => {
    by_hand = drawn_locking.file_of(drawn_locking.draw(seed, description.design))
    reports = [
      saved_report(text),
      saved_report(text, " --budget 1"),
      saved_report(text, " --budget 2"),
      run_keeping(text, by_hand).stdout,
    ]
    for saved in reports {
      (plan, _) =
        saved.replace("What the budget", "What sharing locks").cut_text("\nWhat to change\n")
      stdout = plan.cut_text("\nDangers in").0 + "\nWhat to change\n  nothing\n"
      expect run_keeping(text, saved) == CommandResult { stdout }
    }
  })
}

test "the plan and the changes are true of a drawn description and file" (seed: u64)
    with scenarios {
  description = drawn.draw(seed)
  design = description.design
  file = drawn_locking.draw(seed, design)
  var groups = List<List<Size>>(), kept_names = List<Text>()
  for lock, name in file.locks {
    group = model.shared_variables(design)
      .filter(at => file.lock_of.get(design.variables[at].name) == lock)
    if group.is_empty() { continue }
    groups.push(group)
    kept_names.push(name)
  }

  highest = file.locks.filter_map(name => name.strip_prefix("L")?.to_int()).max() else 0
  names = kept_names + List.filled_by(design.variables.size, at => "L{highest + at + 1}")
  fewest = model.fewest_locks(design, groups)
  budgets: List<Int?> = [none, 1, 2, 3]
  with_tool(() => {
    for budget in budgets {
      option = if budget is some(limit) { " --budget {limit}" } else { "" }
      result = run_keeping(description.text(), drawn_locking.file_of(file), option)
      limit = budget else fewest
      if limit < groups.size {
        expect result.exit_code == 2 and result.stdout == ""
        continue
      }

      expect result.exit_code == 0 and result.stderr == ""
      (before, to_change) = result.stdout.cut_text("\nWhat to change\n")
      plan =
        printed.expect_true_plan(design, before.cut_text("\nDangers in").0, names, "sharing locks")
      for lock, group in groups { expect group.all(at => plan.lock_of[at] == lock) }
      expect plan.lock_count() <= min(limit, fewest)
      expect model.loses_more(design, groups, plan) == (limit < fewest)
      expect to_change == printed.expected_changes(design, file, plan, names, kept_names)
    }
  })
}
