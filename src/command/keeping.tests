// The plan, the dangers and what to change, for a controller that already has locks.
import server/scenarios { CommandResult, run_command }
import ../drawn
import ../drawn_locking
import ../main { run_keeping, saved_report, with_tool }
import ../model
import ../printed
import ./samples { small_junction, with_bus_sensor }

test "kept locks have their names and order, and a new one is numbered on from them"
    with scenarios {
  saved = """
    Locks, in the order that they are taken
      phase_lock guards phase
      L4 guards old_phase
      L2 guards timing_plan

    Routines, with the locks to take from left to right
    """

  with_tool(() => {
    report = run_keeping(with_bus_sensor(), saved).stdout
    expect report.contains(
      "taken\n  phase_lock guards phase\n  L2 guards timing_plan\n  L5 guards bus_priority\n\n"
    )
    expect report.contains("\n  advance_phase: write phase_lock, read L2, read L5\n")

    // The retired lock isn't counted.
    expect run_keeping(with_bus_sensor(), saved, " --budget 2").exit_code == 0
    expect run_command("junction.txt --keep - --no-trial", input: saved).stdout == report
  })
}

test "a new variable gets a new lock, and a saved trial is skipped" with scenarios {
  trial_text = """

    Trial: 3 threads for 1s
      routine        calls  waited  total wait  longest
      advance_phase    100      10     1.878ms  0.881ms
      drive_lamps      500       2     0.129ms  0.071ms
      load_timing       10       0     0.000ms  0.000ms
      (all)            610      12     2.007ms  0.881ms

      lock  requests  waited  total wait  longest
      L1         110       1     0.881ms  0.881ms
      L2         600      11     1.126ms  0.173ms

      There were 0 collisions on variables.

    The same calls under other locking
      locking    calls  waited  total wait  longest  missed  collisions
      this plan    610      12     2.007ms  0.881ms       0           0
      one lock     610      21     7.220ms  0.999ms       0           0
      no locks     610       0     0.000ms  0.000ms       0          11

    """

  stdout = """
    4 routines, 4 threads, 3 variables.
    The plan has 3 locks, and loses no parallelism.

    Conflicts: the routines that each one must not overlap
      advance_phase: drive_lamps, load_timing, sense_bus
      drive_lamps: advance_phase
      load_timing: advance_phase
      sense_bus: advance_phase

    Locks, in the order that they are taken
      L1 guards timing_plan
      L2 guards phase
      L3 guards bus_priority

    Routines, with the locks to take from left to right
      advance_phase: read L1, write L2, read L3
        L1: it reads timing_plan, which load_timing writes on another thread
        L2: it writes phase, which drive_lamps reads on another thread
        L3: it reads bus_priority, which sense_bus writes on another thread
      drive_lamps: read L2
        L2: it reads phase, which advance_phase writes on another thread
      load_timing: write L1
        L1: it writes timing_plan, which advance_phase reads on another thread
      sense_bus: write L3
        L3: it writes bus_priority, which advance_phase reads on another thread

    Dangers in the locking that you have
      advance_phase and sense_bus can collide on bus_priority

    What to change
      add L3
      advance_phase: was read L1, write L2; now read L1, write L2, read L3
      sense_bus: was no locks; now write L3

    """

  with_tool(() => {
    expect run_keeping(with_bus_sensor(), saved_report(small_junction) + trial_text)
      == CommandResult { stdout }
  })
}

test "under a budget, a new variable joins the kept lock that costs least" with scenarios {
  stdout = """
    4 routines, 4 threads, 3 variables.
    The plan has 2 locks, and loses 0.63% of the safe parallelism.

    Conflicts: the routines that each one must not overlap
      advance_phase: drive_lamps, load_timing, sense_bus
      drive_lamps: advance_phase
      load_timing: advance_phase
      sense_bus: advance_phase

    Locks, in the order that they are taken
      L1 guards timing_plan, bus_priority
      L2 guards phase

    Routines, with the locks to take from left to right
      advance_phase: read L1, write L2
        L1: it reads timing_plan, which load_timing writes on another thread
        L1: it reads bus_priority, which sense_bus writes on another thread
        L2: it writes phase, which drive_lamps reads on another thread
      drive_lamps: read L2
        L2: it reads phase, which advance_phase writes on another thread
      load_timing: write L1
        L1: it writes timing_plan, which advance_phase reads on another thread
      sense_bus: write L1
        L1: it writes bus_priority, which advance_phase reads on another thread

    What sharing locks costs: pairs that wait though they don't conflict
      load_timing and sense_bus share L1: 0.63%

    Dangers in the locking that you have
      advance_phase and sense_bus can collide on bus_priority

    What to change
      sense_bus: was no locks; now write L1

    """

  with_tool(() => {
    expect run_keeping(with_bus_sensor(), saved_report(small_junction), " --budget 2")
      == CommandResult { stdout }
  })
}

test "a kept lock isn't split, and what it loses is reported" with scenarios {
  stdout = """
    3 routines, 3 threads, 2 variables.
    The plan has 1 lock, and loses 100.00% of the safe parallelism.

    Conflicts: the routines that each one must not overlap
      advance_phase: drive_lamps, load_timing
      drive_lamps: advance_phase
      load_timing: advance_phase

    Locks, in the order that they are taken
      L1 guards timing_plan, phase

    Routines, with the locks to take from left to right
      advance_phase: write L1
        L1: it reads timing_plan, which load_timing writes on another thread
        L1: it writes phase, which drive_lamps reads on another thread
      drive_lamps: read L1
        L1: it reads phase, which advance_phase writes on another thread
      load_timing: write L1
        L1: it writes timing_plan, which advance_phase reads on another thread

    What sharing locks costs: pairs that wait though they don't conflict
      drive_lamps and load_timing share L1: 100.00%

    What to change
      nothing

    """

  with_tool(() => {
    expect run_keeping(small_junction, saved_report(small_junction, " --budget 1"))
      == CommandResult { stdout }
  })
}

test "locking that's written by hand is checked" with scenarios {
  description = """
    routine count_cars
      writes counts, total
    routine advance_phase
      reads counts
      writes phase
    routine drive_lamps
      reads phase
    routine send_status
      reads total, counts
    thread north south
      calls count_cars every 2ms
    thread sequencer
      calls advance_phase every 10ms
    thread outputs
      calls drive_lamps every 2ms
    thread office_link
      calls send_status every 100ms

    """

  saved = """
    Locks, in the order that they are taken
      phase_lock guards phase
      count_lock guards counts, total

    Routines, with the locks to take from left to right
      count_cars: read count_lock
      advance_phase: read count_lock, write phase_lock
      drive_lamps: read phase_lock
      send_status: no locks

    """

  stdout = """
    4 routines, 5 threads, 3 variables.
    The plan has 2 locks, and loses no parallelism.

    Conflicts: the routines that each one must not overlap
      count_cars: (itself), advance_phase, send_status
      advance_phase: count_cars, drive_lamps
      drive_lamps: advance_phase
      send_status: count_cars

    Locks, in the order that they are taken
      phase_lock guards phase
      count_lock guards counts, total

    Routines, with the locks to take from left to right
      count_cars: write count_lock
        count_lock: it writes counts, and more than one thread calls it
        count_lock: it writes total, and more than one thread calls it
      advance_phase: write phase_lock, read count_lock
        phase_lock: it writes phase, which drive_lamps reads on another thread
        count_lock: it reads counts, which count_cars writes on another thread
      drive_lamps: read phase_lock
        phase_lock: it reads phase, which advance_phase writes on another thread
      send_status: read count_lock
        count_lock: it reads counts, which count_cars writes on another thread
        count_lock: it reads total, which count_cars writes on another thread

    Dangers in the locking that you have
      count_cars and (itself) can collide on counts, total
      count_cars and advance_phase can collide on counts
      count_cars and send_status can collide on counts, total
      advance_phase takes its locks out of order

    What to change
      count_cars: was read count_lock; now write count_lock
      advance_phase: was read count_lock, write phase_lock; now write phase_lock, read count_lock
      send_status: was no locks; now read count_lock

    """

  with_tool(() => {
    expect run_keeping(description, saved) == CommandResult { stdout }
  })
}

test "a lock that guards nothing now is retired, and its number isn't used again" with scenarios {
  description = """
    routine advance_phase
      reads timing_plan, walk_calls
      writes phase, phase_timer
    routine drive_lamps
      reads phase, phase_timer
    routine sense_button
      writes walk_calls
    thread sequencer
      calls advance_phase every 10ms
    thread outputs
      calls drive_lamps every 2ms
    thread inputs
      calls sense_button every 20ms

    """

  saved = """
    Locks, in the order that they are taken
      L7 guards timing_plan
      L2 guards phase, old_phase

    Routines, with the locks to take from left to right
      load_timing: write L7
      advance_phase: read L7, write L2
      drive_lamps: read L2
      self_test: NOT PLANNED, since no thread calls it

    """

  stdout = """
    3 routines, 3 threads, 4 variables.
    The plan has 2 locks, and loses no parallelism.

    Conflicts: the routines that each one must not overlap
      advance_phase: drive_lamps, sense_button
      drive_lamps: advance_phase
      sense_button: advance_phase

    Locks, in the order that they are taken
      L2 guards phase, phase_timer
      L8 guards walk_calls

    Variables with no lock
      timing_plan: never written

    Routines, with the locks to take from left to right
      advance_phase: write L2, read L8
        L2: it writes phase, which drive_lamps reads on another thread
        L2: it writes phase_timer, which drive_lamps reads on another thread
        L8: it reads walk_calls, which sense_button writes on another thread
      drive_lamps: read L2
        L2: it reads phase, which advance_phase writes on another thread
        L2: it reads phase_timer, which advance_phase writes on another thread
      sense_button: write L8
        L8: it writes walk_calls, which advance_phase reads on another thread

    Dangers in the locking that you have
      advance_phase and sense_button can collide on walk_calls

    What to change
      retire L7
        timing_plan: never written
      add L8
      advance_phase: was read L7, write L2; now write L2, read L8
      sense_button: was no locks; now write L8
      load_timing: not checked

    """

  with_tool(() => {
    expect run_keeping(description, saved) == CommandResult { stdout }
  })
}

test "a lock that's retired for a misspelled variable says why" with scenarios {
  description = """
    routine advance_phase
      writes phase
    routine drive_lamps
      reads Phase
    thread sequencer
      calls advance_phase every 10ms
    thread outputs
      calls drive_lamps every 2ms

    """

  saved = """
    2 routines, 2 threads, 1 variable.
    The plan has 1 lock, and loses no parallelism.

    Conflicts: the routines that each one must not overlap
      advance_phase: drive_lamps
      drive_lamps: advance_phase

    Locks, in the order that they are taken
      L1 guards phase

    Routines, with the locks to take from left to right
      advance_phase: write L1
        L1: it writes phase, which drive_lamps reads on another thread
      drive_lamps: read L1
        L1: it reads phase, which advance_phase writes on another thread

    """

  stdout = """
    2 routines, 2 threads, 2 variables.
    The plan has 0 locks, and loses no parallelism.

    Variables with no lock
      phase: only thread sequencer uses it
      Phase: never written

    Routines, with the locks to take from left to right
      advance_phase: no locks
      drive_lamps: no locks

    What to change
      retire L1
        phase: only thread sequencer uses it
      advance_phase: was write L1; now no locks
      drive_lamps: was read L1; now no locks

    """

  with_tool(() => {
    expect run_keeping(description, saved) == CommandResult { stdout }
  })
}

test "a retired lock's variables are in the file's order, and its report can be kept"
    with scenarios {
  description = """
    routine advance_phase
      reads timing_plan safe_pairs
      writes phase
    routine drive_lamps
      reads phase
    routine load_timing
      writes timing_plan
    thread sequencer
      calls advance_phase every 10ms
    thread outputs
      calls drive_lamps every 2ms

    """

  saved = """
    Locks, in the order that they are taken
      setup_lock guards safe_pairs, old_plan, timing_plan
      phase_lock guards phase, old_phase

    Routines, with the locks to take from left to right
      advance_phase: read setup_lock, write phase_lock
      drive_lamps: read phase_lock
      load_timing: write setup_lock

    """

  stdout = """
    3 routines, 2 threads, 3 variables.
    The plan has 1 lock, and loses no parallelism.

    Conflicts: the routines that each one must not overlap
      advance_phase: drive_lamps
      drive_lamps: advance_phase

    Locks, in the order that they are taken
      phase_lock guards phase

    Variables with no lock
      timing_plan: never written, since no thread calls a routine that writes it
      safe_pairs: never written

    Routines, with the locks to take from left to right
      advance_phase: write phase_lock
        phase_lock: it writes phase, which drive_lamps reads on another thread
      drive_lamps: read phase_lock
        phase_lock: it reads phase, which advance_phase writes on another thread
      load_timing: NOT PLANNED, since no thread calls it

    What to change
      retire setup_lock
        safe_pairs: never written
        old_plan: not in the description
        timing_plan: never written, since no thread calls a routine that writes it
      advance_phase: was read setup_lock, write phase_lock; now write phase_lock
      load_timing: not checked

    """

  with_tool(() => {
    expect run_keeping(description, saved) == CommandResult { stdout }
    expect run_keeping(description, stdout).stdout == stdout.cut_text("  retire").0 + "  nothing\n"
  })
}

test "keeping any report with its own description changes nothing" (seed: u64) with scenarios {
  description = drawn.draw(seed)
  text = description.text()
  with_tool(() => {
    by_hand = drawn_locking.file_of(drawn_locking.draw(seed, description.design))
    reports = [
      saved_report(text),
      saved_report(text, " --budget 1"),
      saved_report(text, " --budget 2"),
      run_keeping(text, by_hand).stdout,
    ]
    for saved in reports {
      (plan, _) =
        saved.replace("What the budget", "What sharing locks").cut_text("\nWhat to change\n")
      stdout = plan.cut_text("\nDangers in").0 + "\nWhat to change\n  nothing\n"
      expect run_keeping(text, saved) == CommandResult { stdout }
    }
  })
}

test "the plan and the changes are true of a drawn description and file" (seed: u64)
    with scenarios {
  description = drawn.draw(seed)
  design = description.design
  file = drawn_locking.draw(seed, design)
  var groups = List<List<Size>>(), kept_names = List<Text>()
  for lock, name in file.locks {
    group = model.shared_variables(design)
      .filter(at => file.lock_of.get(design.variables[at].name) == lock)
    if group.is_empty() { continue }
    groups.push(group)
    kept_names.push(name)
  }

  highest = file.locks.filter_map(name => name.strip_prefix("L")?.to_int()).max() else 0
  names = kept_names + List.filled_by(design.variables.size, at => "L{highest + at + 1}")
  fewest = model.fewest_locks(design, groups)
  budgets: List<Int?> = [none, 1, 2, 3]
  with_tool(() => {
    for budget in budgets {
      option = if budget is some(limit) { " --budget {limit}" } else { "" }
      result = run_keeping(description.text(), drawn_locking.file_of(file), option)
      limit = budget else fewest
      if limit < groups.size {
        expect result.exit_code == 2 and result.stdout == ""
        continue
      }

      expect result.exit_code == 0 and result.stderr == ""
      (before, to_change) = result.stdout.cut_text("\nWhat to change\n")
      plan =
        printed.expect_true_plan(design, before.cut_text("\nDangers in").0, names, "sharing locks")
      for lock, group in groups { expect group.all(at => plan.lock_of[at] == lock) }
      expect plan.lock_count() <= min(limit, fewest)
      expect model.loses_more(design, groups, plan) == (limit < fewest)
      expect to_change == printed.expected_changes(design, file, plan, names, kept_names)
    }
  })
}
