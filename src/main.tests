// These tests run the real main on a simulated machine. Its clock doesn't move while a thread
// spins, so the whole command's trials are in test/run.sh and test/compare.sh.
import server/scenarios { CommandResult, run_command, start_command, write_file }
import ./drawn
import ./drawn_locking
import ./model
import ./printed

const crossing = """
  routine advance
    reads timing demand
    writes phase
  routine log_phase
    reads phase
    writes history
  routine sense
    writes demand
  routine show
    reads phase timing
  routine self_test
    writes timing

  thread sequencer
    calls advance every 10ms
    calls log_phase every 1s
  thread north south
    calls sense every 5ms
  thread lamps
    calls show every 20ms
  """

const crossing_report = """
  5 routines, 4 threads, 4 variables.
  The plan has 2 locks, and loses no parallelism.

  Conflicts: the routines that each one must not overlap
    advance: sense, show
    sense: advance, (itself)
    show: advance

  Locks, in the order that they are taken
    L1 guards phase
    L2 guards demand

  Variables with no lock
    timing: never written, since no thread calls a routine that writes it
    history: only thread sequencer uses it

  Routines, with the locks to take from left to right
    advance: write L1, read L2
      L1: it writes phase, which show reads on another thread
      L2: it reads demand, which sense writes on another thread
    log_phase: no locks
      it reads phase with no lock, since only its own thread writes that
    sense: write L2
      L2: it writes demand, which advance reads on another thread
    show: read L1
      L1: it reads phase, which advance writes on another thread
    self_test: NOT PLANNED, since no thread calls it

  """

fn with_tool(scene: fn()) {
  scenarios.run(main, autostart: false, files: [("crossing", crossing)], scene)
}

test "it reports on a file or on standard input" with scenarios {
  with_tool(() => {
    expected = CommandResult { stdout: crossing_report }
    expect run_command("crossing --no-trial") == expected
    expect run_command("- --no-trial", input: crossing) == expected
  })
}

test "every line of the report is true of a drawn description" (seed: u64) with scenarios {
  description = drawn.draw(seed)
  design = description.design
  fewest = model.fewest_locks(design)
  budgets: List<Int?> = [none, 1, 2, 3]
  with_tool(() => {
    for budget in budgets {
      option = if budget is some(limit) { " --budget {limit}" } else { "" }
      result = run_command("- --no-trial{option}", input: description.text())
      expect result.exit_code == 0 and result.stderr == ""

      plan = printed.expect_true_report(design, result.stdout)
      expect plan.lock_count() <= (budget else design.variables.size)
      expect (model.lost_share(design, plan) > 0.0) == ((budget else fewest) < fewest)
      expect plan.lock_count() <= fewest
    }
  })
}

test "it explains a constant, and a routine that conflicts only with itself" with scenarios {
  with_tool(() => {
    input = "routine a\nreads limit\nwrites x\nthread t u\ncalls a every 1s"
    report = run_command("- --no-trial", input: input).stdout
    expect report.contains("\n  limit: never written\n")
    expect report.contains("\n    L1: it writes x, and more than one thread calls it\n")
  })
}

// In millionths of the time, the safe overlaps are 50 for sense and show, 1 for log_phase and
// sense, and 0.125 for log_phase and show. One lock loses the first, which is 50 of 51.125.
test "it says what a budget costs" with scenarios {
  with_tool(() => {
    report = run_command("crossing --budget 1 --no-trial").stdout
    expect report.contains("\nThe plan has 1 lock, and loses 97.80% of the safe parallelism.\n")
    expect report.ends_with("don't conflict\n  sense and show share L1: 97.80%\n")
    expect run_command("crossing --budget 0").exit_code == 2
  })
}

test "a budget that a plan can meet for free costs nothing" with scenarios {
  with_tool(() => {
    report = run_command("- --budget 2 --no-trial", input: model.misleading).stdout
    expect report.contains("\nThe plan has 2 locks, and loses no parallelism.\n\n")
  })
}

// Merges and moves do worse here with three locks than with two.
fn ring_of_sixty() -> Text {
  routines = List.filled_by(60, at => {
    "routine r{at}\nwrites v{at}\nreads v{(at + 2) % 60} v{10 * at % 60}\n"
      + "thread t{at}\ncalls r{at} every 10ms\n"
  })

  routines.join("")
}

test "a plan that isn't known to lose least says so, with or without kept locks" with scenarios {
  notice = "The search was cut short, so another plan may lose less."
  saved = "Locks, in the order that they are taken\nL1 guards v0\n\n"
    + "Routines, with the locks to take from left to right"
  with_tool(() => {
    expect saved_report(ring_of_sixty(), " --budget 3").lines()[1..4]
      == ["The plan has 3 locks, and loses 59.10% of the safe parallelism.", notice, ""]
    expect saved_report(ring_of_sixty(), " --budget 2").lines()[1..4]
      == ["The plan has 2 locks, and loses 56.44% of the safe parallelism.", notice, ""]
    expect run_keeping(ring_of_sixty(), saved, " --budget 3").stdout.lines()[2] == notice
    expect run_keeping(ring_of_sixty(), saved, " --budget 1").stdout.lines()[2] == ""
  })
}

test "a budget that leaves only one plan gets no doubt, however many variables" with scenarios {
  counts = List.filled_by(41, at => "c{at + 1}").join(" ")
  description = "routine count_cars\nwrites {counts}\nroutine log_fault\nwrites faults\n"
    + "thread north south\ncalls count_cars every 10ms\ncalls log_fault every 100ms\n"
  with_tool(() => {
    expect saved_report(description, " --budget 1").lines()[1..3]
      == ["The plan has 1 lock, and loses 100.00% of the safe parallelism.", ""]
  })
}

const four_routines = """
  routine reset_junction
    writes faults, phase, timing_plan
  routine log_faults
    reads faults
    writes log
  routine advance_phase
    reads timing_plan
    writes phase
  routine log_phase
    reads phase
    writes log
  thread monitor
    calls log_faults every 5ms
  thread office_link
    calls reset_junction every 10ms
  thread sequencer
    calls advance_phase every 2ms
    calls log_phase every 2ms
  """

const four_routines_report = """
  4 routines, 3 threads, 4 variables.
  The plan has 2 locks, and loses no parallelism.

  Conflicts: the routines that each one must not overlap
    reset_junction: log_faults, advance_phase, log_phase
    log_faults: reset_junction, log_phase
    advance_phase: reset_junction
    log_phase: reset_junction, log_faults

  Locks, in the order that they are taken
    L1 guards faults, log
    L2 guards phase, timing_plan

  Routines, with the locks to take from left to right
    reset_junction: write L1, write L2
      L1: it writes faults, which log_faults reads on another thread
      L2: it writes phase, which advance_phase writes on another thread
      L2: it writes timing_plan, which advance_phase reads on another thread
    log_faults: write L1
      L1: it reads faults, which reset_junction writes on another thread
      L1: it writes log, which log_phase writes on another thread
    advance_phase: write L2
      L2: it writes phase, which reset_junction writes on another thread
      L2: it reads timing_plan, which reset_junction writes on another thread
    log_phase: write L1, read L2
      L1: it writes log, which log_faults writes on another thread
      L2: it reads phase, which reset_junction writes on another thread

  """

test "the plan has no spare lock, with no budget or with one that's large enough" with scenarios {
  with_tool(() => {
    for option in ["", " --budget 2", " --budget 3", " --budget 4"] {
      expect run_command("- --no-trial{option}", input: four_routines)
        == CommandResult { stdout: four_routines_report }
    }
  })
}

test "bad input gets a message and no plan" with scenarios {
  with_tool(() => {
    expect run_command("-", input: "routine a\nreads")
      == CommandResult { exit_code: 1, stderr: "locks: -:2: expected `reads VARIABLE...`\n" }
    expect run_command("x")
      == CommandResult { exit_code: 2, stderr: "locks: \"x\": no such file or folder\n" }
  })
}

test "two statements on one line get a message, and no plan or trial" with scenarios {
  junction = """
    routine advance_phase
      reads timing_plan, writes phase
    routine drive_lamps
      reads phase
    thread sequencer
      calls advance_phase every 10ms
    thread outputs
      calls drive_lamps every 2ms
    """

  with_tool(() => {
    write_file("junction.txt", junction)
    stderr = "locks: junction.txt:2: `writes` begins a statement, so it can't be a name: "
      + "put each statement on its own line\n"
    expect run_command("junction.txt --no-trial") == CommandResult { exit_code: 1, stderr }
    expect run_command("junction.txt") == CommandResult { exit_code: 1, stderr }
  })
}

test "a statement after a comment and a bare carriage return isn't lost" with scenarios {
  input = "routine a\n  reads plan  # set by the office\r  writes phase\n"
    + "thread t u\n  calls a every 1ms\n"
  with_tool(() => {
    stderr = "locks: -:2: `writes` begins a statement, so it can't be a name: "
      + "put each statement on its own line\n"
    expect run_command("- --no-trial", input: input) == CommandResult { exit_code: 1, stderr }
  })
}

test "the same statements on their own lines get a lock" with scenarios {
  input = """
    routine advance_phase
      reads timing_plan
      writes phase
    routine drive_lamps
      reads phase
    thread sequencer
      calls advance_phase every 10ms
    thread outputs
      calls drive_lamps every 2ms
    """

  stdout = """
    2 routines, 2 threads, 2 variables.
    The plan has 1 lock, and loses no parallelism.

    Conflicts: the routines that each one must not overlap
      advance_phase: drive_lamps
      drive_lamps: advance_phase

    Locks, in the order that they are taken
      L1 guards phase

    Variables with no lock
      timing_plan: never written

    Routines, with the locks to take from left to right
      advance_phase: write L1
        L1: it writes phase, which drive_lamps reads on another thread
      drive_lamps: read L1
        L1: it reads phase, which advance_phase writes on another thread

    """

  with_tool(() => {
    expect run_command("- --no-trial", input: input) == CommandResult { stdout }
  })
}

test "a name may be like a keyword, and a comment may say anything" with scenarios {
  input = """
    routine routine_check
      reads Writes, every  # reads these, writes nothing else
      writes vehicle_calls
    thread thread1 thread2
      calls routine_check every 5ms
    """

  stdout = """
    1 routine, 2 threads, 3 variables.
    The plan has 1 lock, and loses no parallelism.

    Conflicts: the routines that each one must not overlap
      routine_check: (itself)

    Locks, in the order that they are taken
      L1 guards vehicle_calls

    Variables with no lock
      Writes: never written
      every: never written

    Routines, with the locks to take from left to right
      routine_check: write L1
        L1: it writes vehicle_calls, and more than one thread calls it

    """

  with_tool(() => {
    expect run_command("- --no-trial", input: input) == CommandResult { stdout }
  })
}

test "a routine named itself isn't mistaken for a conflict with itself" with scenarios {
  input = """
    routine count_cars
      writes total
    routine itself
      reads total
    thread north south
      calls count_cars every 2ms
    thread office_link
      calls itself every 100ms
    """

  stdout = """
    2 routines, 3 threads, 1 variable.
    The plan has 1 lock, and loses no parallelism.

    Conflicts: the routines that each one must not overlap
      count_cars: (itself), itself
      itself: count_cars

    Locks, in the order that they are taken
      L1 guards total

    Routines, with the locks to take from left to right
      count_cars: write L1
        L1: it writes total, and more than one thread calls it
      itself: read L1
        L1: it reads total, which count_cars writes on another thread

    """

  with_tool(() => {
    expect run_command("- --no-trial", input: input) == CommandResult { stdout }
  })
}

test "too many threads for a trial still get their plan" with scenarios {
  with_tool(() => {
    names = List.filled_by(257, at => "t{at}").join(" ")

    // They're reported ahead of a call that's too long.
    takes = each("", "takes 2m")
    input = "routine a\nwrites x\n{takes}\nthread {names}\ncalls a every 1s"
    result = run_command("-", input: input)
    expect result.exit_code == 2 and result.stdout.contains("\n  a: write L1\n")
    expect result.stderr == "locks: a trial can start at most 256 threads, so use --no-trial\n"
  })
}

fn too_long(routine: Str, takes: Str, length: Str) -> Text {
  "locks: `{routine}` takes {takes}, which is longer than the trial of {length}, "
    + "so correct its `takes`, lengthen --trial or use --no-trial\n"
}

test "a call that's longer than the trial gets the plan, and no trial" with scenarios {
  input = """
    routine check_lamps
      writes faults
      takes 200us
    routine send_status
      reads faults
      takes 2m
    thread monitor
      calls check_lamps every 2ms
    thread office_link
      calls send_status every 100ms
    """

  stdout = """
    2 routines, 2 threads, 1 variable.
    The plan has 1 lock, and loses no parallelism.

    Conflicts: the routines that each one must not overlap
      check_lamps: send_status
      send_status: check_lamps

    Locks, in the order that they are taken
      L1 guards faults

    Routines, with the locks to take from left to right
      check_lamps: write L1
        L1: it writes faults, which send_status reads on another thread
      send_status: read L1
        L1: it reads faults, which check_lamps writes on another thread

    """

  with_tool(() => {
    stderr = too_long("send_status", "2m0s", "1s")
    expect run_command("-", input: input) == CommandResult { exit_code: 2, stdout, stderr }
    expect run_command("- --no-trial", input: input) == CommandResult { stdout }
  })
}

test "the routine that's named is the first that's called and too long" with scenarios {
  input = """
    routine self_test
      writes faults
      takes 30s
    routine check_lamps
      writes faults
      takes 5ms
    routine save_faults
      reads faults
      takes 5001us
    routine send_status
      reads faults
      takes 40ms
    thread office_link
      calls send_status every 1s
      calls save_faults every 100ms
    thread monitor
      calls check_lamps every 50ms
    """

  stdout = """
    4 routines, 2 threads, 1 variable.
    The plan has 1 lock, and loses no parallelism.

    Conflicts: the routines that each one must not overlap
      check_lamps: save_faults, send_status
      save_faults: check_lamps
      send_status: check_lamps

    Locks, in the order that they are taken
      L1 guards faults

    Routines, with the locks to take from left to right
      self_test: NOT PLANNED, since no thread calls it
      check_lamps: write L1
        L1: it writes faults, which save_faults reads on another thread
      save_faults: read L1
        L1: it reads faults, which check_lamps writes on another thread
      send_status: read L1
        L1: it reads faults, which check_lamps writes on another thread

    """

  with_tool(() => {
    stderr = too_long("save_faults", "5.001ms", "5ms")
    expect run_command("- --trial 5ms --compare", input: input)
      == CommandResult { exit_code: 2, stdout, stderr }
  })
}

test "a reader that goes away ends the tool with 141" with scenarios {
  with_tool(() => {
    process = start_command("crossing --no-trial")
    process.close_output()
    expect process.wait_for_exit(1m) == 141
  })
}

const small_junction = """
  routine advance_phase
    reads timing_plan
    writes phase
  routine drive_lamps
    reads phase
    takes 150us
  routine load_timing
    writes timing_plan
    takes 1ms
  thread sequencer
    calls advance_phase every 10ms
  thread outputs
    calls drive_lamps every 2ms
  thread office_link
    calls load_timing every 100ms

  """

fn with_bus_sensor() -> Text {
  small_junction.replace("reads timing_plan", "reads timing_plan, bus_priority")
    + "routine sense_bus\n  writes bus_priority\nthread bus_radio\n  calls sense_bus every 100ms\n"
}

fn saved_report(description: Str, options: Str = "") -> Text {
  run_command("- --no-trial{options}", input: description).stdout
}

fn run_keeping(description: Str, saved: Str, options: Str = "") -> CommandResult {
  write_file("junction.txt", description)
  write_file("plan.txt", saved)
  run_command("junction.txt --keep plan.txt --no-trial{options}")
}

test "kept locks have their names and order, and a new one is numbered on from them"
    with scenarios {
  saved = """
    Locks, in the order that they are taken
      phase_lock guards phase
      L4 guards old_phase
      L2 guards timing_plan

    Routines, with the locks to take from left to right
    """

  with_tool(() => {
    report = run_keeping(with_bus_sensor(), saved).stdout
    expect report.contains(
      "taken\n  phase_lock guards phase\n  L2 guards timing_plan\n  L5 guards bus_priority\n\n"
    )
    expect report.contains("\n  advance_phase: write phase_lock, read L2, read L5\n")

    // The retired lock isn't counted.
    expect run_keeping(with_bus_sensor(), saved, " --budget 2").exit_code == 0
    expect run_command("junction.txt --keep - --no-trial", input: saved).stdout == report
  })
}

test "a budget below the number of kept locks gets no plan" with scenarios {
  with_tool(() => {
    stderr = "locks: the budget of 1 is below the 2 locks that are kept, "
      + "so raise --budget or keep fewer\n"
    expect run_keeping(with_bus_sensor(), saved_report(small_junction), " --budget 1")
      == CommandResult { exit_code: 2, stderr }
  })
}

test "a mistake in the kept file gets its line and no plan, after the description's"
    with scenarios {
  saved = """
    Locks, in the order that they are taken
      L1 guards timing_plan, phase
      L2 guards phase

    Routines, with the locks to take from left to right
      advance_phase: write L1, write L2
      drive_lamps: read L2
      load_timing: write L1

    """

  with_tool(() => {
    twice = "locks: plan.txt:3: the variable `phase` is already listed\n"
    expect run_keeping(small_junction, saved) == CommandResult { exit_code: 1, stderr: twice }

    empty = "locks: plan.txt:1: there's no heading "
      + "`Routines, with the locks to take from left to right`\n"
    expect run_keeping(small_junction, "") == CommandResult { exit_code: 1, stderr: empty }
    expect run_command("junction.txt --keep x")
      == CommandResult { exit_code: 2, stderr: "locks: \"x\": no such file or folder\n" }
    expect run_command("- --keep -", input: small_junction).exit_code == 2

    stderr = "locks: junction.txt:2: expected `reads VARIABLE...`\n"
    expect run_keeping("routine a\nreads", saved) == CommandResult { exit_code: 1, stderr }
    expect run_command("junction.txt --keep x") == CommandResult { exit_code: 1, stderr }
  })
}

test "a new variable gets a new lock, and a saved trial is skipped" with scenarios {
  trial_text = """

    Trial: 3 threads for 1s
      routine        calls  waited  total wait  longest
      advance_phase    100      10     1.878ms  0.881ms
      drive_lamps      500       2     0.129ms  0.071ms
      load_timing       10       0     0.000ms  0.000ms
      (all)            610      12     2.007ms  0.881ms

      lock  requests  waited  total wait  longest
      L1         110       1     0.881ms  0.881ms
      L2         600      11     1.126ms  0.173ms

      There were 0 collisions on variables.

    The same calls under other locking
      locking    calls  waited  total wait  longest  missed  collisions
      this plan    610      12     2.007ms  0.881ms       0           0
      one lock     610      21     7.220ms  0.999ms       0           0
      no locks     610       0     0.000ms  0.000ms       0          11

    """

  stdout = """
    4 routines, 4 threads, 3 variables.
    The plan has 3 locks, and loses no parallelism.

    Conflicts: the routines that each one must not overlap
      advance_phase: drive_lamps, load_timing, sense_bus
      drive_lamps: advance_phase
      load_timing: advance_phase
      sense_bus: advance_phase

    Locks, in the order that they are taken
      L1 guards timing_plan
      L2 guards phase
      L3 guards bus_priority

    Routines, with the locks to take from left to right
      advance_phase: read L1, write L2, read L3
        L1: it reads timing_plan, which load_timing writes on another thread
        L2: it writes phase, which drive_lamps reads on another thread
        L3: it reads bus_priority, which sense_bus writes on another thread
      drive_lamps: read L2
        L2: it reads phase, which advance_phase writes on another thread
      load_timing: write L1
        L1: it writes timing_plan, which advance_phase reads on another thread
      sense_bus: write L3
        L3: it writes bus_priority, which advance_phase reads on another thread

    Dangers in the locking that you have
      advance_phase and sense_bus can collide on bus_priority

    What to change
      add L3
      advance_phase: was read L1, write L2; now read L1, write L2, read L3
      sense_bus: was no locks; now write L3

    """

  with_tool(() => {
    expect run_keeping(with_bus_sensor(), saved_report(small_junction) + trial_text)
      == CommandResult { stdout }
  })
}

test "a kept lock isn't split, and what it loses is reported" with scenarios {
  stdout = """
    3 routines, 3 threads, 2 variables.
    The plan has 1 lock, and loses 100.00% of the safe parallelism.

    Conflicts: the routines that each one must not overlap
      advance_phase: drive_lamps, load_timing
      drive_lamps: advance_phase
      load_timing: advance_phase

    Locks, in the order that they are taken
      L1 guards timing_plan, phase

    Routines, with the locks to take from left to right
      advance_phase: write L1
        L1: it reads timing_plan, which load_timing writes on another thread
        L1: it writes phase, which drive_lamps reads on another thread
      drive_lamps: read L1
        L1: it reads phase, which advance_phase writes on another thread
      load_timing: write L1
        L1: it writes timing_plan, which advance_phase reads on another thread

    What sharing locks costs: pairs that wait though they don't conflict
      drive_lamps and load_timing share L1: 100.00%

    What to change
      nothing

    """

  with_tool(() => {
    expect run_keeping(small_junction, saved_report(small_junction, " --budget 1"))
      == CommandResult { stdout }
  })
}

test "locking that's written by hand is checked" with scenarios {
  description = """
    routine count_cars
      writes counts, total
    routine advance_phase
      reads counts
      writes phase
    routine drive_lamps
      reads phase
    routine send_status
      reads total, counts
    thread north south
      calls count_cars every 2ms
    thread sequencer
      calls advance_phase every 10ms
    thread outputs
      calls drive_lamps every 2ms
    thread office_link
      calls send_status every 100ms

    """

  saved = """
    Locks, in the order that they are taken
      phase_lock guards phase
      count_lock guards counts, total

    Routines, with the locks to take from left to right
      count_cars: read count_lock
      advance_phase: read count_lock, write phase_lock
      drive_lamps: read phase_lock
      send_status: no locks

    """

  stdout = """
    4 routines, 5 threads, 3 variables.
    The plan has 2 locks, and loses no parallelism.

    Conflicts: the routines that each one must not overlap
      count_cars: (itself), advance_phase, send_status
      advance_phase: count_cars, drive_lamps
      drive_lamps: advance_phase
      send_status: count_cars

    Locks, in the order that they are taken
      phase_lock guards phase
      count_lock guards counts, total

    Routines, with the locks to take from left to right
      count_cars: write count_lock
        count_lock: it writes counts, and more than one thread calls it
        count_lock: it writes total, and more than one thread calls it
      advance_phase: write phase_lock, read count_lock
        phase_lock: it writes phase, which drive_lamps reads on another thread
        count_lock: it reads counts, which count_cars writes on another thread
      drive_lamps: read phase_lock
        phase_lock: it reads phase, which advance_phase writes on another thread
      send_status: read count_lock
        count_lock: it reads counts, which count_cars writes on another thread
        count_lock: it reads total, which count_cars writes on another thread

    Dangers in the locking that you have
      count_cars and (itself) can collide on counts, total
      count_cars and advance_phase can collide on counts
      count_cars and send_status can collide on counts, total
      advance_phase takes its locks out of order

    What to change
      count_cars: was read count_lock; now write count_lock
      advance_phase: was read count_lock, write phase_lock; now write phase_lock, read count_lock
      send_status: was no locks; now read count_lock

    """

  with_tool(() => {
    expect run_keeping(description, saved) == CommandResult { stdout }
  })
}

test "a lock that guards nothing now is retired, and its number isn't used again" with scenarios {
  description = """
    routine advance_phase
      reads timing_plan, walk_calls
      writes phase, phase_timer
    routine drive_lamps
      reads phase, phase_timer
    routine sense_button
      writes walk_calls
    thread sequencer
      calls advance_phase every 10ms
    thread outputs
      calls drive_lamps every 2ms
    thread inputs
      calls sense_button every 20ms

    """

  saved = """
    Locks, in the order that they are taken
      L7 guards timing_plan
      L2 guards phase, old_phase

    Routines, with the locks to take from left to right
      load_timing: write L7
      advance_phase: read L7, write L2
      drive_lamps: read L2
      self_test: NOT PLANNED, since no thread calls it

    """

  stdout = """
    3 routines, 3 threads, 4 variables.
    The plan has 2 locks, and loses no parallelism.

    Conflicts: the routines that each one must not overlap
      advance_phase: drive_lamps, sense_button
      drive_lamps: advance_phase
      sense_button: advance_phase

    Locks, in the order that they are taken
      L2 guards phase, phase_timer
      L8 guards walk_calls

    Variables with no lock
      timing_plan: never written

    Routines, with the locks to take from left to right
      advance_phase: write L2, read L8
        L2: it writes phase, which drive_lamps reads on another thread
        L2: it writes phase_timer, which drive_lamps reads on another thread
        L8: it reads walk_calls, which sense_button writes on another thread
      drive_lamps: read L2
        L2: it reads phase, which advance_phase writes on another thread
        L2: it reads phase_timer, which advance_phase writes on another thread
      sense_button: write L8
        L8: it writes walk_calls, which advance_phase reads on another thread

    Dangers in the locking that you have
      advance_phase and sense_button can collide on walk_calls

    What to change
      retire L7
        timing_plan: never written
      add L8
      advance_phase: was read L7, write L2; now write L2, read L8
      sense_button: was no locks; now write L8
      load_timing: not checked

    """

  with_tool(() => {
    expect run_keeping(description, saved) == CommandResult { stdout }
  })
}

test "under a budget, a new variable joins the kept lock that costs least" with scenarios {
  stdout = """
    4 routines, 4 threads, 3 variables.
    The plan has 2 locks, and loses 0.63% of the safe parallelism.

    Conflicts: the routines that each one must not overlap
      advance_phase: drive_lamps, load_timing, sense_bus
      drive_lamps: advance_phase
      load_timing: advance_phase
      sense_bus: advance_phase

    Locks, in the order that they are taken
      L1 guards timing_plan, bus_priority
      L2 guards phase

    Routines, with the locks to take from left to right
      advance_phase: read L1, write L2
        L1: it reads timing_plan, which load_timing writes on another thread
        L1: it reads bus_priority, which sense_bus writes on another thread
        L2: it writes phase, which drive_lamps reads on another thread
      drive_lamps: read L2
        L2: it reads phase, which advance_phase writes on another thread
      load_timing: write L1
        L1: it writes timing_plan, which advance_phase reads on another thread
      sense_bus: write L1
        L1: it writes bus_priority, which advance_phase reads on another thread

    What sharing locks costs: pairs that wait though they don't conflict
      load_timing and sense_bus share L1: 0.63%

    Dangers in the locking that you have
      advance_phase and sense_bus can collide on bus_priority

    What to change
      sense_bus: was no locks; now write L1

    """

  with_tool(() => {
    expect run_keeping(with_bus_sensor(), saved_report(small_junction), " --budget 2")
      == CommandResult { stdout }
  })
}

test "keeping any report with its own description changes nothing" (seed: u64) with scenarios {
  description = drawn.draw(seed)
  text = description.text()
  with_tool(() => {
    by_hand = drawn_locking.file_of(drawn_locking.draw(seed, description.design))
    reports = [
      saved_report(text),
      saved_report(text, " --budget 1"),
      saved_report(text, " --budget 2"),
      run_keeping(text, by_hand).stdout,
    ]
    for saved in reports {
      (plan, _) =
        saved.replace("What the budget", "What sharing locks").cut_text("\nWhat to change\n")
      stdout = plan.cut_text("\nDangers in").0 + "\nWhat to change\n  nothing\n"
      expect run_keeping(text, saved) == CommandResult { stdout }
    }
  })
}

// The lines under "What to change", from the ticket's words.
fn expected_changes(
  design: Design,
  file: Locking,
  plan: Plan,
  names: [Text],
  kept: [Text],
) -> Text {
  var lines = List<Text>()
  for lock, name in file.locks {
    if kept.has(name) { continue }
    lines.push("  retire {name}\n")
    for variable, guard in file.lock_of {
      if guard != lock { continue }
      unlocked =
        printed.unlocked_lines(design).first_where(line => { line.starts_with("  {variable}: ") })

      expect (unlocked is none) == design.variables.all(each => each.name != variable)
      lines.push("  {unlocked else "  {variable}: not in the description"}\n")
    }
  }

  lines.append(names[kept.size..plan.lock_count()].map(name => "  add {name}\n"))
  for at, routine in design.routines {
    was = drawn_locking.list_text(file.lists.get(routine.name) else [], file.locks)
    now = drawn_locking.list_text(plan.lists[at].holds, names)
    if routine.callers.size > 0 and was != now {
      lines.push("  {routine.name}: was {was}; now {now}\n")
    }
  }

  for name, list in file.lists {
    is_called = design.routines.any(routine => routine.name == name and routine.callers.size > 0)
    if list.size > 0 and not is_called { lines.push("  {name}: not checked\n") }
  }

  if lines.is_empty() { "  nothing\n" } else { lines.join("") }
}

test "the plan and the changes are true of a drawn description and file" (seed: u64)
    with scenarios {
  description = drawn.draw(seed)
  design = description.design
  file = drawn_locking.draw(seed, design)
  var groups = List<List<Size>>(), kept_names = List<Text>()
  for lock, name in file.locks {
    group = model.shared_variables(design)
      .filter(at => file.lock_of.get(design.variables[at].name) == lock)
    if group.is_empty() { continue }
    groups.push(group)
    kept_names.push(name)
  }

  highest = file.locks.filter_map(name => name.strip_prefix("L")?.to_int()).max() else 0
  names = kept_names + List.filled_by(design.variables.size, at => "L{highest + at + 1}")
  fewest = model.fewest_locks(design, groups)
  budgets: List<Int?> = [none, 1, 2, 3]
  with_tool(() => {
    for budget in budgets {
      option = if budget is some(limit) { " --budget {limit}" } else { "" }
      result = run_keeping(description.text(), drawn_locking.file_of(file), option)
      limit = budget else fewest
      if limit < groups.size {
        expect result.exit_code == 2 and result.stdout == ""
        continue
      }

      expect result.exit_code == 0 and result.stderr == ""
      (before, to_change) = result.stdout.cut_text("\nWhat to change\n")
      plan =
        printed.expect_true_plan(design, before.cut_text("\nDangers in").0, names, "sharing locks")
      for lock, group in groups { expect group.all(at => plan.lock_of[at] == lock) }
      expect plan.lock_count() <= min(limit, fewest)
      expect model.loses_more(design, groups, plan) == (limit < fewest)
      expect to_change == expected_changes(design, file, plan, names, kept_names)
    }
  })
}

const monitored_junction = """
  routine advance_phase
    writes phase
  routine drive_lamps
    reads phase
    writes lamps
  routine check_lamps
    reads lamps
  thread sequencer
    calls advance_phase every 10ms
  thread outputs
    calls drive_lamps every 2ms
  thread monitor
    calls check_lamps every 2ms

  """

test "the kept file may have comments" with scenarios {
  saved = """
    # The locking in the cabinet today
    Locks, in the order that they are taken  # outermost first
      phase_lock guards phase  # not lamps
      # added for the monitor
      lamp_lock guards lamps

    Routines, with the locks to take from left to right
      advance_phase: write phase_lock#for the whole call
    # the output side
      drive_lamps: read phase_lock, write lamp_lock
      # check_lamps: read lamp_lock

    """

  stdout = """
    3 routines, 3 threads, 2 variables.
    The plan has 2 locks, and loses no parallelism.

    Conflicts: the routines that each one must not overlap
      advance_phase: drive_lamps
      drive_lamps: advance_phase, check_lamps
      check_lamps: drive_lamps

    Locks, in the order that they are taken
      phase_lock guards phase
      lamp_lock guards lamps

    Routines, with the locks to take from left to right
      advance_phase: write phase_lock
        phase_lock: it writes phase, which drive_lamps reads on another thread
      drive_lamps: read phase_lock, write lamp_lock
        phase_lock: it reads phase, which advance_phase writes on another thread
        lamp_lock: it writes lamps, which check_lamps reads on another thread
      check_lamps: read lamp_lock
        lamp_lock: it reads lamps, which drive_lamps writes on another thread

    Dangers in the locking that you have
      drive_lamps and check_lamps can collide on lamps

    What to change
      check_lamps: was no locks; now read lamp_lock

    """

  with_tool(() => {
    expect run_keeping(monitored_junction, saved) == CommandResult { stdout }
  })
}

test "a lock that's in a comment isn't listed" with scenarios {
  saved = """
    Locks, in the order that they are taken
      phase_lock guards phase
      # lamp_lock guards lamps

    Routines, with the locks to take from left to right
      # the output side
      drive_lamps: read phase_lock, write lamp_lock

    """

  with_tool(() => {
    stderr = "locks: plan.txt:7: there's no lock named `lamp_lock`\n"
    expect run_keeping(monitored_junction, saved) == CommandResult { exit_code: 1, stderr }
  })
}

test "a trial that's refused is refused for the kept locks too" with scenarios {
  description = """
    routine advance_phase
      writes phase
    routine drive_lamps
      reads phase
      takes 300ms
    thread sequencer
      calls advance_phase every 10ms
    thread outputs
      calls drive_lamps every 1s

    """

  saved = """
    Locks, in the order that they are taken
      phase_lock guards phase

    Routines, with the locks to take from left to right
      advance_phase: write phase_lock

    """

  stdout = """
    2 routines, 2 threads, 1 variable.
    The plan has 1 lock, and loses no parallelism.

    Conflicts: the routines that each one must not overlap
      advance_phase: drive_lamps
      drive_lamps: advance_phase

    Locks, in the order that they are taken
      phase_lock guards phase

    Routines, with the locks to take from left to right
      advance_phase: write phase_lock
        phase_lock: it writes phase, which drive_lamps reads on another thread
      drive_lamps: read phase_lock
        phase_lock: it reads phase, which advance_phase writes on another thread

    Dangers in the locking that you have
      advance_phase and drive_lamps can collide on phase

    What to change
      drive_lamps: was no locks; now read phase_lock

    """

  with_tool(() => {
    write_file("plan.txt", saved)
    stderr = too_long("drive_lamps", "300ms", "200ms")
    expect run_command("- --keep plan.txt --compare --trial 200ms", input: description)
      == CommandResult { exit_code: 2, stdout, stderr }
  })
}

test "a list after a blank line is checked" with scenarios {
  description = """
    routine advance_phase
      writes phase lamps
    routine flash_amber
      writes phase lamps
    routine send_status
    thread sequencer
      calls advance_phase every 10ms
    thread monitor
      calls flash_amber every 10ms
    thread office_link
      calls send_status every 100ms

    """

  saved = """
    Locks, in the order that they are taken
      phase_lock guards phase
      lamp_lock guards lamps

    Routines, with the locks to take from left to right
      advance_phase: write phase_lock, write lamp_lock
      flash_amber: write phase_lock, write lamp_lock

      send_status: write lamp_lock, write phase_lock

    """

  stdout = """
    3 routines, 3 threads, 2 variables.
    The plan has 2 locks, and loses no parallelism.

    Conflicts: the routines that each one must not overlap
      advance_phase: flash_amber
      flash_amber: advance_phase

    Locks, in the order that they are taken
      phase_lock guards phase
      lamp_lock guards lamps

    Routines, with the locks to take from left to right
      advance_phase: write phase_lock, write lamp_lock
        phase_lock: it writes phase, which flash_amber writes on another thread
        lamp_lock: it writes lamps, which flash_amber writes on another thread
      flash_amber: write phase_lock, write lamp_lock
        phase_lock: it writes phase, which advance_phase writes on another thread
        lamp_lock: it writes lamps, which advance_phase writes on another thread
      send_status: no locks

    Dangers in the locking that you have
      send_status takes its locks out of order

    What to change
      send_status: was write lamp_lock, write phase_lock; now no locks

    """

  with_tool(() => {
    expect run_keeping(description, saved) == CommandResult { stdout }
  })
}

test "only a heading ends a section, and a routine may be named Trial" with scenarios {
  description = """
    routine advance_phase
      writes phase
    routine Trial
      reads phase
      writes faults
    thread sequencer
      calls advance_phase every 10ms
    thread monitor spare_monitor
      calls Trial every 100ms

    """

  saved = """
    Cabinet 12, as wired today

    Locks, in the order that they are taken

      phase_lock guards phase


      # added for the self test
      fault_lock guards faults

    Routines, with the locks to take from left to right
      advance_phase: write phase_lock

      Trial: read phase_lock, write fault_lock

    Trial: 3 threads for 1s
      advance_phase: no locks

    """

  stdout = """
    2 routines, 3 threads, 2 variables.
    The plan has 2 locks, and loses no parallelism.

    Conflicts: the routines that each one must not overlap
      advance_phase: Trial
      Trial: advance_phase, (itself)

    Locks, in the order that they are taken
      phase_lock guards phase
      fault_lock guards faults

    Routines, with the locks to take from left to right
      advance_phase: write phase_lock
        phase_lock: it writes phase, which Trial reads on another thread
      Trial: read phase_lock, write fault_lock
        phase_lock: it reads phase, which advance_phase writes on another thread
        fault_lock: it writes faults, and more than one thread calls it

    What to change
      nothing

    """

  with_tool(() => {
    expect run_keeping(description, saved) == CommandResult { stdout }
  })
}

test "a note after a blank line is a mistake" with scenarios {
  description = """
    routine advance_phase
      writes phase
    routine drive_lamps
      reads phase
    thread sequencer
      calls advance_phase every 10ms
    thread outputs
      calls drive_lamps every 2ms

    """

  saved = """
    Locks, in the order that they are taken
      phase_lock guards phase

    Routines, with the locks to take from left to right
      advance_phase: write phase_lock

    The output side
      drive_lamps: read phase_lock

    """

  with_tool(() => {
    result = run_keeping(description, saved)
    expect result.exit_code == 1 and result.stdout == ""
    expect result.stderr.starts_with("locks: plan.txt:7: expected `ROUTINE: ")
  })
}

test "a lock that's retired for a misspelled variable says why" with scenarios {
  description = """
    routine advance_phase
      writes phase
    routine drive_lamps
      reads Phase
    thread sequencer
      calls advance_phase every 10ms
    thread outputs
      calls drive_lamps every 2ms

    """

  saved = """
    2 routines, 2 threads, 1 variable.
    The plan has 1 lock, and loses no parallelism.

    Conflicts: the routines that each one must not overlap
      advance_phase: drive_lamps
      drive_lamps: advance_phase

    Locks, in the order that they are taken
      L1 guards phase

    Routines, with the locks to take from left to right
      advance_phase: write L1
        L1: it writes phase, which drive_lamps reads on another thread
      drive_lamps: read L1
        L1: it reads phase, which advance_phase writes on another thread

    """

  stdout = """
    2 routines, 2 threads, 2 variables.
    The plan has 0 locks, and loses no parallelism.

    Variables with no lock
      phase: only thread sequencer uses it
      Phase: never written

    Routines, with the locks to take from left to right
      advance_phase: no locks
      drive_lamps: no locks

    What to change
      retire L1
        phase: only thread sequencer uses it
      advance_phase: was write L1; now no locks
      drive_lamps: was read L1; now no locks

    """

  with_tool(() => {
    expect run_keeping(description, saved) == CommandResult { stdout }
  })
}

test "a retired lock's variables are in the file's order, and its report can be kept"
    with scenarios {
  description = """
    routine advance_phase
      reads timing_plan safe_pairs
      writes phase
    routine drive_lamps
      reads phase
    routine load_timing
      writes timing_plan
    thread sequencer
      calls advance_phase every 10ms
    thread outputs
      calls drive_lamps every 2ms

    """

  saved = """
    Locks, in the order that they are taken
      setup_lock guards safe_pairs, old_plan, timing_plan
      phase_lock guards phase, old_phase

    Routines, with the locks to take from left to right
      advance_phase: read setup_lock, write phase_lock
      drive_lamps: read phase_lock
      load_timing: write setup_lock

    """

  stdout = """
    3 routines, 2 threads, 3 variables.
    The plan has 1 lock, and loses no parallelism.

    Conflicts: the routines that each one must not overlap
      advance_phase: drive_lamps
      drive_lamps: advance_phase

    Locks, in the order that they are taken
      phase_lock guards phase

    Variables with no lock
      timing_plan: never written, since no thread calls a routine that writes it
      safe_pairs: never written

    Routines, with the locks to take from left to right
      advance_phase: write phase_lock
        phase_lock: it writes phase, which drive_lamps reads on another thread
      drive_lamps: read phase_lock
        phase_lock: it reads phase, which advance_phase writes on another thread
      load_timing: NOT PLANNED, since no thread calls it

    What to change
      retire setup_lock
        safe_pairs: never written
        old_plan: not in the description
        timing_plan: never written, since no thread calls a routine that writes it
      advance_phase: was read setup_lock, write phase_lock; now write phase_lock
      load_timing: not checked

    """

  with_tool(() => {
    expect run_keeping(description, saved) == CommandResult { stdout }
    expect run_keeping(description, stdout).stdout == stdout.cut_text("  retire").0 + "  nothing\n"
  })
}
