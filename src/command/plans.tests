// The report on a description that has no `--keep` file.
import server/scenarios { CommandResult, run_command, start_command }
import ../drawn
import ../main { with_tool }
import ../model
import ../printed
import ./samples { crossing }

const crossing_report = """
  5 routines, 4 threads, 4 variables.
  The plan has 2 locks, and loses no parallelism.

  Conflicts: the routines that each one must not overlap
    advance: sense, show
    sense: advance, (itself)
    show: advance

  Locks, in the order that they are taken
    L1 guards phase
    L2 guards demand

  Variables with no lock
    timing: never written, since no thread calls a routine that writes it
    history: only thread sequencer uses it

  Routines, with the locks to take from left to right
    advance: write L1, read L2
      L1: it writes phase, which show reads on another thread
      L2: it reads demand, which sense writes on another thread
    log_phase: no locks
      it reads phase with no lock, since only its own thread writes that
    sense: write L2
      L2: it writes demand, which advance reads on another thread
    show: read L1
      L1: it reads phase, which advance writes on another thread
    self_test: NOT PLANNED, since no thread calls it

  """

test "it reports on a file or on standard input" with scenarios {
  with_tool(() => {
    expected = CommandResult { stdout: crossing_report }
    expect run_command("crossing --no-trial") == expected
    expect run_command("- --no-trial", input: crossing) == expected
  })
}

test "a reader that goes away ends the tool with 141" with scenarios {
  with_tool(() => {
    process = start_command("crossing --no-trial")
    process.close_output()
    expect process.wait_for_exit(1m) == 141
  })
}

test "every line of the report is true of a drawn description" (seed: u64) with scenarios {
  description = drawn.draw(seed)
  design = description.design
  fewest = model.fewest_locks(design)
  budgets: List<Int?> = [none, 1, 2, 3]
  with_tool(() => {
    for budget in budgets {
      option = if budget is some(limit) { " --budget {limit}" } else { "" }
      result = run_command("- --no-trial{option}", input: description.text())
      expect result.exit_code == 0 and result.stderr == ""

      plan = printed.expect_true_report(design, result.stdout)
      expect plan.lock_count() <= (budget else design.variables.size)
      expect (model.lost_share(design, plan) > 0.0) == ((budget else fewest) < fewest)
      expect plan.lock_count() <= fewest
    }
  })
}

test "it explains a constant, and a routine that conflicts only with itself" with scenarios {
  with_tool(() => {
    input = "routine a\nreads limit\nwrites x\nthread t u\ncalls a every 1s"
    report = run_command("- --no-trial", input: input).stdout
    expect report.contains("\n  limit: never written\n")
    expect report.contains("\n    L1: it writes x, and more than one thread calls it\n")
  })
}

test "the same statements on their own lines get a lock" with scenarios {
  input = """
    routine advance_phase
      reads timing_plan
      writes phase
    routine drive_lamps
      reads phase
    thread sequencer
      calls advance_phase every 10ms
    thread outputs
      calls drive_lamps every 2ms
    """

  stdout = """
    2 routines, 2 threads, 2 variables.
    The plan has 1 lock, and loses no parallelism.

    Conflicts: the routines that each one must not overlap
      advance_phase: drive_lamps
      drive_lamps: advance_phase

    Locks, in the order that they are taken
      L1 guards phase

    Variables with no lock
      timing_plan: never written

    Routines, with the locks to take from left to right
      advance_phase: write L1
        L1: it writes phase, which drive_lamps reads on another thread
      drive_lamps: read L1
        L1: it reads phase, which advance_phase writes on another thread

    """

  with_tool(() => {
    expect run_command("- --no-trial", input: input) == CommandResult { stdout }
  })
}

test "a name may be like a keyword, and a comment may say anything" with scenarios {
  input = """
    routine routine_check
      reads Writes, every  # reads these, writes nothing else
      writes vehicle_calls
    thread thread1 thread2
      calls routine_check every 5ms
    """

  stdout = """
    1 routine, 2 threads, 3 variables.
    The plan has 1 lock, and loses no parallelism.

    Conflicts: the routines that each one must not overlap
      routine_check: (itself)

    Locks, in the order that they are taken
      L1 guards vehicle_calls

    Variables with no lock
      Writes: never written
      every: never written

    Routines, with the locks to take from left to right
      routine_check: write L1
        L1: it writes vehicle_calls, and more than one thread calls it

    """

  with_tool(() => {
    expect run_command("- --no-trial", input: input) == CommandResult { stdout }
  })
}

test "a routine named itself isn't mistaken for a conflict with itself" with scenarios {
  input = """
    routine count_cars
      writes total
    routine itself
      reads total
    thread north south
      calls count_cars every 2ms
    thread office_link
      calls itself every 100ms
    """

  stdout = """
    2 routines, 3 threads, 1 variable.
    The plan has 1 lock, and loses no parallelism.

    Conflicts: the routines that each one must not overlap
      count_cars: (itself), itself
      itself: count_cars

    Locks, in the order that they are taken
      L1 guards total

    Routines, with the locks to take from left to right
      count_cars: write L1
        L1: it writes total, and more than one thread calls it
      itself: read L1
        L1: it reads total, which count_cars writes on another thread

    """

  with_tool(() => {
    expect run_command("- --no-trial", input: input) == CommandResult { stdout }
  })
}
