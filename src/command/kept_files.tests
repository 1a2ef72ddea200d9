// How the layout of a `--keep` file is read, and its mistakes.
import server/scenarios { CommandResult, run_command }
import ../main { run_keeping, with_tool }
import ./samples { monitored_junction, small_junction }

test "the kept file may have comments" with scenarios {
  saved = """
    # The locking in the cabinet today
    Locks, in the order that they are taken  # outermost first
      phase_lock guards phase  # not lamps
      # added for the monitor
      lamp_lock guards lamps

    Routines, with the locks to take from left to right
      advance_phase: write phase_lock#for the whole call
    # the output side
      drive_lamps: read phase_lock, write lamp_lock
      # check_lamps: read lamp_lock

    """

  stdout = """
    3 routines, 3 threads, 2 variables.
    The plan has 2 locks, and loses no parallelism.

    Conflicts: the routines that each one must not overlap
      advance_phase: drive_lamps
      drive_lamps: advance_phase, check_lamps
      check_lamps: drive_lamps

    Locks, in the order that they are taken
      phase_lock guards phase
      lamp_lock guards lamps

    Routines, with the locks to take from left to right
      advance_phase: write phase_lock
        phase_lock: it writes phase, which drive_lamps reads on another thread
      drive_lamps: read phase_lock, write lamp_lock
        phase_lock: it reads phase, which advance_phase writes on another thread
        lamp_lock: it writes lamps, which check_lamps reads on another thread
      check_lamps: read lamp_lock
        lamp_lock: it reads lamps, which drive_lamps writes on another thread

    Dangers in the locking that you have
      drive_lamps and check_lamps can collide on lamps

    What to change
      check_lamps: was no locks; now read lamp_lock

    """

  with_tool(() => {
    expect run_keeping(monitored_junction, saved) == CommandResult { stdout }
  })
}

test "a list after a blank line is checked" with scenarios {
  description = """
    routine advance_phase
      writes phase lamps
    routine flash_amber
      writes phase lamps
    routine send_status
    thread sequencer
      calls advance_phase every 10ms
    thread monitor
      calls flash_amber every 10ms
    thread office_link
      calls send_status every 100ms

    """

  saved = """
    Locks, in the order that they are taken
      phase_lock guards phase
      lamp_lock guards lamps

    Routines, with the locks to take from left to right
      advance_phase: write phase_lock, write lamp_lock
      flash_amber: write phase_lock, write lamp_lock

      send_status: write lamp_lock, write phase_lock

    """

  stdout = """
    3 routines, 3 threads, 2 variables.
    The plan has 2 locks, and loses no parallelism.

    Conflicts: the routines that each one must not overlap
      advance_phase: flash_amber
      flash_amber: advance_phase

    Locks, in the order that they are taken
      phase_lock guards phase
      lamp_lock guards lamps

    Routines, with the locks to take from left to right
      advance_phase: write phase_lock, write lamp_lock
        phase_lock: it writes phase, which flash_amber writes on another thread
        lamp_lock: it writes lamps, which flash_amber writes on another thread
      flash_amber: write phase_lock, write lamp_lock
        phase_lock: it writes phase, which advance_phase writes on another thread
        lamp_lock: it writes lamps, which advance_phase writes on another thread
      send_status: no locks

    Dangers in the locking that you have
      send_status takes its locks out of order

    What to change
      send_status: was write lamp_lock, write phase_lock; now no locks

    """

  with_tool(() => {
    expect run_keeping(description, saved) == CommandResult { stdout }
  })
}

test "only a heading ends a section, and a routine may be named Trial" with scenarios {
  description = """
    routine advance_phase
      writes phase
    routine Trial
      reads phase
      writes faults
    thread sequencer
      calls advance_phase every 10ms
    thread monitor spare_monitor
      calls Trial every 100ms

    """

  saved = """
    Cabinet 12, as wired today

    Locks, in the order that they are taken

      phase_lock guards phase


      # added for the self test
      fault_lock guards faults

    Routines, with the locks to take from left to right
      advance_phase: write phase_lock

      Trial: read phase_lock, write fault_lock

    Trial: 3 threads for 1s
      advance_phase: no locks

    """

  stdout = """
    2 routines, 3 threads, 2 variables.
    The plan has 2 locks, and loses no parallelism.

    Conflicts: the routines that each one must not overlap
      advance_phase: Trial
      Trial: advance_phase, (itself)

    Locks, in the order that they are taken
      phase_lock guards phase
      fault_lock guards faults

    Routines, with the locks to take from left to right
      advance_phase: write phase_lock
        phase_lock: it writes phase, which Trial reads on another thread
      Trial: read phase_lock, write fault_lock
        phase_lock: it reads phase, which advance_phase writes on another thread
        fault_lock: it writes faults, and more than one thread calls it

    What to change
      nothing

    """

  with_tool(() => {
    expect run_keeping(description, saved) == CommandResult { stdout }
  })
}

test "a mistake in the kept file gets its line and no plan, after the description's"
    with scenarios {
  saved = """
    Locks, in the order that they are taken
      L1 guards timing_plan, phase
      L2 guards phase

    Routines, with the locks to take from left to right
      advance_phase: write L1, write L2
      drive_lamps: read L2
      load_timing: write L1

    """

  with_tool(() => {
    twice = "locks: plan.txt:3: the variable `phase` is already listed\n"
    expect run_keeping(small_junction, saved) == CommandResult { exit_code: 1, stderr: twice }

    empty = "locks: plan.txt:1: there's no heading "
      + "`Routines, with the locks to take from left to right`\n"
    expect run_keeping(small_junction, "") == CommandResult { exit_code: 1, stderr: empty }
    expect run_command("junction.txt --keep x")
      == CommandResult { exit_code: 2, stderr: "locks: \"x\": no such file or folder\n" }
    expect run_command("- --keep -", input: small_junction).exit_code == 2

    stderr = "locks: junction.txt:2: expected `reads VARIABLE...`\n"
    expect run_keeping("routine a\nreads", saved) == CommandResult { exit_code: 1, stderr }
    expect run_command("junction.txt --keep x") == CommandResult { exit_code: 1, stderr }
  })
}

test "a lock that's in a comment isn't listed" with scenarios {
  saved = """
    Locks, in the order that they are taken
      phase_lock guards phase
      # lamp_lock guards lamps

    Routines, with the locks to take from left to right
      # the output side
      drive_lamps: read phase_lock, write lamp_lock

    """

  with_tool(() => {
    stderr = "locks: plan.txt:7: there's no lock named `lamp_lock`\n"
    expect run_keeping(monitored_junction, saved) == CommandResult { exit_code: 1, stderr }
  })
}

test "a note after a blank line is a mistake" with scenarios {
  description = """
    routine advance_phase
      writes phase
    routine drive_lamps
      reads phase
    thread sequencer
      calls advance_phase every 10ms
    thread outputs
      calls drive_lamps every 2ms

    """

  saved = """
    Locks, in the order that they are taken
      phase_lock guards phase

    Routines, with the locks to take from left to right
      advance_phase: write phase_lock

    The output side
      drive_lamps: read phase_lock

    """

  with_tool(() => {
    result = run_keeping(description, saved)
    expect result.exit_code == 1 and result.stdout == ""
    expect result.stderr.starts_with("locks: plan.txt:7: expected `ROUTINE: ")
  })
}
