// How the layout of a `--keep` file is read, and its mistakes.
import server/scenarios { CommandResult, run_command, write_file }
import ../main { run_keeping, with_tool }
import ./reports { lines_under, whole_report }
import ./samples { edited, phase_locking, small_junction, two_routines }

fn monitored_junction() -> Text {
  edited(two_routines, "reads phase", "reads phase\n  writes lamps")
    + "routine check_lamps\n  reads lamps\nthread monitor\n  calls check_lamps every 2ms\n"
}

test "the kept file may have comments" with scenarios {
  saved = """
    # The locking in the cabinet today
    Locks, in the order that they are taken  # outermost first
      phase_lock guards phase  # not lamps
      # added for the monitor
      lamp_lock guards lamps

    Routines, with the locks to take from left to right
      advance_phase: write phase_lock#for the whole call
    # the output side
      drive_lamps: read phase_lock, write lamp_lock
      # check_lamps: read lamp_lock

    """

  with_tool(() => {
    result = run_keeping(monitored_junction(), saved)
    expect lines_under(result.stdout, "Locks")
      == ["phase_lock guards phase", "lamp_lock guards lamps"]
    expect lines_under(result.stdout, "What to change")
      == ["check_lamps: was no locks; now read lamp_lock"]
    expect result == CommandResult { stdout: whole_report("comments") }
  })
}

test "a list after a blank line is checked" with scenarios {
  description = """
    routine advance_phase
      writes phase lamps
    routine flash_amber
      writes phase lamps
    routine send_status
    thread sequencer
      calls advance_phase every 10ms
    thread monitor
      calls flash_amber every 10ms
    thread office_link
      calls send_status every 100ms

    """

  saved = """
    Locks, in the order that they are taken
      phase_lock guards phase
      lamp_lock guards lamps

    Routines, with the locks to take from left to right
      advance_phase: write phase_lock, write lamp_lock
      flash_amber: write phase_lock, write lamp_lock

      send_status: write lamp_lock, write phase_lock

    """

  with_tool(() => {
    result = run_keeping(description, saved)
    expect lines_under(result.stdout, "Dangers") == ["send_status takes its locks out of order"]
    expect result == CommandResult { stdout: whole_report("list_after_blank") }
  })
}

test "only a heading ends a section, and a routine may be named Trial" with scenarios {
  description = """
    routine advance_phase
      writes phase
    routine Trial
      reads phase
      writes faults
    thread sequencer
      calls advance_phase every 10ms
    thread monitor spare_monitor
      calls Trial every 100ms

    """

  saved = """
    Cabinet 12, as wired today

    Locks, in the order that they are taken

      phase_lock guards phase


      # added for the self test
      fault_lock guards faults

    Routines, with the locks to take from left to right
      advance_phase: write phase_lock

      Trial: read phase_lock, write fault_lock

    Trial: 3 threads for 1s
      advance_phase: no locks

    """

  with_tool(() => {
    result = run_keeping(description, saved)
    expect lines_under(result.stdout, "What to change") == ["nothing"]
    expect result == CommandResult { stdout: whole_report("named_trial") }
  })
}

test "the file may be standard input, with CR LF and its sections in either order" with scenarios {
  description = edited(two_routines, "writes phase", "reads walk_calls\n  writes phase")
    + "routine sense_button\n  writes walk_calls\nthread inputs\n  calls sense_button every 20ms\n"

  saved = """
    Routines, with the locks to take from left to right
      advance_phase: write L007
      drive_lamps: read L007
      sense_button: NOT PLANNED

    Locks, in the order that they are taken
      L007 guards phase

    """

  with_tool(() => {
    write_file("junction.txt", description)
    result = run_command("junction.txt --keep - --no-trial", input: saved.replace("\n", "\r\n"))
    expect lines_under(result.stdout, "Locks") == ["L007 guards phase", "L8 guards walk_calls"]
    expect result == CommandResult { stdout: whole_report("loose_layout") }
  })
}

test "a mistake in the kept file gets its line and no plan, after the description's"
    with scenarios {
  saved = """
    Locks, in the order that they are taken
      L1 guards timing_plan, phase
      L2 guards phase

    Routines, with the locks to take from left to right
      advance_phase: write L1, write L2
      drive_lamps: read L2
      load_timing: write L1

    """

  with_tool(() => {
    twice = "locks: plan.txt:3: the variable `phase` is already listed\n"
    expect run_keeping(small_junction, saved) == CommandResult { exit_code: 1, stderr: twice }

    empty = "locks: plan.txt:1: there's no heading "
      + "`Routines, with the locks to take from left to right`\n"
    expect run_keeping(small_junction, "") == CommandResult { exit_code: 1, stderr: empty }
    expect run_command("junction.txt --keep x")
      == CommandResult { exit_code: 2, stderr: "locks: \"x\": no such file or folder\n" }
    expect run_command("- --keep -", input: small_junction).exit_code == 2

    stderr = "locks: junction.txt:2: expected `reads VARIABLE...`\n"
    expect run_keeping("routine a\nreads", saved) == CommandResult { exit_code: 1, stderr }
    expect run_command("junction.txt --keep x") == CommandResult { exit_code: 1, stderr }
  })
}

test "a lock that's in a comment isn't listed" with scenarios {
  saved = """
    Locks, in the order that they are taken
      phase_lock guards phase
      # lamp_lock guards lamps

    Routines, with the locks to take from left to right
      # the output side
      drive_lamps: read phase_lock, write lamp_lock

    """

  with_tool(() => {
    stderr = "locks: plan.txt:7: there's no lock named `lamp_lock`\n"
    expect run_keeping(monitored_junction(), saved) == CommandResult { exit_code: 1, stderr }
  })
}

test "a note after a blank line is a mistake" with scenarios {
  saved = "{phase_locking}\nThe output side\n  drive_lamps: read phase_lock\n"
  with_tool(() => {
    result = run_keeping(two_routines, saved)
    expect result.exit_code == 1 and result.stdout == ""
    expect result.stderr.starts_with("locks: plan.txt:7: expected `ROUTINE: ")
  })
}

test "a list that has one lock twice is a mistake" with scenarios {
  saved = edited(phase_locking, "write phase_lock", "read phase_lock, write phase_lock")
    + "  drive_lamps: read phase_lock\n"
  with_tool(() => {
    stderr = "locks: plan.txt:5: the routine takes `phase_lock` twice\n"
    expect run_keeping(two_routines, saved) == CommandResult { exit_code: 1, stderr }
  })
}
