// Descriptions and options that get no plan, and then those that get a plan but no trial.
import server/scenarios { CommandResult, run_command, write_file }
import ../main { run_keeping, saved_report, with_tool }
import ./reports { whole_report }
import ./samples { edited, phase_locking, small_junction, two_routines, with_bus_sensor }

test "bad input gets a message and no plan" with scenarios {
  with_tool(() => {
    expect run_command("-", input: "routine a\nreads")
      == CommandResult { exit_code: 1, stderr: "locks: -:2: expected `reads VARIABLE...`\n" }
    expect run_command("x")
      == CommandResult { exit_code: 2, stderr: "locks: \"x\": no such file or folder\n" }
  })
}

test "two statements on one line get a message, and no plan or trial" with scenarios {
  junction = edited(two_routines, "writes phase", "reads timing_plan, writes phase")
  with_tool(() => {
    write_file("junction.txt", junction)
    stderr = "locks: junction.txt:2: `writes` begins a statement, so it can't be a name: "
      + "put each statement on its own line\n"
    expect run_command("junction.txt --no-trial") == CommandResult { exit_code: 1, stderr }
    expect run_command("junction.txt") == CommandResult { exit_code: 1, stderr }
  })
}

test "a statement after a comment and a bare carriage return isn't lost" with scenarios {
  input = "routine a\n  reads plan  # set by the office\r  writes phase\n"
    + "thread t u\n  calls a every 1ms\n"
  with_tool(() => {
    stderr = "locks: -:2: `writes` begins a statement, so it can't be a name: "
      + "put each statement on its own line\n"
    expect run_command("- --no-trial", input: input) == CommandResult { exit_code: 1, stderr }
  })
}

test "a call to a missing routine is reported after a mistake on a later line" with scenarios {
  input = "thread outputs\n  calls drive_lamp every 2ms\nroutine drive_lamps\n  reads phase\n  takes 150\n"
  with_tool(() => {
    stderr = "locks: -:5: `150` isn't a time of 1us or more, such as 20us, 1.5ms or 2s\n"
    expect run_command("- --no-trial", input: input) == CommandResult { exit_code: 1, stderr }
  })
}

test "a comparison with no trial gets no plan" with scenarios {
  with_tool(() => {
    result = run_command("- --no-trial --compare", input: two_routines)
    expect result.exit_code == 2 and result.stdout == ""
    expect result.stderr.contains("--compare needs a trial")
  })
}

test "a budget below the number of kept locks gets no plan" with scenarios {
  with_tool(() => {
    stderr = "locks: the budget of 1 is below the 2 locks that are kept, "
      + "so raise --budget or keep fewer\n"
    expect run_keeping(with_bus_sensor(), saved_report(small_junction), " --budget 1")
      == CommandResult { exit_code: 2, stderr }
  })
}

test "too many threads for a trial still get their plan" with scenarios {
  with_tool(() => {
    names = List.filled_by(257, at => "loop{at + 1}").join(" ")

    // They're reported ahead of a call that's too long.
    takes = each("", "takes 2m")
    input = "routine count_cars\nwrites counts\n{takes}\nthread {names}\ncalls count_cars every 1s"
    stderr = "locks: a trial can start at most 256 threads, so use --no-trial\n"
    expect run_command("-", input: input)
      == CommandResult { exit_code: 2, stdout: whole_report("crowd"), stderr }
  })
}

fn too_long(routine: Str, takes: Str, length: Str) -> Text {
  "locks: `{routine}` takes {takes}, which is longer than the trial of {length}, "
    + "so correct its `takes`, lengthen --trial or use --no-trial\n"
}

test "a call that's longer than the trial gets the plan, and no trial" with scenarios {
  input = """
    routine check_lamps
      writes faults
      takes 200us
    routine send_status
      reads faults
      takes 2m
    thread monitor
      calls check_lamps every 2ms
    thread office_link
      calls send_status every 100ms
    """

  with_tool(() => {
    stdout = whole_report("long_call")
    stderr = too_long("send_status", "2m0s", "1s")
    expect run_command("-", input: input) == CommandResult { exit_code: 2, stdout, stderr }
    expect run_command("- --no-trial", input: input) == CommandResult { stdout }
  })
}

test "the routine that's named is the first that's called and too long" with scenarios {
  input = """
    routine self_test
      writes faults
      takes 30s
    routine check_lamps
      writes faults
      takes 5ms
    routine save_faults
      reads faults
      takes 5001us
    routine send_status
      reads faults
      takes 40ms
    thread office_link
      calls send_status every 1s
      calls save_faults every 100ms
    thread monitor
      calls check_lamps every 50ms
    """

  with_tool(() => {
    stderr = too_long("save_faults", "5.001ms", "5ms")
    expect run_command("- --trial 5ms --compare", input: input)
      == CommandResult { exit_code: 2, stdout: whole_report("several_long_calls"), stderr }
  })
}

test "a trial that's refused is refused for the kept locks too" with scenarios {
  slow = edited(two_routines, "reads phase", "reads phase\n  takes 300ms")
  description = edited(slow, "every 2ms", "every 1s")
  with_tool(() => {
    write_file("plan.txt", phase_locking)
    stderr = too_long("drive_lamps", "300ms", "200ms")
    expect run_command("- --keep plan.txt --compare --trial 200ms", input: description)
      == CommandResult { exit_code: 2, stdout: whole_report("long_call_kept"), stderr }
  })
}
