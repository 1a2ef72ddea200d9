// These tests run the real main on a simulated machine.
import server/scenarios { CommandResult, run_command, start_command }

const crossing = """
  routine advance
    reads timing demand
    writes phase
  routine log_phase
    reads phase
    writes history
  routine sense
    writes demand
  routine show
    reads phase timing
  routine self_test
    writes timing

  thread sequencer
    calls advance every 10ms
    calls log_phase every 1s
  thread north south
    calls sense every 5ms
  thread lamps
    calls show every 20ms
  """

const crossing_report = """
  5 routines, 4 threads, 4 variables.

  Conflicts: the routines that each one must not overlap
    advance: sense, show
    sense: advance, itself
    show: advance

  """

fn with_tool(scene: fn()) {
  scenarios.run(main, autostart: false, files: [("crossing", crossing)], scene)
}

test "it reports on a file or on standard input" with scenarios {
  with_tool(() => {
    expected = CommandResult { stdout: crossing_report }
    expect run_command("crossing") == expected
    expect run_command("-", input: crossing) == expected
  })
}

test "bad input gets a message and no plan" with scenarios {
  with_tool(() => {
    expect run_command("-", input: "routine a\nreads")
      == CommandResult { exit_code: 1, stderr: "locks: -:2: expected `reads VARIABLE...`\n" }
    expect run_command("x")
      == CommandResult { exit_code: 2, stderr: "locks: \"x\": no such file or folder\n" }
  })
}

test "a reader that goes away ends the tool with 141" with scenarios {
  with_tool(() => {
    process = start_command("crossing")
    process.close_output()
    expect process.wait_for_exit(1m) == 141
  })
}
