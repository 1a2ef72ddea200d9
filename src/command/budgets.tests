// How many locks a plan has, what a budget costs, and when the report owns up to a doubt.
import server/scenarios { CommandResult, run_command }
import ../main { run_keeping, saved_report, with_tool }
import ../model
import ./reports { lines_under, whole_report }

const four_routines = """
  routine reset_junction
    writes faults, phase, timing_plan
  routine log_faults
    reads faults
    writes log
  routine advance_phase
    reads timing_plan
    writes phase
  routine log_phase
    reads phase
    writes log
  thread monitor
    calls log_faults every 5ms
  thread office_link
    calls reset_junction every 10ms
  thread sequencer
    calls advance_phase every 2ms
    calls log_phase every 2ms
  """

test "the plan has no spare lock, with no budget or with one that's large enough" with scenarios {
  with_tool(() => {
    for option in ["", " --budget 2", " --budget 3", " --budget 4"] {
      result = run_command("- --no-trial{option}", input: four_routines)
      expect lines_under(result.stdout, "Locks")
        == ["L1 guards faults, log", "L2 guards phase, timing_plan"]
      expect result == CommandResult { stdout: whole_report("four_routines") }
    }
  })
}

// In millionths of the time, the safe overlaps are 50 for sense and show, 1 for log_phase and
// sense, and 0.125 for log_phase and show. One lock loses the first, which is 50 of 51.125.
test "it says what a budget costs" with scenarios {
  with_tool(() => {
    report = run_command("crossing --budget 1 --no-trial").stdout
    expect report.contains("\nThe plan has 1 lock, and loses 97.80% of the safe parallelism.\n")
    expect report.ends_with("don't conflict\n  sense and show share L1: 97.80%\n")
    expect run_command("crossing --budget 0").exit_code == 2
  })
}

test "a tiny loss isn't shown as zero" with scenarios {
  input = """
    routine count_cars
      writes counts
      takes 500us
    routine save_faults
      writes faults
      takes 20us
    routine load_timing
      writes timing_plan
      takes 10us
    thread north south
      calls count_cars every 1ms
      calls save_faults every 1s
      calls load_timing every 1s
    """

  with_tool(() => {
    result = run_command("- -b 2 --no-trial", input: input)
    expect lines_under(result.stdout, "What the budget costs")
      == ["save_faults and load_timing share L1: under 0.01%"]
    expect result == CommandResult { stdout: whole_report("tiny_loss") }
  })
}

test "a budget that a plan can meet for free costs nothing" with scenarios {
  with_tool(() => {
    report = run_command("- --budget 2 --no-trial", input: model.misleading).stdout
    expect report.contains("\nThe plan has 2 locks, and loses no parallelism.\n\n")
  })
}

// Merges and moves do worse here with three locks than with two.
fn ring_of_sixty() -> Text {
  routines = List.filled_by(60, at => {
    "routine r{at}\nwrites v{at}\nreads v{(at + 2) % 60} v{10 * at % 60}\n"
      + "thread t{at}\ncalls r{at} every 10ms\n"
  })

  routines.join("")
}

test "a plan that isn't known to lose least says so, with or without kept locks" with scenarios {
  notice = "The search was cut short, so another plan may lose less."
  saved = "Locks, in the order that they are taken\nL1 guards v0\n\n"
    + "Routines, with the locks to take from left to right"
  with_tool(() => {
    expect saved_report(ring_of_sixty(), " --budget 3").lines()[1..4]
      == ["The plan has 3 locks, and loses 59.10% of the safe parallelism.", notice, ""]
    expect saved_report(ring_of_sixty(), " --budget 2").lines()[1..4]
      == ["The plan has 2 locks, and loses 56.44% of the safe parallelism.", notice, ""]
    expect run_keeping(ring_of_sixty(), saved, " --budget 3").stdout.lines()[2] == notice
    expect run_keeping(ring_of_sixty(), saved, " --budget 1").stdout.lines()[2] == ""
  })
}

test "a budget that leaves only one plan gets no doubt, however many variables" with scenarios {
  counts = List.filled_by(41, at => "c{at + 1}").join(" ")
  description = "routine count_cars\nwrites {counts}\nroutine log_fault\nwrites faults\n"
    + "thread north south\ncalls count_cars every 10ms\ncalls log_fault every 100ms\n"
  with_tool(() => {
    expect saved_report(description, " --budget 1").lines()[1..3]
      == ["The plan has 1 lock, and loses 100.00% of the safe parallelism.", ""]
  })
}
