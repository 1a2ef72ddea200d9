// The report on a description that has no `--keep` file.
import server/scenarios { CommandResult, run_command, start_command }
import ../drawn
import ../main { with_tool }
import ../model
import ../printed
import ./reports { lines_under, whole_report }
import ./samples { crossing, edited, two_routines }

test "it reports on a file or on standard input" with scenarios {
  with_tool(() => {
    expected = CommandResult { stdout: whole_report("crossing") }
    expect run_command("crossing --no-trial") == expected
    expect run_command("- --no-trial", input: crossing) == expected
  })
}

test "a reader that goes away ends the tool with 141" with scenarios {
  with_tool(() => {
    process = start_command("crossing --no-trial")
    process.close_output()
    expect process.wait_for_exit(1m) == 141
  })
}

test "every line of the report is true of a drawn description" (seed: u64) with scenarios {
  description = drawn.draw(seed)
  design = description.design
  fewest = model.fewest_locks(design)
  budgets: List<Int?> = [none, 1, 2, 3]
  with_tool(() => {
    for budget in budgets {
      option = if budget is some(limit) { " --budget {limit}" } else { "" }
      result = run_command("- --no-trial{option}", input: description.text())
      expect result.exit_code == 0 and result.stderr == ""

      plan = printed.expect_true_report(design, result.stdout)
      expect plan.lock_count() <= (budget else design.variables.size)
      expect (model.lost_share(design, plan) > 0.0) == ((budget else fewest) < fewest)
      expect plan.lock_count() <= fewest
    }
  })
}

test "it explains a constant, and a routine that conflicts only with itself" with scenarios {
  with_tool(() => {
    input = "routine a\nreads limit\nwrites x\nthread t u\ncalls a every 1s"
    report = run_command("- --no-trial", input: input).stdout
    expect report.contains("\n  limit: never written\n")
    expect report.contains("\n    L1: it writes x, and more than one thread calls it\n")
  })
}

test "a read on the only thread that writes takes no lock, and says why" with scenarios {
  input = """
    routine advance_phase
      writes phase
    routine remember_phase
      reads phase
      writes phase_history
    routine drive_lamps
      reads phase
    thread sequencer
      calls advance_phase every 10ms
      calls remember_phase every 100ms
    thread outputs
      calls drive_lamps every 2ms
    """

  with_tool(() => {
    result = run_command("- --no-trial", input: input)
    expect lines_under(result.stdout, "Routines")[2..4] == [
      "remember_phase: no locks",
      "it reads phase with no lock, since only its own thread writes that",
    ]
    expect result == CommandResult { stdout: whole_report("own_thread") }
  })
}

test "a read and a write on their own lines both count" with scenarios {
  input = edited(two_routines, "writes phase", "reads timing_plan\n  writes phase")
  with_tool(() => {
    result = run_command("- --no-trial", input: input)
    expect lines_under(result.stdout, "Locks") == ["L1 guards phase"]
    expect lines_under(result.stdout, "Variables") == ["timing_plan: never written"]
    expect result == CommandResult { stdout: whole_report("one_lock") }
  })
}

test "a name may be like a keyword, and a comment may say anything" with scenarios {
  input = """
    routine routine_check
      reads Writes, every  # reads these, writes nothing else
      writes vehicle_calls
    thread thread1 thread2
      calls routine_check every 5ms
    """

  with_tool(() => {
    result = run_command("- --no-trial", input: input)
    expect lines_under(result.stdout, "Locks") == ["L1 guards vehicle_calls"]
    expect lines_under(result.stdout, "Variables")
      == ["Writes: never written", "every: never written"]
    expect result == CommandResult { stdout: whole_report("like_keywords") }
  })
}

test "a routine named itself isn't mistaken for a conflict with itself" with scenarios {
  input = """
    routine count_cars
      writes total
    routine itself
      reads total
    thread north south
      calls count_cars every 2ms
    thread office_link
      calls itself every 100ms
    """

  with_tool(() => {
    result = run_command("- --no-trial", input: input)
    expect lines_under(result.stdout, "Conflicts")
      == ["count_cars: (itself), itself", "itself: count_cars"]
    expect result == CommandResult { stdout: whole_report("named_itself") }
  })
}
