// Runs the real main on a simulated machine, for the tests in command/. That machine's clock
// doesn't move while a thread spins, so the whole command's trials are in the scripts in test/.
import server/scenarios { CommandResult, run_command, write_file }
import ./command/samples { crossing }

pub fn with_tool(scene: fn()) {
  scenarios.run(main, autostart: false, files: [("crossing", crossing)], scene)
}

pub fn saved_report(description: Str, options: Str = "") -> Text {
  run_command("- --no-trial{options}", input: description).stdout
}

pub fn run_keeping(description: Str, saved: Str, options: Str = "") -> CommandResult {
  write_file("junction.txt", description)
  write_file("plan.txt", saved)
  run_command("junction.txt --keep plan.txt --no-trial{options}")
}
