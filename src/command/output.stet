// How the command prints, and how it stops early.
import io

// Why the command can't go on, in words for the user.
pub data Stop { exit_code: u8, message: Text }

pub fn print(text: Str) {
  io.with_stdout(add => add(text)) catch e {
    fail Stop { exit_code: 3, message: "the output is incomplete: {e}" }
  }
}
