// Reads the description and the `--keep` file.
import cli
import io
import ../design { Design }
import ../locking { Locking }
import ../parser { Mistake }
import ./output { Stop }

pub fn read_design(file: cli.FileOrDash) -> Design {
  text = read_text(file)
  parser.parse(text) catch mistake { fail stop_at(file, mistake) }
}

pub fn read_locking(keep: cli.FileOrDash?) -> Locking? {
  file = try keep
  text = read_text(file)
  locking.parse(text) catch mistake { fail stop_at(file, mistake) }
}

// Bytes that aren't UTF-8 do no harm in what's skipped, and the parsers refuse them anywhere else.
fn read_text(file: cli.FileOrDash) -> Text {
  bytes = io.reader_or_stdin(file.path()).read_all() catch e {
    fail Stop { exit_code: 2, message: "{e}" }
  }

  bytes.utf8_lossy()
}

fn stop_at(file: cli.FileOrDash, mistake: Mistake) -> Stop {
  Stop { exit_code: 1, message: "{file.text()}:{mistake.line}: {mistake.message}" }
}
