// Prints results and warnings, and keeps the output out of the listings' own files.
import cli
import io
import ./failure { Failure }

pub fn print(text: [u8]) {
  io.with_stdout(add => add(text)) catch e {
    fail Failure { problem: :lost_output, message: "the output is incomplete: {e}" }
  }
}

// There may be millions, so they're written all at once.
pub fn warn(warnings: [Text]) {
  if warnings.is_empty() { return }
  io.print_error(warnings.map(warning => "phandles: {warning}").join("\n"))
}

// Whether this is a regular file, and the output is going to it.
fn is_output(path: Path) -> Bool {
  // A question that the system couldn't answer is never taken for a no.
  claim if succeeds { io.is_same_file never failed and io.stat never failed }

  stat = io.stat(path) else return false
  stat.kind is :file and io.is_same_file(path, "/dev/stdout")
}

pub fn check_not_output(file: cli.File) {
  claim if fails { is_output failed _ or is_output returned true }

  is_same = is_output(file.path()) catch e {
    fail Failure {
      problem: :lost_output,
      message: "nothing is printed, since the output may be going to {file.text()}: {e}",
    }
  }

  if is_same {
    fail Failure {
      problem: :lost_output,
      message: "{file.text()} is unchanged, since it's one of the listings. Send the output to "
        + "another file",
    }
  }
}

pub fn check_not_emptied(file: cli.File) {
  // An empty listing is refused anyway, so this only chooses the message.
  was_emptied = (is_empty(file.path()) and is_output(file.path())) catch _ { return }
  if was_emptied {
    fail Failure {
      problem: :bad_input,
      message: "{file.text()} is empty, and the output is going to it. "
        + "A shell's > empties a file before it can be read",
    }
  }
}

fn is_empty(path: Path) -> Bool { io.stat(path)?.size == 0 }
