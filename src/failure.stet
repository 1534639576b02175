// Why a command stops, with its message and its exit code.
import cli
import io
import scan

pub table Problem | exit_code: u8 {
  rejected        | 1
  bad_input       | 2
  lost_output     | 3
  disagreement    | 4
}

pub data Failure { problem: Problem, message: Text }

pub fn malformed(file: cli.File, mistake: scan.ParseError) -> Failure {
  Failure {
    problem: :bad_input,
    message: "{file.text()}:{mistake.line}:{mistake.column}: {mistake.message}",
  }
}

pub fn unreadable(error: io.Error) -> Failure {
  Failure { problem: :bad_input, message: "{error}" }
}
