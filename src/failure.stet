// Why a command stops, with its message and its exit code.
import cli
import io
import scan
import ./cells { max_handle }

pub table Problem | exit_code: u8 {
  rejected        | 1
  bad_input       | 2
  lost_output     | 3
  disagreement    | 4
}

pub data Failure { problem: Problem, message: Text }

pub fn malformed(file: cli.File, mistake: scan.ParseError) -> Failure {
  Failure {
    problem: :bad_input,
    message: "{file.text()}:{mistake.line}:{mistake.column}: {mistake.message}",
  }
}

pub fn unreadable(error: io.Error) -> Failure {
  Failure { problem: :bad_input, message: "{error}" }
}

// `renumber` has one overlay and one shift, so it can say which handle is too large.
pub fn shifted_too_far(handle: Int, base_highest: Int) -> Failure {
  Failure {
    problem: :rejected,
    message: "the overlay is rejected: its handle 0x{handle.hex(1)} plus the base's highest, "
      + "0x{base_highest.hex(1)}, is above the largest valid handle, 0x{max_handle.hex(1)}",
  }
}

// `apply` has several, so it says which overlay is rejected.
pub fn does_not_fit(overlay: cli.File) -> Failure {
  Failure {
    problem: :rejected,
    message: "the overlay is rejected: {overlay.text()} would put a handle in the tree that's "
      + "above the largest valid handle, 0x{max_handle.hex(1)}",
  }
}

pub fn no_nodes_left() -> Failure {
  Failure { problem: :bad_input, message: "no nodes are left without the disabled ones" }
}

pub fn disagreement(consequence: Str) -> Failure {
  Failure {
    problem: :disagreement,
    message: "the routines disagree, so the table-driven one is refused, and {consequence}",
  }
}
