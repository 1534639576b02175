# What the scripts share. They run in an empty folder, with the built tool in $PROGRAM.

fail() {
  echo "$*"
  exit 1
}

# Runs the tool with the arguments and redirections in $2, and expects the exit code $1. What it
# prints goes to the files out and err, unless $2 sends it elsewhere.
expect_exit() {
  code=0
  eval "\"\$PROGRAM\" $2" > out 2> err || code=$?
  [ $code = "$1" ] || fail "$2: expected exit code $1, but got $code: $(cat err)"
}

# The same, but the message also has to start with $3, and out has to be empty.
expect_failure() {
  expect_exit "$1" "$2"
  [ ! -s out ] || fail "$2: expected no output"
  case $(cat err) in
    "phandles: $3"*) ;;
    *) fail "$2: expected the message '$3', but got: $(cat err)" ;;
  esac
}

# Runs the tool with $1. It has to succeed, and print the text of the file $2.
expect_output() {
  expect_exit 0 "$1"
  cmp "$2" out || fail "$1: expected the text of $2"
}

# Expects the file $1 to have the text $2 somewhere.
expect_text() {
  grep -qF -- "$2" "$1" || fail "expected '$2' in $1, but got: $(cat "$1")"
}

# Prints a listing of $1 nodes, whose handles start just above $2. Each points at the next.
ring() {
  awk -v nodes="$1" -v above="$2" 'BEGIN {
    for (n = 1; n <= nodes; n++) {
      printf "/soc/device@%x\n  reg = %d 0x100\n", n, n
      printf "  clocks = &%.0f %d\n  phandle = %.0f\n", n % nodes + 1 + above, n, n + above
    }
  }'
}
