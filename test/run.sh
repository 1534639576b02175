#!/bin/sh
# Tests the output and exit codes of the built program, $PROGRAM. It runs in an empty folder.
set -eu

# Runs a command, saves what it prints in the files out and err, and checks its exit code.
expect_exit() {
  expected_code=$1
  shift
  code=0
  "$@" > out 2> err || code=$?
  if [ "$code" != "$expected_code" ]; then
    echo "$*: expected exit code $expected_code, but got $code: $(cat err)"
    exit 1
  fi
}

expect_text() {
  grep -qF -- "$2" "$1" || { echo "expected '$2' in $1, but got: $(cat "$1")"; exit 1; }
}

# Prints a listing of $1 nodes, whose handles start just above $2. Each points at the next.
listing() {
  awk -v nodes="$1" -v above="$2" 'BEGIN {
    for (n = 1; n <= nodes; n++) {
      printf "/soc/device@%x\n  reg = %d 0x100\n", n, n
      printf "  clocks = &%.0f %d\n  phandle = %.0f\n", n % nodes + 1 + above, n, n + above
    }
  }'
}

# A large overlay that ends exactly on the largest valid handle.
nodes=200000
base_highest=$((0xfffffffe - nodes))
listing $nodes $((base_highest - nodes)) > base
listing $nodes 0 > overlay
listing $nodes $base_highest > expected
expect_exit 0 "$PROGRAM" renumber base overlay
cmp expected out

# With one more node, it doesn't fit.
listing $((nodes + 1)) 0 > too_large
expect_exit 1 "$PROGRAM" renumber base too_large
expect_text err 'the overlay is rejected'
test ! -s out

expect_exit 2 "$PROGRAM" renumber base missing
expect_text err 'no such file or folder'

if [ -w /dev/full ]; then
  expect_exit 3 sh -c '"$PROGRAM" renumber base overlay > /dev/full'
  expect_text err 'the output is incomplete'
fi

expect_exit 0 "$PROGRAM" bench
expect_text out '20,000 nodes: the routines agree on 8 overlays'
test "$(grep -c '^table .* [nmu]s ' out)" = 3

expect_exit 0 "$PROGRAM" --help
expect_text out usage
