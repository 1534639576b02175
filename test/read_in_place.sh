#!/bin/sh
# Gives $PROGRAM's renumber listings of over 1 MiB, which it reads in place. They have to get the
# answers that small ones would.
set -eu
. "$(dirname "$0")/helpers.sh"

# This overlay ends exactly on the largest valid handle.
nodes=200000
base_highest=$((0xfffffffe - nodes))
ring $nodes $((base_highest - nodes)) > base
ring $nodes 0 > overlay
ring $nodes $base_highest > expected
expect_output 'renumber base overlay' expected

# It may come through a pipe instead.
cat overlay | expect_output 'renumber base /dev/stdin' expected

# With one more node, it doesn't fit.
ring $((nodes + 1)) 0 > too_large
expect_failure 1 'renumber base too_large' 'the overlay is rejected'

# A mistake at the very end is reported like any other, and nothing is printed.
expect_mistake() {
  { cat overlay; printf "$1"; } > bad
  expect_failure 2 'renumber base bad' "bad:$((4 * nodes + 1)):$2"
}

expect_mistake '/soc/device@1' '1: this node is already listed'
expect_mistake "a = &$((nodes + 1))" '6: no node in this listing has the handle'
expect_mistake 'a = 1;' '5: expected a number'
expect_mistake '// \377' '4: expected UTF-8 text'
expect_mistake '// x\r/a' '5: this comment has text after a CR'

# So is an overlay that's missing.
expect_failure 2 'renumber base missing' '"missing": no such file or folder'
