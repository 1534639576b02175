#!/bin/sh
# Tests the output and exit codes of the built program, $PROGRAM. It runs in an empty folder.
set -eu
. "$(dirname "$0")/helpers.sh"

# A large overlay that ends exactly on the largest valid handle.
nodes=200000
base_highest=$((0xfffffffe - nodes))
ring $nodes $((base_highest - nodes)) > base
ring $nodes 0 > overlay
ring $nodes $base_highest > expected
expect_exit 0 'renumber base overlay'
cmp expected out

# A listing may come through a pipe.
cat overlay | "$PROGRAM" renumber base /dev/stdin | cmp expected -

# A mistake at the very end is reported like any other, and nothing is printed.
expect_mistake() {
  { cat overlay; printf "$1"; } > bad
  expect_exit 2 'renumber base bad'
  expect_text err "$2"
  test ! -s out
}

last_line=$((4 * nodes + 1))
expect_mistake '/soc/device@1' "bad:$last_line:1: this node is already listed"
expect_mistake "a = &$((nodes + 1))" "bad:$last_line:6: no node in this listing has the handle"
expect_mistake 'a = 1;' "bad:$last_line:5: expected a number"
expect_mistake '// \377' "bad:$last_line:4: expected UTF-8 text"
expect_mistake '// x\r/a' "bad:$last_line:5: this comment has text after a CR"

# A large overlay is read again as it's printed, so the tool stops if it has changed by then.
cp overlay changing
{ STET_CORES=2 "$PROGRAM" renumber base changing 2> err || echo $? > code; } |
  { head -c 1; echo /new >> changing; cat; } > /dev/null
expect_text code 2
expect_text err changed

# It also stops if the file's size and time are as they were. All that it printed is right.
cp -p overlay changing
sed 's/^  reg = 199999 /  reg = 999999 /' overlay > edited
rm code
{ STET_CORES=2 "$PROGRAM" renumber base changing 2> err || echo $? > code; } | {
  dd bs=1 count=1 2> /dev/null
  sleep 1  # Once the pipe is full, the tool stops reading, and so can't see the time change.
  cat edited 1<> changing
  touch -r overlay changing
  cat
} > out
expect_text code 2
expect_text err changed
head -c "$(wc -c < out)" expected | cmp - out

# With one more node, it doesn't fit.
ring $((nodes + 1)) 0 > too_large
expect_exit 1 'renumber base too_large'
expect_text err 'the overlay is rejected'
test ! -s out

expect_exit 2 'renumber base missing'
expect_text err 'no such file or folder'

if [ -w /dev/full ]; then
  expect_failure 3 'renumber base overlay > /dev/full' 'the output is incomplete'
  printf '/a\n' > small
  expect_failure 3 'apply small small > /dev/full' 'the output is incomplete'
fi

expect_exit 0 'bench'
expect_text out '20,000 nodes: the routines agree on 8 overlays'
test "$(grep -c '^table .* [nmu]s ' out)" = 3

expect_exit 0 '--help'
expect_text out usage
