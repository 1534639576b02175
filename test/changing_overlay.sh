#!/bin/sh
# Changes a large overlay while $PROGRAM's renumber is reading it again to print it. The tool has to
# stop, and all that it has printed has to be right.
set -eu
. "$(dirname "$0")/helpers.sh"

nodes=200000
base_highest=$((0xfffffffe - nodes))
printf '/\n  phandle = %s\n' $base_highest > base
ring $nodes 0 > overlay
ring $nodes $base_highest > expected
mkfifo pipe
export STET_CORES=2

# Runs the command $1 as soon as the tool starts to print.
expect_noticed() {
  cp -p overlay changing
  { dd bs=1 count=1 2> /dev/null; "$1"; cat; } < pipe > printed &
  expect_exit 2 'renumber base changing > pipe'
  wait $!
  expect_text err changed
  head -c "$(wc -c < printed)" expected | cmp - printed
}

add_a_node() {
  echo /new >> changing
}

# This leaves the file's size and time as they were.
edit_unseen() {
  sleep 1  # Once the pipe is full, the tool stops reading, and so can't see the time change.
  cat edited 1<> changing
  touch -r overlay changing
}

sed 's/^  reg = 199999 /  reg = 999999 /' overlay > edited
expect_noticed add_a_node
expect_noticed edit_unseen
