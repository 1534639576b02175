#!/bin/sh
# Gives $PROGRAM listings of just blanks and comments, small and large, from a file, a pipe and a
# device. Each has to be refused, as the base and as the overlay, until a node is added.
set -eu
. "$(dirname "$0")/helpers.sh"

printf '/a\n  phandle = 1\n' > valid

# Runs renumber on the listings $1. It has to print nothing, and say just that $2 has no nodes.
expect_no_nodes() {
  message="$2:1:1: this listing has no nodes"
  expect_failure 2 "renumber $1" "$message"
  echo "phandles: $message" | cmp - err
}

expect_no_nodes '/dev/null valid' /dev/null
expect_no_nodes 'valid /dev/null' /dev/null

for count in 0 1 300000; do  # The largest is 9 MB, and so is read in place.
  awk -v count=$count 'BEGIN {
    for (n = 0; n < count; n++) printf " \t\r\n  // /soc/gpio@%x /leds\r\n", n
  }' > filler
  cp filler more_filler

  expect_no_nodes 'filler valid' filler
  expect_no_nodes 'valid filler' filler
  expect_no_nodes 'filler more_filler' filler
  cat filler | expect_no_nodes '/dev/stdin valid' /dev/stdin
  cat filler | expect_no_nodes 'valid /dev/stdin' /dev/stdin

  { echo /; cat filler; } > first
  { cat filler; echo /; cat filler; } > middle
  { cat filler; printf /; } > last
  for rooted in first middle last; do
    expect_output "renumber $rooted valid" valid
    expect_output "renumber valid $rooted" $rooted
    cat $rooted | expect_output "renumber /dev/stdin valid" valid
    cat $rooted | expect_output "renumber valid /dev/stdin" $rooted
  done
done
