#!/bin/sh
# Gives $PROGRAM listings of just blanks and comments, small and large, from a file, a pipe and a
# device. Each has to be refused, as the base and as the overlay, until a node is added.
set -eu

printf '/a\n  phandle = 1\n' > valid

# Runs renumber on $2 and $3. It has to print nothing, and say that $1 has no nodes.
expect_refusal() {
  code=0
  "$PROGRAM" renumber "$2" "$3" > out 2> err || code=$?
  if [ $code != 2 ] || [ -s out ] ||
    [ "$(cat err)" != "phandles: $1:1:1: this listing has no nodes" ]; then
    echo "renumber $2 $3: expected $1 to have no nodes, but got exit code $code: $(cat err)"
    exit 1
  fi
}

# Runs renumber on $2 and $3. It has to succeed, and print the text of $1.
expect_output() {
  "$PROGRAM" renumber "$2" "$3" > out
  cmp "$1" out
}

expect_refusal /dev/null /dev/null valid
expect_refusal /dev/null valid /dev/null

for count in 0 1 300000; do  # The largest is 9 MB, and so is read in place.
  awk -v count=$count 'BEGIN {
    for (n = 0; n < count; n++) printf " \t\r\n  // /soc/gpio@%x /leds\r\n", n
  }' > filler
  cp filler more_filler

  expect_refusal filler filler valid
  expect_refusal filler valid filler
  expect_refusal filler filler more_filler
  cat filler | expect_refusal /dev/stdin /dev/stdin valid
  cat filler | expect_refusal /dev/stdin valid /dev/stdin

  { echo /; cat filler; } > first
  { cat filler; echo /; cat filler; } > middle
  { cat filler; printf /; } > last
  for rooted in first middle last; do
    expect_output valid $rooted valid
    expect_output $rooted valid $rooted
    cat $rooted | expect_output valid /dev/stdin valid
    cat $rooted | expect_output $rooted valid /dev/stdin
  done
done
