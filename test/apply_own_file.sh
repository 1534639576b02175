#!/bin/sh
# Sends the output of $PROGRAM's apply to each of its own listings. It has to write nothing.
set -eu

# Runs apply on the listings $1, with the redirection $2 to the file $3, by its own name and through
# each kind of link. The exit code has to be $4, and the message has to start with $5.
expect() {
  for name in "$3" hard_link soft_link; do
    printf '/\n  phandle = 0xfffffffc\n' > base
    printf '/a\n  phandle = 1\n' > first
    printf '/b\n  to = &/\n' > second
    printf '/c\n  phandle = 9\n' > large
    printf '/d\n  to = &/e\n' > bad
    if [ "$2" = '>' ]; then : > expected; else cp "$3" expected; fi
    ln -f "$3" hard_link
    ln -sf "$3" soft_link
    code=0
    sh -c "\"\$PROGRAM\" apply $1 $2 $name" 2> err || code=$?
    if [ $code != "$4" ] || ! cmp -s expected "$3" || ! grep -q "^phandles: $5" err; then
      echo "apply $1 $2 $name: expected exit code $4 and '$5', but got $code: $(cat err)"
      exit 1
    fi
  done
}

for file in base first second; do
  expect 'base first second' '>' $file 2 "$file is empty"
  expect 'base first second' '>>' $file 3 "$file is unchanged"
  expect 'base first second' '1<>' $file 3 "$file is unchanged"
done

# The first listing that fails is named, and its own mistake or rejection comes first.
expect 'base first bad' '>>' first 3 'first is unchanged'
expect 'base bad first' '>>' first 2 'bad:2:8: no such node'
expect 'base bad first' '>' first 2 'bad:2:8: no such node'
expect 'base bad' '>>' bad 2 'bad:2:8: no such node'
expect 'base large' '>>' large 1 'the overlay is rejected: large'

# A device isn't a listing's file.
code=0
"$PROGRAM" apply base /dev/null > /dev/null 2> err || code=$?
test $code = 2
grep -q 'no nodes' err

if [ -w /dev/full ]; then
  code=0
  "$PROGRAM" apply base first > /dev/full 2> err || code=$?
  test $code = 3
  grep -q 'the output is incomplete' err
fi
