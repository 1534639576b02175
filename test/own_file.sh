#!/bin/sh
# Sends $PROGRAM's output to one of its own listings. Both commands have to fail and write nothing,
# though they print to any other file that's opened in the same way.
set -eu
. "$(dirname "$0")/helpers.sh"

printf '/\n  phandle = 5000\n' > base
printf '/a\n  phandle = 1\n' > overlay
printf '/b\n  to = &/\n' > second
ring 30000 0 > large_base  # These two are over 1 MiB, so renumber reads them in place.
ring 30000 0 > large_overlay

# Gives the file $1 the names hard_link and soft_link too.
link_to() {
  ln -f "$1" hard_link
  ln -sf "$1" soft_link
}

# Runs the command $1 with the redirection $2 to the file $3, by each of its names. It has to fail
# with the exit code $4 and the message $5, and leave the file as the shell did.
expect_untouched() {
  cp "$3" saved
  if [ "$2" = '>' ]; then : > expected; else cp "$3" expected; fi
  link_to "$3"
  for name in "$3" hard_link soft_link; do
    expect_failure "$4" "$1 $2 $name" "$5"
    cmp expected "$3" || fail "$1 $2 $name: $3 was written to"
    cp saved "$3"
  done
}

# Runs the command $1 on the listings $2, with its output going to each in turn, and then elsewhere.
check() {
  for file in $2; do
    expect_untouched "$1 $2" '>' $file 2 "$file is empty"
    expect_untouched "$1 $2" '>>' $file 3 "$file is unchanged"
    expect_untouched "$1 $2" '1<>' $file 3 "$file is unchanged"
  done

  expect_exit 0 "$1 $2 > usual"
  link_to other
  for way in '>>' '1<>'; do
    for name in other hard_link soft_link; do
      : > other
      expect_exit 0 "$1 $2 $way $name"
      cmp usual other
    done
  done
}

: > other
check renumber 'base overlay'
check renumber 'base large_overlay'
check renumber 'large_base large_overlay'
check apply 'base overlay second'

# One file may be both listings, and its new text may be shorter.
printf '/a\nphandle = 00000001\nx = &1\n' > padded
expect_untouched 'renumber padded padded' '1<>' padded 3 'padded is unchanged'

# A listing that's read through a descriptor is still that file.
expect_untouched 'renumber /dev/stdin overlay < base' '1<>' base 3 '/dev/stdin is unchanged'
expect_untouched 'renumber base /dev/stdin < overlay' '>>' overlay 3 '/dev/stdin is unchanged'

# A write that failed partway would leave some handles moved, and the rest not.
awk 'BEGIN { for (n = 1000; n < 3000; n++) printf "/n%d\n  phandle = %d\n", n, n }' > numbered
cp numbered saved
(ulimit -f 20; expect_failure 3 'renumber base numbered 1<> numbered' 'numbered is unchanged')
cmp saved numbered

# In renumber, the overlay's rejection or mistake comes first, even if the output goes to the base.
printf '/c\n  phandle = 0xfffffffe\n' > too_high
printf '/d\n  phandle = 0\n' > bad
for way in '>>' '1<>'; do
  for file in base too_high; do
    expect_untouched 'renumber base too_high' $way $file 1 'the overlay is rejected'
  done

  for file in base bad; do
    expect_untouched 'renumber base bad' $way $file 2 'bad:2:13: a handle must be'
  done
done

# In apply, the first listing that fails is named, and its own mistake or rejection comes first.
printf '/e\n  to = &/f\n' > lost
expect_untouched 'apply base overlay lost' '>>' overlay 3 'overlay is unchanged'
expect_untouched 'apply base lost overlay' '>>' overlay 2 'lost:2:8: no such node'
expect_untouched 'apply base lost overlay' '>' overlay 2 'lost:2:8: no such node'
expect_untouched 'apply base lost' '>>' lost 2 'lost:2:8: no such node'
expect_untouched 'apply base too_high' '>>' too_high 1 'the overlay is rejected: too_high'

# An empty listing anywhere else just has no nodes, and a device isn't emptied by being written to.
: > nothing
no_nodes='1:1: this listing has no nodes'
expect_failure 2 'renumber nothing nothing' "nothing:$no_nodes"
expect_failure 2 'renumber /dev/null /dev/null > /dev/null' "/dev/null:$no_nodes"
expect_failure 2 'apply base /dev/null > /dev/null' "/dev/null:$no_nodes"

# A link's path may be too long to look up. The tool then can't tell where its output is going.
top=$PWD
folder=$(printf '%0200d' 0)
trap 'rm -rf "$top/$folder"' EXIT

cat base overlay > saved
for file in base overlay; do
  for command in renumber apply; do
    (
      for _ in $(seq 30); do
        mkdir -p $folder
        cd -P $folder
      done

      ln -f "$top/$file" link
      exec 3<> link
      cd "$top"
      expect_exit 3 "$command base overlay >&3"
    )
    expect_text err 'phandles: nothing is printed'  # The runtime's own message comes before it.
    cat base overlay | cmp saved -
  done
done
