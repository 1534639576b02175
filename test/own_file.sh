#!/bin/sh
# Sends $PROGRAM's output to one of its own listings, in every combination of the ways below. The
# tool has to fail and write nothing, though it prints to any other file that's opened in that way.
set -eu

# Prints $nodes nodes, whose handles start just above $2 and are written in the format $1.
listing() {
  awk -v nodes="$nodes" -v format="$1" -v above="$2" 'BEGIN {
    for (n = 1; n <= nodes; n++) {
      printf "/soc/device@%x\n  phandle = " format "\n  link = &" format "\n", n, n + above, 1 + above
    }
  }'
}

# Runs renumber with the redirection $1 to the file $2, by its own name and through each kind of
# link. The exit code has to be $3, and the file has to have the text of $4.
expect() {
  for name in "$2" hard_link soft_link; do
    cp old_base base
    cp old_overlay overlay
    : > other
    ln -f "$2" hard_link
    ln -sf "$2" soft_link
    code=0
    sh -c "\"\$PROGRAM\" renumber base overlay $1 $name" 2> err || code=$?
    if [ $code != "$3" ] || ! cmp -s "$4" "$2"; then
      echo "$nodes nodes as $format, shifted by $shift, $1 $name: expected exit code $3 and" \
        "the text of $4, but got $code: $(cat err)"
      exit 1
    fi
  done
}

: > nothing
for nodes in 1 30000; do  # The larger is over 1 MiB.
  for format in %d %02d %06d %012d 0x%x 0x%08x; do
    listing $format 0 > old_overlay
    for shift in 1 9 100000; do
      printf '/\nphandle = %d\n' $shift > old_base
      case $format in
        0x*) listing $format $shift ;;
        *) listing %d $shift ;;
      esac > renumbered

      for file in base overlay; do
        expect '>' $file 2 nothing
        expect '>>' $file 3 old_$file
        expect '1<>' $file 3 old_$file
      done

      expect '>>' other 0 renumbered
      expect '1<>' other 0 renumbered
    done
  done
done

# A listing that's read through a descriptor is still that file.
for operands in '/dev/stdin overlay < base 1<> base' 'base /dev/stdin < overlay >> overlay'; do
  code=0
  sh -c "\"\$PROGRAM\" renumber $operands" 2> err || code=$?
  test $code = 3
  cmp old_base base
  cmp old_overlay overlay
done

# A rejection or a mistake comes first, even if it's the overlay's and the output goes to the base.
for file in base overlay; do
  for way in '>>' '1<>'; do
    printf '/a\nphandle = 0xfffffffe\n' > old_overlay
    expect $way $file 1 old_$file
    printf '/a\nphandle = 0\n' > old_overlay
    expect $way $file 2 old_$file
  done
done

# An empty listing anywhere else just has no nodes, and a device isn't emptied by being written to.
for operands in 'nothing nothing > out' '/dev/null /dev/null > /dev/null'; do
  code=0
  sh -c "\"\$PROGRAM\" renumber $operands" 2> err || code=$?
  test $code = 2
  grep -q 'no nodes' err
done
