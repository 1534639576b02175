#!/bin/sh
# Has $PROGRAM renumber small and large overlays whose numbers get longer, get shorter or keep their
# width.
set -eu
. "$(dirname "$0")/helpers.sh"

# Prints $nodes nodes, whose handles start just above $2 and are written in the format $1.
listing() {
  awk -v nodes="$nodes" -v format="$1" -v above="$2" 'BEGIN {
    for (n = 1; n <= nodes; n++) {
      printf "/soc/device@%x\n  phandle = " format "\n  link = &" format "\n", n, n + above, 1 + above
    }
  }'
}

for nodes in 1 30000; do  # The larger is over 1 MiB.
  for format in %d %02d %06d %012d 0x%x 0x%08x; do
    listing $format 0 > overlay
    for shift in 1 9 100000; do
      printf '/\nphandle = %d\n' $shift > base
      expected=$nodes-nodes-as-$format-plus-$shift
      case $format in
        0x*) listing $format $shift ;;
        *) listing %d $shift ;;
      esac > $expected

      expect_output 'renumber base overlay' $expected
      rm $expected
    done
  done
done
