#!/bin/sh
# Renumbers a large board's listing, of 2 million nodes and about 300 MB, with $PROGRAM.
set -eu

nodes=2000000

# Prints the listing, with $1 added to each handle and fixup. Every other node has a handle. Those
# run from 1 to half of $nodes, scattered by a step that has no factor in common with that.
board() {
  awk -v nodes=$nodes -v shift="$1" '
    function below(limit) { seed = seed * 48271 % 2147483647; return seed % limit }
    function spelled(handle) { return sprintf(below(2) ? "%d" : "0x%x", handle + shift) }
    BEGIN {
      seed = 1
      split("uart i2c spi gpio ethernet timer", kinds)
      for (n = 0; n < nodes; n++) {
        kind = kinds[1 + below(6)]
        printf "/soc/bus@%x/%s@%x%s\n", n / 64, kind, n * 256, n % 10 ? "" : "  // not &1, but a note"
        printf "  compatible = \"example,%s%d\"\n", kind, below(32)
        printf "  reg = 0x%x 0x%x 0x0 0x%x\n", below(2147483647), below(4096), below(65536)
        printf "  interrupts = 0 %d 4\n", below(1000)
        printf "  clocks = &%s %d\n", spelled(1 + below(nodes / 2)), below(32)
        if (n % 2) printf "  phandle = %s\n", spelled(1 + (n - 1) / 2 * 618033 % (nodes / 2))
      }
    }'
}

board 0 > listing &
board $((nodes / 2)) > expected
wait $!

"$PROGRAM" renumber listing listing > out
cmp expected out
