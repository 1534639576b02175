#!/bin/sh
# Has $PROGRAM apply 50 overlays of 1,000 nodes to a base of 200,000, and then 50 to a single node
# of 200,000 properties. Each takes about a second, so the time limit only catches a slow algorithm.
set -eu

# Every other node of the base has a handle. Each overlay edits 500 that don't, and adds 500 nodes
# that name them. So it takes 1,000 handles: first for its own nodes, and then for those.
awk -v nodes=200000 -v overlays=50 'BEGIN {
  for (n = 0; n < nodes; n++) {
    head = sprintf("/soc/device@%x\n  compatible = \"example,device\"\n  reg = 0x%x 0x100\n", n, n)
    tail = n % 2 ? sprintf("  phandle = %d\n", (n + 1) / 2) : ""
    printf "%s  status = \"disabled\"\n%s\n", head, tail > "base"

    if (n % 8) {
      printf "%s  status = \"disabled\"\n%s\n", head, tail > "expected"
      continue
    }

    k = n / 8 % overlays
    own = 1 + int(n / 8 / overlays)
    moved = nodes / 2 + 1000 * k + own
    overlay = sprintf("overlay%02d", k)
    printf "/soc/device@%x\n  status = \"okay\"\n  clocks = &%d\n", n, own > overlay
    printf "/clock@%x\n  phandle = %d\n  for = &/soc/device@%x\n", n, own, n > overlay
    printf "%s  status = \"okay\"\n  clocks = &%d\n  phandle = %d\n\n", head, moved, moved + 500 \
      > "expected"
    added[k, own] = sprintf("/clock@%x\n  phandle = %d\n  for = &%d\n", n, moved, moved + 500)
  }

  for (k = 0; k < overlays; k++) for (own = 1; own <= 500; own++) printf "%s", added[k, own] > "expected"
}'

timeout 30 "$PROGRAM" apply base overlay* > out
cmp expected out

# The same text comes of two runs, with the first's result passed through a pipe.
"$PROGRAM" apply base overlay[01]* | "$PROGRAM" apply /dev/stdin overlay[234]* | cmp expected -

# Each overlay replaces 500 of the node's properties, and adds 500 before its many comments.
awk -v properties=200000 -v overlays=50 'BEGIN {
  print "/" > "wide"
  print "/" > "wide_expected"
  for (k = 0; k < overlays; k++) print "/" > sprintf("change%02d", k)
  for (n = 0; n < properties; n++) {
    print "  old" n " = 0" > "wide"
    print "  old" n " = " (n % 8 ? 0 : 1) > "wide_expected"
    if (n % 8 == 0) print "  old" n " = 1\n  new" n > sprintf("change%02d", n * overlays / properties)
  }

  for (n = 0; n < properties; n += 8) print "  new" n > "wide_expected"
  for (n = 0; n < properties; n++) { print "// " n > "wide"; print "// " n > "wide_expected" }
}'

timeout 30 "$PROGRAM" apply wide change* > out
cmp wide_expected out
