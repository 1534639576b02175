#!/bin/sh
# Checks what $PROGRAM does with no listings: its help, and a benchmark of the usual sizes.
set -eu
. "$(dirname "$0")/helpers.sh"

expect_exit 0 --help
expect_text out usage

expect_exit 0 bench
expect_text out '20,000 nodes: the routines agree on 8 overlays'
test "$(grep -c '^table .* [nmu]s ' out)" = 3
