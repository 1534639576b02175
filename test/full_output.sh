#!/bin/sh
# Sends $PROGRAM's output to a device that's always full. It has to say that the output was lost.
set -eu
. "$(dirname "$0")/helpers.sh"

if [ ! -w /dev/full ]; then
  echo 'this machine has no /dev/full' > "$SKIP_FILE"
  exit 0
fi

printf '/\n  phandle = 5\n' > base
ring 1 0 > small
ring 200000 0 > large
for command in 'renumber base small' 'renumber base large' 'apply base small'; do
  expect_failure 3 "$command > /dev/full" 'the output is incomplete'
done
