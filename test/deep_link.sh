#!/bin/sh
# Sends $PROGRAM's output to a listing through a link whose path is too long to look up. The tool
# then can't tell where its output is going, so it has to write nothing.
set -eu

top=$PWD
folder=$(printf '%0200d' 0)
trap 'rm -rf "$top/$folder"' EXIT

printf '/\n  phandle = 5\n' > base
printf '/a\n  phandle = 1\n' > overlay
cat base overlay > expected
for _ in $(seq 30); do
  mkdir $folder
  cd -P $folder
done

for file in base overlay; do
  ln -f "$top/$file" link
  for command in renumber apply; do
    code=0
    (cd "$top"; "$PROGRAM" $command base overlay 2> err) 1<> link || code=$?
    if [ $code != 3 ] || ! cat "$top/base" "$top/overlay" | cmp -s "$top/expected" -; then
      echo "$command to $file: expected exit code 3 and no change, but got $code: $(cat "$top/err")"
      exit 1
    fi
  done
done
