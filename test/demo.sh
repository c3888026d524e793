#!/bin/sh
# Builds the demo, and runs the scripts in test/demo/ on it. It runs in the package's folder.
. test/common.sh

build_library demo
compile hosts/c/pieces.c test/demo/*.c

for name in listing changes_before_resuming unchanged_files ended_files pipes records; do
  sh "test/demo/$name.sh" "$built/pieces"
done
sh test/demo/holes.sh "$built/pieces" "$built/misinformed_pieces"
sh test/demo/failed_writes.sh "$built/pieces" "$built/cramped_pieces"
sh test/demo/changes_while_reading.sh "$built/pieces" "$built/meddled_pieces"
