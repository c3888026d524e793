#!/bin/sh
# Builds the library for C, checks its header, and runs the programs in test/library/ on it. It runs
# in the package's folder.
. test/common.sh

build_library library

# The header by itself says when a checkpoint isn't at a piece's end, and how to find its place.
comment=$(awk '
  / chunker_Chunker_checkpoint\(/ { print comment; exit }
  { comment = /^\/\// ? comment substr($0, 3) : "" }
' "$built/c/chunker.h")
for words in 'straight after `next`' 'long run of zeros' '`resume`' '`push_offset`'; do
  echo "$comment" | grep -qF "$words" || fail "the header's comment on checkpoints has: $words"
done

for name in large memory speed; do
  compile "test/library/$name.c"
  "$built/$name"
done
