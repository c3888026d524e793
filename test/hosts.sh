#!/bin/sh
# Builds the library for C, and runs its callers. It runs in the package's folder.
set -eu

stet build --lib c chunker.stet -o dist/c
compile() { cc -O2 -Wall -Wextra -Werror -iquote dist/c "hosts/c/$1.c" dist/c/libchunker.a -o "dist/$1"; }

compile pieces
sh hosts/c/test_pieces.sh dist/pieces
sh hosts/c/test_changed_files.sh dist/pieces
sh hosts/c/test_unchanged_files.sh dist/pieces
sh hosts/c/test_ended_files.sh dist/pieces

compile misinformed_pieces
sh hosts/c/test_holes.sh dist/pieces dist/misinformed_pieces

# Each example in README.md prints what its comments say.
for number in 1 2 3; do
  awk -v wanted="$number" '/^```/ { is_wanted = $0 == "```c" && ++count == wanted; next } is_wanted' README.md >dist/example.c
  cc -Wall -Wextra -Werror -iquote dist/c dist/example.c dist/c/libchunker.a -o dist/example
  dist/example >dist/printed
  sed -n 's|.*// Prints ||p' dist/example.c | grep -o '"[^"]*"' | tr -d '"' | cmp - dist/printed
done

# The header by itself says when a checkpoint isn't at a piece's end, and how to find its place.
awk '/ chunker_Chunker_checkpoint\(/ { print comment; exit } { comment = /^\/\// ? comment substr($0, 3) : "" }' dist/c/chunker.h >dist/comment
for words in 'straight after `next`' 'long run of zeros' '`resume`' '`push_offset`'; do
  grep -qF "$words" dist/comment || { echo "FAILED: the header's comment on checkpoints has: $words" >&2; exit 1; }
done

compile large
dist/large

compile memory
dist/memory

compile speed
dist/speed
