#!/bin/sh
# Builds the demo, and runs it where things go wrong. It runs in the package's folder.
set -eu

# hosts.sh runs at the same time, and has dist/c.
built=dist/mishaps
stet build --lib c chunker.stet -o "$built/c"
compile() { cc -O2 -Wall -Wextra -Werror -iquote "$built/c" "hosts/c/$1.c" "$built/c/libchunker.a" -o "$built/$1"; }

compile pieces
compile cramped_pieces
sh hosts/c/test_failed_writes.sh "$built/pieces" "$built/cramped_pieces"

compile meddled_pieces
sh hosts/c/test_live_files.sh "$built/pieces" "$built/meddled_pieces"

sh hosts/c/test_pipes.sh "$built/pieces"
sh hosts/c/test_records.sh "$built/pieces"
