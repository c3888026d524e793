#!/bin/sh
# Resumes the demo, whose path is the argument, after its files have changed.
set -eu
pieces=$(realpath "$1")
folder=$(mktemp -d)
trap 'rm -r "$folder"' EXIT
cd "$folder"

fail() { echo "FAILED: $1" >&2; exit 1; }

grow() { for changed; do echo "one more line" >>"$changed"; done; }
empty() { for changed; do : >"$changed"; done; }
delete() { rm -f "$@"; }

# `whole` has the lines of an uninterrupted run.
checkpoint_of() { sed -n "$1p" whole | cut -d' ' -f5; }

# Takes a line's number and the names.
resume() {
  saved=$(checkpoint_of "$1")
  shift
  "$pieces" --resume "$saved" "$@" >rest
}

prints_the_rest() { resume "$@" && tail -n "+$(($1 + 1))" whole | cmp -s - rest; }

# Line 8 ends with the last byte of a, and line 12 with the last of b. Line 10 ends 234,104 bytes into b.
afresh() { seq 1 50000 >a; seq 50001 100000 >b; seq 100001 150000 >c; }
afresh
"$pieces" a b c >whole
[ "$(wc -l <whole)" -eq 18 ] || fail "a, b and c have 18 pieces"

for change in grow empty delete; do
  afresh
  $change a
  prints_the_rest 10 a b c || fail "line 10 resumes after: $change a"
done
