#!/bin/sh
# Runs the demo, whose path is the argument, with a next file that's missing or blocks.
set -eu
pieces=$(realpath "$1")
folder=$(mktemp -d)
trap 'rm -r "$folder"' EXIT
cd "$folder"

fail() { echo "FAILED: $1" >&2; exit 1; }

# Whether the demo, given these arguments and then a missing file, prints what's in `expected`.
prints_before_missing() {
  status=0
  "$pieces" "$@" missing >printed 2>message || status=$?
  [ "$status" = 1 ] && grep -q "^pieces: missing: " message && cmp -s expected printed
}

# `whole` has the lines of a run with no file missing.
lines() { sed -n "$1p" whole; }
checkpoint_of() { lines "$1" | cut -d' ' -f5; }

# Line 8 ends with the last byte of a, and line 12 with the last of b.
seq 1 50000 >a
seq 50001 100000 >b
seq 100001 150000 >c
"$pieces" a b c >whole
[ "$(cksum <whole)" = "2529609919 3018" ] || fail "a, b and c have the lines that they had without end_file"

lines 1,8 >expected
prints_before_missing a || fail "a file's lines come before the next is opened"
{ lines 1,8; echo "unchanged 288894 300001 - $(checkpoint_of 12)"; } >expected
prints_before_missing a --unchanged b || fail "and so does an unchanged file's"
lines 11,12 >expected
prints_before_missing --resume "$(checkpoint_of 10)" a b || fail "and those of a file that's resumed inside"

echo tiny >tiny
: >empty
echo head >sparse
truncate -s 1000000 sparse
"$pieces" tiny tiny sparse >expected
prints_before_missing tiny tiny sparse empty || fail "and a hole's, with the group before it"
lines 1,8 >expected
prints_before_missing a tiny || fail "a group that may still grow isn't cut short"

# Takes the command's text. The demo opens p, which nothing writes to until a's lines are in `out`.
prints_before_blocking() {
  : >out
  timeout 60 sh -c "$1" "$pieces" &
  for _ in $(seq 300); do
    [ "$(wc -l <out)" -lt 8 ] || break
    sleep 0.1
  done
  cp out early
  timeout 20 sh -c 'cat b >p'
  wait $! && lines 1,8 | cmp -s - early && lines 1,12 | cmp -s - out
}

mkfifo p
prints_before_blocking '"$0" a p >out' || fail "the lines reach a file while the next file blocks"
prints_before_blocking '"$0" a p | cat >out' || fail "and they reach a pipe"

if [ -w /dev/full ]; then
  status=0
  "$pieces" a >/dev/full 2>message || status=$?
  [ "$status" = 1 ] && grep -q "^pieces: the output: " message || fail "lines that couldn't be written are reported"
fi
