#!/bin/sh
# Runs the demo, whose path is the argument, on files that change while it reads them.
set -eu
pieces=$(realpath "$1")
folder=$(mktemp -d)
trap 'rm -r "$folder"' EXIT
cd "$folder"

fail() { echo "FAILED: $1" >&2; exit 1; }

# Takes the exit code, and all that standard error should have.
ended_with() { [ "$(cat status)" = "$1" ] && [ "$(cat message)" = "$2" ]; }
changed() { echo "pieces: $1: it changed while it was read"; }

# Takes a command and the names. It runs the command after the demo's first line. The demo can't
# get far into a new `big` before that's done, since nothing is reading its output.
meddle() {
  command=$1
  shift
  rm -f big
  cp -p original big
  { status=0; "$pieces" "$@" 2>message || status=$?; echo "$status" >status; } |
    { read -r line; sh -c "$command"; echo "$line"; cat; } >out
}

seq 1 50000 >a
seq 1 20000000 >original
touch -d yesterday original
"$pieces" original a >whole
overwrite="printf 9 | dd of=big conv=notrunc status=none"

meddle "$overwrite" big a
ended_with 3 "$(changed big)" && cmp -s whole out || fail "a file that's overwritten is named"
meddle "printf 9 >>big" big a
ended_with 3 "$(changed big)" || fail "and so is one that grows"
[ "$(wc -l <out)" -eq 2612 ] && "$pieces" big a | cmp -s - out || fail "it's read to its new end"
meddle "truncate -s 100000000 big" big a
ended_with 3 "$(changed big)" || fail "and so is one that's cut"
[ "$(wc -l <out)" -eq 1568 ] && "$pieces" big a | cmp -s - out || fail "its lines stop where it now does"

for command in "rm big" "cp a other; mv other big"; do
  meddle "$command" big a
  ended_with 0 "" && cmp -s whole out || fail "it's no change to: $command"
done

meddle "$overwrite" big missing
ended_with 1 "$(changed big; echo "pieces: missing: No such file or directory")" || fail "a failure outranks a change"

if [ -r /proc/version ]; then
  "$pieces" /proc/version >out || fail "a file that's longer than its reported size hasn't changed"
fi
