#!/bin/sh
# Runs the demo, whose path is the argument, with an output that can't be written.
set -eu
pieces=$(realpath "$1")
folder=$(mktemp -d)
trap 'rm -r "$folder"' EXIT
cd "$folder"

fail() { echo "FAILED: $1" >&2; exit 1; }

# Runs a command, and keeps its exit code and what it says. It's stopped if it waits on p.
run() { status=0; timeout 20 "$@" 2>message || status=$?; echo "$status" >status; }
has_given_up() { [ "$(cat status message)" = "$(printf "1\npieces: the output: it couldn't be written")" ]; }

# Whether `out` is the front of `whole`, and resuming from its last whole line gives the rest.
# Takes the names.
can_be_completed() {
  head -c "$(wc -c <out)" whole | cmp -s - out || return 1
  head -n "$(wc -l <out)" out >kept
  [ ! -s kept ] || set -- --resume "$(tail -n 1 kept | cut -d' ' -f5)" "$@"
  "$pieces" "$@" >>kept && cmp -s whole kept
}

seq 1 50000 >a
seq 50001 100000 >b
seq 100001 150000 >c
mkfifo p
"$pieces" a b c >whole

run bash -c 'trap "" XFSZ; ulimit -S -f 1; exec "$0" a p >out' "$pieces"
has_given_up || fail "a write past the size limit ends the run before p is opened"
{ head -n 6 whole; sed -n 7p whole | head -c 22; } | cmp -s - out || fail "what fitted is there"
can_be_completed a b c || fail "line 6 resumes"

if [ -w /dev/full ]; then
  run "$pieces" a p >/dev/full
  has_given_up || fail "a full disk ends the run before p is opened"
fi

seq 1 20000000 >big
"$pieces" big a >whole
[ "$(wc -l <whole)" -eq 2612 ] || fail "big and a have 2,612 pieces"

# Copies 4 KiB every 50 ms.
read_slowly() { while dd bs=4096 count=1 status=none >block && [ -s block ]; do cat block; sleep 0.05; done; }

# dd leaves the pipe set not to block. The reader is also slow to start, so that any machine fills it.
{ dd oflag=nonblock count=0 status=none; run "$pieces" big a; } | { sleep 1; read_slowly; } >out
has_given_up || fail "a full pipe that doesn't block is a failure"
can_be_completed big a || fail "what came through the pipe has no gap"
