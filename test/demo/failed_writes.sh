#!/bin/sh
# Runs the demo with an output that can't be written. The arguments are its path and that of
# cramped_pieces.
set -eu
pieces=$(realpath "$1")
cramped=$(realpath "$2")
folder=$(mktemp -d)
trap 'rm -r "$folder"' EXIT
cd "$folder"

fail() { echo "FAILED: $1" >&2; exit 1; }

# Runs a command, and keeps its exit code and what it says. It's stopped if it waits on p.
run() { status=0; timeout 20 "$@" 2>message || status=$?; echo "$status" >status; }
has_given_up() { [ "$(cat status message)" = "$(printf "1\npieces: the output: it couldn't be written")" ]; }

# Whether `out` is the front of `whole`, and resuming from its last whole line gives the rest.
# Takes the names.
can_be_completed() {
  head -c "$(wc -c <out)" whole | cmp -s - out || return 1
  head -n "$(wc -l <out)" out >kept
  [ ! -s kept ] || set -- --resume "$(tail -n 1 kept | cut -d' ' -f5)" "$@"
  "$pieces" "$@" >>kept && cmp -s whole kept
}

seq 1 50000 >a
seq 50001 100000 >b
seq 100001 150000 >c
mkfifo p
"$pieces" a b c >whole

run bash -c 'trap "" XFSZ; ulimit -S -f 1; exec "$0" a p >out' "$pieces"
has_given_up || fail "a write past the size limit ends the run before p is opened"
{ head -n 6 whole; sed -n 7p whole | head -c 22; } | cmp -s - out || fail "what fitted is there"
can_be_completed a b c || fail "line 6 resumes"

if [ -w /dev/full ]; then
  run "$pieces" a p >/dev/full
  has_given_up || fail "a full disk ends the run before p is opened"
fi

seq 1 20000000 >big
"$pieces" big a >whole
[ "$(wc -l <whole)" -eq 2612 ] || fail "big and a have 2,612 pieces"

# Copies 4 KiB every 50 ms.
read_slowly() { while dd bs=4096 count=1 status=none >block && [ -s block ]; do cat block; sleep 0.05; done; }

# dd leaves the pipe set not to block. The reader is also slow to start, so that any machine fills it.
{ dd oflag=nonblock count=0 status=none; run "$pieces" big a; } | { sleep 1; read_slowly; } >out
has_given_up || fail "a full pipe that doesn't block is a failure"
can_be_completed big a || fail "what came through the pipe has no gap"

# The disk fills up at each kind of line, and at any place in one. `striped` has several buffers of
# lines, and the last group is only printed once the stream is finished.
echo tiny >tiny
for n in $(seq 30); do echo "$n" >>striped; truncate -s +20000 striped; done
set -- tiny a --unchanged b striped tiny tiny
"$pieces" "$@" >whole
size=$(wc -c <whole)
first_line=$(head -n 1 whole | wc -c)
edges="$((first_line - 1)) $first_line $((first_line + 1)) $((size - 1))"

# The last two stand for a terminal, and for a system with a small buffer.
for buffering in env "stdbuf -oL" "stdbuf -o100"; do
  for room in $(seq 0 149 $((size - 1))) $edges; do
    at="a disk that's full after $room bytes ($buffering)"
    run env ROOM="$room" $buffering "$cramped" "$@" >out
    [ "$(wc -c <out)" -eq "$room" ] && can_be_completed "$@" || fail "$at has the front of the listing"
    has_given_up || fail "$at ends the run before another name is touched"
  done
done

run env ROOM="$size" "$cramped" "$@" >out
[ "$(cat status message)" = 0 ] && cmp -s whole out || fail "a disk with just enough room is no failure"

# By default, the system kills a process that makes one of these writes.
run bash -c 'ulimit -S -f 1; exec "$0" a p >out' "$pieces"
has_given_up || fail "a size limit is reported even if its signal isn't ignored"
run "$pieces" big p | head -n 1 >out
has_given_up || fail "and so is a pipe whose reader has gone"
