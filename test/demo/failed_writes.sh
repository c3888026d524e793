# Runs the demo with an output that can't be written.
. test/demo/helpers.sh
cramped=$built/cramped_pieces

# Nothing writes to the named pipe p, so a run that opens it has to be stopped.
run_briefly() { run timeout 20 "$@"; }
has_given_up() { failed_with "the output: it couldn't be written"; }

# Whether `out` is the front of `whole`, and resuming from its last whole line gives the rest.
# Takes the names.
can_be_completed() {
  head -c "$(wc -c <out)" whole | cmp -s - out || return 1
  head -n "$(wc -l <out)" out >kept
  [ ! -s kept ] || set -- --resume "$(tail -n 1 kept | cut -d' ' -f5)" "$@"
  "$pieces" "$@" >>kept && cmp -s whole kept
}

make_a_b_c
mkfifo p
"$pieces" a b c >whole

run_briefly bash -c 'trap "" XFSZ; ulimit -S -f 1; exec "$0" a p >out' "$pieces"
has_given_up || fail "a write past the size limit ends the run before p is opened"
{ head -n 6 whole; sed -n 7p whole | head -c 22; } | cmp -s - out || fail "what fitted is there"
can_be_completed a b c || fail "line 6 resumes"

if [ -w /dev/full ]; then
  run_briefly "$pieces" a >/dev/full
  has_given_up || fail "the last file's lines are reported if they couldn't be written"
  run_briefly "$pieces" a p >/dev/full
  has_given_up || fail "a full disk ends the run before p is opened"
fi

seq 1 20000000 >big
"$pieces" big a >whole
[ "$(wc -l <whole)" -eq 2612 ] || fail "big and a have 2,612 pieces"

# Copies 4 KiB every 50 ms.
read_slowly() { while dd bs=4096 count=1 status=none >block && [ -s block ]; do cat block; sleep 0.05; done; }

# dd leaves the pipe set not to block. The reader is also slow to start, so that any machine fills it.
{ dd oflag=nonblock count=0 status=none; run_briefly "$pieces" big a; } | { sleep 1; read_slowly; } >out
has_given_up || fail "a full pipe that doesn't block is a failure"
can_be_completed big a || fail "what came through the pipe has no gap"

# The disk fills up at each kind of line, and at any place in one. `striped` has several buffers of
# lines, and the last group is only printed once the stream is finished.
echo tiny >tiny
for n in $(seq 30); do echo "$n" >>striped; truncate -s +20000 striped; done
set -- tiny a --unchanged b striped tiny tiny
"$pieces" "$@" >whole
size=$(wc -c <whole)
first_line=$(head -n 1 whole | wc -c)
edges="$((first_line - 1)) $first_line $((first_line + 1)) $((size - 1))"

# The last two stand for a terminal, and for a system with a small buffer.
for buffering in env "stdbuf -oL" "stdbuf -o100"; do
  for room in $(seq 0 149 $((size - 1))) $edges; do
    at="a disk that's full after $room bytes ($buffering)"
    run_briefly env ROOM="$room" $buffering "$cramped" "$@" >out
    [ "$(wc -c <out)" -eq "$room" ] && can_be_completed "$@" || fail "$at has the front of the listing"
    has_given_up || fail "$at ends the run before another name is touched"
  done
done

run_briefly env ROOM="$size" "$cramped" "$@" >out
ended_with 0 "" && cmp -s whole out || fail "a disk with just enough room is no failure"

# By default, the system kills a process that makes one of these writes.
run_briefly bash -c 'ulimit -S -f 1; exec "$0" a p >out' "$pieces"
has_given_up || fail "a size limit is reported even if its signal isn't ignored"
run_briefly "$pieces" big p | head -n 1 >out
has_given_up || fail "a pipe whose reader has gone is reported"
