#!/bin/sh
# Resumes the demo, whose path is the argument, inside inputs that can't seek.
set -eu
pieces=$(realpath "$1")
folder=$(mktemp -d)
trap 'rm -r "$folder"' EXIT
cd "$folder"

fail() { echo "FAILED: $1" >&2; exit 1; }

# A pipe is up to twice as fast if both of its ends happen to be on one processor, so times can only
# be compared if they always are.
if command -v taskset >/dev/null; then
  last_processor=$(taskset -cp $$ | sed 's/.*[^0-9]//')
  taskset -cp "$last_processor" $$ >/dev/null
fi

# Each of these takes a command that prints the input, and then the demo's options.
through_a_pipe() { input=$1; shift; $input | "$pieces" "$@" /dev/stdin; }
through_a_named_pipe() { input=$1; shift; $input >p & "$pieces" "$@" p; }

# `whole` has the lines of an uninterrupted run.
checkpoint_of() { sed -n "$1p" whole | cut -d' ' -f5; }

# Takes a way to give the input, a command that prints it, and a line's number.
is_refused() {
  status=0
  "$1" "$2" --resume "$(checkpoint_of "$3")" >rest 2>message || status=$?
  [ "$status" = 1 ] && [ ! -s rest ] && grep -q "no longer has a byte at the checkpoint's place" message
}

# Runs a command, and adds the nanoseconds that it took to the file that's named first.
timed() { times=$1 began=$(date +%s%N); shift; "$@" && echo $(($(date +%s%N) - began)) >>"$times"; }
best() { sort -n "$1" | head -n 1; }

# Whether resuming from the first line prints the rest, in at most one and a half times as long as
# the whole backup takes. Each time is the best of at least three. On a busy machine, it may take more
# for both to have had a good run.
resumes_quickly() {
  rm -f whole_times rest_times
  for round in $(seq 20); do
    timed whole_times "$1" "$2" >whole || return 1
    timed rest_times "$1" "$2" --resume "$(checkpoint_of 1)" >rest && tail -n +2 whole | cmp -s - rest || return 1
    if [ "$round" -ge 3 ] && [ $((2 * $(best rest_times))) -le $((3 * $(best whole_times))) ]; then return 0; fi
  done
  echo "Resuming took $(best rest_times) ns, and the whole backup $(best whole_times)." >&2
  return 1
}

seq 1 50000 >a
mkfifo p
zeros() { head -c "$1" /dev/zero; }
image() { zeros "$1"; cat a; }

resumes_quickly through_a_pipe "image 1G" || fail "resuming in a pipe costs no more than starting again"
[ "$(wc -l <whole)" -eq 9 ] && [ "$(head -n 1 whole | cut -d' ' -f1-3)" = "zeros 0 1073741824" ] || fail "the zeros are line 1"
is_refused through_a_pipe "zeros 1G" 1 || fail "a pipe that ends at the place is refused"
is_refused through_a_pipe "zeros 1000" 1 || fail "and so is one that ends before it"

resumes_quickly through_a_named_pipe "image 1G" || fail "nor does resuming in a named pipe cost more"

# The place may be anywhere in a block that's read, and the input may end on either side of it.
one_more() { zeros "$1"; printf x; }
for way in through_a_pipe through_a_named_pipe; do
  for place in 16384 65537 131071 131072 131073 262144 1000000; do
    for input in "image $place" "one_more $place"; do
      "$way" "$input" >whole
      "$way" "$input" --resume "$(checkpoint_of 1)" >rest && tail -n +2 whole | cmp -s - rest || fail "$input resumes $way"
    done
    for size in 0 $((place - 1)) "$place"; do
      is_refused "$way" "zeros $size" 1 || fail "$size bytes $way have none at $place"
    done
  done
done
wait
