# Resumes the demo inside inputs that can't seek.
. test/demo/helpers.sh

# A pipe is up to twice as fast if both of its ends happen to be on one processor, so times can only
# be compared if they always are.
if command -v taskset >/dev/null; then
  last_processor=$(taskset -cp $$ | sed 's/.*[^0-9]//')
  taskset -cp "$last_processor" $$ >/dev/null
fi

# Two ways to run the demo on what the command in `input` prints. Each takes the demo's options.
through_a_pipe() { pipe=/dev/stdin; $input | "$pieces" "$@" "$pipe"; }
through_a_named_pipe() { pipe=p; $input >"$pipe" & "$pieces" "$@" "$pipe"; }

# Takes one of those ways, and a number of zeros. Whether they're too few to resume from line 1.
are_too_few_zeros() {
  input="zeros $2"
  run resume "$1" 1
  was_refused "$pipe: $no_byte"
}

# Runs a command, and adds the nanoseconds that it took to the file that's named first.
timed() { times=$1 began=$(date +%s%N); shift; "$@" && echo $(($(date +%s%N) - began)) >>"$times"; }
best() { sort -n "$1" | head -n 1; }

# Whether resuming from the first line prints the rest, in at most one and a half times as long as
# the whole backup takes. Each time is the best of at least three. On a busy machine, it may take more
# for both to have had a good run.
resumes_quickly() {
  rm -f whole_times rest_times
  for round in $(seq 20); do
    timed whole_times "$1" >whole || return 1
    timed rest_times "$1" --resume "$(checkpoint_of 1)" >out && lines_after 1 | cmp -s - out || return 1
    if [ "$round" -ge 3 ] && [ $((2 * $(best rest_times))) -le $((3 * $(best whole_times))) ]; then return 0; fi
  done
  echo "Resuming took $(best rest_times) ns, and the whole backup $(best whole_times)." >&2
  return 1
}

make_a_b_c
mkfifo p
image() { zeros "$1"; cat a; }

input="image 1G"
resumes_quickly through_a_pipe || fail "resuming in a pipe costs no more than starting again"
[ "$(wc -l <whole)" -eq 9 ] && [ "$(head -n 1 whole | cut -d' ' -f1-3)" = "zeros 0 1073741824" ] || fail "the zeros are line 1"
are_too_few_zeros through_a_pipe 1G || fail "a pipe that ends at the place is refused"
are_too_few_zeros through_a_pipe 1000 || fail "a pipe that ends before the place is refused"

input="image 1G"
resumes_quickly through_a_named_pipe || fail "resuming in a named pipe costs no more than starting again"

# The place may be anywhere in a block that's read, and the input may end on either side of it.
one_more() { zeros "$1"; printf x; }
for way in through_a_pipe through_a_named_pipe; do
  for place in 16384 65537 131071 131072 131073 262144 1000000; do
    for input in "image $place" "one_more $place"; do
      "$way" >whole
      prints_the_rest "$way" 1 || fail "$input resumes $way"
    done
    for size in 0 $((place - 1)) "$place"; do
      are_too_few_zeros "$way" "$size" || fail "$size bytes $way have none at $place"
    done
  done
done
wait
