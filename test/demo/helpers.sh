# What the demo's scripts share. Each begins by reading this, which moves it to an empty folder.
#
# The helpers keep what they know in files there:
#   whole     the lines of an uninterrupted run that reads everything, which a script writes
#   out       what the latest run printed
#   message   what it said on standard error
#   status    its exit code
. test/common.sh

pieces=${built:?run this by test/demo.sh}/pieces
folder=$(mktemp -d)
trap 'rm -r "$folder"' EXIT
cd "$folder"

# `pieces a b c` prints 18 lines. Line 8 ends with the last byte of a, and line 12 with the last of b.
# Line 10 ends 234,104 bytes into b.
make_a_b_c() { seq 1 50000 >a; seq 50001 100000 >b; seq 100001 150000 >c; }

zeros() { head -c "$1" /dev/zero; }

# Moves `state` on to the next of a series of numbers that depends only on its first value.
draw() { state=$((state * 48271 % 2147483647)); }

# Prints a line of `whole` by its number, or a range of them such as 1,8.
lines() { sed -n "$1p" whole; }
lines_after() { tail -n "+$(($1 + 1))" whole; }
checkpoint_of() { lines "$1" | cut -d' ' -f5; }

# Runs a command that may fail, and keeps its `status` and `message`.
run() { run_status=0; "$@" 2>message || run_status=$?; echo "$run_status" >status; }
run_pieces() { run "$pieces" "$@" >out; }

# Whether the latest run had this exit code, and this was all that it said.
ended_with() { [ "$(cat status)" = "$1" ] && [ "$(cat message)" = "$2" ]; }
failed_with() { ended_with 1 "pieces: $1"; }

# Whether the latest run failed for this reason before it printed any piece.
was_refused() { failed_with "$1" && [ ! -s out ]; }

was_a_usage_error() {
  ended_with 2 "usage: pieces [--resume CHECKPOINT] [--unchanged] FILE [[--unchanged] FILE]..." && [ ! -s out ]
}

no_such_file="No such file or directory"
no_byte="it no longer has a byte at the checkpoint's place"
too_few_files="the files: there are too few for the checkpoint"

# The next three take a command that runs the demo, such as "$pieces", and end with its arguments.

# Resumes from the line that the second argument numbers.
resume() {
  resume_command=$1 resume_checkpoint=$(checkpoint_of "$2")
  shift 2
  "$resume_command" --resume "$resume_checkpoint" "$@" >out
}

# Whether resuming from that line succeeds, and prints exactly the lines after it.
prints_the_rest() { resume "$@" && lines_after "$2" | cmp -s - out; }

# Whether that's so for every line.
resumes_anywhere() {
  anywhere_command=$1
  shift
  for anywhere_line in $(seq "$(wc -l <whole)"); do
    prints_the_rest "$anywhere_command" "$anywhere_line" "$@" || { echo "Line $anywhere_line doesn't resume." >&2; return 1; }
  done
}
