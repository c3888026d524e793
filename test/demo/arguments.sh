# Gives the demo too few arguments, odd lists of names and forged checkpoints.
. test/demo/helpers.sh

make_a_b_c
: >e
"$pieces" a b >whole
[ "$(wc -l <whole)" -eq 12 ] || fail "a and b have 12 pieces"

for arguments in "" "--resume" "--resume $(checkpoint_of 8)"; do
  run_pieces $arguments
  was_a_usage_error || fail "it's a usage error to give no names: pieces $arguments"
done

run_pieces e e
ended_with 0 "" && [ ! -s out ] || fail "empty files have no pieces"

run_pieces a . b
failed_with ".: Is a directory" && lines 1,8 | cmp -s - out || fail "a folder ends the run, after the lines before it"

# Line 10's checkpoint with version 2, and both of its checks made right.
version_2=02000040000000000100000004000040000000400000f6fa07000000000000000000000000005d3b247801000000000000007892030000000000a9674420038d6070
run_pieces --resume "$version_2" a b
was_refused "the checkpoint: it is from another version" || fail "a checkpoint of another version is refused"

# Line 10's checkpoint with a place of 522,999 bytes in its file, and its check made right.
too_far=01000040000000000100000004000040000000400000f6fa07000000000000000000000000003a3bcc350100000000000000f7fa07000000000049ca1fc400b5389e
run_pieces --resume "$too_far" a b
was_refused "the checkpoint: it is damaged" || fail "a place that's further into its file than into the stream is refused"

lines 1,8 >first_a
awk '{ print $1, $2 + 288894, $3, $4 }' first_a >second_a
"$pieces" a a >whole
lines 1,8 | cmp -s first_a - && lines_after 8 | cut -d' ' -f1-4 | cmp -s second_a - ||
  fail "a file that's named twice has the same pieces twice"
prints_the_rest "$pieces" 8 a a || fail "a finished file is read again where it's named again"
