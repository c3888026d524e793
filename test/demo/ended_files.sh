# Checks that the demo prints a file's last lines even if the next file is missing or blocks.
. test/demo/helpers.sh

# Whether the demo, given these arguments and then a missing file, prints what's in `expected`.
prints_before_missing() {
  run_pieces "$@" missing
  failed_with "missing: $no_such_file" && cmp -s expected out
}

make_a_b_c
"$pieces" a b c >whole
[ "$(cksum <whole)" = "2529609919 3018" ] || fail "a, b and c have the lines that they had without end_file"

lines 1,8 >expected
prints_before_missing a || fail "a file's lines come before the next is opened"
{ lines 1,8; echo "unchanged 288894 300001 - $(checkpoint_of 12)"; } >expected
prints_before_missing a --unchanged b || fail "an unchanged file's line comes before the next is opened"
lines 11,12 >expected
prints_before_missing --resume "$(checkpoint_of 10)" a b || fail "the lines of a file that's resumed inside come before the next is opened"

echo tiny >tiny
: >empty
echo head >sparse
truncate -s 1000000 sparse
"$pieces" tiny tiny sparse >expected
prints_before_missing tiny tiny sparse empty || fail "a hole and the group before it come before the next file is opened"
lines 1,8 >expected
prints_before_missing a tiny || fail "a group that may still grow isn't cut short"

# Takes the command's text. The demo opens p, which nothing writes to until a's lines are in `out`.
prints_before_blocking() {
  : >out
  timeout 60 sh -c "$1" "$pieces" &
  for _ in $(seq 300); do
    [ "$(wc -l <out)" -lt 8 ] || break
    sleep 0.1
  done
  cp out early
  timeout 20 sh -c 'cat b >p'
  wait $! && lines 1,8 | cmp -s - early && lines 1,12 | cmp -s - out
}

mkfifo p
prints_before_blocking '"$0" a p >out' || fail "the lines reach a file while the next file blocks"
prints_before_blocking '"$0" a p | cat >out' || fail "the lines reach a pipe while the next file blocks"
