# Runs the demo with files that are flagged by --unchanged.
. test/demo/helpers.sh

# Whether the demo, given these arguments, succeeds and prints what's in `expected`.
prints_expected() { timeout 60 "$pieces" "$@" >out && cmp -s expected out; }

make_a_b_c
"$pieces" a b c >whole
[ "$(wc -l <whole)" -eq 18 ] || fail "a, b and c have 18 pieces"
unchanged_b="unchanged 288894 300001 - $(checkpoint_of 12)"

{ lines 1,8; echo "$unchanged_b"; lines 13,18; } >expected
prints_expected a --unchanged b c || fail "a flagged file is one line, and the others stay"
ln -s b link
prints_expected a --unchanged link c || fail "a flagged link has its file's size"

for names in "a b c --unchanged" "--unchanged" "a --unchanged --unchanged b" "--resume $(checkpoint_of 8) --unchanged"; do
  run_pieces $names
  was_a_usage_error || fail "it's a usage error: $names"
done

{ echo "$unchanged_b"; lines 13,18; } >expected
prints_expected --resume "$(checkpoint_of 8)" a --unchanged b c || fail "a run resumes at a flagged file"
lines 11,18 >expected
prints_expected --resume "$(checkpoint_of 10)" a --unchanged b c || fail "a file that's resumed inside is read"
run resume "$pieces" 10 --unchanged a
was_refused "$too_few_files" || fail "a flag isn't counted as a name"

rm b
lines 13,18 >expected
prints_expected --resume "$(checkpoint_of 12)" a --unchanged b c || fail "a finished file may be flagged and gone"
prints_expected --resume "$(checkpoint_of 12)" a b c || fail "a finished file may be gone and no longer flagged"
run_pieces a --unchanged b c
failed_with "b: $no_such_file" || fail "a flagged file that's missing is reported"
run resume "$pieces" 8 a --unchanged b c
was_refused "b: $no_such_file" || fail "a resumed run reports a flagged file that's missing and unfinished"

# These are tiny, empty, reported as empty, reported as tiny, a device and a pipe. Not every system has them.
head -c 16383 a >tiny
: >empty
for odd in tiny empty /proc/version /sys/devices/system/cpu/online /dev/null /dev/stdin; do
  [ -r "$odd" ] || continue
  cat a | "$pieces" tiny "$odd" tiny c >expected
  cat a | prints_expected tiny --unchanged "$odd" tiny c || fail "$odd is read as usual"
done
run_pieces --unchanged .
was_refused ".: Is a directory" || fail "a flagged folder is an error, as any folder is"

# Prints the lines of `whole` after the one that the first argument numbers, as a run with the
# other arguments should. It works them out from the sizes of the files.
expected_after() {
  done_count=$1 start=0 is_flagged=false
  shift
  for word; do
    if [ "$word" = --unchanged ]; then is_flagged=true; continue; fi
    size=$(wc -c <"$word")
    if $is_flagged && [ "$size" -ge 16384 ]; then echo "$start $size"; fi
    start=$((start + size)) is_flagged=false
  done >flagged

  awk -v done_count="$done_count" '
    FILENAME == "flagged" { sizes[$1] = $2; next }
    FNR <= done_count { next }
    $2 in sizes { start = $2; end = $2 + sizes[$2] }
    $2 >= end { print }
    $2 + $3 == end { print "unchanged", start, sizes[start], "-", $5 }
  ' flagged whole
}

head -c 16384 c >least
{ zeros 20000; echo tail; } >zeros
"$pieces" tiny a empty least zeros tiny tiny c empty >whole
u=--unchanged
for names in \
  "$u tiny $u a $u empty $u least $u zeros $u tiny $u tiny $u c $u empty" \
  "tiny $u a empty least $u zeros tiny tiny c empty" \
  "tiny a empty $u least zeros tiny tiny $u c empty"; do
  expected_after 0 $names >expected
  prints_expected $names || fail "only the flagged files' lines change: $names"
  for line in $(seq "$(wc -l <whole)"); do
    expected_after "$line" $names >expected
    prints_expected --resume "$(checkpoint_of "$line")" $names || fail "line $line resumes as: $names"
  done
done
