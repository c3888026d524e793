#!/bin/sh
# Runs the demo, whose path is the argument, with files that are marked as unchanged.
set -eu
pieces=$(realpath "$1")
folder=$(mktemp -d)
trap 'rm -r "$folder"' EXIT
cd "$folder"

fail() { echo "FAILED: $1" >&2; exit 1; }

# Whether the demo, given these arguments, succeeds and prints what's in `expected`.
prints_expected() { timeout 60 "$pieces" "$@" >printed && cmp -s expected printed; }

# Takes the exit code and the arguments.
exits_with() { code=$1; shift; status=0; "$pieces" "$@" >printed 2>message || status=$?; [ "$status" = "$code" ]; }

# `whole` has the lines of a run that reads everything.
lines() { sed -n "$1p" whole; }
checkpoint_of() { lines "$1" | cut -d' ' -f5; }

# Line 8 ends with the last byte of a, and line 12 with the last of b.
seq 1 50000 >a
seq 50001 100000 >b
seq 100001 150000 >c
"$pieces" a b c >whole
[ "$(wc -l <whole)" -eq 18 ] || fail "a, b and c have 18 pieces"
unchanged_b="unchanged 288894 300001 - $(checkpoint_of 12)"

{ lines 1,8; echo "$unchanged_b"; lines 13,18; } >expected
prints_expected a --unchanged b c || fail "a marked file is one line, and the others stay"
ln -s b link
prints_expected a --unchanged link c || fail "a marked link has its file's size"

for names in "a b c --unchanged" "--unchanged" "a --unchanged --unchanged b" "--resume $(checkpoint_of 8) --unchanged"; do
  exits_with 2 $names && [ ! -s printed ] && grep -q "^usage: " message || fail "it's a usage error: $names"
done

{ echo "$unchanged_b"; lines 13,18; } >expected
prints_expected --resume "$(checkpoint_of 8)" a --unchanged b c || fail "a run resumes at a marked file"
lines 11,18 >expected
prints_expected --resume "$(checkpoint_of 10)" a --unchanged b c || fail "a file that's resumed inside is read"
exits_with 1 --resume "$(checkpoint_of 10)" --unchanged a && [ ! -s printed ] || fail "a mark isn't counted as a name"

rm b
lines 13,18 >expected
prints_expected --resume "$(checkpoint_of 12)" a --unchanged b c || fail "a finished file may be marked and gone"
prints_expected --resume "$(checkpoint_of 12)" a b c || fail "or no longer marked"
exits_with 1 a --unchanged b c && grep -q "^pieces: b: " message || fail "a missing file is reported"
exits_with 1 --resume "$(checkpoint_of 8)" a --unchanged b c && [ ! -s printed ] && grep -q "^pieces: b: " message ||
  fail "and so is one that a resumed run hasn't finished"

# These are tiny, empty, reported as empty, reported as tiny, a device and a pipe. Not every system has them.
head -c 16383 a >tiny
: >empty
for odd in tiny empty /proc/version /sys/devices/system/cpu/online /dev/null /dev/stdin; do
  [ -r "$odd" ] || continue
  cat a | "$pieces" tiny "$odd" tiny c >expected
  cat a | prints_expected tiny --unchanged "$odd" tiny c || fail "$odd is read as usual"
done
exits_with 1 --unchanged . || fail "a marked folder is an error, as any folder is"

# Prints the lines of `whole` after the one that the first argument numbers, as a run with the
# other arguments should. It works them out from the sizes of the files.
lines_after() {
  done_count=$1 start=0 is_marked=false
  shift
  for word; do
    if [ "$word" = --unchanged ]; then is_marked=true; continue; fi
    size=$(wc -c <"$word")
    if $is_marked && [ "$size" -ge 16384 ]; then echo "$start $size"; fi
    start=$((start + size)) is_marked=false
  done >marked

  awk -v done_count="$done_count" '
    FILENAME == "marked" { sizes[$1] = $2; next }
    FNR <= done_count { next }
    $2 in sizes { start = $2; end = $2 + sizes[$2] }
    $2 >= end { print }
    $2 + $3 == end { print "unchanged", start, sizes[start], "-", $5 }
  ' marked whole
}

head -c 16384 c >least
{ head -c 20000 /dev/zero; echo tail; } >zeros
"$pieces" tiny a empty least zeros tiny tiny c empty >whole
u=--unchanged
for names in \
  "$u tiny $u a $u empty $u least $u zeros $u tiny $u tiny $u c $u empty" \
  "tiny $u a empty least $u zeros tiny tiny c empty" \
  "tiny a empty $u least zeros tiny tiny $u c empty"; do
  lines_after 0 $names >expected
  prints_expected $names || fail "only the marked files' lines change: $names"
  for line in $(seq "$(wc -l <whole)"); do
    lines_after "$line" $names >expected
    prints_expected --resume "$(checkpoint_of "$line")" $names || fail "line $line resumes as: $names"
  done
done
