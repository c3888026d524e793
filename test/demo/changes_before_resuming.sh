#!/bin/sh
# Resumes the demo, whose path is the argument, after its files have changed.
set -eu
pieces=$(realpath "$1")
folder=$(mktemp -d)
trap 'rm -r "$folder"' EXIT
cd "$folder"

fail() { echo "FAILED: $1" >&2; exit 1; }

grow() { for changed; do echo "one more line" >>"$changed"; done; }
empty() { for changed; do : >"$changed"; done; }
delete() { rm -f "$@"; }

# `whole` has the lines of an uninterrupted run.
checkpoint_of() { sed -n "$1p" whole | cut -d' ' -f5; }

# Takes a line's number and the names.
resume() {
  saved=$(checkpoint_of "$1")
  shift
  "$pieces" --resume "$saved" "$@" >rest
}

prints_the_rest() { resume "$@" && tail -n "+$(($1 + 1))" whole | cmp -s - rest; }

# Whether the demo, given these arguments, prints no piece and exits with 1.
refuses() { status=0; "$pieces" "$@" >rest 2>message || status=$?; [ "$status" = 1 ] && [ ! -s rest ]; }
is_refused() { saved=$(checkpoint_of "$1"); shift; refuses --resume "$saved" "$@"; }

# Line 8 ends with the last byte of a, and line 12 with the last of b. Line 10 ends 234,104 bytes into b.
afresh() { seq 1 50000 >a; seq 50001 100000 >b; seq 100001 150000 >c; }
afresh
"$pieces" a b c >whole
[ "$(wc -l <whole)" -eq 18 ] || fail "a, b and c have 18 pieces"

for change in grow empty delete; do
  afresh
  $change a
  prints_the_rest 10 a b c || fail "line 10 resumes after: $change a"
done

afresh
grow a
prints_the_rest 8 a b c || fail "a file that ended with the piece isn't read again"
grow c
prints_the_rest 18 a b c || fail "nor is the last file"

afresh
grow b
resume 10 a b c || fail "an unfinished file may grow"
[ "$(head -n 2 rest | cut -d' ' -f1-3 | xargs)" = "data 522998 43978 data 566976 21933" ] || fail "b is read to its end"
[ "$(tail -n +3 rest | cut -d' ' -f1-4)" = "$(awk 'NR >= 13 { print $1, $2 + 14, $3, $4 }' whole)" ] ||
  fail "c has the same pieces, 14 bytes later"

# The checkpoints of that run describe the longer b.
mv whole before
mv rest whole
delete a
prints_the_rest 1 a b c || fail "a resumed backup can be resumed"
delete b
prints_the_rest 3 a b c || fail "even once the file that grew is finished"
mv before whole

for change in "truncate -s 234104" "truncate -s 1000" empty delete; do
  afresh
  $change b
  is_refused 10 a b c && grep -q "^pieces: b: " message || fail "b is named after: $change b"
done

afresh
mkfifo pipe
tail -n +11 whole >expected
timeout 60 "$pieces" --resume "$(checkpoint_of 10)" pipe b c | cmp -s expected - || fail "a finished pipe isn't waited for"
head -c 234104 b | is_refused 10 a /dev/stdin c || fail "a pipe that ends at the place is refused"
is_refused 10 a || fail "too few names are refused"

# Each character in turn becomes another digit, a capital and something that's neither.
checkpoint_of 10 | awk '{
  for (at = 1; at <= length; at++) {
    old = substr($0, at, 1)
    other = substr("123456789abcdef0", index("0123456789abcdef", old), 1)
    split(other " " (old ~ /[a-f]/ ? toupper(old) : "A") " x", news)
    for (i in news) print substr($0, 1, at - 1) news[i] substr($0, at + 1)
  }
}' >damaged
[ -s damaged ] || fail "there are damaged checkpoints to try"
for saved in $(cat damaged) "$(checkpoint_of 10)0"; do
  refuses --resume "$saved" a b c || fail "$saved is refused"
done

library_only=01000040000000000100000004000040000000400000f6fa07000000000000000000000000003a3bcc35
refuses --resume "$library_only" a b c || fail "the library's checkpoint alone is refused"

# Prints bytes that depend only on a seed. Takes the seed and their number.
noise() {
  LC_ALL=C awk -v state="$1" -v size="$2" 'BEGIN {
    while (size-- > 0) printf "%c", int((state = state * 48271 % 2147483647) / 256) % 256
  }'
}

zeros() { head -c "$1" /dev/zero; }

# Makes the files of a backup in first/, with sizes and contents that a seed draws.
draw_files() {
  state=$1
  for name in f1 f2 f3 f4 f5 f6 f7 f8; do
    state=$((state * 48271 % 2147483647))
    case $((state / 256 % 10)) in
      0 | 1) ;;
      2) noise "$state" 1 ;;
      3) noise "$state" 5000 ;;
      4) noise "$state" 16383 ;;
      5) noise "$state" 16384 ;;
      6) noise "$state" 300000 ;;
      7) zeros 300000 ;;
      8) zeros 20000; noise "$state" 100 ;;
      9) noise "$state" 100; zeros 20000 ;;
    esac >"first/$name"
  done
}

# Works out where a line's piece ends from the sizes of the files, and not from its checkpoint. It
# sets `end` to the offset, and `finished` and `left` to the names before and after. The first of
# `left` has `place` bytes before the end.
locate() {
  end=$(awk -v line="$1" 'NR == line { print $2 + $3 }' whole)
  place=$end finished= left=
  while read -r size name; do
    if [ -z "$left" ] && [ "$place" -gt 0 ] && [ "$size" -le "$place" ]; then
      place=$((place - size)) finished="$finished $name"
    else
      left="$left $name"
    fi
  done <sizes
}

# Whether the resumed run's pieces go on from `end`, and add up to what's now left of the files.
covers_what_is_left() {
  last=$((end - place + $(cat /dev/null $left | wc -c)))
  awk -v at="$end" -v last="$last" '$2 != at { exit 1 } { at += $3 } END { if (at != last) exit 1 }' rest
}

# Resumes from every line of a backup of these files in first/, after each kind of change.
resumes_after_any_change() {
  cp first/* .
  for name; do echo "$(wc -c <"$name") $name"; done >sizes
  "$pieces" "$@" >whole
  [ "$(awk '{ print length($5) }' whole | sort -u)" = 132 ] || fail "the checkpoints of $backup have one size"
  for line in $(seq "$(wc -l <whole)"); do
    locate "$line"
    at="line $line of $backup"
    cp first/* .
    for change in : grow empty delete; do
      $change $finished
      prints_the_rest "$line" "$@" || fail "$at resumes after: $change$finished"
    done

    grow $left
    resume "$line" "$@" && covers_what_is_left || fail "$at goes on to the files' present ends"

    if [ "$place" = 0 ]; then
      resume "$line" $finished && [ ! -s rest ] || fail "$at needs no name after its piece"
      too_few=${finished% *}
    else
      unfinished=$(echo $left | cut -d' ' -f1)
      head -c "$((place + 1))" "first/$unfinished" >"$unfinished"
      resume "$line" "$@" && covers_what_is_left || fail "$at needs only one byte at its place"
      head -c "$place" "first/$unfinished" >"$unfinished"
      is_refused "$line" "$@" && grep -q "^pieces: $unfinished: " message || fail "$at needs a byte at its place"
      too_few=$finished
    fi

    [ -z "$too_few" ] || is_refused "$line" $too_few || fail "$at is refused with too few names"
  done
}

mkdir first
for seed in $(seq 1001 1012); do
  backup="the files of seed $seed"
  draw_files "$seed"
  resumes_after_any_change f1 f2 f3 f4 f5 f6 f7 f8
done

backup="300 tiny files between a and b"
afresh
mv a b c first
for n in $(seq 100 399); do noise "$n" 1000 >"first/tiny$n"; done
: >first/nothing
zeros 1000000 >first/zeros
resumes_after_any_change a $(seq -f 'tiny%g' 100 399) nothing zeros b c
