# Changes files between a run of the demo and its resumption.
. test/demo/helpers.sh

grow() { for changed; do echo "one more line" >>"$changed"; done; }
empty() { for changed; do : >"$changed"; done; }
delete() { rm -f "$@"; }

make_a_b_c
"$pieces" a b c >whole
[ "$(wc -l <whole)" -eq 18 ] || fail "a, b and c have 18 pieces"

for change in grow empty delete; do
  make_a_b_c
  $change a
  prints_the_rest "$pieces" 10 a b c || fail "line 10 resumes after: $change a"
done

make_a_b_c
grow a
prints_the_rest "$pieces" 8 a b c || fail "a file that ended with the piece isn't read again"
grow c
prints_the_rest "$pieces" 18 a b c || fail "the last file isn't read again after its last line"

make_a_b_c
grow b
resume "$pieces" 10 a b c || fail "an unfinished file may grow"
[ "$(head -n 2 out | cut -d' ' -f1-3 | xargs)" = "data 522998 43978 data 566976 21933" ] || fail "b is read to its end"
[ "$(tail -n +3 out | cut -d' ' -f1-4)" = "$(awk 'NR >= 13 { print $1, $2 + 14, $3, $4 }' whole)" ] ||
  fail "c has the same pieces, 14 bytes later"

# The checkpoints of that run describe the longer b.
mv whole before
mv out whole
delete a
prints_the_rest "$pieces" 1 a b c || fail "a resumed backup can be resumed"
delete b
prints_the_rest "$pieces" 3 a b c || fail "a resumed backup can be resumed once the file that grew is finished"
mv before whole

for change in "truncate -s 234104" "truncate -s 1000" empty delete; do
  make_a_b_c
  $change b
  if [ -e b ]; then problem=$no_byte; else problem=$no_such_file; fi
  run resume "$pieces" 10 a b c
  was_refused "b: $problem" || fail "b is named after: $change b"
done

make_a_b_c
mkfifo pipe
lines_after 10 >expected
timeout 60 "$pieces" --resume "$(checkpoint_of 10)" pipe b c | cmp -s expected - || fail "a finished pipe isn't waited for"
head -c 234104 b | run resume "$pieces" 10 a /dev/stdin c
was_refused "/dev/stdin: $no_byte" || fail "a pipe that ends at the place is refused"
run resume "$pieces" 10 a
was_refused "$too_few_files" || fail "too few names are refused"

# Each character in turn becomes another digit, a capital and something that's neither.
checkpoint_of 10 | awk '{
  for (at = 1; at <= length; at++) {
    old = substr($0, at, 1)
    other = substr("123456789abcdef0", index("0123456789abcdef", old), 1)
    split(other " " (old ~ /[a-f]/ ? toupper(old) : "A") " x", news)
    for (i in news) print substr($0, 1, at - 1) news[i] substr($0, at + 1)
  }
}' >damaged
[ -s damaged ] || fail "there are damaged checkpoints to try"
malformed="the checkpoint: it is damaged, or from another version"
for saved in $(cat damaged); do
  case $saved in
    *[!0-9abcdef]*) problem=$malformed ;;
    *) problem="the checkpoint: it is damaged" ;;
  esac
  run_pieces --resume "$saved" a b c
  was_refused "$problem" || fail "$saved is refused"
done

run_pieces --resume "$(checkpoint_of 10)0" a b c
was_refused "$malformed" || fail "a checkpoint with one more character is refused"

library_only=01000040000000000100000004000040000000400000f6fa07000000000000000000000000003a3bcc35
run_pieces --resume "$library_only" a b c
was_refused "$malformed" || fail "the library's checkpoint alone is refused"

# Line 8 ends just before the empty file, and line 9 after it.
: >e
"$pieces" a e b >whole
echo hi >e
resume "$pieces" 8 a e b || fail "an empty file may grow"
[ "$(cut -d' ' -f1-3 out | xargs)" = "data 288894 3 data 288897 61825 data 350722 172279 data 523001 43978 data 566979 21919" ] ||
  fail "a file that was empty is read if it comes straight after the piece"
[ "$(wc -l <whole)" -eq 12 ] && prints_the_rest "$pieces" 9 a e b || fail "a file that was empty is finished once a later piece ends"

# Prints bytes that depend only on a seed. Takes the seed and their number.
noise() {
  LC_ALL=C awk -v state="$1" -v size="$2" 'BEGIN {
    while (size-- > 0) printf "%c", int((state = state * 48271 % 2147483647) / 256) % 256
  }'
}

# Makes the files of a backup in first/, with sizes and contents that a seed draws.
draw_files() {
  state=$1
  for name in f1 f2 f3 f4 f5 f6 f7 f8; do
    draw
    case $((state / 256 % 10)) in
      0 | 1) ;;
      2) noise "$state" 1 ;;
      3) noise "$state" 5000 ;;
      4) noise "$state" 16383 ;;
      5) noise "$state" 16384 ;;
      6) noise "$state" 300000 ;;
      7) zeros 300000 ;;
      8) zeros 20000; noise "$state" 100 ;;
      9) noise "$state" 100; zeros 20000 ;;
    esac >"first/$name"
  done
}

# Works out where a line's piece ends from the sizes of the files, and not from its checkpoint. It
# sets `end` to the offset, and `finished` and `left` to the names before and after. The first of
# `left` has `place` bytes before the end.
locate() {
  end=$(awk -v line="$1" 'NR == line { print $2 + $3 }' whole)
  place=$end finished= left=
  while read -r size name; do
    if [ -z "$left" ] && [ "$place" -gt 0 ] && [ "$size" -le "$place" ]; then
      place=$((place - size)) finished="$finished $name"
    else
      left="$left $name"
    fi
  done <sizes
}

# Whether the resumed run's pieces go on from `end`, and add up to what's now left of the files.
covers_what_is_left() {
  last=$((end - place + $(cat /dev/null $left | wc -c)))
  awk -v at="$end" -v last="$last" '$2 != at { exit 1 } { at += $3 } END { if (at != last) exit 1 }' out
}

# Resumes from every line of a backup of these files in first/, after each kind of change.
resumes_after_any_change() {
  cp first/* .
  for name; do echo "$(wc -c <"$name") $name"; done >sizes
  "$pieces" "$@" >whole
  [ "$(awk '{ print length($5) }' whole | sort -u)" = 132 ] || fail "the checkpoints of $backup have one size"
  for line in $(seq "$(wc -l <whole)"); do
    locate "$line"
    at="line $line of $backup"
    cp first/* .
    for change in : grow empty delete; do
      $change $finished
      prints_the_rest "$pieces" "$line" "$@" || fail "$at resumes after: $change$finished"
    done

    grow $left
    resume "$pieces" "$line" "$@" && covers_what_is_left || fail "$at goes on to the files' present ends"

    if [ "$place" = 0 ]; then
      resume "$pieces" "$line" $finished && [ ! -s out ] || fail "$at needs no name after its piece"
      too_few=${finished% *}
    else
      unfinished=$(echo $left | cut -d' ' -f1)
      head -c "$((place + 1))" "first/$unfinished" >"$unfinished"
      resume "$pieces" "$line" "$@" && covers_what_is_left || fail "$at needs only one byte at its place"
      head -c "$place" "first/$unfinished" >"$unfinished"
      run resume "$pieces" "$line" "$@"
      was_refused "$unfinished: $no_byte" || fail "$at needs a byte at its place"
      too_few=$finished
    fi

    [ -n "$too_few" ] || continue
    run resume "$pieces" "$line" $too_few
    was_refused "$too_few_files" || fail "$at is refused with too few names"
  done
}

mkdir first
for seed in $(seq 1001 1012); do
  backup="the files of seed $seed"
  draw_files "$seed"
  resumes_after_any_change f1 f2 f3 f4 f5 f6 f7 f8
done

backup="300 tiny files between a and b"
make_a_b_c
mv a b c first
for n in $(seq 100 399); do noise "$n" 1000 >"first/tiny$n"; done
: >first/nothing
zeros 1000000 >first/zeros
resumes_after_any_change a $(seq -f 'tiny%g' 100 399) nothing zeros b c
