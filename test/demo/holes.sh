# Runs the demo on sparse files, also where the system misreports them.
. test/demo/helpers.sh
misinformed=$built/misinformed_pieces

# Reading one of these holes would take minutes.
quickly() { timeout 10 "$pieces" "$@"; }

printf head >huge
truncate -s $(((1 << 40) - 4)) huge
printf tail >>huge
quickly huge >whole || fail "a hole isn't read"
cut -d' ' -f1-4 whole >printed
cmp -s - printed <<END || fail "a hole is one piece"
data 0 4 0a8f12cc5f9a0c03
zeros 4 1099511627768 -
data 1099511627772 4 d94c56ef0798d723
END
resumes_anywhere quickly huge || fail "a hole isn't read after resuming"

truncate -s $((1 << 40)) only_a_hole
printf head >ends_with_a_hole
truncate -s $((1 << 40)) ends_with_a_hole
quickly only_a_hole ends_with_a_hole >whole || fail "a hole at the end of a file isn't read"
[ "$(cut -d' ' -f1,3 whole | xargs)" = "zeros 1099511627776 data 4 zeros 1099511627772" ] ||
  fail "a hole goes on to the end of its file"
resumes_anywhere quickly only_a_hole ends_with_a_hole || fail "a hole at the end of a file isn't read after resuming"

# Makes three files out of holes, written zeros and text, with sizes that a seed draws.
draw_files() {
  state=$1
  for name in f1 f2 f3; do
    : >"$name"
    for _ in $(seq $((1 + state / 256 % 6))); do
      draw
      size=$(echo 1 100 4096 8192 16383 16384 20480 131072 300001 | cut -d' ' -f$((1 + state / 256 % 9)))
      case $((state / 65536 % 5)) in
        0 | 1) truncate -s "+$size" "$name" ;;
        2) zeros "$size" >>"$name" ;;
        3 | 4) seq "$state" $((state + size / 2)) | head -c "$size" >>"$name" ;;
      esac
    done
    cat "$name" | cat >"dense_$name"
  done
}

for seed in $(seq 1001 1040); do
  draw_files "$seed"
  "$pieces" dense_f1 dense_f2 dense_f3 >whole
  "$pieces" f1 f2 f3 | cmp -s whole - || fail "the holes of seed $seed change no line"
  cat f2 | "$pieces" f1 /dev/stdin f3 | cmp -s whole - || fail "giving a file of seed $seed through a pipe changes no line"
  resumes_anywhere "$pieces" f1 f2 f3 || fail "the files of seed $seed resume"
  for FAULT in larger_size smaller_size refused half_refused ignored; do
    export FAULT
    "$misinformed" f1 f2 f3 | cmp -s whole - || fail "seed $seed has the same lines with $FAULT"
    resumes_anywhere "$misinformed" f1 f2 f3 || fail "seed $seed resumes with $FAULT"
  done
done
