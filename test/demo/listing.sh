# Lists the pieces of real files, and resumes the listing.
. test/demo/helpers.sh

# Runs the demo so that the file /dev/stdin is a pipe that has `large` in it.
with_a_pipe() { cat large | "$pieces" "$@"; }

check_resuming() {
  with_a_pipe "$@" >whole
  resumes_anywhere with_a_pipe "$@" || fail "every line resumes with: $*"
}

seq 1 200000 >large
for n in $(seq 100 199); do seq "$n" 500 >"tiny$n"; done
: >empty
{ echo head; zeros 1000000; echo tail; } >sparse
set -- tiny10* large empty sparse tiny1[1-9]*

"$pieces" "$@" >whole
[ "$(awk '{ total += $3 } END { print total }' whole)" -eq "$(cat "$@" | wc -c)" ] || fail "the sizes add up"
[ "$(awk '$1 == "zeros" { print $3 }' whole)" = 1000000 ] || fail "the zeros are one piece"
resumes_anywhere "$pieces" "$@" || fail "every line resumes, with tiny, large, empty and sparse files"

"$pieces" large | cut -d' ' -f4 | sort >alone
cut -d' ' -f4 whole | sort | comm -13 - alone >new
[ -s alone ] && [ ! -s new ] || fail "a large file has the same pieces wherever it is"

checkpoint=$(tail -n 1 whole | cut -d' ' -f5)
run_pieces --resume "ff${checkpoint#??}" "$@"
was_refused "the checkpoint: it is damaged" || fail "a damaged checkpoint is refused"
run_pieces --resume "$checkpoint" large
was_refused "$too_few_files" || fail "files that end before the checkpoint are refused"
run_pieces missing
was_refused "missing: $no_such_file" || fail "a missing file is reported"

# These read as more than their reported size, as less, and as a pipe. Not every system has them.
for odd in /proc/version /sys/devices/system/cpu/online /dev/stdin; do
  [ -r "$odd" ] || continue
  check_resuming "$odd" large
  check_resuming sparse "$odd" tiny100 large
  check_resuming large "$odd"
done
