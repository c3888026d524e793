#!/bin/sh
# Runs the demo, whose path is the argument, on real files.
set -eu
pieces=$(realpath "$1")
folder=$(mktemp -d)
trap 'rm -r "$folder"' EXIT
cd "$folder"

fail() { echo "FAILED: $1" >&2; exit 1; }
is_refused() { status=0; "$pieces" "$@" >/dev/null 2>&1 || status=$?; [ "$status" = 1 ]; }

# Resumes from each checkpoint of these files. The file /dev/stdin is a pipe that has `large` in it.
resumes_anywhere() {
  cat large | "$pieces" "$@" >all
  line=1
  for saved in $(cut -d' ' -f5 all); do
    line=$((line + 1))
    cat large | "$pieces" --resume "$saved" "$@" >rest || fail "resuming $* succeeds"
    tail -n "+$line" all | cmp -s - rest || fail "resuming $* prints the lines from $line on"
  done
}

seq 1 200000 >large
for n in $(seq 100 199); do seq "$n" 500 >"tiny$n"; done
: >empty
{ echo head; head -c 1000000 /dev/zero; echo tail; } >sparse
set -- tiny10* large empty sparse tiny1[1-9]*

"$pieces" "$@" >whole
[ "$(awk '{ total += $3 } END { print total }' whole)" -eq "$(cat "$@" | wc -c)" ] || fail "the sizes add up"
[ "$(awk '$1 == "zeros" { print $3 }' whole)" = 1000000 ] || fail "the zeros are one piece"

resumes_anywhere "$@"

# These read as more than their reported size, as less, and as a pipe. Not every system has them.
for odd in /proc/version /sys/devices/system/cpu/online /dev/stdin; do
  [ -r "$odd" ] || continue
  resumes_anywhere "$odd" large
  resumes_anywhere sparse "$odd" tiny100 large
  resumes_anywhere large "$odd"
done

"$pieces" large | cut -d' ' -f4 | sort >alone
cut -d' ' -f4 whole | sort | comm -13 - alone >new
[ -s alone ] && [ ! -s new ] || fail "a large file has the same pieces wherever it is"

checkpoint=$(tail -n 1 whole | cut -d' ' -f5)
is_refused --resume "ff${checkpoint#??}" "$@" || fail "a damaged checkpoint is refused"
is_refused --resume "$checkpoint" large || fail "files that end before the checkpoint are refused"
is_refused missing || fail "a missing file is reported"
