#!/bin/sh
# Runs the demo, whose path is the argument, on real files.
set -eu
pieces=$(realpath "$1")
folder=$(mktemp -d)
trap 'rm -r "$folder"' EXIT
cd "$folder"

fail() { echo "FAILED: $1" >&2; exit 1; }
is_refused() { status=0; "$pieces" "$@" >/dev/null 2>&1 || status=$?; [ "$status" = 1 ]; }

seq 1 200000 >large
for n in $(seq 100 199); do seq "$n" 500 >"tiny$n"; done
: >empty
{ echo head; head -c 1000000 /dev/zero; echo tail; } >sparse
set -- tiny10* large empty sparse tiny1[1-9]*

"$pieces" "$@" >whole
[ "$(awk '{ total += $3 } END { print total }' whole)" -eq "$(cat "$@" | wc -c)" ] || fail "the sizes add up"
[ "$(awk '$1 == "zeros" { print $3 }' whole)" = 1000000 ] || fail "the zeros are one piece"

line=1
for checkpoint in $(cut -d' ' -f5 whole); do
  line=$((line + 1))
  "$pieces" --resume "$checkpoint" "$@" >rest
  tail -n "+$line" whole | cmp -s - rest || fail "resuming prints the lines from $line on"
done

"$pieces" large | cut -d' ' -f4 | sort >alone
cut -d' ' -f4 whole | sort | comm -13 - alone >new
[ -s alone ] && [ ! -s new ] || fail "a large file has the same pieces wherever it is"

is_refused --resume "ff${checkpoint#??}" "$@" || fail "a damaged checkpoint is refused"
is_refused --resume "$checkpoint" large || fail "files that end before the checkpoint are refused"
is_refused missing || fail "a missing file is reported"

# Linux says that this file is empty, though it isn't.
if [ -r /proc/version ]; then
  "$pieces" /proc/version large >whole
  "$pieces" --resume "$(sed -n 3p whole | cut -d' ' -f5)" /proc/version large >rest
  tail -n +4 whole | cmp -s - rest || fail "resuming skips a file whose reported size is wrong"
fi
