# Changes files while the demo reads them.
. test/demo/helpers.sh
meddled=$built/meddled_pieces

changed() { echo "pieces: $1: it changed while it was read"; }

# Takes a command and the names. It runs the command after the demo's first line. The demo can't
# get far into a new `big` before that's done, since nothing is reading its output.
meddle() {
  command=$1
  shift
  rm -f big
  cp -p original big
  run "$pieces" "$@" | { read -r line; sh -c "$command"; echo "$line"; cat; } >out
}

make_a_b_c
seq 1 20000000 >original
touch -d yesterday original
"$pieces" original a >whole
overwrite="printf 9 | dd of=big conv=notrunc status=none"

meddle "$overwrite" big a
ended_with 3 "$(changed big)" && cmp -s whole out || fail "a file that's overwritten is named"
meddle "printf 9 >>big" big a
ended_with 3 "$(changed big)" || fail "a file that grows is named"
[ "$(wc -l <out)" -eq 2612 ] && "$pieces" big a | cmp -s - out || fail "a file that grows is read to its new end"
meddle "truncate -s 100000000 big" big a
ended_with 3 "$(changed big)" || fail "a file that's cut short is named"
[ "$(wc -l <out)" -eq 1568 ] && "$pieces" big a | cmp -s - out || fail "the lines of a file that's cut short stop where it now does"

for command in "rm big" "cp a other; mv other big"; do
  meddle "$command" big a
  ended_with 0 "" && cmp -s whole out || fail "it's no change to: $command"
done

meddle "$overwrite" big missing
ended_with 1 "$(changed big; echo "pieces: missing: $no_such_file")" || fail "a failure outranks a change"

if [ -r /proc/version ]; then
  "$pieces" /proc/version >out || fail "a file that's longer than its reported size hasn't changed"
fi

echo tiny >tiny
: >empty
truncate -s 1000000 hole
for n in $(seq 14); do echo "$n" >>striped; truncate -s +20000 striped; done
touch -d @1000000000.5 time a tiny empty hole striped

# Whether `out`, which has both streams, names f once, before the line with f's last byte. Only
# `tiny` comes after f, and every other line is whole.
names_f_in_time() {
  awk -v message="$(changed f)" '
    $0 == message { count++; printed = end; next }
    NF != 5 || length($5) != 132 { is_garbled = 1 }
    { end = $2 + $3 }
    END { exit is_garbled || count != 1 || printed >= end - 5 }
  ' out
}

# Takes a file, a command, the exit code that's right and the demo's arguments. It runs the demo on
# a new copy f of the file for each moment at which the command could come.
at_every_moment() {
  source=$1 change=$2 code=$3
  shift 3
  for moment in $(seq 1000); do
    at="$source, in $*, with $change at moment $moment"
    rm -f f link
    cp -p "$source" f
    status=0
    CHANGE=$change MOMENT=$moment "$meddled" "$@" >out 2>&1 || status=$?
    [ "$status" != 99 ] || break
    [ "$status" = "$code" ] || fail "$at exits with $code"
    if [ "$code" = 3 ]; then names_f_in_time || fail "$at is named in time"; fi
    if [ "$code" = 0 ]; then cmp -s whole out || fail "$at makes no difference"; fi
  done
  [ "$moment" -gt 1 ] || fail "$at is read"
}

# Takes a file and the demo's arguments. The size and each half of the time change by themselves.
with_every_change() {
  file=$1
  shift
  cp "$file" f
  "$pieces" "$@" >whole
  at_every_moment "$file" "printf 9 >>f; touch -r time f" 3 "$@"
  [ ! -s "$file" ] || at_every_moment "$file" "truncate -s -1 f; touch -r time f" 3 "$@"
  at_every_moment "$file" "touch -d @999999999.5 f" 3 "$@"
  at_every_moment "$file" "touch -d @1000000000.500001 f" 3 "$@"
  at_every_moment "$file" "rm f" 0 "$@"
  at_every_moment "$file" "echo other >other; mv other f" 0 "$@"
  at_every_moment "$file" "ln f link; chmod 400 f; touch -a f" 0 "$@"
}

for file in a tiny empty hole striped; do with_every_change "$file" tiny f tiny; done
with_every_change tiny tiny --unchanged f tiny
with_every_change a --resume "$("$pieces" tiny a | sed -n 3p | cut -d' ' -f5)" tiny --unchanged f tiny

# A file may be cut inside a hole that the demo has already found.
at_every_moment hole "truncate -s 700000 f" 3 tiny f tiny

# The demo has begun to read p by the time that it's touched, since `a` doesn't fit in a pipe.
mkfifo p
timeout 20 sh -c '{ cat a; touch -d yesterday p; cat a; } >p' &
timeout 20 "$pieces" p >out 2>message && [ ! -s message ] || fail "a pipe isn't checked"
wait $!
