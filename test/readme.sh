#!/bin/sh
# Checks that each `sh` or `c` block in README.md prints the `output` block that follows it. It runs
# in the package's folder.
. test/common.sh

build_library readme
compile hosts/c/pieces.c

# The examples run in a folder of their own, which has the demo as dist/pieces.
examples=$built/examples
rm -rf "$examples"
mkdir -p "$examples/dist"
cp "$built/pieces" "$examples/dist"
awk -v folder="$examples" '
  /^```(sh|c)$/ { count++ }
  /^```/ { kind = substr($0, 4); next }
  kind { print >(folder "/example" count "." kind) }
' README.md
cd "$examples"

for example in *.sh *.c; do
  name=${example%.*}
  case $example in
    *.sh) sh -e "$example" ;;
    *.c) compile "$example"; "$built/$name" ;;
  esac >printed
  diff "$name.output" printed || fail "README.md shows what $example prints"
done
