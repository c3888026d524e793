#!/bin/sh
# Builds the demo, and runs the scripts in test/demo/ on it. It runs in the package's folder. To run
# only some, name them, as in `test/demo.sh test/demo/holes.sh`.
. test/common.sh

build_library demo
compile hosts/c/pieces.c test/demo/*.c

[ $# -gt 0 ] || set -- test/demo/*.sh
for script; do
  [ "$script" = test/demo/helpers.sh ] || built=$built sh "$script" || fail "$script"
done
