# What all of the scripts share. It has no #! line, since `stet test --scripts` would then run it.
set -eu

fail() { echo "FAILED: $1" >&2; exit 1; }

# Builds the library for C, and sets `built` to its folder. Scripts run side by side, so each gives a
# name of its own.
build_library() {
  built=$PWD/dist/test/$1
  stet build --lib c chunker.stet -o "$built/c"
}

# Compiles each of these C files into a program of the same name in `built`.
compile() {
  for c_file; do
    cc -O2 -Wall -Wextra -Werror -iquote "$built/c" "$c_file" "$built/c/libchunker.a" -o "$built/$(basename "$c_file" .c)"
  done
}
