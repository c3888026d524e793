# Runs the demo on the log that README.md warns of.
. test/demo/helpers.sh

# Takes a port and a script for sed. It lists the pieces of the edited log in `after`, and the
# offsets and sizes of those that the first log doesn't have in `new`.
edit_log() {
  seq -f "%07.0f INFO health check passed for the upstream service on port $1, nothing to do" 100000 >log
  sed "$2" log >log2
  "$pieces" log >before
  "$pieces" log2 >after
  awk 'FILENAME == "before" { stored[$4]; next } !($4 in stored) { print $2, $3 }' before after >new
}

edit_log 2415 1d
[ "$(wc -l <after)" -eq 524 ] && [ "$(wc -l <new)" -eq 524 ] || fail "with a mark in every line, all the pieces are new"
[ "$(awk '$3 == 16426' after | wc -l)" -eq 521 ] || fail "with a mark in every line, nearly all the pieces have one size"

edit_log 2414 1d
[ "$(wc -l <after)" -eq 88 ] && [ "$(cat new)" = "0 89152" ] || fail "with no mark in the lines' shared text, only the first piece is new"

for edit in '$p' '500s/^/longer /'; do
  edit_log 2415 "$edit"
  [ "$(wc -l <new)" -eq 1 ] || fail "appending a line or changing one costs one piece: $edit"
done
