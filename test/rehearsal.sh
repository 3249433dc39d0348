#!/bin/sh
# Rehearses in a copy of an open box that `cp -al` made, so that both folders share one file.
set -eu
election=$(dirname "$0")/../example/election.json

fail() {
  echo "$*" >&2
  exit 1
}

refused() {
  code=0
  echo 5 1 4 | "$PROGRAM" "$@" > output 2> message || code=$?
  diff -r before box && diff -r before rehearsal || fail "$* changed a folder"
  [ "$code" = 1 ] && [ ! -s output ] || fail "$* wasn't refused"
  grep -q 'hard link.*remove the other one' message || fail "$* said: $(cat message)"
}

"$PROGRAM" init box "$election" > /dev/null
echo 5 3 1 | "$PROGRAM" vote box Amara
echo 3 6 2 | "$PROGRAM" vote box Ben
"$PROGRAM" status box > attendance
cp -a box before
cp -al box rehearsal

for folder in rehearsal box; do
  refused vote "$folder" Dev
  refused declare "$folder" Dev Undertow
  refused close "$folder"
  refused close "$folder" --allow-absent
  "$PROGRAM" status "$folder" 2>&1 | diff attendance -
done

rm -r rehearsal
echo 5 1 4 | "$PROGRAM" vote box Dev
"$PROGRAM" close box --allow-absent | grep -q 'Judges who have voted: 3 of 5'
