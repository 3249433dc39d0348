#!/bin/sh
# Rehearses in a copy of an open box that `cp -al` made, so that both folders share one file.
set -eu
. "$(dirname "$0")/helpers.sh"

stopped_by_link() {
  echo 5 1 4 | refused 'hard link.*remove the other one' "$@"
  diff -r before box && diff -r before rehearsal || fail "$* changed a folder"
}

"$PROGRAM" init box "$election" > /dev/null
echo 5 3 1 | "$PROGRAM" vote box Amara
echo 3 6 2 | "$PROGRAM" vote box Ben
"$PROGRAM" status box > attendance
cp -a box before
cp -al box rehearsal

for folder in rehearsal box; do
  stopped_by_link vote "$folder" Dev
  stopped_by_link declare "$folder" Dev Undertow
  stopped_by_link close "$folder"
  stopped_by_link close "$folder" --allow-absent
  "$PROGRAM" status "$folder" 2>&1 | diff attendance -
done

rm -r rehearsal
echo 5 1 4 | "$PROGRAM" vote box Dev
"$PROGRAM" close box --allow-absent | grep -q 'Judges who have voted: 3 of 5'
