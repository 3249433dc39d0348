#!/bin/sh
# Runs the example election through the built program.
set -eu
. "$(dirname "$0")/helpers.sh"

umask 000
"$PROGRAM" init box "$election" > made
"$PROGRAM" status box | diff made -
[ "$(stat -c %a box box/* | paste -sd " ")" = "700 600" ]

votes='Amara 5 3 1
Ben 3 6 2
Chloé 2 3 5
Dev 5 1 4
Elin 3 2 6'

echo "$votes" | while read -r judge ranking; do
  echo "$ranking" | "$PROGRAM" vote box "$judge"
  if "$PROGRAM" count box; then exit 1; fi
done

# The same votes, all at once, make the same files.
"$PROGRAM" init rush "$election"
echo "$votes" | tac | {
  while read -r judge ranking; do
    while echo "$ranking" | "$PROGRAM" vote rush "$judge" 2>&1 | grep 'another command'; do :; done &
  done
  wait
}
diff -r box rush

"$PROGRAM" close box > result
[ "$(tail -n 1 result)" = "Winner: Small Hours" ]
"$PROGRAM" count box | diff result -
[ "$(stat -c %a box/*)" = 600 ]

# Closing again doesn't erase an archive that's made of hard links.
cp -al box archive
"$PROGRAM" close box | diff result -
"$PROGRAM" count archive | diff result -
echo 1 2 3 | "$PROGRAM" vote archive Dev 2>&1 | grep 'voting has closed'

code=0
"$PROGRAM" count box > /dev/full || code=$?
[ "$code" = 3 ]
