#!/bin/sh
# Moves boxes into the built program's folder, and keeps a box or its spare as README.md says to.
set -eu
. "$(dirname "$0")/helpers.sh"

"$PROGRAM" init empty "$election" > /dev/null
cp -a empty used
echo 5 3 1 | "$PROGRAM" vote used Amara
echo 3 6 2 | "$PROGRAM" vote used Ben

# The padding is more than a pipe holds, so it's only all written once Dev is in the booth.
for meddling in 'cp used/ballot-box box/' 'cp -a used new; mv box stale; mv new box'; do
  rm -rf box
  cp -a empty box
  { printf '%2000000s' ''; eval "$meddling"; echo 1 2 3; } | refused "hasn't voted.*changed" vote box Dev
  diff -r used box
done

for kept in empty used; do
  cp used/ballot-box box/ballot-box.spare
  echo damaged > box/ballot-box
  refused 'ballot-box.spare may be the only good copy' status box
  cp empty/ballot-box box/
  refused 'ballot-box.spare is a different box' status box

  if [ "$kept" = empty ]; then
    shred -u box/ballot-box.spare
  else
    shred -u box/ballot-box
    mv box/ballot-box.spare box/ballot-box
  fi

  "$PROGRAM" status box > /dev/null
  diff -r "$kept" box
done
