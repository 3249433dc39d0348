#!/bin/sh
# Signals a real vote at each of its syncs, and checks what's left.
set -eu
election=$(dirname "$0")/../example/election.json

if ! strace -o /dev/null true; then
  echo "strace can't run here" > "$SKIP_FILE"
  exit 0
fi

"$PROGRAM" init before "$election"
cp -a before after
echo 1 2 3 | strace -f -o syncs -e fsync "$PROGRAM" vote after Dev

vote_until() {
  rm -rf box
  cp -a before box
  echo 1 2 3 | strace -f -o /dev/null -e "inject=fsync:signal=$1:when=$2" "$PROGRAM" vote box Dev || :
}

version() {
  for name in before after; do
    if diff -r "$name" box > /dev/null; then echo "$name"; return; fi
  done
  echo "the folder is neither version: $(ls -A box)" >&2
  return 1
}

for sync in $(seq "$(grep -c 'fsync(' syncs)"); do
  vote_until KILL "$sync"
  "$PROGRAM" status box
  version >> recovered

  # A signal that can be held off leaves nothing to recover.
  vote_until TERM "$sync"
  version
done

[ "$(uniq recovered | paste -sd ' ')" = "before after" ]
