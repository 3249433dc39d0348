#!/bin/sh
# Stops a real vote, declaration or close at each call that changes the disk, then stops the recovery
# in the same way, and checks what's left.
set -eu
. "$(dirname "$0")/helpers.sh"

if ! strace -o /dev/null true; then
  echo "strace can't run here" > "$SKIP_FILE"
  exit 0
fi

# Copies a folder to box/. The version that a change replaces is kept open as file 3, which shows
# what becomes of it.
restore() {
  rm -rf box
  cp -a "$1" box
  exec 3< /dev/null
  for file in box/*; do
    if cmp -s "$file" before/ballot-box; then exec 3< "$file"; fi
  done
}

# Runs a command, and lists its calls that change the disk, as in fsync:when=3. That leaves out
# the `???()` that strace may log for a thread which ends with the program.
steps_of() {
  echo 1 2 3 | strace -f -o calls -e pwrite64,fsync,renameat2,unlinkat "$PROGRAM" "$@" > /dev/null
  awk -F '[ (]+' '/\(/ && $2 != "???" { print $2 ":when=" ++seen[$2] }' calls
}

# Runs a command with a fault, keeps its output, and returns its exit code.
run_with() {
  fault=$1
  shift
  echo 1 2 3 | strace -f -o /dev/null -e "inject=$fault" "$PROGRAM" "$@" > output
} 2> /dev/null

kill_at() {
  at=$1
  shift
  code=0
  run_with "$at:signal=KILL" "$@" || code=$?
  [ "$code" = 137 ] || fail "$* wasn't killed at $at"
  [ ! -s output ] || fail "$* printed something before $at"
}

# Prints which version box/ holds, and fails if there's anything else, or the old one survives.
version() {
  if diff -r before box > /dev/null; then echo before; return; fi
  diff -r after box > /dev/null || fail "the folder is neither version: $(ls -A box)"
  left=$(tr -d '\0' < /dev/fd/3 | wc -c)
  [ "$left" = 0 ] || fail "the old version is left"
  echo after
}

recover() {
  "$PROGRAM" status box > /dev/null 2>&1 || fail "recovery failed"
  version
}

# Tries every fault on a command that changes box/, starting from before/.
try_faults() {
  restore before
  steps=$(steps_of "$@")
  rm -rf after recovered
  mv box after

  for step in $steps; do
    restore before
    kill_at "$step" "$@"
    rm -rf killed
    cp -a box killed
    settled=$(recover)
    echo "$settled" >> recovered

    # Killing the recovery, twice over, doesn't change how it ends.
    restore killed
    for recovery_step in $(steps_of status box 2> /dev/null); do
      restore killed
      kill_at "$recovery_step" status box
      run_with "$recovery_step:signal=KILL" status box || :
      [ "$(recover)" = "$settled" ] || fail "$*, killed at $step and then at $recovery_step"
    done

    # A signal that can be held off leaves nothing to recover.
    restore before
    run_with "$step:signal=TERM" "$@" || :
    version > /dev/null

    # A failing disk is reported, and the command can then be finished.
    restore before
    if run_with "$step:error=EIO" "$@"; then fail "$* hid an error at $step"; fi
    [ ! -s output ] || fail "$* printed something despite an error at $step"
    settled=$(recover)
    if [ "$settled" = before ]; then echo 1 2 3 | "$PROGRAM" "$@" > /dev/null; fi
    [ "$(version)" = after ] || fail "$* couldn't be finished after an error at $step"
  done

  [ "$(uniq recovered | paste -sd ' ')" = "before after" ] || fail "$* has no single turning point"
}

"$PROGRAM" init before "$election" > /dev/null
try_faults vote box Dev

# This time the ballot goes in among others, one of which is the same.
echo 5 3 1 | "$PROGRAM" vote before Amara
echo 1 2 4 | "$PROGRAM" vote before Chloé
echo 1 2 3 | "$PROGRAM" vote before Ben
try_faults vote box Dev

try_faults declare box Dev "Small Hours"
try_faults close box --allow-absent

# These three ballots leave books 1, 2 and 3 level, so closing opens a runoff among them.
rm -r before
sed 's/"places"/"runoff": true, &/' "$election" > runoff.json
"$PROGRAM" init before runoff.json > /dev/null
echo 1 2 3 | "$PROGRAM" vote before Amara
echo 2 3 1 | "$PROGRAM" vote before Ben
echo 3 1 2 | "$PROGRAM" vote before Chloé
try_faults close box --allow-absent

"$PROGRAM" close before --allow-absent | grep 'The runoff is open'
echo 3 2 1 | "$PROGRAM" vote before Amara
try_faults vote box Dev
try_faults close box --allow-absent
