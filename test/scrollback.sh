#!/bin/sh
# Votes in a real terminal that has no alternate screen, and reads its scrollback as the next judge
# could.
set -eu
. "$(dirname "$0")/helpers.sh"

terminal() { tmux -u -S socket -f /dev/null "$@"; }

if ! terminal new-session -d -x 80 -y 24 'timeout --foreground -s KILL 60 sh'; then
  echo "tmux can't run here" > "$SKIP_FILE"
  exit 0
fi

trap 'terminal kill-server' EXIT
terminal set-option -g -w alternate-screen off

wait_for() {
  for _ in $(seq 200); do
    if terminal capture-pane -p | grep -q "$1"; then return; fi
    sleep 0.1
  done

  fail "the screen never showed $1"
}

fill_in_paper() {
  terminal send-keys "\"\$PROGRAM\" vote box $1" Enter
  wait_for "Ballot for $1"
  terminal send-keys Enter Down Enter Down Enter
  wait_for "3. Small Hours"
}

cast() {
  terminal send-keys y
  wait_for "$1's ballot is in the box"
  if terminal capture-pane -p -J -S - | grep "Small Hours" >&2; then
    fail "$1's paper can still be read"
  fi
}

"$PROGRAM" init box "$election" > /dev/null

fill_in_paper Amara
cast Amara

fill_in_paper Ben
terminal send-keys C-l
cast Ben

# A smaller window has no room for the top of the paper, so the terminal scrolls that away.
fill_in_paper Dev
terminal resize-window -x 70 -y 12
cast Dev
