# What the shell scripts share. This has no #! line, so that it isn't run as a test.
election=$(dirname "$0")/../example/election.json

fail() {
  echo "$*" >&2
  exit 1
}

# Runs a command, which has to exit with 1, print nothing, and give a reason that matches $1.
refused() {
  reason=$1
  shift
  code=0
  "$PROGRAM" "$@" > output 2> message || code=$?
  [ "$code" = 1 ] && [ ! -s output ] && grep -q "$reason" message ||
    fail "$* exited with $code, and said: $(cat output message)"
}
