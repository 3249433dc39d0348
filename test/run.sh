#!/bin/sh
# Runs the example election through the built program.
set -eu
example=$(dirname "$0")/../example

umask 000
"$PROGRAM" init box "$example/election.json" > made
"$PROGRAM" status box | diff made -
[ "$(stat -c %a box box/* | paste -sd " ")" = "700 600" ]
