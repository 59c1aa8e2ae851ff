#!/bin/sh
# Runs the built program, $PROGRAM, in an empty folder.
set -eu

"$PROGRAM" init
"$PROGRAM" add Auk 900000
"$PROGRAM" ratings | grep -q '^Auk  *900000$'
