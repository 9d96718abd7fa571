#!/bin/sh
# Runs the built program, $PROGRAM, on the demo race. It starts in an empty folder.
set -e

"$PROGRAM" demo -o race.cap
"$PROGRAM" demo | cmp - race.cap
