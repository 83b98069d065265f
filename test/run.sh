#!/bin/sh
# Tries the built program, $PROGRAM, in an empty folder.
set -eu

# The same canal always gives the same results and the same picture.
"$PROGRAM" > first
"$PROGRAM" --out again.svg > second
cmp first second
cmp ferry.svg again.svg

# The usual canal is chosen for this moment.
grep -qF 'Her mother is well. The ferry has entered a field.' first
