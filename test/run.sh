#!/bin/sh
# Tries the built program, $PROGRAM, in an empty folder.
set -eu

# The same canal always gives the same results and the same picture.
"$PROGRAM" > first
"$PROGRAM" --out again.svg > second
cmp first second
cmp ferry.svg again.svg

# The usual canal is chosen for this moment.
grep -qF 'Her mother is well. The ferry has entered a field.' first

# A guest may have any number of lines. None of these applies, so they change nothing.
echo 'guest Adjoa, who has thought of everything' > short.txt
{ cat short.txt; yes 'rest when jaw > 3 and beat < 0' | head -n 100000; } > long.txt
"$PROGRAM" --guests short.txt --follow Adjoa > short
"$PROGRAM" --guests long.txt --follow Adjoa --out again.svg > long
cmp short long
cmp ferry.svg again.svg

# Checks that each line of output that README.md shows under a heading is a line of this file.
readme="$(dirname "$0")/../README.md"
is_as_shown() {
  sed -n "/^## $1\$/,/^## /s/^    //p" "$readme" | grep -vE '^(stet |tmp/main| *\.\.\.$)' > shown
  ! grep -vxFf "$2" shown && [ -s shown ]
}

is_as_shown 'Run a tournament' first

# The guest in README.md runs as written, and does as well as it says.
sed -n '/^```$/,/^```$/p' "$readme" | grep -v '^```$' > guests.txt
"$PROGRAM" --guests guests.txt --follow Adjoa > followed
is_as_shown 'Enter strongwomen of your own' followed
grep -q '^2  Adjoa, who waits for a fresh rival ' followed
grep -qxF 'Adjoa against Fatou: north drew, south won' followed
grep -qxF '  20  The roof has left.' followed

# The picture can't go where the report does.
is_refused() {
  status=0
  "$PROGRAM" "$@" 2> complaint || status=$?
  [ "$status" = 2 ] && grep -q 'standard output' complaint
}

is_refused --out /dev/stdout > a.svg
is_refused --out b.svg > b.svg
is_refused > ferry.svg
printed=$(is_refused --out /dev/stdout)
[ -z "$printed$(cat a.svg b.svg ferry.svg)" ]
"$PROGRAM" --out /dev/null > /dev/null
