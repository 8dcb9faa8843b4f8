#!/bin/sh
# Runs the built program, $PROGRAM, on real files. It starts in an empty folder.
set -eu

printf 'Dogs subject chase\nchase verb\ncats. object chase\n' > marks.txt
"$PROGRAM" marks.txt > printed.svg
"$PROGRAM" --finished finished.svg < marks.txt
cmp printed.svg finished.svg
grep -q '>cats<' finished.svg

code=0
echo 'Stop verb' | "$PROGRAM" --finished finished.svg 2> error.txt || code=$?
[ "$code" = 1 ]
grep -q 'line 1: "Stop" has no subject' error.txt
cmp printed.svg finished.svg

# The marks are safe on standard input too.
cp marks.txt before.txt
code=0
"$PROGRAM" --finished marks.txt < marks.txt 2> error.txt || code=$?
cmp marks.txt before.txt
[ "$code" = 2 ]
