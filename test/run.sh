#!/bin/sh
# Runs the built program, $PROGRAM, on real files. It starts in an empty folder.
set -eu
. "$(dirname "$0")/helpers.sh"

printf 'Dogs subject chase\nchase verb\ncats. object chase\n' > marks.txt
"$PROGRAM" marks.txt > printed.svg
"$PROGRAM" --finished finished.svg < marks.txt
cmp printed.svg finished.svg
grep -q '>cats<' finished.svg

echo 'Stop verb' | exits_with 1 --finished finished.svg
grep -q 'line 1: "Stop" has no subject' error.txt
cmp printed.svg finished.svg

cp marks.txt marks-before.txt
echo 'Ask about the bus pass.' > note.txt
cp note.txt note-before.txt

# Expects a run to be refused, and to leave the marks and the note as they were.
is_refused() {
  exits_with 2 "$@"
  cmp marks.txt marks-before.txt
  cmp note.txt note-before.txt
}

# The marks are safe on standard input too, and behind a link.
ln -s marks.txt link.svg
is_refused --finished marks.txt < marks.txt
cat marks-before.txt | is_refused --practice marks.txt
is_refused marks.txt --finished link.svg

# So is any other file that isn't a picture, by whatever name it's reached.
ln -s note.txt near.svg
ln -s near.svg far.svg
ln note.txt hard.svg
for name in note.txt near.svg far.svg hard.svg; do
  is_refused marks.txt --finished new.svg --practice "$name" > printed.txt
  grep -qF "$name" error.txt
  cmp "$name" note-before.txt
  [ ! -e new.svg ]
  [ ! -s printed.txt ]
done

# Devices and pipes hold nothing to lose. Nor does a standard stream, which is only added to.
"$PROGRAM" marks.txt --finished /dev/null
mkfifo pipe
timeout 20 cat pipe > piped.svg &
"$PROGRAM" marks.txt --finished pipe
wait
cmp piped.svg printed.svg
for name in /dev/stdout /dev/stderr /dev/fd/1 /dev/fd/2; do
  cp note.txt page.html
  "$PROGRAM" marks.txt --finished "$name" >> page.html 2>&1
  cat note.txt printed.svg | cmp - page.html
done

# A name that leads nowhere is a picture that can't be saved, and not a file that can't be read.
ln -s loop.svg loop.svg
exits_with 3 marks.txt --finished loop.svg
