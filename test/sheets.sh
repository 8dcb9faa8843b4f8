#!/bin/sh
# Saves a lesson's sheets among real folders and links. It starts in an empty folder.
set -eu
. "$(dirname "$0")/helpers.sh"

# The second sentence is too wide for the first one's sheet.
printf 'Oh interjection\n---\nOh%050d interjection\n' 0 > lesson.txt
cp lesson.txt before.txt

# Takes the exit code to expect, and any more options.
save() {
  exits_with "$@" lesson.txt --paper a4 --finished out/key.svg > printed.txt
  cmp lesson.txt before.txt
}

start_again() {
  rm -rf out
  mkdir out
}

start_again
save 0
cp -r out key

# A sheet's name may be a link, even to another folder.
start_again
ln -s ../elsewhere.svg out/key-2.svg
save 0
cmp elsewhere.svg key/key-2.svg

# But not to the marks.
start_again
ln -s ../lesson.txt out/work-2.svg
save 2 --practice out/work.svg
[ "$(ls out)" = work-2.svg ]

# Nor to any other file that isn't a picture, even from the last sheet.
start_again
echo note > note.txt
ln -s ../note.txt out/work-2.svg
save 2 --practice out/work.svg
[ "$(ls out)" = work-2.svg ]
[ "$(cat note.txt)" = note ]
[ ! -s printed.txt ]

# Nor may the two copies be in one folder that has two names.
start_again
ln -s out same
save 2 --practice same/key.svg
[ -z "$(ls out)" ]

# Nor may any sheet lead to any other, whether or not that exists yet.
for link in key-2.svg work-1.svg work-2.svg; do
  start_again
  echo '<svg/>' > out/key-1.svg
  ln -s key-1.svg "out/$link"
  save 2 --practice out/work.svg
  [ "$(cat out/key-1.svg)" = '<svg/>' ]
  [ ! -s printed.txt ]

  rm out/key-1.svg
  save 2 --practice out/work.svg
  [ ! -e out/key-1.svg ] || cmp out/key-1.svg key/key-1.svg
done

# A name that leads nowhere stops the run in its turn.
start_again
ln -s work-1.svg out/work-1.svg
save 3 --practice out/work.svg
cmp out/key-2.svg key/key-2.svg
[ "$(wc -l < printed.txt)" -eq 2 ]
[ ! -e out/work-2.svg ]
