#!/bin/sh
# Draws both copies of each example, and of a sentence that's far longer than any learner's.
set -eu

# Checks that the finished copy has one text for each word, and the practice copy one blank. It
# takes the marks, and any more options.
check() {
  "$PROGRAM" "$@" --finished finished.svg --practice practice.svg
  words=$(grep -vc '^# ' "$1")
  [ "$(grep -c '<text' finished.svg)" = "$words" ]
  [ "$(grep -c '<rect y=' practice.svg)" = "$words" ]
  [ "$(grep '<line' finished.svg)" = "$(grep '<line' practice.svg)" ]
}

top="$(dirname "$0")/.."
for example in "$top"/examples/*.txt; do check "$example"; done

# Checks that the README shows each line of its input.
is_in_readme() {
  while IFS= read -r line; do grep -qxF "    $line" "$top/README.md"; done
}

# The README begins with this sentence, this command and the pictures that it saves.
first='tmp/main examples/son.txt --finished tmp/finished.svg --practice tmp/practice.svg'
is_in_readme < "$top/examples/son.txt"
echo "$first" | is_in_readme
mkdir tmp examples
ln -s "$PROGRAM" tmp/main
cp "$top/examples/son.txt" examples
$first > printed.txt 2>&1
[ ! -s printed.txt ]
for copy in finished practice; do cmp "tmp/$copy.svg" "$top/examples/pictures/son-$copy.svg"; done

# 500 clauses, each raised on the one before, and each with a fork and a slant.
awk 'BEGIN {
  print "I subject v0\nv0 verb"
  for (n = 1; n <= 500; n++) {
    print "a" n " subject v" n "\nand conjunction b" n "\nb" n " subject v" n
    print "v" n " object-clause v" (n - 1) "\noften adverb v" n
  }
}' > long.txt
check long.txt
check long.txt --blank 60

# Checks that each copy's sheets have all the lesson's words, and its numbers in order.
check_lesson() {
  rm -f key-*.svg work-*.svg
  "$PROGRAM" "$@" --paper a4 --finished key.svg --practice work.svg > saved.txt
  words=$(grep -Evc '^(# |---)' "$1")
  seq -f '%.0f.' "$(($(grep -c '^---' "$1") + 1))" > numbers.txt
  for copy in key work; do
    grep -o "^$copy-[^:]*" saved.txt | while read -r sheet; do cat "$sheet"; done > "$copy.txt"
    [ "$(grep -c 'rotate(' "$copy.txt")" = "$words" ]
    sed -n 's/^<text x="48".*>\([0-9]*\.\)<.*/\1/p' "$copy.txt" | cmp - numbers.txt
  done
  [ "$(grep '<line' key.txt)" = "$(grep '<line' work.txt)" ]
}

# The README shows this lesson, and what it prints.
check_lesson "$top/examples/lessons/monday.txt"
cat "$top/examples/lessons/monday.txt" saved.txt | is_in_readme

# A year of lessons in one file.
for _ in $(seq 200); do cat "$top/examples/lessons/monday.txt"; echo ---; done | sed '$d' > year.txt
check_lesson year.txt
check_lesson year.txt --blank 34

# The README shows this quiz, and what's said if its blanks are too short.
grep -qxF '    tmp/main examples/dog.txt --blank 30 --finished quiz-key.svg --practice quiz.svg' "$top/README.md"
check "$top/examples/dog.txt" --blank 30 2> note.txt
[ ! -s note.txt ]
[ "$(grep -Ec '<rect y="-29" width="11[45]"' practice.svg)" = 10 ]
check "$top/examples/dog.txt" --blank 20 2> note.txt
grep -qxF "    $(cat note.txt)" "$top/README.md"
[ -s note.txt ]
