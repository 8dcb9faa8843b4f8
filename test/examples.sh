#!/bin/sh
# Draws both copies of each example, and of a sentence that's far longer than any learner's.
set -eu

# Checks that the finished copy has one text for each word, and the practice copy one blank.
check() {
  "$PROGRAM" "$1" --finished finished.svg --practice practice.svg
  words=$(grep -vc '^# ' "$1")
  [ "$(grep -c '<text' finished.svg)" = "$words" ]
  [ "$(grep -c '<rect y=' practice.svg)" = "$words" ]
  [ "$(grep '<line' finished.svg)" = "$(grep '<line' practice.svg)" ]
}

for example in "$(dirname "$0")"/../examples/*.txt; do check "$example"; done

# 500 clauses, each raised on the one before, and each with a fork and a slant.
awk 'BEGIN {
  print "I subject v0\nv0 verb"
  for (n = 1; n <= 500; n++) {
    print "a" n " subject v" n "\nand conjunction b" n "\nb" n " subject v" n
    print "v" n " object-clause v" (n - 1) "\noften adverb v" n
  }
}' > long.txt
check long.txt
