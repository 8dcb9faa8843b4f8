# Notes

## Rules that must always hold
1. Every word of my sentence is on the diagram exactly once, spelled as the learner spelled it.
2. A word is in parentheses if I marked it as implied, and the program puts them around no other.
3. Nothing collides: no word touches another word or a line, lines only meet where they're joined, and nothing runs off the page.
4. A word's role decides the shape of its line, and the word is attached to the one that I said it belongs to.
5. The practice copy has the same lines in the same places, with a blank that's big enough to write in, at full size, wherever the finished copy has a word.
6. If my marks make no sense, I'm told which line to mend, and none of my files is changed.
7. A helping verb is only ever drawn with a verb, and never as if it were a conjunction.
8. Two things raised from one line, or from its forks, never reach over or under each other, unless they're on different branches of one fork.
9. The practice copy's sentence is just as the learner wrote it, spaces included, when I mark it so.
10. Every sentence of my lesson is on exactly one sheet of each copy, whole, in order, and drawn just as it is alone, at full size.
11. Nothing on a sheet touches another sentence, a number or the foot, or comes within 10 mm of the paper's edge.
12. The key and the worksheet have the same sheets, with the same lines in the same places.
13. `--blank` never changes a word's spelling, the shape of its line, or what it's attached to. Without it, each blank's length goes by its word alone.
14. A picture that I print has every word, or every blank.
15. Saving a picture never destroys a file that isn't a picture.

## Other rules

### Reading the marks
- Without `--paper`, a file holds one sentence. With it, the hyphens between sentences may have space around them, and a stretch with no marks is skipped and takes no number.
- Only the first mistake is reported. In a lesson that's the earliest sentence's, even if it's only too large for the paper, and lines are counted from the lesson's top.
- Every clause needs a subject and every preposition an object, even if it's implied.
- Commas, double quotes, rows of dots and the like at a word's ends are left off the diagram, and kept in the practice copy's sentence. Apostrophes and hyphens always stay, and so does a parenthesis that matches one inside the word. So `friend(s)` is as the learner wrote it, and `(friend(s))` is implied.
- A period stays, as in "Mr.", except on the last word that the learner wrote or an implied one after it. It stays there too if the word ends in a period and one letter, as "U.S." does and "$3.50" doesn't. A period that's outside other punctuation is always left off.
- Any space that separates columns, even a no-break one, counts as a space for the invisible marks beside it. A mark that's between a word and its punctuation is inside the word.
- In the third column, and in telling repeats apart, case doesn't matter. Nor does the sign `~`, punctuation that's left off the diagram, or whether an apostrophe is curled. A name's first `~` is only taken as part of the spelling if it finds no word otherwise.
- Only a word's very first character can be the sign, so `"~5` is drawn as "~5". A word with the sign joins the last one before it that isn't implied, and the practice copy's sentence never breaks between joined words.

### The diagram
- A diagram is never wrapped. A line stretches past all that hangs from it, except a clause on a dashed link, which goes below the rest and may spread out there.
- Two lines stay at least 9 pixels apart, unless they're joined, directly or by a third, or are the bars of an equals sign. A dashed line from above meets a stretch that has no words at least 14 pixels from any post, and from all that hangs there.
- "Either" and "both" are marked as a `part` of their conjunction. A conjunction that opens the sentence goes on a small line above the first verb.
- A conjunction that belongs to a describing word ties it to the one before that describes the same word, whatever its kind. An indirect object between them hangs after both.
- Helpers that verbs share stand in the sentence's order, whichever of the fork's conjunctions they belong to. Describing words that the verbs share hang beneath them, and a post or a link for the clause meets that stretch of line.
- An adjective clause's link points at the subject, object, complement or object complement that opens the clause, even if its verbs share that word. An implied "(that)", "(which)", "(who)" or "(whom)" in one of those roles counts as opening it, in capitals or not, and of two, the first that's marked does. If the clause opens with anything else, such as an indirect object or a word on a fork's branch or a stilt, the link points at the verb, or at the stem of its verbs' fork.
- The raised things of rule 8 stay 14 pixels apart sideways, each with all that hangs from it. The small line of an opening "But", or of a raised clause's "that", counts as raised from the line that it points at. If it has to move, its verb and all that hangs from that move with it.

### Blanks and paper
- The finished copy leaves empty the strip where the practice copy has the sentence.
- At full size, a blank is about 7 mm tall. With `--blank MM`, each word's own place is MM × 96 / 25.4 pixels long, rounded up, including an implied word's parentheses, and a slant adds up to 3 pixels. The message about a longer blank ends a run that succeeds, on standard error, and gives the millimeters even if they're over 60.
- A single picture is printed at full size if the page has room, and otherwise shrinks just enough. It never grows, or turns the page.
- On a sheet, a picture is centered to the nearest pixel, and the numbers stand in a column at the left.
- A sentence that's too large for the paper is a mistake on the line of its first mark. The size that's given includes its number's strip and is rounded up, and the room is rounded down, so that it never seems to fit.

### Saving
- No copy or sheet is saved over another of the same run, or over any file that holds exactly the marks that were read, even from standard input. Nor is it saved over a file that can't be read, unless that's empty. A file is only a picture if its very first bytes are `<svg`, so one that begins with `<?xml` is refused. /dev/stdout, /dev/stderr, /dev/fd/1 and /dev/fd/2 count as devices, even if the stream was sent to a file, but other names for them don't.
- The finished copy or its sheets are saved first, and each file whole or not at all. What's saved stays if a later file can't be saved, or a sheet's line can't be printed, which stops the run with 3. It also stays if two names only prove to be one file once that exists, as with two names for a new single picture, or on a disk that ignores case.
- A sheet's number goes before a final `.svg`, in small letters, or else at the name's end. Nothing is saved under the name that was given, so that may be the lesson's own.
