# Notes

## Open questions
1. Should an ending stay apart if punctuation comes before it on its word? In `I forgot the "'s".` it rejoins, so the sentence loses a space (rule 9), and nothing can be typed to keep it. The rule for endings has only the exception for single quotes, so this stays for now, and README.md gives it as a limit.

## Rules that must always hold
1. Every word of my sentence is on the diagram exactly once, spelled as the learner spelled it.
2. A word is in parentheses if I marked it as implied, and the program puts them around no other.
3. Nothing collides: no word touches another word or a line, lines only meet where they're joined, and nothing runs off the page.
4. A word's role decides the shape of its line, and the word is attached to the one that I said it belongs to.
5. The practice copy has the same lines in the same places, with a blank that's big enough to write in, at full size, wherever the finished copy has a word.
6. If my marks make no sense, I'm told which line to mend, and none of my files is changed.
7. A helping verb is only ever drawn with a verb, and never as if it were a conjunction.
8. Two things raised from one line, or from its forks, never reach over or under each other, unless they're on different branches of one fork.
9. The practice copy's sentence is just as the learner wrote it, spaces included, when I mark it so.
10. Every sentence of my lesson is on exactly one sheet of each copy, whole, in order, and drawn just as it is alone, at full size.
11. Nothing on a sheet touches another sentence, a number or the foot, or comes within 10 mm of the paper's edge.
12. The key and the worksheet have the same sheets, with the same lines in the same places.
13. `--blank` never changes a word's spelling, the shape of its line, or what it's attached to. Without it, each blank's length goes by its word alone.
14. A picture that I print has every word, or every blank.
15. Saving a picture never destroys a file that isn't a picture.

## Other rules
- As in the schoolroom, only a clause that acts as a noun is raised on a stilt, and only nouns and verbs are forked.
- The finished copy leaves empty the strip where the practice copy has the sentence, so that no word is on it twice.
- Without `--paper`, a file holds one sentence. Only the first mistake is reported, and in a lesson that's the earliest sentence's, even if it's only too large for the paper.
- Commas, double quotes, rows of dots and the like at a word's ends are left off the diagram, and kept in the practice copy's sentence. Apostrophes and hyphens always stay. A period stays, as in "Mr.", except on the last word that the learner wrote or an implied one after it, and there too if the word ends in a period and one letter, as "U.S." does and "$3.50" doesn't. A period that's outside other punctuation is always left off.
- Any space that separates columns, even a no-break one, counts as a space for the invisible marks beside it. One that's between a word and its punctuation is inside the word.
- A parenthesis that matches one inside a word is part of its spelling. So `friend(s)` is as the learner wrote it, and `(friend(s))` is implied.
- In the third column, case doesn't matter, and nor does punctuation that's left off the diagram, or whether an apostrophe is curled.
- The practice copy's sentence leaves out implied words, with any punctuation that's typed on them, so a word with the sign `~` joins the last one before it that isn't implied. Its lines never break between words that are joined.
- An ending that begins with an apostrophe stays apart if a single quote, straight or curled, comes anywhere after it on its word, as in `'s'` and `'s.'`.
- Only a word's very first character can be the sign, so `~~5` and `"~5` are both drawn as "~5". The sign doesn't count in telling repeats apart. A name's first `~` is taken as the sign, and as part of the spelling only if that finds no word.
- A blank is about 7 mm tall and at least 4 mm long for each letter, when it's printed at full size. A diagram is never wrapped, and on a lesson's sheet it's never shrunk. A single picture is printed at full size if the page has room, and otherwise shrinks just enough. It never grows, or turns the page.
- With `--blank MM`, each word's place on both copies is MM × 96 / 25.4 pixels long, rounded up, including an implied word's parentheses. A slant rounds that up by as much as 3 pixels more. Words that share a line each have their own blank. Sheets go by the pictures' new sizes.
- `--blank` never makes a blank shorter than it is without it. If any is left longer than was asked, a run that succeeds ends with one line on standard error. It names the word that needs the most room, and the fewest millimeters that would hold it, even if that's over 60.
- An appositive follows an equals sign, and isn't in the usual parentheses, which would make it look implied.
- Every clause needs a subject and every preposition an object, even if it's implied.
- "Either" and "both" are marked as a `part` of their conjunction. A conjunction that opens the sentence goes on a small line above the first verb.
- A conjunction that belongs to a describing word ties it to the one before that describes the same word, whatever its kind. An indirect object between them hangs after both.
- Helpers that verbs share stand in the sentence's order, whichever of the fork's conjunctions they belong to. Describing words that the verbs share hang beneath them, and a post or a link for the clause meets that stretch of line. If the stretch has no words, a dashed line from above meets it at least 14 pixels from the post and from all that hangs there.
- A helper may belong to a main verb, a clause's verb, a participle, a gerund, an infinitive, or a conjunction that joins the verbs of one clause. Any other owner is a mistake on the helper's line.
- An adjective clause's link points at the subject, object or complement that opens the clause, even if its verbs share that word. If it opens with anything else, as "to whom I spoke" does, or with a word that's on a fork's branch or a stilt, the link points at the verb, or at the stem of its verbs' fork.
- An implied "(that)", "(which)", "(who)" or "(whom)", in any case, opens its adjective clause wherever it's marked, if it's the subject, object, complement or object complement of one of the clause's verbs, or they share it. An indirect object doesn't count. Of two, the one that's marked first does.
- A line stretches past all that hangs from it, except a clause on a dashed link, which goes below the rest and may spread out there.
- Two lines stay at least 9 pixels apart, unless they're joined, directly or by a third, or are the bars of an equals sign.
- Where two things are raised from one line, everything on the later one, with all that hangs from it, begins at least 14 pixels to the right of everything on the earlier one. What's raised from a fork's branch counts as raised from its stem too. The small line of an opening "But", or of a raised clause's "that", counts as raised from the line that it points at. If it has to move, its verb and all that hangs from that move with it.
- Neither copy may be saved over the other, or over any file that holds exactly the marks that were read, even from standard input. Each is saved whole or not at all, the finished one first, which stays if the practice copy can't be saved.
- A file is a picture if its very first bytes are `<svg`, so another program's that begins with `<?xml` is refused. So is a file that can't be read, unless it's empty. /dev/stdout, /dev/stderr, /dev/fd/1 and /dev/fd/2 count as devices, even if the stream was sent to a file, but other names for them don't.
- With `--paper`, a line of three or more hyphens separates sentences, whatever space is around them. Each is read as if it were a file of its own, but lines are counted from the lesson's top. A stretch with no marks is skipped, and takes no number.
- A sentence goes under the one before if it fits what's left of that sheet, as the sheet is already turned. Otherwise it starts a sheet, which is upright if it fits so, and else sideways. No sheet is turned later, or gone back to.
- A sentence that fits neither way is a mistake on the line of its first mark. The size that's given includes its number's strip and is rounded up, and the room is rounded down, so that it never seems to fit.
- A picture is centered to the nearest pixel. The numbers stand in a column at the sheet's left.
- A sheet's number goes before a final `.svg`, in small letters, or else at the name's end. Nothing is saved under the name that was given, so that may be the lesson's own. A sheet's name that's a link is followed, as a single picture's is.
- No sheet may be saved over another, over a file that holds exactly the marks, or over one that isn't a picture. All are looked for before any is saved. But some names only prove to be one file once it exists, as on a disk that ignores case, and then the earlier sheets stay.
- The key's sheets are saved first, and each whole or not at all. The first that can't be saved, or whose line can't be printed, stops the run with 3, and the earlier ones stay.
