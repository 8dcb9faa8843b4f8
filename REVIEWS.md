# Reviews

## 2027-01-07, at c6ff455
One small bug was found. In the marks below, a slash stands for a new line.

### What was tried
- 100,000 well-formed sentences from a new generator, with words of 1 to 30 letters or so, and a third of them with `--blank`. None panicked, lost a word or had two unjoined lines within 9 pixels. The project's own readers of shapes, owners and stilts passed on 6,000 of them.
- Everyday sentences, looked at in Chromium. Punctuation, contractions, markup, comments that look like marks, CR LF, byte-order marks, a lesson given twice and one cut short.
- Odd file names, links, a missing folder, a full disk, saving over the marks or the other copy, and piping a picture back in. Bad values for `--blank` and `--paper`.
- Printing from Chromium, on both papers and both ways. Each sheet made one page of the right size.
- Chains and lists 2,000 long took under 2 s, and a lesson of 6,000 sentences took 8 s.

### Bugs
**1. An ending doesn't rejoin if a period or a closing single quote stays on it.** So the practice copy shows the learner a split word that they didn't write.

    "I     subject        do
    do     object-clause  said
    n't."  adverb         do
    she    subject        said
    said.  verb

With `--practice`, the sentence should be `"I don't." she said.` README.md says that `n't` rejoins without a `~`, and rule 9 in NOTES.md that the sentence is just as the learner wrote it. The program wrote `"I do n't." she said.`, and exited with 0 and no message. With a comma for that period, the ending rejoins, as it does if it's typed `~n't."`.

The same happens in these:

| Marks | Should be | Was |
|-|-|-|
| `I subject ca / ca verb / n't. adverb ca / Sorry. interjection` | `I can't. Sorry.` | `I ca n't. Sorry.` |
| `She subject said / said verb / ‘I subject do / do object-clause said / n’t.’ adverb do` | `She said ‘I don’t.’` | `She said ‘I do n’t.’` |
| `I subject ca / ca verb / n't— adverb ca / sorry. interjection` | `I can't— sorry.` | `I ca n't— sorry.` |

### For the owner to decide
Each of these follows the written rules, but could hurt a tutor. All but the first give no message.

1. **`--blank` can leave blanks of several lengths.** This is the open question in NOTES.md. "We bought vegetables yesterday." with `--blank 25` has blanks of 95, 96, 145 and 160 pixels, and the message names only "vegetables". Taking its advice can make a lesson too large. The README's lesson needs 34 mm for "hospital", and at 35 it no longer fits letter paper.
2. **A forgotten subject can join two unrelated clauses.** `If subordinator calls / he subject calls / calls, adverb-clause go / I subject go / will helper go / go verb / as subordinator planned / planned. adverb-clause go` is drawn as "he" with a fork of "calls" and "planned", on one link that reads "If as". No conjunction joins them, and the main clause is between them. With `home adverb go` after "go", the tutor is told that "planned" has no subject. Should that be said both times?
3. **A forgotten `---` makes two sentences one.** `I subject read / read. verb / She subject writes / writes. verb` is drawn as a compound sentence, with "read." on its line. In a lesson, the later numbers are all one too low. Should a period between two main clauses with no conjunction get a warning?
4. **A `#` can add a word or lose one.** The heading `# Part one`, above "I want one.", is drawn as a word, and the practice copy says "# I want one." A line that's commented out with no space, as `#often adverb read`, is drawn as "#often". And the slip `# adjectve key` turns "Press the # key." into "Press the key."
5. **An adjective clause with no "that" hangs by its subject.** In "The book I read is good", the link from "book" points at "I", even if `(that) object read` is marked after "read". That teaches that "I" stands for the book. README.md doesn't say that the implied word has to come first.
6. **A learner's own "(sadly)." takes the period with it.** The practice copy says "I left", with neither the word nor the period. README.md lists the lost word as a limit.
7. **Only the marks that were read are safe from being saved over.** `dog.txt --finished monday.txt` replaces that other lesson with a picture. Should a file that isn't an SVG be refused?
8. **An earlier run's sheets can be printed with the new ones.** The README's lesson takes two sheets of A4 and one of letter. After both runs, key-1.svg has all three sentences, and the old key-2.svg is still there with the third. Only the feet tell them apart.
