# Reviews
Both bugs below have since been fixed. So have the first review's questions 5 and 7, and the second's question 1. The owner has settled the other questions as built, and README.md has them among its limits.

## 2027-01-07, at c6ff455
One small bug was found. In the marks below, a slash stands for a new line.

### What was tried
- 100,000 well-formed sentences from a new generator, with words of 1 to 30 letters or so, and a third of them with `--blank`. None panicked, lost a word or had two unjoined lines within 9 pixels. The project's own readers of shapes, owners and stilts passed on 6,000 of them.
- Everyday sentences, looked at in Chromium. Punctuation, contractions, markup, comments that look like marks, CR LF, byte-order marks, a lesson given twice and one cut short.
- Odd file names, links, a missing folder, a full disk, saving over the marks or the other copy, and piping a picture back in. Bad values for `--blank` and `--paper`.
- Printing from Chromium, on both papers and both ways. Each sheet made one page of the right size.
- Chains and lists 2,000 long took under 2 s, and a lesson of 6,000 sentences took 8 s.

### Bugs
**1. An ending doesn't rejoin if a period or a closing single quote stays on it.** So the practice copy shows the learner a split word that they didn't write.

    "I     subject        do
    do     object-clause  said
    n't."  adverb         do
    she    subject        said
    said.  verb

With `--practice`, the sentence should be `"I don't." she said.` README.md says that `n't` rejoins without a `~`, and rule 9 in NOTES.md that the sentence is just as the learner wrote it. The program wrote `"I do n't." she said.`, and exited with 0 and no message. With a comma for that period, the ending rejoins, as it does if it's typed `~n't."`.

The same happens in these:

| Marks | Should be | Was |
|-|-|-|
| `I subject ca / ca verb / n't. adverb ca / Sorry. interjection` | `I can't. Sorry.` | `I ca n't. Sorry.` |
| `She subject said / said verb / ‘I subject do / do object-clause said / n’t.’ adverb do` | `She said ‘I don’t.’` | `She said ‘I do n’t.’` |
| `I subject ca / ca verb / n't— adverb ca / sorry. interjection` | `I can't— sorry.` | `I ca n't— sorry.` |

### For the owner to decide
Each of these follows the written rules, but could hurt a tutor. All but the first give no message.

1. **`--blank` can leave blanks of several lengths.** This is the open question in NOTES.md. "We bought vegetables yesterday." with `--blank 25` has blanks of 95, 96, 145 and 160 pixels, and the message names only "vegetables". Taking its advice can make a lesson too large. The README's lesson needs 34 mm for "hospital", and at 35 it no longer fits letter paper.
2. **A forgotten subject can join two unrelated clauses.** `If subordinator calls / he subject calls / calls, adverb-clause go / I subject go / will helper go / go verb / as subordinator planned / planned. adverb-clause go` is drawn as "he" with a fork of "calls" and "planned", on one link that reads "If as". No conjunction joins them, and the main clause is between them. With `home adverb go` after "go", the tutor is told that "planned" has no subject. Should that be said both times?
3. **A forgotten `---` makes two sentences one.** `I subject read / read. verb / She subject writes / writes. verb` is drawn as a compound sentence, with "read." on its line. In a lesson, the later numbers are all one too low. Should a period between two main clauses with no conjunction get a warning?
4. **A `#` can add a word or lose one.** The heading `# Part one`, above "I want one.", is drawn as a word, and the practice copy says "# I want one." A line that's commented out with no space, as `#often adverb read`, is drawn as "#often". And the slip `# adjectve key` turns "Press the # key." into "Press the key."
5. **An adjective clause with no "that" hangs by its subject.** In "The book I read is good", the link from "book" points at "I", even if `(that) object read` is marked after "read". That teaches that "I" stands for the book. README.md doesn't say that the implied word has to come first.
6. **A learner's own "(sadly)." takes the period with it.** The practice copy says "I left", with neither the word nor the period. README.md lists the lost word as a limit.
7. **Only the marks that were read are safe from being saved over.** `dog.txt --finished monday.txt` replaces that other lesson with a picture. Should a file that isn't an SVG be refused?
8. **An earlier run's sheets can be printed with the new ones.** The README's lesson takes two sheets of A4 and one of letter. After both runs, key-1.svg has all three sentences, and the old key-2.svg is still there with the third. Only the feet tell them apart.

## 2027-01-07, a second look, at 9cc93b1
One more small bug was found. The bug above is still there.

### What was tried
- 60,000 random sets of marks with their lines shuffled, so that phrases interleave. About 53,000 were drawn and the rest refused. None panicked, or lost a word from the diagram or the practice sentence. With `--blank`, no blank was too short, or too long without the message.
- The same marks through d0fcb8c, which is from before `--blank`. Both copies and every message were the same, byte for byte.
- Printing single pictures from Chromium, where the first review printed sheets.
- Joined files, invisible characters, other line ends, dashes, and parentheses inside words. Chromium's widths for 32 wide or foreign words, which all fit their boxes.
- About 20 sentences with compound clauses, paired conjunctions, comparisons and shared words, looked at in Chromium.
- Two runs saving the same 464 sheets at once, and runs that were interrupted or killed. Every sheet was whole. A stopped run can leave a hidden `.saving~` file.
- Saving to a named pipe, a device, a hard link, and names that are very long or aren't UTF-8. Forks and clauses nested 300 deep took under a second.

### Bugs
**1. A byte-order mark below a heading stops a word from being implied.** So the worksheet gives that answer away. Some editors begin each file with that invisible mark, and it ends up there when a heading is put above such a file:

    printf '\xef\xbb\xbf(you) subject Sign\nSign verb\nhere. adverb Sign\n' > sign.txt
    (echo '# Monday'; cat sign.txt) > lesson.txt
    tmp/main lesson.txt --paper a4 --practice work.svg

The sentence should be `Sign here.`, with parentheses in the first blank, as it is for sign.txt alone. README.md says that a word in parentheses is implied, and that a lesson's sentence gets the picture that it has alone. The program wrote `(you) Sign here.` under a plain blank, and exited with 0 and no message. The key shows "(you)" either way, so checking it doesn't reveal the slip.

The same happens without `--paper`, and with a left-to-right mark (U+200E) before `(you)`. A byte-order mark at the very top, or right after `---`, does no harm.

### For the owner to decide
None of these breaks a written rule, but each could hurt a tutor. The first three give no message.

1. **A wide picture loses words when it's printed.** README.md says to open a picture in a browser to print it. On upright letter paper, Chromium shrinks one that's over about 740 pixels wide, and cuts off whatever is past about 1,110. The sentence below is 1,264 wide. Its key printed without "a" and "teacher", and its practice copy without their blanks, at two thirds of full size. Sideways it printed whole, at 78%, so `--blank 30` wouldn't be 30 mm there. `--paper` refuses it on both papers, which leaves the tutor only this way to print it. Should the program or README.md warn of that?

   `My adjective daughter / daughter subject helps / helps verb / me object helps / with preposition helps / my adjective homework / homework object with / after preposition helps / dinner object after / because subordinator wants / she subject wants / wants adverb-clause helps / to marker become / become object-infinitive wants / a article teacher / teacher. complement become`
2. **Two verbs of three can't share a word.** In "I wash and dry dishes and go home", `dishes object and#1` makes "dishes" the object of "go" too. In "I can read and write but hate math", `can helper and` is drawn as "can hate" too. README.md does say that all the branches share it. Should a word that's given to one of several conjunctions be refused, or be shared by just its two verbs?
3. **A conjunction in mid-sentence can be drawn as if it opened the sentence.** The slip `Tom subject run / and conjunction run / Ann subject run / run. verb` puts "and" on the small line above "run", and leaves the fork bare. NOTES.md keeps that line for a conjunction that opens the sentence. Should this be a mistake?
4. **A long dash is part of a word's spelling and its name.** `left—` is drawn with its dash, and `I subject left` is then told that "left" isn't in the sentence. The low quote in `„Hallo“` stays on too, though the closing one comes off. Should they come off, as commas do?
5. **A space before punctuation can't be kept.** A learner's "I left ." has to be typed as "I left.", since a lone period is refused. README.md's limits don't list that.
