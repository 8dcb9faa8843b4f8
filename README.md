# Sentence diagrams for tutors

This program draws a traditional schoolroom diagram of a sentence, for a tutor to use with a learner. You mark each word with its role, and it makes a finished copy and a practice copy with blanks.

## Your first diagram

The file examples/son.txt marks the sentence "My son reads books." Each line has a word, its role, and the word that it belongs to.

    My       adjective  son
    son      subject    reads
    reads    verb
    books.   object     reads

From this folder, build the program once, and then draw both copies:

    stet build
    tmp/main examples/son.txt --finished tmp/finished.svg --practice tmp/practice.svg

The second command prints nothing, and saves two SVG pictures, which you can open in a browser. The finished copy has "son", "reads" and "books" on the baseline, and "My" on a slant under "son".

![The finished copy](examples/pictures/son-finished.svg)

The practice copy has the same lines, with a blank for each word and the sentence underneath.

![The practice copy](examples/pictures/son-practice.svg)

If you give neither option, the finished copy goes to standard output. If you name no file, the marks are read from standard input. The examples folder has longer sentences to try.

## Marking a sentence

Write one word on each line, in order: the word, its role, and the word that it belongs to.

    # A line that begins like this is a comment.
    (you)    subject      wash
    Please   adverb       and
    wash     verb
    and      conjunction  dry
    dry      verb
    the      article      dishes
    dishes.  object       and

Put an implied word in parentheses. If "dog" is there twice, call them `dog#1` and `dog#2` in the third column.

A `#` by itself begins a comment, unless just a role and one more word follow it. So `# adjective key` marks the "#" in "the # key". Check that line with care, since a misspelled role or a missing owner makes it a comment.

The invisible marks that editors and pasted text bring (U+FEFF, U+200B, U+200E and U+200F) are ignored beside a space or a tab, and at a line's start or end. Inside a word they stay.

To split a word such as "Im", "dont" or "cannot", begin each later piece with `~`, which says that the learner left no space before it. So `do` and `~nt` are two words on the diagram, and "dont" in the practice copy's sentence. The sign is drawn nowhere, and in the third column `~nt` is `nt` or `~nt`. It's a mistake on an implied word, before the first word that the learner wrote, or with nothing but punctuation after it. The endings `'m`, `'s`, `'re`, `'ve`, `'ll`, `'d` and `n't` rejoin without it, whatever follows them on their word, so long as that has no letter or digit. "Limits" has the one exception.

| Role | Belongs to | Is drawn |
|-|-|-|
| `verb` | nothing | on the baseline |
| `subject` | its verb | before a bar that crosses the line |
| `object` | its verb or preposition | after an upright bar, or at the preposition's foot |
| `complement`, `object-complement` | its verb | after a leaning bar |
| `indirect-object` | its verb | at the foot of a bare slant |
| `appositive` | the noun that it renames | after an equals sign |
| `article`, `adjective`, `adverb`, `preposition` | what it describes | on a slant |
| `helper` | any form of a verb, as "has" does to "gone" and "Having" to "eaten", or a conjunction that joins the verbs of one clause | beside that verb, or between the subject's bar and the fork |
| `part` | the chief word, as "New" does to "York" | beside that word |
| `conjunction` | the word after it that it joins on | on a dashed line in a fork or between slants, or on a step between main clauses |
| `interjection`, `address` | nothing | on a line of its own |
| `participle`, `infinitive` | what it describes | at the foot of a slant |
| `marker` (an infinitive's "to") | its infinitive | on the slant before it |
| `adjective-clause`, `adverb-clause` | what it describes | below, on a dashed link |
| a noun's role with `-clause`, `-gerund` or `-infinitive`, as `object-clause` | what that noun would | on a stilt |
| `subordinator` ("because", "that") | its clause's verb | on the link, or above a raised verb |

- Give a clause's role to its verb, and mark its other words as usual.
- If an adjective clause leaves out its "that", "which", "who" or "whom", mark that word as implied, so that the link can point at it. As the clause's own subject, object or complement it can go anywhere, so "The book I read" may have `(that) object read` after "read". In any other clause, type it first, as in "the man (whom) I spoke to", whose link then points at "spoke".
- Nouns with the same role and owner go on a fork. So does a verb that has no subject of its own, with the verb before it.
- To share a word among all the branches of a fork, give it to any of the fork's conjunctions, as "dishes" is above. What can be shared depends on what's joined, and anything else is reported as a mistake.

| What's joined | Can share |
|-|-|
| Verbs of one clause, which have one subject | helpers, describing words, objects, indirect objects, complements and object complements |
| Nouns, and the gerunds, infinitives and whole clauses that stand for nouns | describing words |
| Interjections, and those who are addressed | describing words |
| Describing words, and main clauses, which have no fork | nothing |

Describing words here include phrases, participles, and infinitives and clauses that describe. So in "I want to read and write English", the two infinitives can't share "English". Give it to one of them.

## A lesson on paper

Put a line of three or more hyphens between the sentences. This is examples/lessons/monday.txt:

    # Monday
    My       adjective    son
    son      subject      reads
    reads.   verb
    ---
    (you)    subject      Sign
    Sign     verb
    the      article      form
    form.    object       Sign
    ---
    Maria    subject      work
    and      conjunction  I
    I        subject      work
    work     verb
    at       preposition  work
    the      article      hospital
    hospital object       at
    and      conjunction  take
    take     verb
    classes  object       take
    on       preposition  take
    Mondays. object       on

Choose `--paper a4` or `--paper letter`, and name the key, the worksheet or both:

    tmp/main examples/lessons/monday.txt --paper a4 --finished key.svg --practice work.svg

It saves each as numbered sheets, and prints what's on them:

    key-1.svg: sentences 1-2
    key-2.svg: sentence 3, sideways
    work-1.svg: sentences 1-2
    work-2.svg: sentence 3, sideways

Open a sheet in a browser to print it. It asks for one page of that paper, at full size and turned the right way, so leave the browser's scale and margins at their defaults.

Each sentence is read as if it were alone, and gets the picture that it has alone, centered under a 30-pixel strip with its number. It goes below the one before if it fits there. Otherwise it starts a new sheet, which is upright if it fits so, and else sideways. A sentence that fits neither way is a mistake. The room for pictures and their strips, in pixels at 96 to the inch, is:

| Paper | Upright | Sideways |
|-|-|-|
| `a4` | 760 wide, 1020 tall | 1090 wide, 690 tall |
| `letter` | 780 wide, 950 tall | 1020 wide, 710 tall |

A mistake in any sentence changes no file. Nor does a sheet that would go over the marks, another sheet or a file that isn't a picture, which is refused with 2. If a sheet can't be saved, the run stops with 3 and the earlier ones stay. Other files are left alone, so an earlier run's extra sheets are still there. The foot, such as "Sheet 2 of 3", says how many belong.

## Blanks of one length

A blank is as long as its word, which helps a beginner but spoils a quiz. `--blank MM` makes every blank that many millimeters long, where MM is a whole number from 12 to 60:

    tmp/main examples/dog.txt --blank 30 --finished quiz-key.svg --practice quiz.svg

The finished copy has the same lines, with each word in the middle of its place. With `--paper`, it applies to every sentence, and the sheets go by the pictures' new sizes. So a sentence that fitted before may now be too large.

A word needs a little over 4 mm for each letter, and more for a capital, an m or a w. If MM is too short for a word, that word keeps its longer blank, so that the learner can still write it. The pictures are saved as usual, and you're told what would hold the longest word. With `--blank 20`, the command above says:

    diagram: "gardin" needs 26 mm to be written, so not every blank is 20 mm long

So `--blank 26` is the shortest that makes those blanks alike. A word that needs over 60 mm, as one of 15 letters does, always has a longer blank.

## Printing and saving

Open a picture in a browser to print it. It prints whole on one page of A4 or letter, with the browser's defaults. One that's over 700 pixels wide or 950 tall may shrink to fit, both copies alike. Its blanks shrink too, even with `--blank`, so check that there's still room to write. A wide one shrinks less if you choose landscape.

A copy or a sheet only replaces a file that's empty or begins with `<svg`. If its name is a link, that goes for the file that the link leads to. Any other file is named and refused, and nothing is saved. Devices and pipes are written as they are.

The program exits with 1 for a mistake in the marks, and with 3 if a picture can't be saved. It exits with 2 for a wrong command, marks that can't be read, or a file that it refuses to replace.

## Limits

| The learner wrote | What happens | What to type instead |
|-|-|-|
| One word in parentheses, as "(sadly)" | It's taken as implied, and left out of the practice copy's sentence, with any punctuation that's on it, even the final period. | `sadly`, without the parentheses |
| Single quotes, as in ‘Stop.’ | They look like apostrophes, so they stay on the word, and are part of its name. | Double quotes, as `“Stop.”`, which are left off the diagram and kept in the sentence |
| A word that opens with `~`, as "~5" | That's taken as the sign, so "5" is drawn, and joins the word before. | `∼5`, with the look-alike U+223C. If the learner left no space before it, `~~5` |
| A space before an ending, as in "do n't", or before one in double quotes, as in the “'s” | The ending rejoins in the practice copy's sentence. | Nothing keeps that space. |
| A single quote, straight or curled, anywhere after an ending that begins with an apostrophe, as in ‘It's Al's.’ | The ending stays apart, as in "Al 's.’", since "I forgot the 's'." has to keep its space. | `~'s.’`, with the sign |
| A space before punctuation, as in "I left ." | Punctuation can't have a line of its own. | `left.`, which loses that space |
| A long dash or a low quote, as in "left—" or „Hallo“ | It stays on the word in the diagram, and is part of its name. | `left—` in the third column too. Leave it off the word if it mustn't be drawn, and the sentence loses it as well. |
| A word that only some of the verbs share, as in "I wash and dry dishes and go home" | A word that's given to any of the conjunctions is shared by all the verbs, even "go". | Give it to one verb, and an implied copy to the other, as `(dishes) object wash` |

These slips in the marks get no warning, so look over both copies before you print.

| The slip | What happens | What to type instead |
|-|-|-|
| No subject for a clause's verb, as in "If he calls, I will go as planned" | It may go on a fork with the verb of an earlier clause that has the same role and owner, as if "he" had planned. | An implied subject, as `(we) subject planned` |
| No `---` between two sentences | They're drawn as one compound sentence, and the later ones' numbers are one too low. | `---` between every two |
| A conjunction that joins nouns is given to the verb, as `and conjunction run` in "Tom and Ann run" | It's drawn above the verb, as if it opened the sentence. | The word after it that it joins on, as `and conjunction Ann` |
| A heading that reads as a mark, as `# Part one` above "I want one." | "#" is drawn as a word. | A heading of another length, as `# Monday, part one` |
| A line that's commented out with no space, as `#often adverb read` | "#often" is drawn as a word. | `# often adverb read` |
| A misspelled role or no owner for the word "#" | The line is a comment, so the word is lost. | Both, as `# adjective key` |

If a lesson takes fewer sheets than it did, the earlier run's last sheets stay beside the new ones. Remove them, or go by the feet. And with `--blank`, several words may keep longer blanks, though you're only told about the longest.

The room for a word is sized for a wide font, such as Verdana or DejaVu Sans, but the font is up to the viewer. A symbol that DejaVu Sans lacks can overrun its room, and two stacked accents, as on Ễ, can stand a pixel or so above it.

## What's proved, and what's only tested

A word's box is the space that's kept for it on its line. The proofs about pictures are about those boxes, and about lines with no thickness, before they're written as SVG.

**Proved for every input**
- The two copies are the same size, and have the same lines and boxes in the same places, at least 24 pixels from each edge.
- Each box holds its own word on the finished copy, and a blank on the practice copy. Nothing in the middle of a word is changed, and parentheses are added just to the words that were read as implied.
- With `--blank`, the room that's worked out for a word is the length that you asked for, rounded up to a pixel, or the word's usual room if that's more.
- Each of a lesson's pictures has a place on exactly one sheet, in order. The key and the worksheet share those places.
- A run that reports a mistake in the marks changes no file. No picture is saved without first passing the check on whether its file may be replaced.

**Checked on every run.** It's proved that no diagram is drawn unless it passes these checks.
- Each word that was read has exactly one box, which is at least as long as the program estimates that it needs.
- No box touches another box or a line, and lines only touch where the program meant to join them.

**Only tested**
- The marks are read as this page says, a mistake is reported on its line, and well-formed sentences pass the checks above.
- Each word has its role's shape and is attached to its owner, and lines and raised clauses keep their distance.
- The SVG shows what was laid out, the letters fit their boxes, the blanks have their lengths, and the practice copy's sentence is as the learner wrote it.
- Every sentence of a lesson gets its picture, and the sheets are filled, turned and numbered as this page says, with nothing touching or near an edge.
- The check on a file refuses the right ones, and every copy or sheet is saved whole, under its own name.
- A single picture prints whole on one page in Chromium. Printing a sheet was only tried by hand, and no other browser was tried.
