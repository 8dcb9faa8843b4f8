# Notes

## Open questions
- The spec raises "clauses" on stilts. Schoolroom diagrams raise only those that act as a noun, and hang the others ("because it rained", "who lives here") below on a dashed line. This program follows the schoolroom.
- The spec doesn't say how a learner knows which words go in the blanks. The practice copy has the sentence under the diagram. The finished copy leaves that strip empty, so that no word is on it twice.

## Rules that must always hold
1. Every word of my sentence is on the diagram exactly once, spelled as the learner spelled it.
2. A word is in parentheses if I marked it as implied, and the program puts them around no other.
3. Nothing collides: no word touches another word or a line, no lines cross except at the bar between subject and verb, and nothing runs off the page.
4. A word's role decides the shape of its line, and the word is attached to the one that I said it belongs to.
5. The practice copy has the same lines in the same places, with a blank that's big enough to write in wherever the finished copy has a word.
6. If my marks make no sense, I'm told which line to mend, and none of my files is changed.
