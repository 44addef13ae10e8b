# Notes

## Rules that must always hold
1. Every set of directions leads to exactly one place from where I stand and face, and that's the
   door that I'm looking for. If I do what the help and the directions say, there's nowhere else
   that I can end up.
2. Phrases appear exactly as my teacher wrote them, with only their blanks filled, in a reply and in
   a review.
3. A word is blamed only if misreading it reproduces my route. Two words that I take for each other
   are one misreading, and both are blamed.
4. If I reach the right door, I'm never told that I misunderstood.
5. The words that I mix up, or ask to practice, come up more often until I get them right, whichever
   phrases my teacher wrote. Every word in doubt keeps coming up, however badly I do with the
   others.
6. I'm never stranded: I can walk to every corner, and every passerby can tell me the way.
7. A phrase file means the same, and a mistake in it has the same line number, whichever line ends
   it has: line feeds, carriage returns, or the two as a pair, in any mix.
8. Without `--seed`, each run draws a new town, so that I can't learn the errands by heart. With it,
   the same seed and phrase file give the same town, whatever I practice.
9. If directions test a word, and my only mistake is to read its partner for it throughout, I reach
   a wrong door and that word is blamed.
10. I get credit for a paired word, in its doubt or as "told apart", only from directions that
    tested it, so only if I had to choose between two landmarks ahead of me.

## Other rules
README.md gives the main ones, and explains *mix-up*, *in doubt*, *overdue* and *test*.

### Towns
- A landmark's two corners are never on the same line.
- Pairs go in whole or not at all. Of more than five, the seed picks five. A pair's landmarks stand
  two blocks apart on one street, and again on a street that crosses it, if one has room.

### Directions
- Streets are counted on the named side only. A bend counts as a corner, and as a street on the side
  that it bends to.
- Nobody begins a count of streets while she stands beside one, unless she has just turned there.
- Directions have two sentences at first, three after two deliveries and four after six. They may
  be longer sooner, to reach a word that's in doubt, or at a rare corner where none so short lead
  to a door.
- Asking again anywhere but where she last asked, or facing another way, gives the shortest
  directions. Whenever she asks again, the walk before isn't judged.
- Turning round and walking back doesn't take a block off her route.
- She can't knock before she has walked a block. One knock ends the errand, right or wrong.
- At 80 by 24, the help's four lines and a row of words to watch for need no scrolling.

### Reviews
- A mix-up is between words of one kind, in some or all of the sentences. An ordinal can be taken
  for "fifth" or "sixth" too, though nobody says those. Two other mistakes in one walk blame
  nothing, even if they're one habit, such as counting one too many in every sentence.
- A misreading has to be walkable to its end, with no sentence that does nothing. If those that run
  into a wall counted, too many would fit, and words that she knows would be blamed.
- Misreadings that differ only in which sentences they change share a line.
- A sentence that only sends her to a landmark is glossed as "straight on to the church".
- If the review's map can't hold both routes, it shows the door, and her knock too if both fit.

### Doubt
- A knock blames a word once, however many misreadings name it. The blame is shared only if one of
  the misreadings doesn't name it. Reaching the door by another route counts for no word.
- What counts, for doubt, tests and turns, is the directions that she holds when she knocks.
- The help and the lines on quitting list the words in most doubt first. Among equals, those given
  by `--practice` lead, in the order given, even after a knock has blamed them.
- Quitting prints nothing if she has finished no errand. Ctrl-C prints what q does, and exits with
  130.

### Turns
- An overdue word is in the first reply of its errand. Of those that have waited equally long, the
  one in most doubt goes first.
- If asking again takes a word out of its own turn, it stays overdue, but counts as having waited
  just three errands.
- If the usual search finds no directions with the overdue word, she gets the shortest that have it,
  from where she stands and faces. They may pass four sentences, or be fewer than usual, and their
  route may cross itself.
- For an overdue word, the five passersby stand where its directions pass four sentences by the
  least, over the four ways that she could face. That may be at the edge of town, where they never
  stand otherwise. One who can always do it in four stays put, unless that would block its door.

### Tests of pairs
- A test doesn't name the word's partner, and can still be walked to its end with the partner read
  for the word throughout. The other door may be any corner but the right one, even a passerby's.
- Both landmarks have to be at least a block straight ahead where the first sentence that names the
  word begins. A partner at that very corner makes no test, but a review can still blame reading the
  word as that partner.
- A word has been tested wherever she then knocks. Nothing on the screen says that an errand is a
  test.
- Errands seek to test the paired words that haven't been tested, but words in doubt come first. If
  no directions can test a paired word that's in doubt, they still seek to name it. In a town with
  pairs, while left or right is in doubt, they also seek directions whose mirror image can be
  walked.
- A paired word needs tests whatever she took it for. "Mixed up" counts a knock whether or not it
  followed a test, and even if the blame was shared. An errand counts once at most for a pair.

### Words to practice
- A word is given in its first form, and matched as the file's words are compared. One that's given
  twice counts once. Until a knock blames it, errands seek any way to misread it, and its line on
  quitting names no mix-up.
- Without `--seed`, the town is drawn so that directions can name the landmarks to practice. Of more
  than five pairs, those with a word to practice are picked first. Other landmarks to practice get
  the places that the pairs leave, in the order given.
- A word is refused if the file has no such word, no phrase names a landmark, the town has no place
  left for it, or the seed's town lacks it or has it where no errand of up to four sentences is
  found to name it. That's so even if longer directions could drill it once it's overdue. The first
  such word is reported, whatever its reason, with exit code 1.

### Phrase files
- Two words can't be spelled alike, nor can two labels, and none can be empty. That ignores case,
  invisible characters, and which spaces make a gap. A phrase can't contain a brace that isn't part
  of a blank.
- A word, label or phrase can't have a control character, or a mark that sets the direction of text.
- Nor can it have one that the screen would leave out, which is reported once the file has no other
  mistake. Those are format characters such as U+180E, U+070F, U+0600 to U+0605 and U+06DD, a sign
  that takes no room and has no letter to go on, and any sign past the fifteenth on one letter. The
  letter may be on the other side of a blank.
- U+200B, U+2060 and U+FEFF wouldn't show anyway, and are accepted. So is a sign that follows a
  space, but it's lost if a row of the screen ends at that space.
- A comment may hold any character that doesn't end a line, even one that some editors show as a
  line break, such as U+2028 or a form feed.
- A pair's line may come anywhere, and its labels are matched as labels are compared. It's refused
  unless it has two labels, each of a landmark that's in no other pair, and some phrase names a
  landmark. So a landmark whose label has a | can't be paired.
