# Notes

## Rules that must always hold
1. Every set of directions leads to exactly one place from where I stand and face, and that's the
   door that I'm looking for. If I do what the help and the directions say, there's nowhere else
   that I can end up.
2. Phrases appear exactly as my teacher wrote them, with only their blanks filled, in a reply and in
   a review.
3. A word is blamed only if misreading it reproduces my route. Two words that I take for each other
   are one misreading, and both are blamed.
4. If I reach the right door, I'm never told that I misunderstood.
5. The words that I mix up, or ask to practice, come up more often until I get them right, whichever
   phrases my teacher wrote. Every word in doubt keeps coming up, however badly I do with the others.
6. I'm never stranded: I can walk to every corner, and every passerby can tell me the way.
7. A phrase file means the same, and a mistake in it has the same line number, whichever line ends it
   has: line feeds, carriage returns, or the two as a pair, in any mix.
8. Without `--seed`, each run draws a new town, so that I can't learn the errands by heart. With it,
   the same seed and phrase file give the same town, whatever I practice.
9. If directions test a word, and my only mistake is to read its partner for it throughout, I reach
   a wrong door and that word is blamed.
10. I get credit for a paired word, in its doubt or as "told apart", only from directions that
    tested it, so only if I had to choose between two landmarks ahead of me.

## Other rules
- Counting starts at the next corner, or at the next one after a landmark. Streets are counted on
  the named side only. A bend counts as a corner, and as a street on the side that it bends to.
- Nobody begins a count of streets while she stands beside one, unless she has just turned there.
- A town has two each of up to ten of the file's landmarks, never on the same line. One that's
  named is always the one straight ahead, at that point in the directions.
- Pairs get those ten places first, and go in whole or not at all. Of more than five, the seed picks
  five. Both words of each pair in town can be tested there, from a corner where a passerby could
  stand, whichever landmark phrases the file has. Its two landmarks stand two blocks apart on one
  street, and again on a street that crosses it, if one has room.
- Directions test a paired word if they name it, don't name its partner, and, with the partner read
  for it throughout, can still be walked to their end, at another door. Both landmarks also have to
  be at least a block straight ahead where the first sentence that names the word begins. Another
  door is any corner but the right one, even a passerby's, since she can knock there.
- A partner at the corner where that sentence begins makes no test, but a review can still blame
  reading the word as that partner.
- What counts is the directions that she holds when she knocks. A word that they test has then been
  tested, wherever she knocks. Nothing on the screen says that an errand is a test.
- Before every errand, with any phrase file, the help says where directions start, where counting
  begins and which landmark is meant, and then any words to watch for. At 80 by 24, its four lines
  and a row of those words need no scrolling.
- A sentence that only sends her to a landmark is glossed as "straight on to the church".
- Her route is every block since she last asked, less those that she took back. Turning round and
  walking back doesn't take a block back.
- Asking again where she last asked in this errand, facing the same way, repeats that reply word for
  word. Anywhere else, or facing another way, it gives the shortest directions to the same door.
  Either way her route starts afresh, and the walk before isn't judged.
- She can't knock before she has walked a block. One knock ends the errand, right or wrong.
- A misreading is one word taken for another of its kind, or two taken for each other, in some or
  all of the sentences. An ordinal can be taken for "fifth" or "sixth" too, though nobody says
  those. Two other mistakes in one walk blame nothing, even if they're one habit. One phrase taken
  for another isn't tried.
- A misreading has to be walkable to its end, with no sentence that does nothing. One that runs into
  a wall blames nothing, since too many would fit, and words that she knows would be blamed.
- If several misreadings give her route, all are shown, on one line if they differ only in which
  sentences they change. If none does, the sentences are glossed.
- If the review's map can't hold both routes, it shows the door, and her knock too if both fit.
- A blamed word is drilled until she has followed it in three errands, or two if the blame was
  shared with a misreading that doesn't name it. A knock blames a word once, however many
  misreadings name it. That adds up to six at most. Reaching the door by another route counts for
  no word. For a paired word, only directions that test it count, whatever she took it for.
- Errands seek to test the paired words that haven't been tested, but words in doubt come first. If
  no directions can test a paired word that's in doubt, they still seek to name it. In a town with
  pairs, while left or right is in doubt, they also seek directions whose mirror image can be
  walked.
- Any word in doubt is overdue once three errands in a row have gone by without it, or without a
  test of it if it's paired. The first reply of the next errand has it, or tests it. Of several, the
  one that has waited longest goes first, and then the one in most doubt.
- Waits go by the directions that she holds when she knocks. If asking again takes a word out of its
  own turn, it stays overdue, but counts as having waited just three errands.
- If the usual search finds no directions with the overdue word, she gets the shortest that have it,
  from where she stands and faces. They may pass four sentences, or be fewer than usual, and their
  route may cross itself.
- For an overdue word, the five passersby stand where its directions pass four sentences by the
  least, over the four ways that she could face. That may be at the edge of town, where they never
  stand otherwise. One who can always do it in four stays put, unless that would block its door.
- On quitting, each pair in town gets a line, after the score and the words to practice. Like them,
  it's left out if she has finished no errand. "Told apart" counts the errands followed word for
  word that tested either word. "Mixed up" counts the knocks that blamed reading either as the
  other, alone or shared, in a test or not. An errand counts once at most for a pair.
- Nothing is saved between runs, so each starts with no score, and with no word in doubt but those
  given by `--practice`.
- A word to practice is given in its first form, and matched as the file's words are compared. It
  starts with the doubt of one knock that blamed it alone, however often it's given. Until a knock
  blames it, errands seek any way to misread it, and its line on quitting names no mix-up.
- The help and the lines on quitting list the words in most doubt first. Among equals, those given
  by `--practice` lead, in the order given, even after a knock has blamed them.
- Without `--seed`, the town is drawn so that directions can name the landmarks to practice. Pairs
  still get their places first, and of more than five, those with a word to practice are picked
  first. Other landmarks to practice get the places that are left, in the order given.
- A word to practice is refused if the file has no such word, no phrase names a landmark, the town
  has no place left for it, or the town that `--seed` gives lacks it or has it where no errand of up
  to four sentences is found to name it. That's so even if longer directions could drill it once
  it's overdue. The first such word is reported, whatever its reason.
- Directions have two sentences at first, three after two deliveries and four after six. They may
  be longer sooner, to reach a word that's in doubt, or at a rare corner where none so short lead
  to a door.
- A phrase file is refused if two words are spelled alike, or two labels are, or one is empty. That
  ignores case, invisible characters, and which spaces make a gap. A phrase can't contain a brace
  that isn't part of a blank. Spaces around a phrase are dropped.
- A word, label or phrase with a character that the screen can't show is refused, at that
  character's line. README.md lists them. One that the screen would only leave out, such as U+180E,
  is reported once the file has no other mistake.
- A comment may hold any character that doesn't end a line, even one that some editors show as a
  line break, such as U+2028 or a form feed.
- A pair's labels are matched in that same way, and its line may come anywhere. It's refused unless
  it has two labels, each of a landmark that's in no other pair, and some phrase names a landmark.
  So a landmark whose label has a | can't be paired.
