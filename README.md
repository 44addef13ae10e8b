# Second Left After the Bakery

A language drill for the terminal. You carry parcels through an invented town, ask passersby the
way, and follow their replies in the language that you're learning. If you knock at the wrong door,
it works out which misread word would explain your route, and later errands drill that word.

```text
    ✗market━━━━━━━┬━━━━━━━━━━┬━━━━━━bookshop═══fountain═══════┬═══════⌂school
       │ ░░░░░░░░ │ ░░░░░░░░ │ ░░░░░░░░ ┃ ░░░░░░░░ │ ░░░░░░░░ │ ░░░░░░░░ │
       ├───────school        ├──────────┤       library───────┴────────bank
       │ ░░░░░░░░░░░░░░░░░░░ │ ░░░░░░░░ ┃ ░░░░░░░░░░░░░░░░░░░░░░░░░░░░░░ │
    bakery────────╮ ░░░░░░░░ ├───────── ▲       cinema─────church────────┤
╭ A stranger answers. Kofi lives at ⌂ ─────────────────────────────────────────╮
│ Your route fits reading “derecha” as left. It means right.                   │
│ Al llegar a la librería, gire a la derecha.                                  │
│ Siga recto hasta la tercera esquina.                                         │
╰──────────────────────────────────────────────────────────────────────────────╯
```

## Playing

Build it with `stet build`, and run it in a terminal, ideally of 80 by 24 or more.

    tmp/main                          # play with the Spanish sample, in a new town each time
    tmp/main --seed 7                 # the same town each time, as for a whole class
    tmp/main --sample > phrases.txt   # start a phrase file of your own
    tmp/main phrases.txt              # play with it
    tmp/main --practice derecha       # drill a word from the start

| Key | What it does |
|-|-|
| ↑ | Walk to the next corner. |
| ← → | Turn. The map turns with you, so your left is always the screen's left. |
| ↓ | Take back a block of your route. |
| a or Space | Ask the passerby ☺ at your corner. If you stand and face as when you last asked, the reply is repeated. |
| Enter | Knock, and then go on to the next errand. |
| PgUp, PgDn | Scroll a long reply. |
| q | Quit, and print your score, the words to practice and how each pair went. |

## Starting with words to practice

Nothing is saved between runs, but you can start with the words that you were told to practice, or
that your teacher set:

    tmp/main --practice derecha --practice "la librería"

Give any side, ordinal or landmark of the phrase file in its first form, as the "Practice" lines show
it. Case doesn't matter, and a word that's given twice counts once. Each starts in doubt, as if one
knock had blamed it alone. So the help lists it after "Watch for:", and errands seek it until you've
followed it in three, or in three tests if it's paired. Among words of equal doubt, these are listed
first, in your order. If one is still in doubt when you quit, and no knock has blamed it, its line
is just `Practice “derecha” (right).`

A town has places for ten landmarks. Without `--seed`, it makes room for yours, after the file's
pairs. With `--seed`, it's the same town whatever you practice, so if the file has more than ten
landmarks, you can practice only those that are there.

The first word that can't be practiced is refused before the game starts, with exit code 1:

    bakery: can't practice "el museo": the phrase file has no such word

| The reason | What to do |
|-|-|
| `the phrase file has no such word` | Give its first form, with any article and accents. |
| `no phrase names a landmark` | Add a phrase with a `{landmark}` blank. |
| `pairs and earlier words take all of a town's places for landmarks` | Practice fewer landmarks, or have fewer pairs. Five leave no place for any other landmark. |
| `this seed's town doesn't have it` | Try another seed, or none. |
| `the file's phrases can't reach it in this seed's town` | The same, or add more kinds of phrase. |

## When a word is slow to come up

Words that you keep missing could crowd out another. And with few kinds of phrase, the usual two to
four sentences may reach a landmark from only a few corners. So once three errands in a row have
gone by without a side, ordinal or landmark that's in doubt, or without a test of it if it's paired,
it's overdue. The first reply of the next errand has it, or tests it. For that errand, passersby may
move to where they can give it in fewer sentences. If four aren't enough from where you stand and
face, you get the shortest directions that will do. More kinds of phrase make those rarer.

If several words are overdue, they take turns, the longest wait first. If you ask again and the new
reply leaves the word out, it's still overdue, but goes behind the others that were waiting.

## What a review can explain

A review blames one mix-up that gives your whole route: one word taken for another, or two taken for
each other, such as left and right, and then it blames both. If several would each give your route,
it names them all, and they share the blame. It can't explain these:

- Two other mistakes in one walk, even if they're one habit, such as counting one too many in every
  sentence.
- A misreading that runs into a wall. Too many would fit, and it would blame words that you know.
- One phrase taken for another, such as "first left after the bakery" for "left at the bakery".

Unless some single mix-up happens to give the same route, the review then says that none fits, shows
what each sentence meant, and blames nothing. Nothing is saved between runs, so a word is only
drilled in the run where you misread it, unless you give it to `--practice`.

## Writing a phrase file

The file is UTF-8 text, with a `name = text` on each line. The sample explains each name, and this
is a complete file:

```text
left = gauche
right = droite
first = premier | première
second = deuxième | deuxième
third = troisième | troisième
fourth = quatrième | quatrième
landmark bakery = la boulangerie | de la boulangerie
landmark museum = le musée | du musée

turn = Tournez à {side}.
go to corner = Allez tout droit jusqu'au {ordinal} carrefour.
take street = Prenez la {ordinal:2} rue à {side}.
take street after landmark = Allez tout droit et, à partir {landmark:2}, prenez la {ordinal:2} à {side}.
```

A line, even a comment, ends at a line feed, at a carriage return, or at a carriage return followed
by a line feed, which counts as one end. A file may mix them.

A word can have several forms, and `{ordinal:2}` is filled with its second. The program changes
nothing else, not even a capital letter. A mistake is reported with its line before the game starts.
It can't tell whether a phrase means what its name says, so that's up to the teacher.

**Characters that can't be shown.** A comment may hold any character that doesn't end a line. A word,
label or phrase is refused if the screen couldn't show it as you wrote it:

    bakery: in the phrase file, line 20: the character U+180E can't be shown

- Control characters, and marks that set the direction of text.
- Format characters that the screen leaves out. Among them are the Mongolian vowel separator U+180E,
  the Syriac abbreviation mark U+070F, and the Arabic signs U+0600 to U+0605 and U+06DD. So a
  Mongolian word that needs its separator can't be drilled.
- An accent, vowel sign or joiner that takes no room and has no letter to go on, as at the start of
  a sentence or after U+200B, and any past the fifteenth on one letter. The letter may be on the
  other side of a blank.

U+200B, U+2060 and U+FEFF wouldn't show anyway, and are accepted. So is a sign that follows a space,
but it's lost if a row of the screen ends at that space.

A town has two of each landmark, and the one that's meant is always straight ahead, even if the
other is nearer. The help says so before every errand, but your own wording should say to go
straight on too, as in "Allez tout droit jusqu'à la boulangerie". Your phrases are shown just as you
wrote them.

## Pairing landmarks that students confuse

A student can swap two landmark words for a whole run and never be told, since directions seldom
need her to tell them apart. Pair the two by their labels, and the drill tests them. The sample has:

```text
pair = bookshop | library
pair = bakery | butcher
```

A pair's line may come anywhere in the file, and its labels needn't match in case. Adding a pair
changes the town that each seed gives.

**A test.** Directions test "la librería" if they name it, don't name "la biblioteca", and can still
be walked to their end, at another door, by someone who takes it for the library throughout. Both
also have to be at least a block straight ahead, where the first sentence that names it begins. Say
that a street has a library at its next corner and a bookshop at its third. "Camine todo recto hasta
la librería" is then a test, and if she knocks at the library, the review blames that word. If the
library is behind her, or at her own corner, it isn't one. What counts is the directions that she
holds when she knocks, and nothing on the screen says that an errand is a test.

**The town** has places for ten of your landmarks. Pairs get them first, and go in whole or not at
all. If you give more than five pairs, the seed picks five. Each stands on a street where both of
its words can be tested, whichever landmark phrases you wrote.

**Errands** seek to test each paired word that hasn't been tested, but words in doubt come first,
and only those make directions longer early. A paired word is blamed like any other. But it stays in
doubt until she has followed, word for word, enough directions that test it. With the sample, ten
errands test both pairs in nearly every town. A file with few kinds of phrase has fewer ways to
reach a pair, so its first tests come more slowly.

**On quitting,** after the score and the words to practice, each pair in town gets a line:

```text
“la librería” and “la biblioteca”: told apart 2, mixed up 1.
```

"Told apart" counts the errands that tested either word and were followed word for word. "Mixed up"
counts the knocks that blamed reading either as the other, even if another mix-up shared the blame.
An errand counts once at most for a pair.

A bad pair is refused like any mistake, with its line:

| The message | The mistake |
|-|-|
| `a pair needs two labels, with a \| between them` | It has one label, three, or an empty one. |
| `there's no landmark "museum"` | No `landmark` line has that label. |
| `"library" is already in a pair` | It's in an earlier pair, or paired with itself. |
| `no phrase names a landmark, so a pair can't be tested` | No phrase has a `{landmark}` blank. |

## What's proved, and what's tested

No proof covers which words an errand drills, or how the screen is drawn. These rules are proved,
for any seed, any phrase file that's accepted, and any moves:

- **One place.** The directions that a student holds can be followed in exactly one way from where
  she stood and faced when she asked. She has delivered if, and only if, she knocks where that way
  ends.
- **The teacher's phrases.** Each sentence is a phrase from a line of the file that has the name for
  that kind of step. Each blank holds the form that it asks for, counted from the left on that
  word's line, and no word of the step is left out. Nothing else changes, except that spaces around
  a phrase or a form are dropped. Every sentence is handed over to be drawn, whole and in order. All
  this holds whichever of the three line ends the file has.
- **Her route.** It starts where she asked. Each block that she walks adds that one corner, along a
  street, and a step back takes off just the last. Only asking again, or the next errand, clears it.
- **The verdict.** It says that she followed every word if, and only if, her route is the one that
  she was told, corner for corner. Nothing is blamed at the right door. At a wrong one, a mix-up is
  blamed if, and only if, the directions, misread just that way, give her route. So it says that no
  mix-up fits only when none does. NOTES.md says what counts as one mix-up. An ordinal may be taken
  for any other count that the street has room for.
- **Doubt and the score.** A word's doubt is how many more times she has to get it right. Doubt and
  the score change only at a knock, by its verdict. A blamed word's doubt grows by three, or two if
  the blame is shared, up to six. It falls only when she follows, word for word, directions that
  have the word, and then by one. If the word is paired, they have to test it.
- **Words to practice.** A game starts with a doubt of three for each word to practice, and with no
  other word in doubt. Every run checks that each landmark among them is in town, and doesn't start
  otherwise. Matching what she typed to the file's words is only tested.
- **Pairs.** A town has both landmarks of every pair, or of five if there are more, and neither
  landmark of any other pair. For each of their words, and each kind of phrase that names a
  landmark, there are directions that would test it, from a corner where a passerby could stand. It
  isn't proved that she's ever given them.
- **Tests.** If her directions test a word, and she knocks after the walk that reading its partner
  for it throughout gives, she's at a wrong door and that mix-up is blamed. A paired word's doubt
  falls, and its pair is told apart, only when she follows a test word for word, and so had both
  landmarks ahead of her where the word was first named. Both of a pair's counts start at zero, and
  grow just as described above.
- **Never stranded.** She can walk to every corner, and every errand has passersby. Asking one
  always gets directions, without a panic or an endless search. Asking again leads to the same door,
  and gets the same reply if she stands and faces as when she last asked. Laying out a town,
  starting an errand and judging a route never panic either.

Only tested:

- The help tells her all that she needs to find that one place: where directions start, where
  counting begins, and that a named landmark is the one straight ahead. The proof takes it as given
  that she reads them that way.
- With the sample, words in doubt come up more often, and so do words to practice. Over seeds 1 to
  100, with three errands each, a student who practices "la iglesia", or "cuarta", and makes no
  mistakes meets it in at least nine errands in ten.
- Whichever phrases the file has, and however badly she does with other words, a word in doubt comes
  up in a reply within four errands, in a test if it's paired. Each other word in doubt can add one
  errand to that. Directions that pass four sentences for it are the shortest that will do, and
  passersby move only for a word that has waited so long.
- Words to practice are listed in the right order, and refused only if they can't be practiced, with
  the right reason. With a seed, they don't change the town. With none, towns are drawn until one
  suits them.
- Errands seek tests. Over seeds 1 to 100 of the sample, with ten errands each, a student who makes
  no mistakes is tested on both pairs in at least 90 towns. One who swaps "librería" and
  "biblioteca" is blamed in at least 90, and while only paired words are in doubt, two of her
  errands in three test one that is. One who swaps left and right is blamed in seven errands in ten.
- The pairs are those that the file's lines name, in their order. Other landmarks fill a town's
  remaining places, and it has two of each. Someone who fails a test has walked far enough to knock.
- Every seed keeps its town, and taking turns changes no errand until a word is overdue. A file with
  no pair plays as it did before there were pairs, until a landmark is in doubt, a word is overdue
  or she has a reply repeated.
- A good phrase file is accepted, and a bad one is refused with the right message. That includes a
  word that's given twice, words that look alike and characters that the screen would leave out.
  Line ends make no difference to whether it's accepted, or to a mistake's line number.
- Putting the verdict and her doubts into words: the review's first lines, its marks and glosses,
  the words to practice, and each pair's line.
- Each run draws a new town, unless `--seed` is given.
- Which key makes which move, and drawing the map and the panel on the screen. A reply is shown from
  its start, whole or with a key to scroll by. A review shows each sentence as the reply did, and
  its map shows the door.
- Left, right and straight ahead, which the proofs take as given, match the map. They also take as
  given which kind of step each name in the file stands for.
- Asking again from elsewhere, or facing another way, gives the shortest directions. Nobody counts
  streets from beside one, and directions get longer as she delivers more.

Checked as it runs: indexes and sums in the rest of the program, such as reading the file and
drawing, which would panic if they went wrong. No proof covers running out of memory, or how long
an answer takes.
