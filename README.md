# Second Left After the Bakery

This is a language drill for the terminal. You carry parcels through an invented town, ask passersby
the way, and follow their replies in the language that you're learning. If you knock at the wrong
door, the program works out which misread word would explain your route, and later errands drill
that word. A Spanish sample is built in, and a teacher can write a phrase file for another language.

## Playing

Build the program, and run it in a terminal. This example uses one of 80 by 24, and more is fine:

    stet build
    tmp/main --seed 7

Press a to ask the way. You're told to turn right at the school, but turn left instead: press ↑, ←
and ↑, and then Enter to knock. The review shows your route, the right way and the word to blame:

```text
 Take a basket of plums to Mei.                                Delivered 0 of 1
             ♣                                     "       "              ♣

       ✗ ━━━━━━school═══════ ⌂ ─────────┬──────────┬────────bank─────────╮
       │ ░░░░░░░░ ┃ ░░░░░░░░ │ ░░░░░░░░ │ ░░░░░░░░ │ ░░░░░░░░ │ ░░░░░░░░ │
    market─────── ▲       school────fountain       ├──────────┴──────────╯
       │ ░░░░░░░░░░░░░░░░░░░░░░░░░░░░░░░░░░░░░░░░░ │ ░░░░░░░░░░░░░░░░░░░
    church────────┬───────library────bakery────bookshop───────┬───────market
         ░░░░░░░░ │ ░░░░░░░░ │ ░░░░░░░░ │ ░░░░░░░░ │ ░░░░░░░░ │ ░░░░░░░░ │
       ╭──────fountain───────┴──────────┼──────────┴──────────┼──────────┤
       │ ░░░░░░░░ │ ░░░░░░░░░░░░░░░░░░░ │ ░░░░░░░░░░░░░░░░░░░ │ ░░░░░░░░ │
       ╰──────bookshop───────┬───────butcher───────╮ ░░░░░░░░ ├───────cinema
         ░░░░░░░░ │ ░░░░░░░░ │ ░░░░░░░░ │ ░░░░░░░░ │ ░░░░░░░░ │ ░░░░░░░░ │
       ╭──────────┼───────butcher───────┼───────bakery────────┼──────────┤
       │ ░░░░░░░░ │ ░░░░░░░░ │ ░░░░░░░░ │ ░░░░░░░░ │ ░░░░░░░░ │ ░░░░░░░░ │
       ╰───────library───────┴────────bank──────cinema────────┴───────church

╭ A stranger answers. Mei lives at ⌂ ──────────────────────────────────────────╮
│ Your route fits reading “derecha” as left. It means right.                   │
│ Al llegar al colegio, gire a la derecha.                                     │
│ Siga recto hasta la primera esquina.                                         │
│                                                                              │
╰──────────────────────────────────────────────────────────────────────────────╯
 Enter next errand  q quit  ━━ your route  ══ the way
```

Press q to quit. The program leaves your score, the words to practice and a line for each pair of
landmarks that it tests:

```text
You delivered 0 of 1.
Practice “derecha” (right), which you may have read as left.
“la librería” and “la biblioteca”: told apart 0, mixed up 0.
“la panadería” and “la carnicería”: told apart 0, mixed up 0.
```

| Key | What it does |
|-|-|
| ↑ | Walk to the next corner. |
| ← → | Turn. The map turns with you, so your left is always the screen's left. |
| ↓ | Take back a block of your route. |
| a or Space | Ask the passerby ☺ at your corner, or ask again. |
| Enter | Knock, and then go on to the next errand. |
| PgUp, PgDn | Scroll a long text. |
| q | Quit. |

Directions start from where you stand and face. Counting begins at the next corner, or at the next
one after a landmark. A town has two of each landmark, and the one that's named is always straight
ahead, even if the other is nearer. The help reminds you of this before every errand.

Each run draws a new town, unless you give `--seed`. A class that shares a seed and a phrase file
shares a town.

### What a review can explain

A review blames a *mix-up* that gives your whole route. That's one word taken for another, or two
taken for each other, such as left and right. If several would each give your route, they share the
blame. A review can't explain two separate mistakes in one walk, a misreading that runs into a wall,
or one phrase taken for another. If no mix-up fits, it shows what each sentence meant.

### Words in doubt

A blamed word is *in doubt*. The help lists it after "Watch for:", and errands seek it out. Its
doubt is how many more times you have to get it right, by following directions that have it, word
for word. A knock adds three to that, or two if the blame is shared, up to six.

If three errands in a row go by without a word in doubt, it's *overdue*, and the next errand has it.
Overdue words take turns, and the one that has waited longest goes first.

Nothing is saved between runs, but you can start with some words in doubt, as if a knock had blamed
each one alone:

    tmp/main --practice derecha --practice "la librería"

Give a side, an ordinal or a landmark as the "Practice" lines show it, with any article and accents.
Case doesn't matter. If a word can't be practiced, the program says why and doesn't start. A seed's
town may lack your landmark, or have it out of the phrases' reach, so then try another seed, or
none.

## Writing a phrase file

Start from the sample, whose comments explain each name, and play with your edited copy:

    tmp/main --sample > phrases.txt
    tmp/main phrases.txt

The file is UTF-8 text, with a `name = text` on each line. It needs the two sides, the four
ordinals, and the phrases `turn` and `go to corner`. This is a complete file:

```text
left = gauche
right = droite
first = premier | première
second = deuxième | deuxième
third = troisième | troisième
fourth = quatrième | quatrième
landmark bakery = la boulangerie | de la boulangerie
landmark museum = le musée | du musée

turn = Tournez à {side}.
go to corner = Allez tout droit jusqu'au {ordinal} carrefour.
take street = Prenez la {ordinal:2} rue à {side}.
take street after landmark = Allez tout droit et, à partir {landmark:2}, prenez la {ordinal:2} à {side}.
```

A word can have several forms, and `{ordinal:2}` is filled with its second. The program changes
nothing else, not even a capital letter. It can't tell whether a phrase means what its name says, so
that's up to you. A phrase that names a landmark should say to go straight on to it. More kinds of
phrase reach more of the town in few sentences, so words come up sooner.

A mistake is reported with its line before the game starts. That includes two words that look alike,
and a character that the screen couldn't show as you wrote it, such as a control character, an
accent with no letter to go on, or the Mongolian vowel separator:

    bakery: in the phrase file, line 20: the character U+180E can't be shown

### Pairing landmarks that students confuse

A student can swap two landmark words for a whole run and never be told, since directions seldom
need her to tell them apart. If you pair the two by their labels, as the sample does, errands test
them:

```text
pair = bookshop | library
```

Directions *test* "la librería" if both landmarks are ahead of her when it's named, and taking it
for the library would bring her to another door. For a paired word, only a test lowers its doubt or
counts as its turn. On quitting, "told apart" counts the tests of either word that she followed word
for word, and "mixed up" counts the knocks that blamed reading either as the other.

A town has places for ten of your landmarks, and pairs get them first, so five pairs leave no place
for any other. Adding a pair changes the town that each seed gives.

## What's proved, and what's only tested

[NOTES.md](NOTES.md) has the finer rules. These are proved, for any seed, any phrase file that's
accepted, and any moves:

- **Directions lead to one place.** They can be followed in exactly one way from where the student
  stood and faced when she asked. She has delivered if, and only if, she knocks where that way ends.
- **Phrases are the teacher's.** Each sentence is one of the file's phrases for that kind of step,
  with the form that each blank asks for, and no word left out. Nothing else changes, except that
  spaces around a phrase or a form are dropped. Every sentence is handed over to be drawn, whole and
  in order. This holds whichever line ends the file has.
- **Her route is what she walked.** It starts where she asked. Each block adds one corner, and a
  step back takes off just the last. Only asking again, or the next errand, clears it.
- **The verdict fits her route.** It says that she followed every word if, and only if, she walked
  just the route that she was told. Nothing is blamed at the right door. At a wrong one, a mix-up is
  blamed if, and only if, it gives her route.
- **Doubt and the score change only at a knock,** by its verdict and by the amounts given above. A
  game starts with just the words to practice in doubt. That each landmark among them is in town is
  checked on every run.
- **The turn goes to a word that has waited longest,** once any word in doubt has waited three
  errands. Whatever comes of its turn, it's then behind every other overdue word that the errand
  passed over. That the reply has the word is only tested.
- **Pairs can be tested.** A town has both landmarks of every pair, or of five if there are more,
  and neither landmark of any other pair. With any kind of landmark phrase, some directions would
  test each of their words, from a corner where a passerby could stand. That she's given them is
  only tested.
- **A test is fair.** If her only mistake in one is to read the partner for the word throughout, she
  reaches a wrong door and that mix-up is blamed. A paired word's doubt falls only when she follows
  a test word for word, and a pair's two counts start at zero and grow just as described above.
- **She's never stranded.** She can walk to every corner, every errand has passersby, and asking one
  always gets directions. Asking again leads to the same door, and repeats the reply if she stands
  and faces as when she last asked. Laying out a town, starting an errand, asking and judging a
  route never panic.

These are only tested:

- The help tells her all that she needs to find the door. Left, right and straight ahead match the
  map, and each name in the file stands for the right kind of step. The proofs take these as given.
- Words in doubt come up more often. With any phrases, and however badly she does with the others,
  each comes up within four errands, plus one for each other word in doubt.
- Errands seek tests. With the sample, ten errands test both pairs in at least 90 towns of 100, and
  a student who swaps left and right is still blamed in seven errands in ten.
- Directions are as long as NOTES.md says, and passersby move only for an overdue word.
- A seed keeps its town and its errands, and a run without one draws a new town. A town has two of
  each landmark, and its pairs are those that the file names.
- A good phrase file is accepted, and a bad one is refused with the right message and line. Words to
  practice are matched to the file's, and refused only for the right reason.
- The keys make the right moves, and the screen and the lines on quitting say the right things. A
  review shows each sentence as the reply did.

Elsewhere, as in reading the file and drawing, indexes and sums are checked as the program runs, and
it would panic if one went wrong. No proof covers running out of memory, or how long an answer
takes.
