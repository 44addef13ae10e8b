# Second Left After the Bakery

A language drill for the terminal. You carry parcels through an invented town, ask passersby the
way, and follow their replies in the language that you're learning. If you knock at the wrong door,
it works out which misread word would explain your route, and later errands drill that word.

```text
    ✗market━━━━━━━┬━━━━━━━━━━┬━━━━━━bookshop═══fountain═══════┬═══════⌂school
       │ ░░░░░░░░ │ ░░░░░░░░ │ ░░░░░░░░ ┃ ░░░░░░░░ │ ░░░░░░░░ │ ░░░░░░░░ │
       ├───────school        ├──────────┤       library───────┴────────bank
       │ ░░░░░░░░░░░░░░░░░░░ │ ░░░░░░░░ ┃ ░░░░░░░░░░░░░░░░░░░░░░░░░░░░░░ │
    bakery────────╮ ░░░░░░░░ ├───────── ▲       cinema─────church────────┤
╭ A stranger answers. Kofi lives at ⌂ ─────────────────────────────────────────╮
│ Your route fits reading “derecha” as left. It means right.                   │
│ Al llegar a la librería, gire a la derecha.                                  │
│ Siga recto hasta la tercera esquina.                                         │
╰──────────────────────────────────────────────────────────────────────────────╯
```

## Playing

Build it with `stet build`, and run it in a terminal, ideally of 80 by 24 or more.

    tmp/main                          # play with the Spanish sample
    tmp/main --seed 7                 # the same town each time, as for a whole class
    tmp/main --sample > phrases.txt   # start a phrase file of your own
    tmp/main phrases.txt              # play with it

| Key | What it does |
|-|-|
| ↑ | Walk to the next corner. |
| ← → | Turn. The map turns with you, so your left is always the screen's left. |
| ↓ | Take back a block of your route. |
| a or Space | Ask the passerby ☺ at your corner. |
| Enter | Knock, and then go on to the next errand. |
| PgUp, PgDn | Scroll a long reply. |
| q | Quit, and print your score and the words to practice. |

## Writing a phrase file

The file is UTF-8 text, with a `name = text` on each line. The sample explains each name, and this
is a complete file:

```text
left = gauche
right = droite
first = premier | première
second = deuxième | deuxième
third = troisième | troisième
fourth = quatrième | quatrième
landmark bakery = la boulangerie | de la boulangerie
landmark museum = le musée | du musée

turn = Tournez à {side}.
go to corner = Allez jusqu'au {ordinal} carrefour.
take street = Prenez la {ordinal:2} rue à {side}.
take street after landmark = À partir {landmark:2}, prenez la {ordinal:2} à {side}.
```

A word can have several forms, and `{ordinal:2}` is filled with its second. The program changes
nothing else, not even a capital letter. A mistake is reported with its line before the game starts.
It can't tell whether a phrase means what its name says, so that's up to the teacher.

## What's proved, and what's tested

Proved, for any town, phrases and route:

- The directions that a student holds can be followed in exactly one way from where she stood and
  faced when she asked. She has delivered if, and only if, she knocks where that way ends.
- Each sentence is one of the phrasebook's phrases for that kind of step, with the step's words in
  its blanks and everything else as written. Reading the file into the phrasebook, and drawing the
  sentence on the screen, are only tested.
- A mix-up is blamed only if the directions, misread just that way, give her recorded route corner
  for corner. Nothing is blamed at the right door. Recording the route, and wording the blame, are
  only tested.
- A word that's blamed is put in doubt, and no other word's doubt grows.

Checked on every call: that the directions that were thought up can be followed at all, and that a
second passerby sends her to the same door.

Only tested:

- A mix-up that does explain her route is found.
- Words in doubt come up more often, until she gets them right.
- Every corner can be reached, and there are directions to every door.
- Left, right and straight ahead, which the proofs take as given, match the map.
