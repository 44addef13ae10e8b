# Reviews

## 2027-01-09, of 6ed0f26

One bug, and four gaps for the owner to decide.

### What I tried
- The built program on a terminal: 96,000 random keys at sizes from 1 by 1 to 300 by 100, resizing,
  scrolling, Ctrl-Z and Ctrl-C. Nothing panicked or hung.
- Phrase files that are empty, cut short, doubled, UTF-16, linked or piped in, and files with wide
  or very long labels, five or seven pairs, and Hindi, Persian or Turkish words.
- `--practice` with odd case, spaces, accents and bytes, and with each landmark of files that have
  just one landmark phrase, for up to 100 errands in 25 towns each. README.md's French file got 300
  towns.
- 120 random games, with six files, against the builds from before pairs or before `--practice`.
  All printed the same lines on quitting.

### Bug: a review drops a vowel sign or an accent that follows the blamed word
Save this as `hi.txt`. Each ordinal's second form is its stem, and the phrase adds the ending.

```text
left = बाएँ
right = दाएँ
first = पहला | पहल
second = दूसरा | दूसर
third = तीसरा | तीसर
fourth = चौथा | चौथ
turn = यहाँ {side} मुड़िए।
take street = {ordinal:2}ी गली में {side} मुड़िए।
go to corner = {ordinal:2}े चौराहे तक सीधे जाइए।
```

- **Input:** `tmp/main --seed 1 hi.txt`, at 80 by 24. Press a, ↑ five times, ←, ↑ and Enter. The
  review rightly blames reading “दूसरा” as first.
- **Right answer:** its last line is `दूसरे चौराहे तक सीधे जाइए।`, as it was in the reply. SPEC.md says
  "Phrases appear exactly as the teacher wrote them, with only their blanks filled", and so does
  rule 2 of NOTES.md.
- **What it did:** it shows `दूसर चौराहे तक सीधे जाइए।`. The ending, U+0947, is missing from the bytes
  that it sends to the terminal. So the very word that she got wrong is shown to her misspelled.

The same happens to an Arabic kasra (U+0650), a Tamil virama (U+0BCD), a combining acute (U+0301)
and a Persian half-space (U+200C), if it comes straight after the blamed word's blank. Each is shown
in the reply, before she knocks.

### For the owner to decide
1. **With few kinds of phrase, a landmark to practice can be accepted and then hardly come up.**
   README.md warns that it may be "slow to come up", but the ticket's first must-hold has no such
   exception. Is that warning enough? The student here makes no mistakes, and always asks the
   nearest passerby.
   - With README.md's own French file and `--seed 54 --practice "le musée"`, none of 60 errands
     names it. Without the option, one does. Over seeds 1 to 300 and both of its landmarks, 45 of
     600 starts are refused as out of reach, and in 20 more the first ten errands never name it.
   - Keep just the sample's "turn", "go to corner" and "go to corner after landmark" phrases. With
     `--seed 15 --practice "el colegio"`, none of 100 errands names it. With
     `--seed 23 --practice "la carnicería"`, 85 of 100 name it but none tests either pair, so she's
     still told to practice it after 100 perfect errands.
2. **"Told apart" can be earned with just one of the pair ahead.** NOTES.md counts directions as a
   test if the partner is at the corner where the sentence begins. But the help tells her that a
   named landmark is always straight ahead, so she can rule that one out without knowing either
   word. With `--seed 34`, press a, ↑ three times, ←, ↑ four times, Enter and q. She turns at the
   bakery, and is sent past "la carnicería", which is the only one of the two ahead. It prints "told
   apart 1". Such errands also clear a word's doubt. Over seeds 1 to 100 of the sample, with ten
   errands each, 77 of 411 tests are like this. Should they count?
3. **Case does matter for a Turkish i.** With `second = ikinci` and `landmark bakery = fırın`,
   `--practice İkinci` and `--practice FIRIN` are refused with "the phrase file has no such word".
   The ticket says that case doesn't matter, but also to match words as the file's are compared now,
   which this does.
4. **Not every word of the file can be practiced,** though the ticket says that any can. With
   `--seed`, a landmark is refused if that town lacks it or the phrases can't reach it, as with the
   French file and `--seed 8 --practice "la boulangerie"`. With five pairs, every unpaired landmark
   is refused. This goes with the open question in NOTES.md.

## 2027-01-09, of d198fc1

A second look at the same code, where the review above didn't go. One small bug, and three gaps for
the owner to decide.

### What I tried
- A student who sees only the built program's screen. She read the town off the map, and walked
  1,920 errands in 160 games of the sample, rightly, misread or astray, some with `--practice`. A
  separate model of NOTES.md agreed with every verdict, mix-up and marked word, the review's ✗ and
  ⌂, "Watch for", and the lines on quitting.
- Practicing each side and ordinal, in 100 towns each, with the sample, the sample without pairs,
  README.md's French file, and a file with just the two required phrases. Each came up more often,
  and a student who makes no mistakes cleared it within nine errands. No directions were too short.
- Replies in 17 languages and with emoji, byte for byte and in tmux. Long labels, and paging through
  a phrase of 300 words at sizes down to 30 by 10 and 60 by 8.
- Pressing a key twice, signals, closing the terminal, redirected output, odd options and seeds,
  and slips that a teacher might make in a file.

### Bug: the screen drops the vowel separator from a Mongolian word
The traditional script writes U+180E before a word's last vowel, to change the shape of that vowel
and of the letter before it. It's part of the spelling of many common words, such as "market".

- **Input:** make this file, run `tmp/main --seed 1 mn.txt`, and press a.

      tmp/main --sample | sed 's/mercado/ᠵᠠᠬ\xe1\xa0\x8eᠠ/g' > mn.txt

- **Right answer:** the reply's first sentence has the word as it's written, U+1835 U+1820 U+182C
  U+180E U+1820. SPEC.md says "Phrases appear exactly as the teacher wrote them". NOTES.md has a file
  refused if the screen couldn't show it as written, and this one is accepted.
- **What it did:** it sends U+1835 U+1820 U+182C U+1820 to the terminal, which is a misspelling. So
  does "Watch for". The "Practice" line on quitting keeps U+180E, so she gets two spellings. I saw
  this in the bytes, and had no terminal that shapes Mongolian.

Unlike the bug above, it needs no blame and no blank, and happens in the reply itself. The Syriac
abbreviation mark (U+070F) and the Arabic signs U+0600 and U+06DD go from a phrase too. So do
U+200B, U+2060 and U+FEFF, which wouldn't show anyway.

### For the owner to decide
1. **Pressing a twice often takes her word out of the errand.** Asking again gives the shortest
   directions, as NOTES.md says, even if she hasn't moved, and those don't seek her words. With
   `--seed 1 --practice cuarta`, the first a gives a reply that ends "la cuarta esquina". The second
   gives another route, with no "cuarta". Over seeds 1 to 100, the first errand has "cuarta" in 99
   towns after one press and 31 after two. For "la iglesia" it's 92 and 37. A student may well take
   "ask again" for "say that again". Should it repeat the reply if she hasn't walked?
2. **Pressing Enter twice loses the review.** The key that knocks also starts the next errand, at
   once, and nothing brings a review back. With `--seed 7`, press a, ↑, ←, ↑, Enter and Enter.
   "derecha" is put in doubt, but the routes and the marked sentence are gone before she can read
   them. Should a second Enter be ignored for a moment?
3. **A control character in a comment can hide a line, with no warning.** NOTES.md says that a file
   with a control character that doesn't end a line is refused, but a comment may have any. In the
   sample, change the line feed after "their two words apart." to U+2028, a vertical tab or a form
   feed, which some editors show as a line break. The file is accepted, and the bookshop and the
   library are no longer a pair. A test shows that such comments are accepted on purpose. Should
   they be refused, or should NOTES.md make the exception?
