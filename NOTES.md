# Notes

## Open questions
- SPEC.md blames a word "only if misreading it reproduces her route". A student who swaps left and
  right misreads two words at once, and neither alone reproduces her route. We count one pair of
  words, taken for each other, as one misreading. Two unrelated mistakes in one walk blame nothing.
- SPEC.md doesn't say whether "later errands" include those of another day. Nothing is saved, so
  each run starts afresh.

## Rules that must always hold
1. Every set of directions leads to exactly one place from where I stand and face, and that's the
   door that I'm looking for.
2. Phrases appear exactly as my teacher wrote them, with only their blanks filled.
3. A word is blamed only if misreading it reproduces my route.
4. If I reach the right door, I'm never told that I misunderstood.
5. The words that I mix up come up more often, until I get them right.
6. I'm never stranded: I can walk to every corner, and every passerby can tell me the way.
