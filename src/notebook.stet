// The words that the student seems to mix up.
import ./diagnosis { Misreading, Verdict }
import ./directions { Step }
import ./words { Drill, Landmark, Pair, Word }

// Doubt is how many more times she has to get a word right before it stops being drilled. It has a
// ceiling, so that a word that she has finally learned doesn't crowd out the others for long.
const max_doubt = 6
const doubt_if_alone = 3
const doubt_if_shared = 2  // when a mix-up of other words would explain the same route

// How many errands in a row may go by without a word in doubt, before it's overdue.
const patience = 3

pub type Doubt = Int where 0 <= it <= max_doubt

// `taken_for` is none if she asked to practice the word, and no knock has blamed it.
pub data Entry { taken_for: Word?, doubt: Doubt }

// How many errands have shown that she tells a pair's words apart, and how many that she doesn't.
pub data Tally { told_apart: Size = 0, mixed_up: Size = 0 }

pub type Notebook {
  pub readonly entries: Map<Word, Entry>,
  pub readonly met: Set<Word>,         // every word of every errand so far
  pub readonly pairs: List<Pair>,      // those that the town has
  pub readonly tested: Set<Landmark>,  // every paired word that an errand has tested
  tallies: Map<Pair, Tally>,
  waits: Map<Word, Size>,  // how many errands in a row have passed over each word in doubt
}

pub fn Notebook.new(pairs: [Pair] = [], practiced: [Word] = []) -> Notebook {
  entries = Map.of(practiced, word => (word, Entry { taken_for: none, doubt: doubt_if_alone }))
  Notebook { entries, met: Set(), pairs, tested: Set(), tallies: Map(), waits: Map() }
}

pub fn Notebook.tally(self, pair: Pair) -> Tally { @tallies.get(pair) else Tally {} }

pub fn Notebook.doubt(self, word: Word) -> Doubt { @entries.get(word)?.doubt else 0 }

// The words that are still in doubt, the worst first. Equals are in the order that they were first
// noted, so those that she asked to practice lead.
pub fn Notebook.doubted(self) -> List<Word> {
  claim every word: Word { result.has(word) == (@doubt(word) > 0) }

  @entries.keys().filter(word => @doubt(word) > 0).sorted_by(word => -@doubt(word))
}

// The word in doubt that has waited longest, if that's too long.
pub fn Notebook.overdue(self) -> Word? {
  // No word in doubt has waited three errands, unless the turn goes to one that has waited as long.
  claim every word: Word {
    if @doubt(word) > 0 and @wait(word) >= 3 { result is some(next) and @wait(next) >= @wait(word) }
  }

  claim if result is some(next) { @doubt(next) > 0 and @wait(next) >= 3 }

  longest = try @doubted().max_by(word => @wait(word))
  if @wait(longest) >= patience { longest } else { none }
}

// What the next errand's directions have to have, if a word is overdue.
pub fn Notebook.overdue_drill(self) -> Drill? {
  word = try @overdue()
  :landmark(label) = word else return Drill { word }
  Drill { word, partner: @pairs.first_where(pair => pair.has(label))?.partner_of(label) }
}

fn Notebook.wait(self, word: Word) -> Size { @waits.get(word) else 0 }

// The words that she'd show that she knows, if she followed the steps. `tested` has the paired
// words that they test. She could follow any other paired word without telling it from its partner.
pub fn Notebook.exercised(self, steps: [Step], tested: [Landmark]) -> List<Word> {
  claim every word: Word {
    result.has(word) == is_exercised(@pairs, steps, tested, word)
  }

  claim result.all_distinct(word => word), result.size <= 3 * steps.size

  directions.words_of(steps).filter(word => {
    :landmark(label) = word else return true
    tested.has(label) or not @pairs.any(pair => pair.has(label))
  })
}

spec fn blames(misreading: Misreading, word: Word) -> Bool {
  misreading.word == word or (misreading.is_mutual and misreading.taken_for == word)
}

spec fn mixes_up(misreading: Misreading, word: Word, other: Word) -> Bool {
  (misreading.word == word and misreading.taken_for == other)
    or (misreading.is_mutual and misreading.taken_for == word and misreading.word == other)
}

// Whether the steps have the word, and if it's in a pair, test it too.
spec fn is_exercised(pairs: [Pair], steps: [Step], tested: [Landmark], word: Word) -> Bool {
  steps.any(step => directions.has_word(step, word))
    and if word is :landmark(label) and pairs.any(pair => pair.has(label)) { tested.has(label) }
}

// A word's doubt after a knock. The numbers are those of NOTES.md, and not the constants above.
spec fn doubt_after(doubt: Int, word: Word, is_exercised: Bool, verdict: Verdict) -> Int {
  match verdict {
    :followed if is_exercised => max(doubt - 1, 0)
    :misread(blamed) if blamed.any(each => blames(each, word)) =>
      min(doubt + if blamed.all(each => blames(each, word)) { 3 } else { 2 }, 6)
    else => doubt
  }
}

// Whether `after` is `before` with this one errand taken into account.
pub spec fn is_recorded(
  before: Notebook,
  after: Notebook,
  steps: [Step],
  verdict: Verdict,
  tested: [Landmark],
) -> Bool {
  every word: Word {
    noted = after.entries.get(word)?.taken_for
    is_noted = if verdict is :misread(blamed) and blamed.any(each => blames(each, word)) {
      noted is some(other) and blamed.any(each => mixes_up(each, word, other))
    } else {
      noted == before.entries.get(word)?.taken_for
    }

    counts = is_exercised(before.pairs, steps, tested, word)
    is_noted and after.doubt(word) == doubt_after(before.doubt(word), word, counts, verdict)
  }
}

// Whether each pair's counts have grown by just what this one errand showed.
pub spec fn is_tallied(
  before: Notebook,
  after: Notebook,
  verdict: Verdict,
  tested: [Landmark],
) -> Bool {
  every pair in before.pairs {
    (one, other) = (Word.landmark(pair.first), Word.landmark(pair.second))
    is_told_apart = verdict is :followed and (tested.has(pair.first) or tested.has(pair.second))
    is_mixed_up = verdict is :misread(blamed)
      and blamed.any(each => mixes_up(each, one, other) or mixes_up(each, other, one))

    after.tally(pair).told_apart == before.tally(pair).told_apart + Int(is_told_apart)
      and after.tally(pair).mixed_up == before.tally(pair).mixed_up + Int(is_mixed_up)
  }
}

// `tested` has the paired words that the steps test.
pub fn Notebook.record(edit self, steps: [Step], verdict: Verdict, tested: [Landmark] = []) {
  claim is_recorded(old self, self, steps, verdict, tested)
  claim is_tallied(old self, self, verdict, tested), @pairs == old @pairs

  // A word that's blamed is in doubt afterward, and no other word's doubt grows.
  claim every word: Word {
    if verdict is :misread(blamed) and blamed.any(each => blames(each, word)) {
      @doubt(word) > 0
    } else {
      @doubt(word) <= (old self).doubt(word)
    }
  }

  // Doubt falls only when she follows directions that exercise the word, and then only by one.
  claim every word: Word {
    if @doubt(word) < (old self).doubt(word) {
      verdict is :followed
        and is_exercised(@pairs, steps, tested, word)
        and @doubt(word) == (old self).doubt(word) - 1
    }
  }

  // Whatever came of a word's turn, it's now behind every other word that's still waiting for one.
  claim every word: Word {
    if (old self).overdue() is some(last)
        and word != last
        and (old self).doubt(word) > 0
        and (old self).wait(word) >= 3
        and not is_exercised(@pairs, steps, tested, word) {
      @wait(word) > @wait(last)
    }
  }

  exercised = @exercised(steps, tested)
  @waits = @waits_after(exercised)
  @met.extend(directions.words_of(steps))
  @tested.extend(tested)
  @count(verdict, tested)
  match verdict {
    :followed => @credit(exercised)
    :misread(blamed) => @blame(blamed)
    :detoured | :unexplained => {}  // Her route says nothing about any one word.
  }
}

fn Notebook.waits_after(self, exercised: [Word]) -> Map<Word, Size> {
  claim every word: Word {
    result.has(word) == (@doubt(word) > 0 and not exercised.has(word))
  }

  claim every word, wait in result {
    wait == if word == @overdue() { 3 } else { @wait(word) + 1 }
  }

  // Asking again can take a word out of its own turn. It's still overdue, but if it kept the
  // longest wait, it could take every errand.
  had_turn = @overdue()
  Map.of(@doubted().filter(word => not exercised.has(word)), word => {
    (word, if word == had_turn { patience } else { @wait(word) + 1 })
  })
}

fn Notebook.count(edit self, verdict: Verdict, tested: [Landmark]) {
  claim is_tallied(old self, self, verdict, tested)

  @tallies = Map.of(@pairs, pair => (pair, counted(@tally(pair), pair, verdict, tested)))
}

fn counted(take tally: Tally, pair: Pair, verdict: Verdict, tested: [Landmark]) -> Tally {
  match verdict {
    :followed if tested.any(label => pair.has(label)) => tally.told_apart += 1
    :misread(blamed) if blamed.any(each => confuses(each, pair)) => tally.mixed_up += 1
    else => {}
  }

  tally
}

fn confuses(misreading: Misreading, pair: Pair) -> Bool {
  misreading.word is :landmark(label)
    and pair.has(label)
    and misreading.taken_for == :landmark(pair.partner_of(label))
}

fn Notebook.credit(edit self, understood: [Word]) {
  proved require understood.all_distinct(word => word)
  claim every word: Word { is_credited(old self, self, word, understood.has(word)) }

  for done, word in understood {
    invariant every other: Word {
      is_credited(old self, self, other, understood[..done].has(other))
    }

    if edit @entries.get(word) is some(entry) and entry.doubt > 0 { entry.doubt -= 1 }
  }
}

spec fn is_credited(before: Notebook, after: Notebook, word: Word, is_used: Bool) -> Bool {
  after.doubt(word) == max(before.doubt(word) - Int(is_used), 0)
    and after.entries.get(word)?.taken_for == before.entries.get(word)?.taken_for
}

// Several misreadings may name one word, which is still blamed only once.
fn Notebook.blame(edit self, blamed: [Misreading]) {
  claim is_recorded(old self, self, [], :misread(blamed), [])

  mix_ups = mixed_up(blamed)
  for word, taken_for in mix_ups {
    invariant every other: Word {
      if mix_ups.has(other) and not _rest.has(other) {
        @entries.get(other)?.taken_for == mix_ups.get(other)
          and @doubt(other) == doubt_after((old self).doubt(other), other, false, :misread(blamed))
      } else {
        @entries.get(other) == (old @entries).get(other)
      }
    }

    is_alone = blamed.all(each => each.word == word or (each.is_mutual and each.taken_for == word))
    added = if is_alone { doubt_if_alone } else { doubt_if_shared }
    @entries[word] = Entry { taken_for, doubt: min(@doubt(word) + added, max_doubt) }
  }
}

// Each word that the misreadings name, and what the last of them took it for.
fn mixed_up(blamed: [Misreading]) -> Map<Word, Word> {
  claim every word: Word { result.has(word) == blamed.any(each => blames(each, word)) }
  claim every word, other in result { blamed.any(each => mixes_up(each, word, other)) }

  var taken_for = Map<Word, Word>()
  for misreading in blamed {
    taken_for[misreading.word] = misreading.taken_for
    if misreading.is_mutual { taken_for[misreading.taken_for] = misreading.word }
  }

  taken_for
}
