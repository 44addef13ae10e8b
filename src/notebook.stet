// What her errands have shown so far. Doubt, the pairs' tallies and the turns of overdue words each
// have a module of their own, and this tells all three of each errand.
import ./diagnosis { Verdict }
import ./directions { Step }
import ./doubts { Doubt, Doubts }
import ./tallies { Tallies, Tally }
import ./turns { Turns }
import ./words { Drill, Landmark, Pair, Word }

pub type Notebook {
  pub readonly pairs: List<Pair>,           // those that the town has
  pub readonly met: Set<Word>,              // every word of every errand so far
  pub readonly ever_tested: Set<Landmark>,  // every paired word that an errand has tested
  pub readonly doubts: Doubts,
  tallies: Tallies,
  turns: Turns,
}

pub fn Notebook.new(pairs: [Pair] = [], practiced: [Word] = []) -> Notebook {
  Notebook {
    pairs,
    met: Set(),
    ever_tested: Set(),
    doubts: Doubts.new(practiced),
    tallies: Tallies.new(),
    turns: Turns.new(),
  }
}

pub fn Notebook.doubt(self, word: Word) -> Doubt { @doubts.doubt(word) }

pub fn Notebook.doubted(self) -> List<Word> {
  claim every word: Word { result.has(word) == (@doubt(word) > 0) }

  @doubts.doubted()
}

pub fn Notebook.tally(self, pair: Pair) -> Tally { @tallies.tally(pair) }

pub fn Notebook.overdue(self) -> Word? {
  claim turns.has_the_turn(@turns, @doubts, result)

  @turns.overdue(@doubts)
}

// What the next errand's directions have to have, if a word is overdue.
pub fn Notebook.overdue_drill(self) -> Drill? {
  word = try @overdue()
  :landmark(label) = word else return Drill { word }
  Drill { word, partner: @pairs.first_where(pair => pair.has(label))?.partner_of(label) }
}

// The words that she'd show that she knows, if she followed the steps. `tested` has the paired
// words that they test. She could follow any other paired word without telling it from its partner.
pub fn Notebook.exercised(self, steps: [Step], tested: [Landmark]) -> List<Word> {
  claim every word: Word {
    result.has(word) == is_exercised(@pairs, steps, tested, word)
  }

  claim result.all_distinct(word => word), result.size <= 3 * steps.size

  directions.words_of(steps).filter(word => {
    :landmark(label) = word else return true
    tested.has(label) or not @pairs.any(pair => pair.has(label))
  })
}

// `tested` has the paired words that the steps test.
pub fn Notebook.record(edit self, steps: [Step], verdict: Verdict, tested: [Landmark] = []) {
  claim is_recorded(old self, self, steps, verdict, tested), @pairs == old @pairs

  // Whatever came of a word's turn, it's now behind every other word that's still waiting for one.
  claim every word: Word {
    is_exercised(@pairs, steps, tested, word)
      or turns.goes_ahead(old @turns, @turns, old @doubts, word)
  }

  exercised = @exercised(steps, tested)
  @turns.record(@doubts, exercised)  // This comes first, as it needs the doubts before the verdict.
  @doubts.record(exercised, verdict)
  @tallies.record(@pairs, verdict, tested)
  @met.extend(directions.words_of(steps))
  @ever_tested.extend(tested)
}

// Whether the doubts and tallies of `after` are those of `before`, with this one errand counted.
pub spec fn is_recorded(
  before: Notebook,
  after: Notebook,
  steps: [Step],
  verdict: Verdict,
  tested: [Landmark],
) -> Bool {
  (every word: Word {
    counts = is_exercised(before.pairs, steps, tested, word)
    doubts.is_recorded(before.doubts, after.doubts, word, counts, verdict)
  })
    and every pair in before.pairs {
      tallies.is_counted(before.tally(pair), after.tally(pair), pair, verdict, tested)
    }
}

// Whether the steps have the word, and if it's in a pair, test it too.
spec fn is_exercised(pairs: [Pair], steps: [Step], tested: [Landmark], word: Word) -> Bool {
  steps.any(step => directions.has_word(step, word))
    and if word is :landmark(label) and pairs.any(pair => pair.has(label)) { tested.has(label) }
}
