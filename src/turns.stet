// Whose turn it is, among the words in doubt that errands have passed over.
import ./doubts { Doubts }
import ./words { Word }

// How many errands in a row may go by without a word in doubt, before it's overdue.
const patience = 3

pub type Turns {
  waits: Map<Word, Size>,  // how many errands in a row have passed over each word in doubt
}

pub fn Turns.new() -> Turns { Turns { waits: Map() } }

fn Turns.wait(self, word: Word) -> Size { @waits.get(word) else 0 }

// The word in doubt that has waited longest, if that's too long.
pub fn Turns.overdue(self, doubts: Doubts) -> Word? {
  claim has_the_turn(self, doubts, result)

  longest = try doubts.doubted().max_by(word => @wait(word))
  if @wait(longest) >= patience { longest } else { none }
}

// Whether `chosen` is a word in doubt that has waited three errands or more, and as long as any
// other. It may be none only if no word in doubt has waited three.
pub spec fn has_the_turn(turns: Turns, doubts: Doubts, chosen: Word?) -> Bool {
  (if chosen is some(next) { doubts.doubt(next) > 0 and turns.wait(next) >= 3 })
    and every word: Word {
      if doubts.doubt(word) > 0 and turns.wait(word) >= 3 {
        chosen is some(next) and turns.wait(next) >= turns.wait(word)
      }
    }
}

// Counts an errand. `doubts` are those that she began it with.
pub fn Turns.record(edit self, doubts: Doubts, exercised: [Word]) {
  claim every word: Word {
    @waits.has(word) == (doubts.doubt(word) > 0 and not exercised.has(word))
  }

  claim every word, wait in @waits {
    wait == if word == (old self).overdue(doubts) { 3 } else { (old self).wait(word) + 1 }
  }

  claim every word: Word {
    if not exercised.has(word) { goes_ahead(old self, self, doubts, word) }
  }

  // Asking again can take a word out of its own turn. It's still overdue, but if it kept the
  // longest wait, it could take every errand.
  had_turn = @overdue(doubts)
  @waits = Map.of(doubts.doubted().filter(word => not exercised.has(word)), word => {
    (word, if word == had_turn { patience } else { @wait(word) + 1 })
  })
}

// Whether the word, if it was waiting for a turn, is now ahead of the one whose turn it was.
pub spec fn goes_ahead(before: Turns, after: Turns, doubts: Doubts, word: Word) -> Bool {
  if before.overdue(doubts) is some(last)
      and word != last
      and doubts.doubt(word) > 0
      and before.wait(word) >= 3 {
    after.wait(word) > after.wait(last)
  }
}
