// How much each word is in doubt, and what she took it for.
import ./diagnosis { Misreading, Verdict, blames, mixes_up }
import ./words { Word }

// Doubt is how many more times she has to get a word right before it stops being drilled. It has a
// ceiling, so that a word that she has finally learned doesn't crowd out the others for long.
const max_doubt = 6
const doubt_if_alone = 3
const doubt_if_shared = 2  // when a mix-up of other words would explain the same route

pub type Doubt = Int where 0 <= it <= max_doubt

// `taken_for` is none if she asked to practice the word, and no knock has blamed it.
pub data Entry { taken_for: Word?, doubt: Doubt }

pub type Doubts { pub readonly entries: Map<Word, Entry> }

pub fn Doubts.new(practiced: [Word]) -> Doubts {
  Doubts {
    entries: Map.of(practiced, word => (word, Entry { taken_for: none, doubt: doubt_if_alone })),
  }
}

pub fn Doubts.doubt(self, word: Word) -> Doubt { @entries.get(word)?.doubt else 0 }

// The words that are still in doubt, the worst first. Equals are in the order that they were first
// noted, so those that she asked to practice lead.
pub fn Doubts.doubted(self) -> List<Word> {
  claim every word: Word { result.has(word) == (@doubt(word) > 0) }

  @entries.keys().filter(word => @doubt(word) > 0).sorted_by(word => -@doubt(word))
}

// `exercised` has the words that she'd show that she knows, by following the errand's directions.
pub fn Doubts.record(edit self, exercised: [Word], verdict: Verdict) {
  proved require exercised.all_distinct(word => word)
  claim every word: Word {
    is_recorded(old self, self, word, exercised.has(word), verdict)
  }

  // A word that's blamed is in doubt afterward, and no other word's doubt grows.
  claim every word: Word {
    if verdict is :misread(blamed) and blamed.any(each => blames(each, word)) {
      @doubt(word) > 0
    } else {
      @doubt(word) <= (old self).doubt(word)
    }
  }

  // Doubt falls only when she follows directions that exercise the word, and then only by one.
  claim every word: Word {
    if @doubt(word) < (old self).doubt(word) {
      verdict is :followed and exercised.has(word) and @doubt(word) == (old self).doubt(word) - 1
    }
  }

  match verdict {
    :followed => @credit(exercised)
    :misread(blamed) => @blame(blamed)
    :detoured | :unexplained => {}  // Her route says nothing about any one word.
  }
}

fn Doubts.credit(edit self, understood: [Word]) {
  proved require understood.all_distinct(word => word)
  claim every word: Word {
    is_recorded(old self, self, word, understood.has(word), :followed)
  }

  for done, word in understood {
    invariant every other: Word {
      is_recorded(old self, self, other, understood[..done].has(other), :followed)
    }

    if edit @entries.get(word) is some(entry) and entry.doubt > 0 { entry.doubt -= 1 }
  }
}

// Several misreadings may name one word, which is still blamed only once.
fn Doubts.blame(edit self, blamed: [Misreading]) {
  claim every word: Word { is_recorded(old self, self, word, false, :misread(blamed)) }

  mix_ups = mixed_up(blamed)
  for word, taken_for in mix_ups {
    invariant every other: Word {
      if mix_ups.has(other) and not _rest.has(other) {
        @entries.get(other)?.taken_for == mix_ups.get(other)
          and @doubt(other) == doubt_after((old self).doubt(other), other, false, :misread(blamed))
      } else {
        @entries.get(other) == (old @entries).get(other)
      }
    }

    is_alone = blamed.all(each => each.word == word or (each.is_mutual and each.taken_for == word))
    added = if is_alone { doubt_if_alone } else { doubt_if_shared }
    @entries[word] = Entry { taken_for, doubt: min(@doubt(word) + added, max_doubt) }
  }
}

// Each word that the misreadings name, and what the last of them took it for.
fn mixed_up(blamed: [Misreading]) -> Map<Word, Word> {
  claim every word: Word { result.has(word) == blamed.any(each => blames(each, word)) }
  claim every word, other in result { blamed.any(each => mixes_up(each, word, other)) }

  var taken_for = Map<Word, Word>()
  for misreading in blamed {
    taken_for[misreading.word] = misreading.taken_for
    if misreading.is_mutual { taken_for[misreading.taken_for] = misreading.word }
  }

  taken_for
}

// Whether the word's entry has changed just as one knock's verdict says.
pub spec fn is_recorded(
  before: Doubts,
  after: Doubts,
  word: Word,
  is_exercised: Bool,
  verdict: Verdict,
) -> Bool {
  noted = after.entries.get(word)?.taken_for
  is_noted = if verdict is :misread(blamed) and blamed.any(each => blames(each, word)) {
    noted is some(other) and blamed.any(each => mixes_up(each, word, other))
  } else {
    noted == before.entries.get(word)?.taken_for
  }

  is_noted and after.doubt(word) == doubt_after(before.doubt(word), word, is_exercised, verdict)
}

// A word's doubt after a knock. The numbers are those of README.md, and not the constants above.
spec fn doubt_after(doubt: Int, word: Word, is_exercised: Bool, verdict: Verdict) -> Int {
  match verdict {
    :followed if is_exercised => max(doubt - 1, 0)
    :misread(blamed) if blamed.any(each => blames(each, word)) =>
      min(doubt + if blamed.all(each => blames(each, word)) { 3 } else { 2 }, 6)
    else => doubt
  }
}
