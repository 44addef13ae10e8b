// The words that the student seems to mix up.
import ./diagnosis { Misreading, Verdict }
import ./directions { Step }
import ./words { Word }

// Doubt is how many more times she has to get a word right before it stops being drilled. It has a
// ceiling, so that a word that she has finally learned doesn't crowd out the others for long.
const max_doubt = 6
const doubt_if_alone = 3
const doubt_if_shared = 2  // when a mix-up of other words would explain the same route

pub type Doubt = Int where 0 <= it <= max_doubt

pub data Entry { taken_for: Word, doubt: Doubt }

pub type Notebook {
  pub readonly entries: Map<Word, Entry>,
  pub readonly met: Set<Word>,  // every word of every errand so far
}

pub fn Notebook.new() -> Notebook { Notebook { entries: Map(), met: Set() } }

pub fn Notebook.doubt(self, word: Word) -> Doubt { @entries.get(word)?.doubt else 0 }

// The words that are still in doubt, the worst first.
pub fn Notebook.doubted(self) -> List<Word> {
  @entries.keys().filter(word => @doubt(word) > 0).sorted_by(word => -@doubt(word))
}

spec fn blames(misreading: Misreading, word: Word) -> Bool {
  misreading.word == word or (misreading.is_mutual and misreading.taken_for == word)
}

pub fn Notebook.record(edit self, steps: [Step], verdict: Verdict) {
  // A word that's blamed is in doubt afterward, and no other word's doubt grows.
  claim every word: Word {
    if verdict is :misread(blamed) and blamed.any(each => blames(each, word)) {
      @doubt(word) > 0
    } else {
      @doubt(word) <= (old self).doubt(word)
    }
  }

  used = directions.words_of(steps)
  @met.extend(used)
  match verdict {
    :followed => @credit(used)
    :misread(blamed) => @blame(blamed)
    :detoured | :unexplained => {}  // Her route says nothing about any one word.
  }
}

fn Notebook.credit(edit self, understood: [Word]) {
  for word in understood {
    invariant every other: Word { @doubt(other) <= (old self).doubt(other) }

    if edit @entries.get(word) is some(entry) and entry.doubt > 0 { entry.doubt -= 1 }
  }
}

// Several misreadings may name one word, which is still blamed only once.
fn Notebook.blame(edit self, blamed: [Misreading]) {
  claim every word: Word {
    if blamed.any(each => blames(each, word)) {
      @doubt(word) > 0
    } else {
      @doubt(word) == (old self).doubt(word)
    }
  }

  for word, taken_for in mixed_up(blamed) {
    is_alone = blamed.all(each => each.word == word or (each.is_mutual and each.taken_for == word))
    added = if is_alone { doubt_if_alone } else { doubt_if_shared }
    @entries[word] = Entry { taken_for, doubt: min(@doubt(word) + added, max_doubt) }
  }
}

// Each word that the misreadings name, and what the last of them took it for.
fn mixed_up(blamed: [Misreading]) -> Map<Word, Word> {
  claim every word: Word { result.has(word) == blamed.any(each => blames(each, word)) }

  var taken_for = Map<Word, Word>()
  for misreading in blamed {
    taken_for[misreading.word] = misreading.taken_for
    if misreading.is_mutual { taken_for[misreading.taken_for] = misreading.word }
  }

  taken_for
}
