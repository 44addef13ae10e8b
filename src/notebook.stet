// The words that the student seems to mix up.
import ./diagnosis { Misreading, Verdict }
import ./directions { Step }
import ./words { Word }

// Doubt is how many more times she has to get a word right before it stops being drilled. It has a
// ceiling, so that a word that she has finally learned doesn't crowd out the others for long.
const max_doubt = 6
const doubt_if_alone = 3
const doubt_if_shared = 2  // when another mix-up would explain the same route

pub type Doubt = Int where 0 <= it <= max_doubt

pub data Entry { taken_for: Word, doubt: Doubt }

pub type Notebook {
  pub readonly entries: Map<Word, Entry>,
  pub readonly met: Set<Word>,  // every word of every errand so far
}

pub fn Notebook.new() -> Notebook { Notebook { entries: Map(), met: Set() } }

pub fn Notebook.doubt(self, word: Word) -> Doubt { @entries.get(word)?.doubt else 0 }

// The words that are still in doubt, the worst first.
pub fn Notebook.doubted(self) -> List<Word> {
  @entries.keys().filter(word => @doubt(word) > 0).sorted_by(word => -@doubt(word))
}

spec fn blames(misreading: Misreading, word: Word) -> Bool {
  misreading.word == word or (misreading.is_mutual and misreading.taken_for == word)
}

pub fn Notebook.record(edit self, steps: [Step], verdict: Verdict) {
  // A word that's blamed is in doubt afterward, and no other word's doubt grows.
  claim every word: Word {
    if verdict is :misread(blamed) and blamed.any(each => blames(each, word)) {
      @doubt(word) > 0
    } else {
      @doubt(word) <= (old self).doubt(word)
    }
  }

  used = directions.words_of(steps)
  @met.extend(used)
  match verdict {
    :followed => @credit(used)
    :misread(blamed) => @blame(blamed)
    :detoured | :unexplained => {}  // Her route says nothing about any one word.
  }
}

fn Notebook.credit(edit self, understood: [Word]) {
  for word in understood {
    invariant every other: Word { @doubt(other) <= (old self).doubt(other) }

    if edit @entries.get(word) is some(entry) and entry.doubt > 0 { entry.doubt -= 1 }
  }
}

fn Notebook.blame(edit self, blamed: [Misreading]) {
  added = if blamed.size == 1 { doubt_if_alone } else { doubt_if_shared }
  for done, misreading in blamed {
    invariant every word: Word {
      if blamed[..done].any(each => blames(each, word)) {
        @doubt(word) > 0
      } else {
        @doubt(word) == (old self).doubt(word)
      }
    }

    @raise(misreading.word, misreading.taken_for, added)
    if misreading.is_mutual { @raise(misreading.taken_for, misreading.word, added) }
  }
}

fn Notebook.raise(edit self, word: Word, taken_for: Word, added: Doubt) {
  @entries[word] = Entry { taken_for, doubt: min(@doubt(word) + added, max_doubt) }
}
