// The teacher's words and phrases, and how they put a step of directions into a sentence.
part phrasebook_file, phrasebook_meaning, phrasebook_proofs, phrasebook_shown

import random { Rng }
import unicode
import extra/tui
import ./directions { Step }
import ./grid { Side }
import ./phrase { Blank, Phrase, Piece }
import ./words { Kind, Landmark, Pair, Word, taught_ordinals }

// What a phrase says, with its name in the teacher's file and the blanks that it has.
pub table Pattern    | key: Str                      | landmark: Bool | ordinal: Bool | side: Bool {
  turn               | "turn"                        | false          | false         | true
  turn_at            | "turn at landmark"            | true           | false         | true
  take_street        | "take street"                 | false          | true          | true
  take_street_after  | "take street after landmark"  | true           | true          | true
  go_to_corner       | "go to corner"                | false          | true          | false
  go_to_landmark     | "go to landmark"              | true           | false         | false
  go_to_corner_after | "go to corner after landmark" | true           | true          | false
}

pub fn Pattern.has(self, kind: Kind) -> Bool {
  match kind {
    :side => @side
    :ordinal => @ordinal
    :landmark => @landmark
  }
}

pub fn Pattern.fits(self, step: Step) -> Bool {
  claim result == is_pattern_of(step, self)

  Kind.all.all(kind => @has(kind) == (step.word(kind) is not none))
}

pub type Phrasebook {
  // The forms of each word, such as "el banco", "al banco" and "del banco".
  forms: Map<Word, List<Text>>,
  spellings: Map<Text, Word>,  // the word that each form belongs to, by `look_of`
  phrases: Map<Pattern, List<Phrase>>,
  pub readonly pairs: List<Pair>,  // in the order of their lines
}
  // It has all that it takes to put any step of one of its patterns into words.
  claim has_essentials(@forms, @phrases),
    has_right_blanks(@phrases),
    has_enough_forms(@forms, @phrases)
  claim every _, forms in @forms { forms.size > 0 }

  // Each pair is two of its landmarks, which are in no other pair.
  claim words.are_separate(@pairs), every pair in @pairs { has_words_for(@forms, pair) }

spec fn has_words_for(forms: Map<Word, List<Text>>, pair: Pair) -> Bool {
  forms.has(:landmark(pair.first)) and forms.has(:landmark(pair.second))
}

// Whether it has each word that's required, and a phrase to turn and one to walk on.
spec fn has_essentials(forms: Map<Word, List<Text>>, phrases: Map<Pattern, List<Phrase>>) -> Bool {
  phrases.has(:turn)
    and phrases.has(:go_to_corner)
    and every word: Word { not words.is_required(word) or forms.has(word) }
}

// Whether each pattern has a phrase, and each phrase has blanks for just its pattern's words.
spec fn has_right_blanks(phrases: Map<Pattern, List<Phrase>>) -> Bool {
  every pattern, wordings in phrases {
    wordings.size > 0 and every phrase in wordings { has_blanks_of(phrase, pattern) }
  }
}

spec fn has_blanks_of(phrase: Phrase, pattern: Pattern) -> Bool {
  every kind: Kind {
    pattern.has(kind) == any piece in phrase.pieces { piece.blank?.kind == kind }
  }
}

// Whether each word has every form that some blank could ask of it.
spec fn has_enough_forms(
  forms: Map<Word, List<Text>>,
  phrases: Map<Pattern, List<Phrase>>,
) -> Bool {
  every _, wordings in phrases {
    every phrase in wordings { can_fill(forms, phrase) }
  }
}

spec fn can_fill(forms: Map<Word, List<Text>>, phrase: Phrase) -> Bool {
  every piece in phrase.pieces {
    every word, written in forms {
      if piece.blank is some(blank) and blank.kind == word.kind() { blank.form < written.size }
    }
  }
}

pub spec fn is_pattern_of(step: Step, pattern: Pattern) -> Bool {
  pattern.landmark == (step.landmark is not none)
    and pattern.ordinal == (step.ordinal is not none)
    and pattern.side == (step.side is not none)
}

pub fn Phrasebook.landmarks(self) -> List<Landmark> {
  claim result.all_distinct(label => label)
  claim every label: Landmark { result.has(label) == @has_landmark(label) }

  @forms.filter_map((word, _) => if word is :landmark(label) { label } else { none })
}

pub fn Phrasebook.patterns(self) -> List<Pattern> {
  claim result.has(:turn) and result.has(:go_to_corner)
  claim every pattern in result { @has_pattern(pattern) }

  @phrases.keys()
}

// The word's first form, which stands for it outside a sentence.
pub fn Phrasebook.spelling(self, word: Word) -> Text {
  claim forms_in(@forms, word).first() == result.bytes

  @forms[word][0]
}

// The word whose first form looks like this.
pub fn Phrasebook.word_spelled(self, text: Str) -> Word? {
  claim if result is some(word) { look_of(@spelling(word)) == look_of(text) }

  look = look_of(text)
  word = try @spellings.get(look)
  if look_of(@spelling(word)) == look { word } else { none }
}

// A stretch of a sentence. If it fills a blank, `word` says with what.
pub data Span { text: Text, word: Word? }

pub data Sentence { spans: List<Span> }

// Whether `sentence` is `phrase`, with the step's words in its blanks and nothing else changed.
spec fn is_filled(book: Phrasebook, phrase: Phrase, step: Step, sentence: Sentence) -> Bool {
  sentence.spans.size == phrase.pieces.size
    and every at, span in sentence.spans { stands_for(book, phrase.pieces[at], step, span) }
}

spec fn stands_for(book: Phrasebook, piece: Piece, step: Step, span: Span) -> Bool {
  blank = piece.blank else return span.text == piece.written and span.word is none
  word = span.word else return false
  forms = book.forms.get(word) else return false
  is_wanted = match word {
    :side(side) => blank.kind == :side and step.side == side
    :ordinal(ordinal) => blank.kind == :ordinal and step.ordinal == ordinal
    :landmark(label) => blank.kind == :landmark and step.landmark == label
  }

  is_wanted and forms.get(blank.form) == span.text
}

spec fn omits_no_word(step: Step, sentence: Sentence) -> Bool {
  every word: Word {
    if directions.has_word(step, word) {
      any span in sentence.spans { span.word == word }
    }
  }
}

// Whether `sentence` is one of the teacher's phrases for this kind of step, filled in.
pub spec fn says(book: Phrasebook, step: Step, sentence: Sentence) -> Bool {
  omits_no_word(step, sentence) and any pattern, phrases in book.phrases {
    is_pattern_of(step, pattern)
      and any phrase in phrases { is_filled(book, phrase, step, sentence) }
  }
}

pub spec fn Phrasebook.has_landmark(self, label: Landmark) -> Bool { @forms.has(:landmark(label)) }

pub spec fn Phrasebook.has_pattern(self, pattern: Pattern) -> Bool { @phrases.has(pattern) }

// Whether the book has the step's pattern, and its ordinal and landmark if it names them.
pub spec fn can_say(book: Phrasebook, step: Step) -> Bool {
  (any pattern: Pattern { book.has_pattern(pattern) and is_pattern_of(step, pattern) })
    and step.ordinal?.is_taught != false
    and if step.landmark is some(label) { book.has_landmark(label) }
}

pub fn Phrasebook.say(self, step: Step, edit rng: Rng) -> Sentence {
  proved require can_say(self, step)
  claim never panics
  claim says(self, step, result)

  pattern = Pattern.all.first_where(each => each.fits(step)) else panic("a step has a word")
  wordings = @phrases[pattern]
  @fill(wordings[rng.below(wordings.size)], step)
}

fn Phrasebook.fill(self, phrase: Phrase, step: Step) -> Sentence {
  proved require any pattern: Pattern {
    is_pattern_of(step, pattern) and has_blanks_of(phrase, pattern)
  }

  proved require can_fill(@forms, phrase), can_say(self, step)
  claim never panics
  claim is_filled(self, phrase, step, result)
  claim omits_no_word(step, result)

  spans = phrase.pieces.map(piece => {
    blank = piece.blank else return Span { text: piece.written, word: none }
    word = step.word(blank.kind) else panic("a phrase has only its pattern's blanks")
    Span { text: @forms[word][blank.form], word }
  })

  Sentence { spans }
}
