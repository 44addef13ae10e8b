// Refuses a file that the screen wouldn't show as it's written. A teacher hears the same of both
// checks here, but they can't be one:
//
// - `safe_text` refuses what a terminal would obey, such as an escape. That has to be done as each
//   line is read, since a later mistake's message may quote it.
// - `Draft.check_is_shown` refuses what the screen would leave out. That needs the whole file,
//   since it can depend on what fills a blank.
//
// A *sign* is a character that takes no room, such as an accent, and is drawn only on the letter
// before it. Say that "inn" has a second form that begins with the vowel sign U+0947. Then
// "क{landmark:2}" is shown whole, but a phrase that begins with "{landmark:2}" loses that sign.
part of phrasebook

// Trims the text, and refuses it if it isn't safe to send to a terminal.
fn safe_text(text: Str) -> Str {
  claim if succeeds { result.bytes == trimmed(text) }

  kept = unicode.trim(text)
  for char in kept.chars {
    if char.is_unsafe_to_print() { fail Problem.unprintable(char) }
  }

  kept
}

// There are too many sentences to draw them all. But only the signs at a text's start depend on
// what's before it, so this draws the rest of each text once, and then those signs on each letter
// that they could follow.
fn Draft.check_is_shown(self) {
  for word, line in @word_lines { check_word(word, @forms[word], line) }

  fillings = @fillings()
  for (line, parsed) in @phrase_lines {
    for piece in sayable_pieces(parsed, fillings) {
      if piece.blank is none { check_drawn(split_signs(piece.written).1, line) }
    }
  }

  for Seam { before, signs }, line in @seams(fillings) {
    match before {
      :start_of_sentence => check_drawn(signs, line)
      :letter(letter) => check_drawn(letter + signs, line)
      :blank(blank) => for letter in fillings[blank].last_letters {
        check_drawn(letter + signs, line)
      }
    }
  }
}

fn check_word(word: Word, forms: [Text], line: Int) {
  // A label stands alone on the map, and a first form comes after a space in the help.
  check_drawn(word.meaning(), line)
  check_drawn(" {forms[0]}", line)
  for form in forms { check_drawn(split_signs(form).1, line) }
}

// These wouldn't show anyway, so nothing is lost with them.
const unseen = ['\u{200b}', '\u{2060}', '\u{feff}']

// Draws the text, and refuses the first character that isn't there.
fn check_drawn(text: Str, line: Int) {
  if text.is_ascii() { return }

  // The full stop keeps any spaces at the end from being trimmed.
  ended = "{text}."
  var frame = tui.Frame.new((tui.display_width(ended), 1))
  frame.put(0, 0, ended, tui.Style {})
  drawn = frame.text()
  var rest: Str = drawn
  for char in text.chars {
    if rest.strip_prefix("{char}") is some(after) {
      rest = after
    } else if not unseen.has(char) {
      fail Mistake { line, problem: :unprintable(char) }
    }
  }
}

// The signs that the text begins with, and the rest of it.
fn split_signs(text: Str) -> (Str, Str) {
  unicode.split_prefix_where(text, char => unicode.char_width(char) == 0)
}

// The last letter has its own signs too. If the text is only signs, it's given a letter for them.
fn last_letter(text: Str) -> Text {
  padded = "a{text}"
  padded[unicode.grapheme_start(padded, padded.size - 1)..]
}

// How the forms that can fill a blank begin and end.
type Fillings {
  first_signs: Map<Text, Int> = Map(),  // each with the first line that has them
  last_letters: Set<Text> = Set(),
}

fn Draft.fillings(self) -> Map<Blank, Fillings> {
  var fillings = Map<Blank, Fillings>()
  for word, line in @word_lines {
    for form, text in @forms[word] {
      edit filling = fillings.get_or_insert(Blank { kind: word.kind(), form }, Fillings {})
      (signs, _) = split_signs(text)
      if not signs.is_empty() { _ = filling.first_signs.get_or_insert(signs, line) }
      filling.last_letters.add(last_letter(text))
    }
  }

  fillings
}

// The pieces up to any blank that nothing can fill, which is a landmark's in a file that has none.
fn sayable_pieces(parsed: Phrase, fillings: Map<Blank, Fillings>) -> [Piece] {
  end = parsed.pieces.find_where(piece => piece.blank is some(blank) and not fillings.has(blank))
  parsed.pieces[..end else parsed.pieces.size]
}

// A place where a piece of a sentence begins with signs, and what they would be drawn on.
data Seam { before: Before, signs: Text }

type Before = start_of_sentence | letter(Text) | blank(Blank)

// Every seam that a sentence could have, once, with the first line that has its signs.
fn Draft.seams(self, fillings: Map<Blank, Fillings>) -> Map<Seam, Int> {
  var seams = Map<Seam, Int>()
  for (line, parsed) in @phrase_lines {
    pieces = sayable_pieces(parsed, fillings)
    for at, piece in pieces {
      if piece.blank is some(blank) {
        for signs, word_line in fillings[blank].first_signs {
          _ = seams.get_or_insert(seam_after(pieces[..at], signs), word_line)
        }
      } else {
        (signs, _) = split_signs(piece.written)
        if not signs.is_empty() {
          _ = seams.get_or_insert(seam_after(pieces[..at], signs), line)
        }
      }
    }
  }

  seams
}

fn seam_after(earlier: [Piece], signs: Str) -> Seam {
  last = earlier.last() else return Seam { before: :start_of_sentence, signs }
  blank = last.blank else return Seam { before: :letter(last_letter(last.written)), signs }
  Seam { before: :blank(blank), signs }
}
