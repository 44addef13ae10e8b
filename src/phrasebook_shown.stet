// Refuses a file that the screen would misspell. The screen leaves out a character that takes no
// room unless it's part of the letter before it, so that can depend on what fills a blank.
part of phrasebook

// These wouldn't show anyway, so nothing is lost with them.
const unseen = ['\u{200b}', '\u{2060}', '\u{feff}']

// Draws the text, and refuses the first character that isn't there.
fn check_shown(text: Str, line: Int) {
  if text.is_ascii() { return }

  // The full stop keeps any spaces at the end from being trimmed.
  ended = "{text}."
  var frame = tui.Frame.new((tui.display_width(ended), 1))
  frame.put(0, 0, ended, tui.Style {})
  drawn = frame.text()
  var rest: Str = drawn
  for char in text.chars {
    if rest.strip_prefix("{char}") is some(after) {
      rest = after
    } else if not unseen.has(char) {
      fail Mistake { line, problem: :unprintable(char) }
    }
  }
}

// Returns the characters at the text's start that need a letter before them. It checks the rest,
// which is drawn the same wherever it stands.
fn leading_signs(text: Str, line: Int) -> Text {
  (signs, rest) = unicode.split_prefix_where(text, char => unicode.char_width(char) == 0)
  check_shown(rest, line)
  signs
}

// With its signs. If the text is only signs, it's given a letter for them.
fn last_letter(text: Str) -> Text {
  padded = "a{text}"
  padded[unicode.grapheme_start(padded, padded.size - 1)..]
}

// How the forms that can fill a blank begin, each way with its first line, and how they end.
type Fillings { signs: Map<Text, Int> = Map(), last_letters: Set<Text> = Set() }

// What comes before a piece of a phrase. At the start, that's an empty letter.
type Before = letter(Text) | blank(Blank)

fn Draft.check_is_shown(self) {
  fillings = @checked_fillings()

  // Each way that signs can meet what's before them, and the first line that has those signs.
  var joins = Map<(Before, Text), Int>()
  for (line, parsed) in @phrase_lines {
    var before = Before.letter("")
    for piece in parsed.pieces {
      if piece.blank is some(blank) {
        // A file with no landmark never says a phrase that names one.
        filling = fillings.get(blank) else break
        for signs, word_line in filling.signs {
          _ = joins.get_or_insert((before, signs), word_line)
        }

        before = :blank(blank)
      } else {
        _ = joins.get_or_insert((before, leading_signs(piece.written, line)), line)
        before = :letter(last_letter(piece.written))
      }
    }
  }

  for (before, signs), line in joins {
    if signs.is_empty() { continue }
    match before {
      :letter(letter) => check_shown(letter + signs, line)
      :blank(blank) => for letter in fillings[blank].last_letters {
        check_shown(letter + signs, line)
      }
    }
  }
}

fn Draft.checked_fillings(self) -> Map<Blank, Fillings> {
  var fillings = Map<Blank, Fillings>()
  for word, line in @word_lines {
    // A label stands alone on the map, and a first form comes after a space in the help.
    forms = @forms[word]
    check_shown(word.meaning(), line)
    check_shown(" {forms[0]}", line)
    for form, text in forms {
      edit filling = fillings.get_or_insert(Blank { kind: word.kind(), form }, Fillings {})
      _ = filling.signs.get_or_insert(leading_signs(text, line), line)
      filling.last_letters.add(last_letter(text))
    }
  }

  fillings
}
