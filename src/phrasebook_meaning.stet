// What the teacher's file says, for the claims that tie a phrasebook to it.
part of phrasebook

// Whether the book has just what the file's lines say, each under its own name.
pub spec fn is_read_from(book: Phrasebook, file: [u8]) -> Bool {
  has_lines(book.forms, book.phrases, lines_of(file))
}

spec fn lines_of(file: [u8]) -> List<List<u8>> { lines_in(file.strip_prefix("\u{feff}") else file) }

// A line ends at a line feed, at a carriage return, or at the two together, with the return first.
spec fn lines_in(text: [u8]) -> List<List<u8>> {
  decreases text.size

  end = text.find_where(byte => byte is '\n' | '\r') else return [text]
  next = if text[end..].starts_with("\r\n") { end + 2 } else { end + 1 }
  [text[..end]] + lines_in(text[next..])
}

spec fn has_lines(
  forms: Map<Word, List<Text>>,
  phrases: Map<Pattern, List<Phrase>>,
  lines: [List<u8>],
) -> Bool {
  has_phrases(phrases, lines) and has_words(forms, lines)
}

// A pattern's phrases are those on the lines that have its name, in order.
spec fn has_phrases(phrases: Map<Pattern, List<Phrase>>, lines: [List<u8>]) -> Bool {
  every pattern: Pattern {
    wordings_in(phrases, pattern) == lines.flat_map(line => phrases_on(line, pattern))
  }
}

// A word's forms are those on its line, from left to right.
spec fn has_words(forms: Map<Word, List<Text>>, lines: [List<u8>]) -> Bool {
  every word: Word {
    forms_in(forms, word) == lines.flat_map(line => forms_on(line, word))
  }
}

spec fn wordings_in(phrases: Map<Pattern, List<Phrase>>, pattern: Pattern) -> [[u8]] {
  (phrases.get(pattern) else []).map(phrase => phrase.written.bytes)
}

spec fn forms_in(forms: Map<Word, List<Text>>, word: Word) -> [[u8]] {
  (forms.get(word) else []).map(form => form.bytes)
}

spec fn phrases_on(line: [u8], pattern: Pattern) -> [[u8]] {
  (name, text) = sides_of(line) else return []
  if trimmed(name) == pattern.key.bytes { [trimmed(text)] } else { [] }
}

spec fn forms_on(line: [u8], word: Word) -> [[u8]] {
  (name, text) = sides_of(line) else return []
  if is_name_of(word, trimmed(name)) { text.parts('|').map(part => trimmed(part)) } else { [] }
}

spec fn is_name_of(word: Word, name: [u8]) -> Bool {
  match word {
    :side(side) => name == side.name.bytes
    :ordinal(ordinal) => ordinal.is_taught and name == ordinal.name.bytes
    :landmark(label) =>
      name.strip_prefix("landmark ") is some(rest) and trimmed(rest) == label.bytes
  }
}

// What's on each side of a line's first =, unless it's a comment.
spec fn sides_of(line: [u8]) -> ([u8], [u8])? {
  if trimmed(line).starts_with("#") { return none }
  (name, text) = trimmed(line).cut('=')
  (name, try text)
}

spec fn trimmed(bytes: [u8]) -> [u8] {
  if bytes.size <= 1 << 48 and bytes.utf8() is some(text) {
    unicode.trim(text).bytes
  } else {
    bytes
  }
}
