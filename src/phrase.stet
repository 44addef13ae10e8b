// One of the teacher's phrases, such as "Gira a la {side}.", split at its blanks.
import ./words { Kind }

// `form` says which of the word's forms goes in the blank, counting from 0.
pub data Blank { kind: Kind, form: Size }

// A stretch of a phrase, as it was written. For a blank, that includes the braces.
pub data Piece { written: Text, blank: Blank? }

pub type Phrase { pub readonly written: Text, pub readonly pieces: List<Piece> }
  // Splitting a phrase loses nothing, adds nothing and changes nothing.
  claim spelled(@pieces) == @written.bytes

  // Only what's in braces is a blank, and everything in braces is the blank that it names.
  claim every piece in @pieces { is_classified(piece) }

spec fn spelled(pieces: [Piece]) -> [u8] { pieces.flat_map(piece => piece.written.bytes) }

spec fn is_classified(piece: Piece) -> Bool {
  written = piece.written.bytes
  blank = piece.blank else return not written.has('{') and not written.has('}')
  written.size >= 2
    and written[0] == '{'
    and written[written.size - 1] == '}'
    and is_name_of(blank, written[1..written.size - 1])
}

// Whether `name` is the blank's kind, followed by its form's number, which is 1 if it's left out.
spec fn is_name_of(blank: Blank, name: [u8]) -> Bool {
  (kind, number) = name.cut(':')
  kind == blank.kind.name.bytes
    and blank.form + 1 == if number is some(digits) { value_of_digits(digits, 10) } else { 1 }
}

pub type PhraseError = unmatched_brace | unknown_blank(Text)

pub fn Phrase.parse(written: Str) -> Phrase {
  claim if succeeds { result.written == written }

  var pieces = List<Piece>(), rest = written
  while not rest.is_empty() {
    piece = first_piece(rest)
    rest = rest[piece.written.size..]
    pieces.push(piece)
  }

  Phrase { written, pieces }
}

fn first_piece(text: Str) -> Piece {
  claim if succeeds { text.starts_with(result.written) and is_classified(result) }

  (literal, _) = text.cut('{')
  if literal.has('}') { fail PhraseError.unmatched_brace }
  if not literal.is_empty() { return Piece { written: literal, blank: none } }

  end = text.find('}') else fail PhraseError.unmatched_brace
  blank = blank_named(text[1..end]) else fail PhraseError.unknown_blank(text[..end + 1])
  Piece { written: text[..end + 1], blank }
}

// Reads "landmark", or "landmark:2" for a landmark's second form.
fn blank_named(name: Str) -> Blank? {
  claim if result is some(blank) { is_name_of(blank, name) }

  (kind, number) = name.cut(':')
  form = if number is some(digits) { try Size.of(try digits.parse_digits(10)) } else { 1 }
  Blank { kind: try Kind.from_name(kind), form: try Size.of(form - 1) }
}

pub fn Phrase.blanks(self) -> List<Blank> {
  claim every blank: Blank {
    result.has(blank) == @pieces.any(piece => piece.blank == blank)
  }

  @pieces.filter_map(piece => piece.blank)
}
