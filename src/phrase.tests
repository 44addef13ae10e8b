test "a phrase is split at its blanks" {
  expect Phrase.parse(`¡Después {landmark:2},  a la {side}`).pieces == [
    Piece { written: "¡Después ", blank: none },
    Piece { written: `{landmark:2}`, blank: Blank { kind: :landmark, form: 1 } },
    Piece { written: ",  a la ", blank: none },
    Piece { written: `{side}`, blank: Blank { kind: :side, form: 0 } },
  ]
}

test "blanks can touch each other" {
  expect Phrase.parse(`{ordinal}{side}へ`).blanks().map(blank => blank.kind) == [:ordinal, :side]
}

test "a brace without its partner is refused" {
  expect Phrase.parse(each(`a {side`, `a side}`, `{side}}`, `{`)) fails :unmatched_brace
}

test "a blank that means nothing is refused" {
  blank = each(`{}`, `{Side}`, `{side:0}`, `{side:}`, `{side:-1}`, `{{side}`)
  expect Phrase.parse("a {blank} b") fails :unknown_blank(_)
}

test "any text is either refused or kept whole" (written: Text) {
  phrase = Phrase.parse(written) catch _ { return }
  expect phrase.pieces.map(piece => piece.written).join("") == written
}
