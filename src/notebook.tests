const left = Word.side(:left)
const right = Word.side(:right)
const second = Word.ordinal(:second)

fn mix_up(word: Word, taken_for: Word, is_mutual: Bool = false) -> Misreading {
  Misreading { word, taken_for, is_mutual, as_read: [] }
}

test "a word is drilled until she has followed it three times" {
  var notebook = Notebook.new()
  notebook.record([], :misread([mix_up(left, right)]))
  notebook.record([Step { side: :right }], :followed)
  notebook.record([Step { side: :left }], each(Verdict.detoured, Verdict.unexplained))
  for _ in 0..3 {
    expect notebook.doubted() == [left]
    notebook.record([Step { side: :left }, Step { side: :left }], :followed)
  }

  expect notebook.doubted().is_empty()
}

test "a swap puts both words in doubt, and shared blame counts for less" {
  var notebook = Notebook.new()
  notebook.record([], :misread([
    mix_up(second, :ordinal(:third)),
    mix_up(:landmark("a"), :landmark("b")),
  ]))
  notebook.record([], :misread([mix_up(left, right, is_mutual: true)]))
  expect notebook.doubted() == [left, right, second, :landmark("a")]
}

test "doubt stops growing" {
  var notebook = Notebook.new()
  for _ in 0..10 { notebook.record([], :misread([mix_up(left, right)])) }
  expect notebook.doubt(left) == 6
}

// This happens in play, as when a landmark gives her route if it's read as either of two others.
test "a word that two misreadings name is blamed once" {
  var notebook = Notebook.new(), shared = Notebook.new()
  either = [mix_up(second, :ordinal(:third)), mix_up(second, :ordinal(:fourth))]
  notebook.record([], :misread(either))
  shared.record([], :misread([either[0], either[1], mix_up(left, right)]))
  expect notebook.doubt(second) == 3 and shared.doubt(second) == 2 and shared.doubt(left) == 2
}
