// These go through a Notebook, as the game does.
import ./directions { Step }
import ./notebook { Notebook }
import ./samples { bookshop_word, left_word, mix_up, right_word, second_word, shops, to_bookshop }

test "a word is drilled until she has followed it three times" {
  var notebook = Notebook.new()
  notebook.record([], :misread([mix_up(left_word, right_word)]))
  notebook.record([Step { side: :right }], :followed)
  notebook.record([Step { side: :left }], each(Verdict.detoured, Verdict.unexplained))
  for _ in 0..3 {
    expect notebook.doubted() == [left_word]
    notebook.record([Step { side: :left }, Step { side: :left }], :followed)
  }

  expect notebook.doubted().is_empty()
}

test "a swap puts both words in doubt, and shared blame counts for less" {
  var notebook = Notebook.new()
  notebook.record([], :misread([
    mix_up(second_word, :ordinal(:third)),
    mix_up(:landmark("a"), :landmark("b")),
  ]))
  notebook.record([], :misread([mix_up(left_word, right_word, is_mutual: true)]))
  expect notebook.doubted() == [left_word, right_word, second_word, :landmark("a")]
}

test "doubt stops growing" {
  var notebook = Notebook.new()
  for _ in 0..10 {
    notebook.record([], :misread([mix_up(left_word, right_word)]))
  }

  expect notebook.doubt(left_word) == 6
}

// This happens in play, as when a landmark gives her route if it's read as either of two others.
test "a word that two misreadings name is blamed once" {
  var notebook = Notebook.new(), shared = Notebook.new()
  either = [mix_up(second_word, :ordinal(:third)), mix_up(second_word, :ordinal(:fourth))]
  notebook.record([], :misread(either))
  shared.record([], :misread([either[0], either[1], mix_up(left_word, right_word)]))
  expect notebook.doubt(second_word) == 3
    and shared.doubt(second_word) == 2
    and shared.doubt(left_word) == 2
}

test "a paired word needs a test, whatever she took it for, and any other landmark doesn't" {
  var notebook = Notebook.new([shops])
  bank = Word.landmark("bank")
  notebook.record([], :misread([mix_up(bookshop_word, bank, is_mutual: true)]))
  notebook.record([Step { landmark: "bank", side: :left }, to_bookshop], :followed)
  expect notebook.doubt(bookshop_word) == 3 and notebook.doubt(bank) == 2
  notebook.record([to_bookshop], :followed, ["bookshop"])
  expect notebook.doubt(bookshop_word) == 2
}

test "a word to practice starts as if one knock had blamed it alone, however often it's given" {
  var blamed = Notebook.new()
  blamed.record([], :misread([mix_up(right_word, left_word)]))
  notebook = Notebook.new([], [right_word, second_word, right_word])
  expect notebook.doubt(right_word) == blamed.doubt(right_word)
    and notebook.doubted() == [right_word, second_word]
}

test "among words of equal doubt, those to practice come first, in the order given" {
  var notebook = Notebook.new([], [second_word, right_word])
  notebook.record([], :misread([mix_up(left_word, right_word)]))
  expect notebook.doubted() == [second_word, right_word, left_word]

  notebook.record([], :misread([mix_up(left_word, right_word, is_mutual: true)]))
  expect notebook.doubted() == [right_word, left_word, second_word]

  // One that she had learned, and then gets wrong, has kept its place.
  for _ in 0..3 {
    notebook.record([Step { side: :left, ordinal: :second }], :followed)
  }

  notebook.record([], :misread([mix_up(second_word, :ordinal(:third))]))
  expect notebook.doubted() == [right_word, second_word, left_word]
}
