// These go through a Notebook, as the game does.
import ./directions { Step }
import ./notebook { Notebook }
import ./samples { bookshop_word, left_word, mix_up, right_word, second_word, shops, to_bookshop }

test "a landmark is overdue after three errands in a row that don't exercise it" {
  var notebook = Notebook.new([shops], [bookshop_word])
  for _ in 0..3 {
    expect notebook.overdue() is none
    notebook.record([to_bookshop], :followed)
  }

  expect notebook.overdue() == bookshop_word
  notebook.record([to_bookshop], :unexplained, ["bookshop"])
  expect notebook.overdue() is none
}

test "a side takes its turn, whether or not a landmark is in doubt" {
  var notebook = Notebook.new([], [:landmark("bank"), :side(:left)])
  notebook.record([Step { landmark: "bank" }], :followed)
  for _ in 0..5 { notebook.record([], :followed) }
  expect notebook.overdue() == :side(:left)
  for _ in 0..2 { notebook.record([Step { landmark: "bank" }], :followed) }
  expect notebook.doubted() == [left_word] and notebook.overdue() == left_word
}

test "overdue words go by the longest wait, and then the most doubt" {
  var notebook = Notebook.new([], [left_word, right_word, second_word])
  notebook.record([Step { ordinal: :second }], :misread([mix_up(second_word, :ordinal(:third))]))
  notebook.record([], :misread([mix_up(right_word, left_word)]))
  notebook.record([], :unexplained)
  expect notebook.overdue() == right_word
  notebook.record([Step { side: :right }], :unexplained)
  expect notebook.overdue() == left_word
  notebook.record([Step { side: :left }], :unexplained)
  expect notebook.overdue() == second_word
}

test "a word that misses its own turn stays overdue, behind those that are waiting" {
  var notebook = Notebook.new([], [left_word, second_word])
  for _ in 0..3 { notebook.record([], :followed) }
  for word in [left_word, second_word, left_word, second_word] {
    expect notebook.overdue() == word
    notebook.record([], :followed)
  }
}
