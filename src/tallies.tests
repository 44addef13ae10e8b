// These go through a Notebook, as the game does.
import ./directions { Step }
import ./notebook { Notebook }
import ./samples {
  bookshop_word, foods, left_word, library_word, mix_up, right_word, shops, to_bookshop,
}

test "a pair is told apart only when she follows a test of it, word for word" {
  var notebook = Notebook.new([shops, foods])
  notebook.record([to_bookshop], :followed)
  expect notebook.ever_tested.is_empty()

  notebook.record([to_bookshop], each(Verdict.detoured, Verdict.unexplained), ["bookshop"])
  expect notebook.tally(shops) == Tally {} and notebook.ever_tested == Set.of(["bookshop"])

  notebook.record([to_bookshop], :followed, ["bookshop"])
  notebook.record([Step { landmark: "library" }], :followed, ["library"])
  expect notebook.tally(shops) == Tally { told_apart: 2 } and notebook.tally(foods) == Tally {}
}

test "one errand can tell two pairs apart" {
  var notebook = Notebook.new([shops, foods])
  steps = [Step { landmark: "butcher", side: :left }, to_bookshop]
  notebook.record(steps, :followed, ["bookshop", "butcher"])
  expect notebook.pairs.all(pair => notebook.tally(pair) == Tally { told_apart: 1 })
}

test "a knock that blames reading either word as the other counts once, alone or shared" {
  var notebook = Notebook.new([shops, foods])
  notebook.record(
    [],
    :misread(
      each<List<Misreading>>(
        [mix_up(bookshop_word, library_word)],
        [mix_up(left_word, right_word), mix_up(library_word, bookshop_word)],
        [mix_up(bookshop_word, library_word, is_mutual: true)],
        [mix_up(bookshop_word, library_word), mix_up(library_word, bookshop_word)],
      )
    ),
  )
  expect notebook.tally(shops) == Tally { mixed_up: 1 } and notebook.tally(foods) == Tally {}
}

test "taking a paired word for some other landmark isn't mixing up the pair" {
  var notebook = Notebook.new([shops, foods])
  blamed = [mix_up(bookshop_word, :landmark("bakery")), mix_up(:landmark("bank"), library_word)]
  notebook.record([to_bookshop], :misread(blamed), ["bookshop"])
  expect notebook.pairs.all(pair => notebook.tally(pair) == Tally {})
}
