import ./diagnosis { Misreading }
import ./samples { foods, shops, to_bookshop }

const left = Word.side(:left)
const right = Word.side(:right)
const second = Word.ordinal(:second)

fn mix_up(word: Word, taken_for: Word, is_mutual: Bool = false) -> Misreading {
  Misreading { word, taken_for, is_mutual, as_read: [] }
}

test "a word is drilled until she has followed it three times" {
  var notebook = Notebook.new()
  notebook.record([], :misread([mix_up(left, right)]))
  notebook.record([Step { side: :right }], :followed)
  notebook.record([Step { side: :left }], each(Verdict.detoured, Verdict.unexplained))
  for _ in 0..3 {
    expect notebook.doubted() == [left]
    notebook.record([Step { side: :left }, Step { side: :left }], :followed)
  }

  expect notebook.doubted().is_empty()
}

test "a swap puts both words in doubt, and shared blame counts for less" {
  var notebook = Notebook.new()
  notebook.record([], :misread([
    mix_up(second, :ordinal(:third)),
    mix_up(:landmark("a"), :landmark("b")),
  ]))
  notebook.record([], :misread([mix_up(left, right, is_mutual: true)]))
  expect notebook.doubted() == [left, right, second, :landmark("a")]
}

test "doubt stops growing" {
  var notebook = Notebook.new()
  for _ in 0..10 { notebook.record([], :misread([mix_up(left, right)])) }
  expect notebook.doubt(left) == 6
}

// This happens in play, as when a landmark gives her route if it's read as either of two others.
test "a word that two misreadings name is blamed once" {
  var notebook = Notebook.new(), shared = Notebook.new()
  either = [mix_up(second, :ordinal(:third)), mix_up(second, :ordinal(:fourth))]
  notebook.record([], :misread(either))
  shared.record([], :misread([either[0], either[1], mix_up(left, right)]))
  expect notebook.doubt(second) == 3 and shared.doubt(second) == 2 and shared.doubt(left) == 2
}

const bookshop = Word.landmark("bookshop")
const library = Word.landmark("library")

test "a pair is told apart only when she follows a test of it, word for word" {
  var notebook = Notebook.new([shops, foods])
  notebook.record([to_bookshop], :followed)
  expect notebook.ever_tested.is_empty()

  notebook.record([to_bookshop], each(Verdict.detoured, Verdict.unexplained), ["bookshop"])
  expect notebook.tally(shops) == Tally {} and notebook.ever_tested == Set.of(["bookshop"])

  notebook.record([to_bookshop], :followed, ["bookshop"])
  notebook.record([Step { landmark: "library" }], :followed, ["library"])
  expect notebook.tally(shops) == Tally { told_apart: 2 } and notebook.tally(foods) == Tally {}
}

test "one errand can tell two pairs apart" {
  var notebook = Notebook.new([shops, foods])
  steps = [Step { landmark: "butcher", side: :left }, to_bookshop]
  notebook.record(steps, :followed, ["bookshop", "butcher"])
  expect notebook.pairs.all(pair => notebook.tally(pair) == Tally { told_apart: 1 })
}

test "a knock that blames reading either word as the other counts once, alone or shared" {
  var notebook = Notebook.new([shops, foods])
  notebook.record(
    [],
    :misread(
      each<List<Misreading>>(
        [mix_up(bookshop, library)],
        [mix_up(left, right), mix_up(library, bookshop)],
        [mix_up(bookshop, library, is_mutual: true)],
        [mix_up(bookshop, library), mix_up(library, bookshop)],
      )
    ),
  )
  expect notebook.tally(shops) == Tally { mixed_up: 1 } and notebook.tally(foods) == Tally {}
}

test "taking a paired word for some other landmark isn't mixing up the pair" {
  var notebook = Notebook.new([shops, foods])
  blamed = [mix_up(bookshop, :landmark("bakery")), mix_up(:landmark("bank"), library)]
  notebook.record([to_bookshop], :misread(blamed), ["bookshop"])
  expect notebook.pairs.all(pair => notebook.tally(pair) == Tally {})
}

test "a paired word needs a test, whatever she took it for, and any other landmark doesn't" {
  var notebook = Notebook.new([shops])
  bank = Word.landmark("bank")
  notebook.record([], :misread([mix_up(bookshop, bank, is_mutual: true)]))
  notebook.record([Step { landmark: "bank", side: :left }, to_bookshop], :followed)
  expect notebook.doubt(bookshop) == 3 and notebook.doubt(bank) == 2
  notebook.record([to_bookshop], :followed, ["bookshop"])
  expect notebook.doubt(bookshop) == 2
}

test "a word to practice starts as if one knock had blamed it alone, however often it's given" {
  var blamed = Notebook.new()
  blamed.record([], :misread([mix_up(right, left)]))
  notebook = Notebook.new([], [right, second, right])
  expect notebook.doubt(right) == blamed.doubt(right) and notebook.doubted() == [right, second]
}

test "among words of equal doubt, those to practice come first, in the order given" {
  var notebook = Notebook.new([], [second, right])
  notebook.record([], :misread([mix_up(left, right)]))
  expect notebook.doubted() == [second, right, left]

  notebook.record([], :misread([mix_up(left, right, is_mutual: true)]))
  expect notebook.doubted() == [right, left, second]

  // One that she had learned, and then gets wrong, has kept its place.
  for _ in 0..3 {
    notebook.record([Step { side: :left, ordinal: :second }], :followed)
  }

  notebook.record([], :misread([mix_up(second, :ordinal(:third))]))
  expect notebook.doubted() == [right, second, left]
}

test "a landmark is overdue after three errands in a row that don't exercise it" {
  var notebook = Notebook.new([shops], [bookshop])
  for _ in 0..3 {
    expect notebook.overdue() is none
    notebook.record([to_bookshop], :followed)
  }

  expect notebook.overdue() == bookshop
  notebook.record([to_bookshop], :unexplained, ["bookshop"])
  expect notebook.overdue() is none
}

test "a side takes its turn, whether or not a landmark is in doubt" {
  var notebook = Notebook.new([], [:landmark("bank"), :side(:left)])
  notebook.record([Step { landmark: "bank" }], :followed)
  for _ in 0..5 { notebook.record([], :followed) }
  expect notebook.overdue() == :side(:left)
  for _ in 0..2 { notebook.record([Step { landmark: "bank" }], :followed) }
  expect notebook.doubted() == [left] and notebook.overdue() == left
}

test "overdue words go by the longest wait, and then the most doubt" {
  var notebook = Notebook.new([], [left, right, second])
  notebook.record([Step { ordinal: :second }], :misread([mix_up(second, :ordinal(:third))]))
  notebook.record([], :misread([mix_up(right, left)]))
  notebook.record([], :unexplained)
  expect notebook.overdue() == right
  notebook.record([Step { side: :right }], :unexplained)
  expect notebook.overdue() == left
  notebook.record([Step { side: :left }], :unexplained)
  expect notebook.overdue() == second
}

test "a word that misses its own turn stays overdue, behind those that are waiting" {
  var notebook = Notebook.new([], [left, second])
  for _ in 0..3 { notebook.record([], :followed) }
  for word in [left, second, left, second] {
    expect notebook.overdue() == word
    notebook.record([], :followed)
  }
}
