import ./grid { Side }
import ./students { follow_directions, sample_game, walk_as_read }

fn text_of(paragraph: [Run]) -> Text { paragraph.map(run => run.text).join("") }

test "each pattern has a gloss" {
  expect gloss(Step { landmark: "bakery", ordinal: :second, side: :left })
    == "second left after the bakery"
  expect gloss(Step { landmark: "bank", ordinal: :first }) == "first corner after the bank"
  expect gloss(Step { ordinal: :third, side: :right }) == "third right"
  expect gloss(Step { ordinal: :fourth }) == "fourth corner"
  expect gloss(Step { landmark: "bank", side: :right }) == "right at the bank"
  expect gloss(Step { landmark: "bank" }) == "on to the bank"
  expect gloss(Step { side: :left }) == "left here"
}

test "each mix-up is put in words" {
  blamed = [
    Misreading {
      word: :landmark("bookshop"),
      taken_for: :landmark("library"),
      is_mutual: false,
      as_read: [],
    },
    Misreading { word: :side(:left), taken_for: :side(:right), is_mutual: true, as_read: [] },
  ]

  expect findings(sample_game(0).book, blamed).map(each => text_of(each)) == [
    "Your route fits reading “la librería” as library. It means bookshop.",
    "Or it fits swapping “izquierda” (left) and “derecha” (right).",
  ]
}

// This happens in play, as when two lefts in a row end like two rights.
test "a mix-up that fits in two ways is named once" {
  once = Misreading { word: :side(:right), taken_for: :side(:left), is_mutual: false, as_read: [] }
  again = Misreading { ..once, as_read: [Step { side: :left }] }
  expect findings(sample_game(0).book, [once, again]).map(each => text_of(each))
    == ["Your route fits reading “derecha” as left. It means right."]
}

test "the review names and marks the word that she misread, and no other" {
  var reviews = 0
  for seed in 0..20 {
    var game = sample_game(seed)
    game.ask()
    if not walk_as_read(edit game, step => Step { ..step, side: step.side.map(_ => Side.right) }) {
      continue
    }

    game.knock()
    if game.delivered == 1 { continue }

    paragraphs = describe(game).paragraphs
    marked = paragraphs.flat_map(each => each.filter(run => run.style == blamed_style))
    expect text_of(paragraphs[0]) == "Your route fits reading “izquierda” as right. It means left."
    expect text_of(marked) == "izquierda"
    expect summary(game)
      == ["You delivered 0 of 1.", "Practice “izquierda” (left), which you may have read as right."]

    game.next_errand()
    expect text_of(describe(game).paragraphs[3]) == "Watch for: izquierda"
    reviews += 1
  }

  expect reviews > 0
}

// Walks a block and back, which leaves her facing the other way.
fn stray(edit game: Game) {
  game.walk()
  game.turn(:left)
  game.turn(:left)
  game.walk()
}

test "the review's first line says how the errand went" {
  (strays, arrives, title, opening) = each(
    (false, true, "opens the door", "“Thank you!” You followed every word."),
    (true, true, "opens the door", "“Thank you!” You came by another way than this one:"),
    (true, false, "A stranger answers", "No single mix-up fits your route. Here's what was said:"),
  )

  var game = sample_game(3)
  game.ask()
  if strays { stray(edit game) }
  if arrives { follow_directions(edit game) }
  game.knock()
  shown = describe(game)
  expect shown.title.contains(title) and text_of(shown.paragraphs[0]) == opening
}
