import ./grid { Corner, Pose, Side }
import ./pairs
import ./samples { sample_game, sixteen_shops, to_bookshop, unpaired_game }
import ./students { follow_directions, knock_after, reply_with, way_as_read }
import ./town { Town }

fn text_of(paragraph: [Run]) -> Text { paragraph.map(run => run.text).join("") }

test "each pattern has a gloss" {
  expect gloss(Step { landmark: "bakery", ordinal: :second, side: :left })
    == "second left after the bakery"
  expect gloss(Step { landmark: "bank", ordinal: :first }) == "first corner after the bank"
  expect gloss(Step { ordinal: :third, side: :right }) == "third right"
  expect gloss(Step { ordinal: :fourth }) == "fourth corner"
  expect gloss(Step { landmark: "bank", side: :right }) == "right at the bank"
  expect gloss(Step { landmark: "bank" }) == "straight on to the bank"
  expect gloss(Step { side: :left }) == "left here"
}

test "each mix-up is put in words" {
  blamed = [
    Misreading {
      word: :landmark("bookshop"),
      taken_for: :landmark("library"),
      is_mutual: false,
      as_read: [],
    },
    Misreading { word: :side(:left), taken_for: :side(:right), is_mutual: true, as_read: [] },
  ]

  expect findings(sample_game(0).book, blamed).map(each => text_of(each)) == [
    "Your route fits reading “la librería” as library. It means bookshop.",
    "Or it fits swapping “izquierda” (left) and “derecha” (right).",
  ]
}

test "a miscount is put in words, though the phrase file has no word for where she turned" {
  miscount = Misreading {
    word: :ordinal(:fourth),
    taken_for: :ordinal(:fifth),
    is_mutual: false,
    as_read: [],
  }

  expect findings(sample_game(0).book, [miscount]).map(each => text_of(each))
    == ["Your route fits reading “cuarta” as fifth. It means fourth."]
}

// This happens in play, as when two lefts in a row end like two rights.
test "a mix-up that fits in two ways is named once" {
  once = Misreading { word: :side(:right), taken_for: :side(:left), is_mutual: false, as_read: [] }
  again = Misreading { ..once, as_read: [Step { side: :left }] }
  expect findings(sample_game(0).book, [once, again]).map(each => text_of(each))
    == ["Your route fits reading “derecha” as left. It means right."]
}

test "the review names and marks the word that she misread, and no other" {
  var reviews = 0
  for seed in 0..20 {
    var game = sample_game(seed)
    game.ask()
    all_right = way_as_read(game, step => Step { ..step, side: step.side.map(_ => Side.right) })
    knock_after(edit game, all_right)
    if game.delivered == 1 { continue }

    paragraphs = describe(game).paragraphs
    marked = paragraphs.flat_map(each => each.filter(run => run.style == blamed_style))
    expect text_of(paragraphs[0]) == "Your route fits reading “izquierda” as right. It means left."
    expect text_of(marked) == "izquierda"
    expect summary(game) == [
      "You delivered 0 of 1.",
      "Practice “izquierda” (left), which you may have read as right.",
      "“la librería” and “la biblioteca”: told apart 0, mixed up 0.",
      "“la panadería” and “la carnicería”: told apart 0, mixed up 0.",
    ]

    game.next_errand()
    expect text_of(describe(game).paragraphs[4]) == "Watch for: izquierda"
    reviews += 1
  }

  expect reviews > 0
}

// Walks a block and back, which leaves her facing the other way.
fn stray(edit game: Game) {
  game.walk()
  game.turn(:left)
  game.turn(:left)
  game.walk()
}

test "the review's first line says how the errand went" {
  (strays, arrives, title, opening) = each(
    (false, true, "opens the door", "“Thank you!” You followed every word."),
    (true, true, "opens the door", "“Thank you!” You came by another way than this one:"),
    (true, false, "A stranger answers", "No single mix-up fits your route. Here's what was said:"),
  )

  var game = unpaired_game(3)
  game.ask()
  if strays { stray(edit game) }
  if arrives { follow_directions(edit game) }
  game.knock()
  shown = describe(game)
  expect shown.title.contains(title) and text_of(shown.paragraphs[0]) == opening
}

// "First left after the bakery", in a town that has every street, and then on to the next corner.
fn bakery_reply(book: Phrasebook) -> Reply {
  var town = Town.full()
  town.set_landmark(Corner { x: 3, y: 5 }, "bakery")
  from = Pose { corner: Corner { x: 3, y: 6 }, heading: :north }
  steps: List<Step> = [
    Step { landmark: "bakery", ordinal: :first, side: :left },
    Step { ordinal: :third },
  ]
  reply_with(town, book, from, steps)
}

test "if two mix-ups fit, the review names and marks both" {
  game = sample_game(0)
  asked = bakery_reply(game.book)
  (turn, last) = (asked.steps[0], asked.steps[1])
  verdict = Verdict.misread([
    Misreading {
      word: :ordinal(:first),
      taken_for: :ordinal(:second),
      is_mutual: false,
      as_read: [Step { ..turn, ordinal: :second }, last],
    },
    Misreading {
      word: :landmark("bakery"),
      taken_for: :landmark("bank"),
      is_mutual: false,
      as_read: [Step { ..turn, landmark: "bank" }, last],
    },
  ])

  paragraphs = review(game, asked, verdict).paragraphs
  marked = paragraphs.flat_map(each => each.filter(run => run.style == blamed_style))
  expect text_of(paragraphs[0]) == "Your route fits reading “primera” as second. It means first."
  expect text_of(paragraphs[1]) == "Or it fits reading “la panadería” as bank. It means bakery."
  expect marked.map(run => run.text) == ["la panadería", "primera"]
}

test "if she knocks at the library on her way to the bookshop, the review says so" {
  var town = Town.full()
  town.set_landmark(Corner { x: 3, y: 4 }, "library")
  town.set_landmark(Corner { x: 3, y: 2 }, "bookshop")
  game = sample_game(0)
  from = Pose { corner: Corner { x: 3, y: 5 }, heading: :north }
  asked = reply_with(town, game.book, from, [to_bookshop])
  expect pairs.tested_words(town, game.book.pairs, asked.steps, asked.way) == ["bookshop"]

  verdict = diagnosis.judge(town, asked.steps, asked.way, [Corner { x: 3, y: 4 }])
  expect review(game, asked, verdict).paragraphs.map(each => text_of(each)) == [
    "Your route fits reading “la librería” as library. It means bookshop.",
    "Camine todo recto hasta la librería.",
  ]
}

test "each sentence has its own gloss" {
  paragraphs = glossed(bakery_reply(sample_game(0).book))
  expect text_of(paragraphs[0]).ends_with(".  (first left after the bakery)")
  expect text_of(paragraphs[1]) == "Siga recto hasta la tercera esquina.  (third corner)"
}

test "of six pairs, the five in town get a line each, in the file's order" {
  var game = Game.new(sixteen_shops(6).book(), each(1..=10))
  game.ask()
  stray(edit game)
  game.knock()
  in_town = game.town.landmark_labels()
  expected = [0, 2, 4, 6, 8, 10]
    .filter(number => in_town.has("shop {number}"))
    .map(number => "“s{number + 1}” and “s{number}”: told apart 0, mixed up 0.")
  expect expected.size == 5 and summary(game)[1..] == expected
}
