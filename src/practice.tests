// Which words can be practiced, and how a town makes room for them. That they then come up is
// tested in drilling.tests.
import ./grid
import ./samples { Sample, all_but, landmark_patterns, passing_sample, sixteen_shops }

test "a word is matched as the file's words are compared, and counts once" {
  again = each("la librería", "LA LIBRERÍA", " la\u{a0} libreri\u{301}a\u{200b} ")
  game = start(Sample {}.book(), 7, [again, "Cuarta", "derecha", "la librería"])
  expect game.notebook.doubted() == [:landmark("bookshop"), :ordinal(:fourth), :side(:right)]
  expect game.notebook.doubt(:landmark("bookshop")) == 3
}

test "only a word's first form will do, and not its meaning" {
  typed =
    each("el museo", "right", "church", "a la iglesia", "iglesia", "la libreria", "quinta", "")
  expect start(Sample {}.book(), 7, [typed]) fails Refusal { reason: :no_such_word, .. }
}

test "a landmark is refused if no phrase names one, and the first word at fault is reported" {
  book = Sample { patterns: all_but(landmark_patterns) }.book()
  expect start(book, each(some(7), none), ["cuarta", "El Cine", "sur"]) fails Refusal {
    typed: "El Cine",
    reason: :no_landmark_phrase,
  }

  expect start(book, 7, ["cuarta", "sur", "El Cine"]) fails Refusal {
    typed: "sur",
    reason: :no_such_word,
  }

  expect start(book, 7, ["cuarta"]).notebook.doubted() == [:ordinal(:fourth)]
}

test "a seed keeps its town, so just the landmarks that it has can be practiced" {
  set_time_limit(120s)
  (book, seed) = (sixteen_shops(each(0, 2, 6)).book(), each(1..=3))
  usual = Game.new(book, seed)
  for number in 0..16 {
    typed: List<Text> = ["derecha", "s{number}"]
    if usual.town.landmark_labels().has("shop {number}") {
      game = start(book, seed, typed)
      expect game.town == usual.town and game.notebook.pairs == usual.notebook.pairs
      expect game.errand == usual.errand
    } else {
      expect start(book, seed, typed) fails Refusal { reason: :not_in_town, .. }
    }
  }
}

// In town 1, every street ends at each church. In town 11, one runs past a church, but it would
// take more than four sentences to get there.
test "a landmark that the file's phrases can't reach in the seed's town is refused" {
  seed = each(1, 11)
  expect start(passing_sample.book(), seed, ["el cine", "la iglesia"]) fails Refusal {
    typed: "la iglesia",
    reason: :out_of_reach,
  }

  expect start(passing_sample.book(), seed, ["el cine"]).notebook.doubted() == [:landmark("cinema")]
}

test "every landmark of the sample can be practiced, whatever the seed" (seed: Int) {
  set_time_limit(120s)
  book = Sample {}.book()
  typed = book.landmarks().map(label => book.spelling(:landmark(label)))
  expect start(book, seed, typed).notebook.doubted().size == 10
}

fn spellings_of(numbers: [Int]) -> List<Text> { numbers.map(number => "s{number}") }

test "with no seed, the town makes room for the landmarks to practice, after its pairs" {
  set_time_limit(120s)
  (pairs, numbers) = each<(Int, List<Int>)>(
    (0, [15, 14, 13, 12, 11, 10, 9, 8, 7, 15, 6]),
    (2, [15, 0, 14, 13, 12, 11, 10]),
    (8, [15, 14, 12, 9, 6, 0]),
  )

  for _ in 0..5 {
    game = start(sixteen_shops(pairs).book(), none, spellings_of(numbers))
    labels = game.town.landmark_labels()
    expect labels.size == 10 and numbers.all(number => labels.has("shop {number}"))
    expect game.notebook.pairs.size == min(pairs, 5)
    expect game.notebook.pairs == game.book.pairs.filter(pair => labels.has(pair.first))
  }
}

test "the first landmark that there's no place left for is refused" {
  (pairs, numbers, refused) = each<(Int, List<Int>, Int)>(
    (0, [15, 14, 13, 12, 11, 10, 9, 8, 7, 6, 5, 4], 5),
    (4, [15, 14, 0, 13, 12], 13),
    (5, [0, 15], 15),
    (6, [11, 15], 15),
    (8, [15, 12, 9, 6, 0, 14, 2, 4], 2),
  )

  book = sixteen_shops(pairs).book()
  for _ in 0..5 {
    _ = start(book, none, spellings_of(numbers) + ["sur"]) catch refusal {
      expect refusal == Refusal { typed: "s{refused}", reason: :no_room }
      continue
    }

    panic("it wasn't refused")
  }
}

test "with no seed, each run still draws a new town" {
  var towns = Set<List<Text?>>()
  for _ in 0..5 {
    game = start(sixteen_shops(0).book(), none, ["s15"])
    towns.add(grid.all_corners().map(corner => game.town.landmark_at(corner)))
  }

  expect towns.size == 5
}

test "with no seed, a town where the phrases can't reach a landmark is drawn again" {
  book = passing_sample.book()
  church = Word.landmark("church")
  unfit = List.filled_by(100, seed => seed).first_where(seed => {
    obstacle(Game.new(book, seed, [church], ["church"]), church) == :out_of_reach
  })

  Random.below.answer_next(unfit else panic("about one town in ten is like that"))
  game = start(book, none, ["la iglesia"])
  expect Random.below.calls.size > 1 and obstacle(game, church) is none
}

test "with no seed, some town suits ten landmarks at once, whichever phrase names them" {
  set_time_limit(120s)
  kept = each(landmark_patterns)
  book = Sample { patterns: [kept], has_pairs: each(true, false) }.book()
  typed = book.landmarks().map(label => book.spelling(:landmark(label)))
  for _ in 0..5 {
    expect start(book, none, typed).notebook.doubted().size == 10
  }
}
