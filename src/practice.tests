import ./phrasebook { Pattern }
import ./students { ask_the_way, attempt_of, book_with_pairs, follow_directions, thinned_sample }

fn sample() -> Phrasebook { Phrasebook.parse(phrasebook.sample) }

// Whether the word comes up, and she can clear its doubt, within this many errands.
fn is_learned(take game: Game, word: Word, errands: Int) -> Bool {
  for _ in 0..errands {
    ask_the_way(edit game)
    follow_directions(edit game)
    game.knock()
    if game.notebook.doubt(word) == 0 { return true }
    game.next_errand()
  }

  false
}

test "a word is matched as the file's words are compared, and counts once" {
  again = each("la librería", "LA LIBRERÍA", " la\u{a0} libreri\u{301}a\u{200b} ")
  game = start(sample(), 7, [again, "Cuarta", "derecha", "la librería"])
  expect game.notebook.doubted() == [:landmark("bookshop"), :ordinal(:fourth), :side(:right)]
  expect game.notebook.doubt(:landmark("bookshop")) == 3
}

test "only a word's first form will do, and not its meaning" {
  typed =
    each("el museo", "right", "church", "a la iglesia", "iglesia", "la libreria", "quinta", "")
  expect start(sample(), 7, [typed]) fails Refusal { reason: :no_such_word, .. }
}

test "a landmark is refused if no phrase names one, and the first word at fault is reported" {
  book = thinned_sample(Pattern.all.filter(pattern => pattern.landmark), 10)
  expect start(book, each(some(7), none), ["cuarta", "El Cine", "sur"]) fails Refusal {
    typed: "El Cine",
    reason: :no_landmark_phrase,
  }

  expect start(book, 7, ["cuarta", "sur", "El Cine"]) fails Refusal {
    typed: "sur",
    reason: :no_such_word,
  }

  expect is_learned(start(book, 7, ["cuarta"]), :ordinal(:fourth), 10)
}

test "a seed keeps its town, so just the landmarks that it has can be practiced" {
  set_time_limit(120s)
  (book, seed) = (book_with_pairs(each(0, 2, 6)), each(1..=3))
  usual = Game.new(book, seed)
  for number in 0..16 {
    typed: List<Text> = ["derecha", "s{number}"]
    if usual.town.landmark_labels().has("shop {number}") {
      game = start(book, seed, typed)
      expect game.town == usual.town and game.notebook.pairs == usual.notebook.pairs
      expect game.errand == usual.errand
    } else {
      expect start(book, seed, typed) fails Refusal { reason: :not_in_town, .. }
    }
  }
}

// Its only phrase for a landmark goes on past it.
fn passing_book() -> Phrasebook {
  thinned_sample(Pattern.all.filter(pattern => pattern != :go_to_corner_after), 10)
}

// In town 1, every street ends at each church. In town 11, one runs past a church, but it would
// take more than four sentences to get there.
test "a landmark that the file's phrases can't reach in the seed's town is refused" {
  seed = each(1, 11)
  expect start(passing_book(), seed, ["el cine", "la iglesia"]) fails Refusal {
    typed: "la iglesia",
    reason: :out_of_reach,
  }

  expect is_learned(start(passing_book(), seed, ["el cine"]), :landmark("cinema"), 40)
}

test "every landmark of the sample can be practiced, whatever the seed" (seed: Int) {
  set_time_limit(120s)
  book = sample()
  typed = book.landmarks().map(label => book.spelling(:landmark(label)))
  expect start(book, seed, typed).notebook.doubted().size == 10
}
