// A landmark in doubt comes up soon, whichever phrases the teacher wrote. Unless a test says
// otherwise, the student makes no mistakes, and asks the nearest passerby as she arrives.
import random
import ./errand
import ./game { Game }
import ./grid { Side }
import ./phrasebook { Pattern, Phrasebook }
import ./planner
import ./practice
import ./students { ask_the_way, attempt_of, comes_up, follow_directions, french, sample_with }
import ./words { Word }

fn deliver(edit game: Game) {
  follow_directions(edit game)
  game.knock()
  game.next_errand()
}

// She never goes four errands without the one word that's in doubt, and clears it within twelve.
fn check_is_drilled(take game: Game) {
  [word] = game.notebook.doubted() else panic("she practices one word")
  var waited = 0
  while game.notebook.doubt(word) > 0 {
    ask_the_way(edit game)
    waited = if comes_up(game, word) { 0 } else { waited + 1 }
    deliver(edit game)
    expect waited < 4 and game.finished <= 12
  }
}

test "the French file's landmarks are drilled in every town where they aren't refused" {
  set_time_limit(600s)
  (typed, expected) = each<(Text, List<Int>)>(
    ("le musée", [21, 28, 66, 74]),
    ("la boulangerie", [8, 23, 33, 35, 36, 59]),
  )

  book = Phrasebook.parse(french)
  var refused = List<Int>()
  for seed in 1..=100 {
    game = practice.start(book, seed, [typed]) catch refusal {
      expect refusal.reason == :out_of_reach
      refused.push(seed)
      continue
    }

    check_is_drilled(game)
  }

  expect refused == expected
}

test "so are those of a file with one phrase for landmarks" {
  (kept, has_pairs, seed, typed) = each<(Pattern, Bool, Int, Text)>(
    (:go_to_corner_after, true, 15, "el colegio"),
    (:go_to_corner_after, true, 23, "la carnicería"),
    (:go_to_corner_after, false, 11, "la librería"),
    (:go_to_landmark, false, 5, "la iglesia"),
  )

  check_is_drilled(practice.start(sample_with([kept], has_pairs), seed, [typed]))
}

// This is the hardest word to reach. If nobody moved, three in four of these directions would pass
// four sentences, and one would have fourteen.
test "passersby move so that an overdue word's directions are short, and for nothing else" {
  set_time_limit(120s)
  book = sample_with([:go_to_corner_after], true)
  var lengths = List<Int>()
  for seed in 1..=40 {
    var game = practice.start(book, seed, ["la carnicería"])
    while not game.notebook.doubted().is_empty() {
      is_overdue = game.notebook.overdue() is not none
      corners = game.errand.corners()
      expect Set.of(corners).size == 5 and corners.all(each => game.town.landmark_at(each) is none)
      expect is_overdue or corners.all(each => errand.inner_corners().has(each))

      ask_the_way(edit game)
      if is_overdue { lengths.push(attempt_of(game).reply.steps.size) }
      deliver(edit game)
    }
  }

  expect lengths.size >= 40 and lengths.all(length => length <= 8)
  expect 2 * lengths.count(length => length > 4) <= lengths.size
}

// Whether no directions of the usual length lead to a door, so that they're longer for any word.
pub fn is_cramped(game: Game) -> Bool {
  var rng = random.new(0)
  length = errand.length_after(game.delivered)
  for _ in 0..1000 {
    way = (planner.wander(game.town, game.book.patterns(), game.pose, length, edit rng)
      else continue).way
    corners = way.route() + [game.pose.corner]
    is_free = game.errand.passerby_at(way.end().corner) is none
    if is_free and Set.of(corners).size == corners.size { return false }
  }

  true
}

// In these towns she asks at a corner where all the usual directions that name it run into a wall.
test "until a word is overdue, directions are no longer than they'd be without it" {
  set_time_limit(120s)
  seed = each(16, 27, 34, 51, 97)
  var game = practice.start(sample_with([:go_to_corner_after], true), seed, ["la carnicería"])
  while not game.notebook.doubted().is_empty() {
    ask_the_way(edit game)
    is_long = attempt_of(game).reply.steps.size > 4
    expect not is_long or game.notebook.overdue() is not none or is_cramped(game)
    deliver(edit game)
  }
}

type Number = Int where 0 <= it <= 15

// One of the file's words, counting its landmarks first.
fn word_at(book: Phrasebook, number: Number) -> Word {
  all_words = book.landmarks().map(label => Word.landmark(label))
    + words.taught_ordinals().map(ordinal => Word.ordinal(ordinal))
    + Side.all.map(side => Word.side(side))
  all_words[number]
}

// The sample, with this phrase for landmarks, and perhaps a few more.
fn drawn_book(kept: Number, more: [Pattern], has_pairs: Bool) -> Phrasebook {
  for_landmarks = Pattern.all.filter(pattern => pattern.landmark)
  sample_with(more.first_items(2) + [for_landmarks[kept % 4]], has_pairs)
}

test "any landmark that can be practiced is drilled, whichever phrases the file has" (
  seed: u32,
  kept: Number,
  more: List<Pattern>,
  has_pairs: Bool,
  number: Number,
) {
  set_time_limit(600s)
  book = drawn_book(kept, more, has_pairs)
  typed = book.spelling(word_at(book, number % 10))
  check_is_drilled(practice.start(book, seed, [typed]) catch _ { return })
}

test "if she keeps missing her words, each still comes up in its turn" (
  seed: u32,
  kept: Number,
  more: List<Pattern>,
  has_pairs: Bool,
  numbers: [Number; 5],
) {
  set_time_limit(600s)
  book = drawn_book(kept, more, has_pairs)
  practiced = [word_at(book, numbers[0] % 10)] + numbers[1..].map(number => word_at(book, number))
  var game = practice.start(book, seed, practiced.map(word => book.spelling(word))) catch _ {
    return
  }

  var waits = Map.of(practiced, word => (word, 0))
  for _ in 0..12 {
    ask_the_way(edit game)
    for word in waits.keys() {
      waits[word] = if comes_up(game, word) { 0 } else { waits[word] + 1 }
      expect waits[word] < 3 + game.notebook.doubts.entries.size
    }

    // She knocks a block short, having turned back from the door, so no doubt falls.
    follow_directions(edit game)
    game.turn(:left)
    game.turn(:left)
    game.walk()
    game.knock()
    game.next_errand()
  }
}
