// A landmark in doubt comes up soon, whichever phrases the teacher wrote. Unless a test says
// otherwise, the student makes no mistakes, and asks the nearest passerby as she arrives.
import ./errand
import ./game { Game }
import ./phrasebook { Pattern, Phrasebook }
import ./practice
import ./samples { Sample, french, landmark_patterns, sample_landmarks, words_in }
import ./students { ask_the_way, attempt_of, comes_up, finish, follow_directions, is_cramped }
import ./words { Word }

// She never goes four errands without the one word that's in doubt, and clears it within twelve.
fn check_is_drilled(take game: Game) {
  [word] = game.notebook.doubted() else panic("she practices one word")
  var waited = 0
  while game.notebook.doubt(word) > 0 {
    ask_the_way(edit game)
    waited = if comes_up(game, word) { 0 } else { waited + 1 }
    finish(edit game)
    expect waited < 4 and game.finished <= 12
  }
}

test "the French file's landmarks are drilled in every town where they aren't refused" {
  set_time_limit(600s)
  (typed, expected) = each<(Text, List<Int>)>(
    ("le musée", [21, 28, 66, 74]),
    ("la boulangerie", [8, 23, 33, 35, 36, 59]),
  )

  book = Phrasebook.parse(french)
  var refused = List<Int>()
  for seed in 1..=100 {
    game = practice.start(book, seed, [typed]) catch refusal {
      expect refusal.reason == :out_of_reach
      refused.push(seed)
      continue
    }

    check_is_drilled(game)
  }

  expect refused == expected
}

test "so are those of a file with one phrase for landmarks" {
  (kept, has_pairs, seed, typed) = each<(Pattern, Bool, Int, Text)>(
    (:go_to_corner_after, true, 15, "el colegio"),
    (:go_to_corner_after, true, 23, "la carnicería"),
    (:go_to_corner_after, false, 11, "la librería"),
    (:go_to_landmark, false, 5, "la iglesia"),
  )

  check_is_drilled(practice.start(Sample { patterns: [kept], has_pairs }.book(), seed, [typed]))
}

// This is the hardest word to reach. If nobody moved, three in four of these directions would pass
// four sentences, and one would have fourteen.
test "passersby move so that an overdue word's directions are short, and for nothing else" {
  set_time_limit(120s)
  book = Sample { patterns: [:go_to_corner_after] }.book()
  var lengths = List<Int>()
  for seed in 1..=40 {
    var game = practice.start(book, seed, ["la carnicería"])
    while not game.notebook.doubted().is_empty() {
      is_overdue = game.notebook.overdue() is not none
      corners = game.errand.corners()
      expect Set.of(corners).size == 5 and corners.all(each => game.town.landmark_at(each) is none)
      expect is_overdue or corners.all(each => errand.inner_corners().has(each))

      ask_the_way(edit game)
      if is_overdue { lengths.push(attempt_of(game).reply.steps.size) }
      finish(edit game)
    }
  }

  expect lengths.size >= 40 and lengths.all(length => length <= 8)
  expect 2 * lengths.count(length => length > 4) <= lengths.size
}

// In these towns she asks at a corner where all the usual directions that name it run into a wall.
test "until a word is overdue, directions are no longer than they'd be without it" {
  set_time_limit(120s)
  seed = each(16, 27, 34, 51, 97)
  var game =
    practice.start(Sample { patterns: [:go_to_corner_after] }.book(), seed, ["la carnicería"])
  while not game.notebook.doubted().is_empty() {
    ask_the_way(edit game)
    is_long = attempt_of(game).reply.steps.size > 4
    expect not is_long
      or game.notebook.overdue() is not none
      or is_cramped(game, errand.length_after(game.delivered))
    finish(edit game)
  }
}

// Which of the sample's words, as `words_in` lists them, and which of its landmarks or of their
// phrases.
type WordNumber = Int where 0 <= it < 16
type LandmarkNumber = Int where 0 <= it < 10
type PhraseNumber = Int where 0 <= it < 4

// A file with one phrase for landmarks, and perhaps two more phrases of any kind.
data SparseFile { for_landmarks: PhraseNumber, more: List<Pattern>, has_pairs: Bool }

fn SparseFile.book(self) -> Phrasebook {
  patterns = @more.first_items(2) + [landmark_patterns[@for_landmarks]]
  Sample { patterns, has_pairs: @has_pairs }.book()
}

test "any landmark that can be practiced is drilled, whichever phrases the file has" (
  seed: u32,
  file: SparseFile,
  landmark: LandmarkNumber,
) {
  set_time_limit(600s)
  book = file.book()
  typed = book.spelling(:landmark(sample_landmarks[landmark]))
  check_is_drilled(practice.start(book, seed, [typed]) catch _ { return })
}

test "if she keeps missing her words, each still comes up in its turn" (
  seed: u32,
  file: SparseFile,
  landmark: LandmarkNumber,
  others: [WordNumber; 4],
) {
  set_time_limit(600s)
  book = file.book()
  practiced = [Word.landmark(sample_landmarks[landmark])] + others.map(at => words_in(book)[at])
  var game = practice.start(book, seed, practiced.map(word => book.spelling(word))) catch _ {
    return
  }

  var waits = Map.of(practiced, word => (word, 0))
  for _ in 0..12 {
    ask_the_way(edit game)
    for word in waits.keys() {
      waits[word] = if comes_up(game, word) { 0 } else { waits[word] + 1 }
      expect waits[word] < 3 + game.notebook.doubts.entries.size
    }

    // She knocks a block short, having turned back from the door, so no doubt falls.
    follow_directions(edit game)
    game.turn(:left)
    game.turn(:left)
    game.walk()
    game.knock()
    game.next_errand()
  }
}
