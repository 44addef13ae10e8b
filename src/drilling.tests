// A word in doubt comes up until she has learned it, whichever phrases the teacher wrote. Unless a
// test says otherwise, the student makes no mistakes, and asks the nearest passerby as she arrives.
import ./diagnosis { Misreading }
import ./directions { Way }
import ./errand
import ./game { Game }
import ./phrasebook { Pattern, Phrasebook }
import ./practice
import ./samples {
  File, Sample, all_but, french, landmark_patterns, practicing_ordinals, sample_game,
  sample_landmarks, sixteen_shops, words_in,
}
import ./students {
  Swap, ask_the_way, attempt_of, comes_up, finish, follow_directions, is_cramped, neighbors,
  way_swapping,
}
import ./waits { Waits }
import ./words { Kind, Word }

// First, it comes up more often than it otherwise would.

// Runs this many errands without a mistake, and counts those that name the word.
fn count_naming(edit game: Game, word: Word, errands: Size) -> Int {
  var count = 0
  for _ in 0..errands {
    ask_the_way(edit game)
    count += Int(directions.words_of(attempt_of(game).reply.steps).has(word))
    finish(edit game)
  }

  count
}

// Whether none of the words is in doubt after this many errands, or fewer.
fn is_learned(take game: Game, studied: [Word], errands: Size) -> Bool {
  for _ in 0..errands {
    ask_the_way(edit game)
    finish(edit game)
    if studied.all(word => game.notebook.doubt(word) == 0) { return true }
  }

  false
}

// Runs errands without a mistake, until she's given one with a trap for this kind of word.
fn find_trap(edit game: Game, kind: Kind) -> Misreading {
  for _ in 0..50 {
    ask_the_way(edit game)
    reply = attempt_of(game).reply
    open_traps = diagnosis.traps(game.town, reply.steps, reply.way)
    if open_traps.first_where(trap => trap.word.kind() == kind) is some(trap) { return trap }
    finish(edit game)
  }

  panic("no errand tests that kind of word")
}

test "a word that she misread comes up in the next errands, until she has learned it" {
  set_time_limit(120s)
  kind = each(Kind.all)
  var drilled = 0, undrilled = 0
  for seed in 0..20 {
    var game = sample_game(seed)
    trap = find_trap(edit game, kind)

    // Her twin gets this errand right.
    var twin = copy game
    finish(edit twin)
    undrilled += count_naming(edit twin, trap.word, 2)

    finish(edit game, trap.walk(game.town, game.pose))
    expect game.notebook.doubted().has(trap.word)
    drilled += count_naming(edit game, trap.word, 2)
    expect is_learned(game, game.notebook.doubted(), 6)
  }

  expect drilled >= 2 * 20 * 9 / 10 and undrilled <= drilled * 3 / 4
}

// Of three errands in each town, how many use the word, if she makes no mistakes.
fn errands_with(word: Word, practiced: [Word], last_seed: Int) -> Int {
  var count = 0
  for seed in 1..=last_seed {
    var game = sample_game(seed, practiced)
    count += count_naming(edit game, word, 3)
  }

  count
}

test "over a hundred towns, a landmark or an ordinal comes up more often if it's practiced" {
  set_time_limit(600s)
  word = each(Word.landmark("church"), Word.ordinal(:fourth))
  (drilled, undrilled) = (errands_with(word, [word], 100), errands_with(word, [], 100))
  expect drilled > undrilled and drilled >= 3 * 100 * 9 / 10
}

test "each of the sample's words comes up more often if it's practiced" {
  set_time_limit(600s)
  word = each(words_in(Sample {}.book()))
  (drilled, undrilled) = (errands_with(word, [word], 5), errands_with(word, [], 5))
  expect drilled > undrilled and drilled >= 3 * 5 * 4 / 5
}

test "if she practices every word at once, each gets its turn, until none is in doubt" {
  set_time_limit(600s)
  all_words = words_in(Sample {}.book())
  expect is_learned(sample_game(each(1..=3), all_words), all_words, 25)
}

test "an ordinal is drilled though no phrase names a landmark" {
  book = Sample { patterns: all_but(landmark_patterns) }.book()
  expect is_learned(practice.start(book, 7, ["cuarta"]), [:ordinal(:fourth)], 10)
}

test "a landmark is drilled in a town that was drawn to make room for it" {
  set_time_limit(120s)
  (pairs, numbers) = each<(Int, List<Int>)>(
    (0, [15, 14, 13, 12, 11, 10, 9, 8, 7, 15, 6]),
    (2, [15, 0, 14, 13, 12, 11, 10]),
    (8, [15, 14, 12, 9, 6, 0]),
  )

  for _ in 0..5 {
    game = practice.start(sixteen_shops(pairs).book(), none, numbers.map(number => "s{number}"))
    expect is_learned(game, [:landmark("shop 15")], 40)
  }
}

// Second, it never waits long, even if few directions can reach it.

// She never goes four errands without the one word that's in doubt, and clears it within twelve.
fn check_is_drilled(take game: Game) {
  [word] = game.notebook.doubted() else panic("she practices one word")
  var waited = 0
  while game.notebook.doubt(word) > 0 {
    ask_the_way(edit game)
    waited = if comes_up(game, word) { 0 } else { waited + 1 }
    finish(edit game)
    expect waited < 4 and game.finished <= 12
  }
}

test "the French file's landmarks are drilled in every town where they aren't refused" {
  set_time_limit(600s)
  (typed, expected) = each<(Text, List<Int>)>(
    ("le musée", [21, 28, 66, 74]),
    ("la boulangerie", [8, 23, 33, 35, 36, 59]),
  )

  book = Phrasebook.parse(french)
  var refused = List<Int>()
  for seed in 1..=100 {
    game = practice.start(book, seed, [typed]) catch refusal {
      expect refusal.reason == :out_of_reach
      refused.push(seed)
      continue
    }

    check_is_drilled(game)
  }

  expect refused == expected
}

test "a landmark is drilled though the file has only one phrase for landmarks" {
  (kept, has_pairs, seed, typed) = each<(Pattern, Bool, Int, Text)>(
    (:go_to_corner_after, true, 15, "el colegio"),
    (:go_to_corner_after, true, 23, "la carnicería"),
    (:go_to_corner_after, true, 1, "el cine"),
    (:go_to_corner_after, true, 11, "el cine"),
    (:go_to_corner_after, false, 11, "la librería"),
    (:go_to_landmark, false, 5, "la iglesia"),
  )

  check_is_drilled(practice.start(Sample { patterns: [kept], has_pairs }.book(), seed, [typed]))
}

// Which of the sample's words, as `words_in` lists them, and which of its landmarks or of their
// phrases.
type WordNumber = Int where 0 <= it < 16
type LandmarkNumber = Int where 0 <= it < 10
type PhraseNumber = Int where 0 <= it < 4

// A file with one phrase for landmarks, and perhaps two more phrases of any kind.
data SparseFile { for_landmarks: PhraseNumber, more: List<Pattern>, has_pairs: Bool }

fn SparseFile.book(self) -> Phrasebook {
  patterns = @more.first_items(2) + [landmark_patterns[@for_landmarks]]
  Sample { patterns, has_pairs: @has_pairs }.book()
}

test "any landmark that can be practiced is drilled, whichever phrases the file has" (
  seed: u32,
  file: SparseFile,
  landmark: LandmarkNumber,
) {
  set_time_limit(600s)
  book = file.book()
  typed = book.spelling(:landmark(sample_landmarks[landmark]))
  check_is_drilled(practice.start(book, seed, [typed]) catch _ { return })
}

// Third, no other word crowds it out, however badly she does with them.

test "none of several landmarks is crowded out, though she never gets a word right" (
  seed: u32,
  file: SparseFile,
  landmark: LandmarkNumber,
  others: [WordNumber; 4],
) {
  set_time_limit(600s)
  book = file.book()
  practiced = [Word.landmark(sample_landmarks[landmark])] + others.map(at => words_in(book)[at])
  var game = practice.start(book, seed, practiced.map(word => book.spelling(word))) catch _ {
    return
  }

  var waits = Waits {}
  for _ in 0..12 {
    ask_the_way(edit game)
    waits.count(game)
    expect waits.crowded_out() == [] and practiced.all(word => game.notebook.doubt(word) > 0)

    // She knocks a block short, having turned back from the door, so no doubt falls.
    follow_directions(edit game)
    game.turn(:left)
    game.turn(:left)
    game.walk()
    game.knock()
    game.next_errand()
  }
}

fn check_turns_are_kept(take game: Game, swap: Swap) {
  var waits = Waits {}
  for _ in 0..20 {
    ask_the_way(edit game)
    waits.count(game)
    expect waits.crowded_out() == []
    finish(edit game, way_swapping(game, swap))
  }
}

test "cuarta isn't crowded out by segunda and tercera" {
  check_turns_are_kept(practicing_ordinals(File.sample.book(), 1), :ordinals(:second, :third))
}

test "cuarta isn't crowded out when she swaps it with tercera" {
  check_turns_are_kept(practicing_ordinals(File.sample.book(), 10), :ordinals(:third, :fourth))
}

test "cuarta isn't crowded out with the least file, when it's the only word that she practices" {
  check_turns_are_kept(
    practice.start(File.least.book(), 64, ["cuarta"]),
    :ordinals(:second, :third),
  )
}

test "no ordinal is crowded out in twelve towns of each file, whichever neighbors she swaps" {
  set_time_limit(600s)
  check_turns_are_kept(practicing_ordinals(each(File.all).book(), each(1..=12)), each(neighbors))
}

// If the reply has one of the `hard` words, she turns and asks again, which may take it out of her
// directions. Returns the words in doubt that came up in the first reply.
fn ask_again_at(edit game: Game, hard: [Word]) -> List<Word> {
  ask_the_way(edit game)
  heard = game.notebook.doubted().filter(word => comes_up(game, word))
  if hard.any(word => comes_up(game, word)) {
    game.turn(:left)
    game.ask()
  }

  heard
}

test "no ordinal is crowded out by a word that always makes her ask again" {
  (hard, seed) = each<(Word, Int)>((:landmark("butcher"), 11), (:ordinal(:fourth), 2))
  practiced = words.taught_ordinals().map(ordinal => Word.ordinal(ordinal)) + [hard]
  var game = Game.new(File.sample.book(), seed, practiced), waits = Waits {}
  for _ in 0..20 {
    heard = ask_again_at(edit game, [hard])
    waits.count(game, heard)
    expect waits.crowded_out() == []
    finish(edit game, way_swapping(game, :ordinals(:second, :third)))
  }
}

// Which of a file's words: one of the two sides, one of the four ordinals, or its last landmark.
type Pick = Int where 0 <= it <= 6

data Student {
  seed: u32,
  lacks_pattern: [Bool; 7],
  landmarks: u8,  // how many of the sample's her file has
  practiced: [Pick; 5],
  weak: [Pick; 2],  // the words that she misreads whenever that can be walked
}

fn picked(book: Phrasebook, picks: [Pick]) -> List<Word> {
  all_words = words_in(book)
  picks.filter_map(pick => if pick < 6 { some(all_words[pick]) } else { all_words[6..].last() })
}

// Returns none if her landmark can't be practiced.
fn Student.start(self) -> Game? {
  book = Sample {
    patterns: Pattern.all.filter(each => not @lacks_pattern[Int(each)]),
    landmarks: sample_landmarks[..@landmarks % 11],
  }.book()

  practice.start(book, @seed, picked(book, @practiced).map(word => book.spelling(word))) catch _ {
    none
  }
}

// Where she goes if she can misread one of her weak words.
fn Student.own_way(self, game: Game) -> Way? {
  weak = picked(game.book, @weak)
  diagnosis.misreadings(game.town, attempt_of(game).reply.steps)
    .filter(each => weak.has(each.word))
    .filter_map(each => each.walk(game.town, game.pose))
    .first()
}

fn check_order_of_turns(student: Student) {
  var game = student.start() else return, waits = Waits {}
  for _ in 0..12 {
    ask_the_way(edit game)
    if waits.next_turn(game) is some(word) {
      expect comes_up(game, word)
    } else {
      expect game.errand.corners().all(corner => errand.inner_corners().has(corner))
      expect attempt_of(game).reply.steps.size <= 4
        or is_cramped(game, errand.length_after(game.delivered))
    }

    waits.count(game)
    expect waits.crowded_out() == []
    finish(edit game, student.own_way(game))
  }
}

test "with any file and any mistakes, overdue words take turns, and only they move passersby" (
  student: Student,
) {
  set_time_limit(600s)
  check_order_of_turns(student)
}

fn check_turns_when_asking_again(student: Student) {
  var game = student.start() else return, waits = Waits {}
  for _ in 0..12 {
    heard = ask_again_at(edit game, picked(game.book, student.weak))
    waits.count(game, heard)
    expect waits.crowded_out() == []
    finish(edit game, student.own_way(game))
  }
}

test "with any file, every word keeps its turn though some make her ask again" (student: Student) {
  set_time_limit(600s)
  check_turns_when_asking_again(student)
}

test "a side that she keeps missing crowds out no ordinal, and no landmark if she asks again" {
  set_time_limit(120s)
  student = Student {
    seed: 0,
    lacks_pattern: [false; 7],
    landmarks: 1,
    practiced: [0, 0, 0, 4, 5],
    weak: [1, 0],
  }

  check_order_of_turns(student)
  check_turns_when_asking_again(Student {
    ..student,
    landmarks: 7,
    practiced: [4, 0, 0, 6, 0],
    weak: [0, 0],
  })
}
