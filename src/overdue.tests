// Every word in doubt gets its turn.
import ./diagnosis
import ./directions { Way }
import ./errand
import ./game { Game }
import ./phrasebook { Pattern, Phrasebook }
import ./practice
import ./samples { File, Sample, practicing_ordinals, sample_landmarks, words_in }
import ./students {
  Swap, ask_the_way, attempt_of, comes_up, finish, is_cramped, neighbors, way_swapping,
}
import ./waits { Waits }
import ./words { Word }

fn check_turns_are_kept(take game: Game, swap: Swap) {
  var waits = Waits {}
  for _ in 0..20 {
    ask_the_way(edit game)
    waits.count(game)
    expect waits.crowded_out() == []
    finish(edit game, way_swapping(game, swap))
  }
}

test "cuarta isn't crowded out by segunda and tercera" {
  check_turns_are_kept(practicing_ordinals(File.sample.book(), 1), :ordinals(:second, :third))
}

test "nor is it when she swaps it with tercera" {
  check_turns_are_kept(practicing_ordinals(File.sample.book(), 10), :ordinals(:third, :fourth))
}

test "nor with the least file, when it's the only word that she practices" {
  check_turns_are_kept(
    practice.start(File.least.book(), 64, ["cuarta"]),
    :ordinals(:second, :third),
  )
}

test "no ordinal is crowded out in twelve towns of each file, whichever neighbors she swaps" {
  set_time_limit(600s)
  check_turns_are_kept(practicing_ordinals(each(File.all).book(), each(1..=12)), each(neighbors))
}

// If the reply has one of the `hard` words, she turns and asks again, which may take it out of her
// directions. Returns the words in doubt that came up in the first reply.
fn ask_again_at(edit game: Game, hard: [Word]) -> List<Word> {
  ask_the_way(edit game)
  heard = game.notebook.doubted().filter(word => comes_up(game, word))
  if hard.any(word => comes_up(game, word)) {
    game.turn(:left)
    game.ask()
  }

  heard
}

test "no ordinal is crowded out by a word that always makes her ask again" {
  (hard, seed) = each<(Word, Int)>((:landmark("butcher"), 11), (:ordinal(:fourth), 2))
  practiced = words.taught_ordinals().map(ordinal => Word.ordinal(ordinal)) + [hard]
  var game = Game.new(File.sample.book(), seed, practiced), waits = Waits {}
  for _ in 0..20 {
    heard = ask_again_at(edit game, [hard])
    waits.count(game, heard)
    expect waits.crowded_out() == []
    finish(edit game, way_swapping(game, :ordinals(:second, :third)))
  }
}

// Which of a file's words: one of the two sides, one of the four ordinals, or its last landmark.
type Pick = Int where 0 <= it <= 6

data Student {
  seed: u32,
  lacks_pattern: [Bool; 7],
  landmarks: u8,  // how many of the sample's her file has
  practiced: [Pick; 5],
  weak: [Pick; 2],  // the words that she misreads whenever that can be walked
}

fn picked(book: Phrasebook, picks: [Pick]) -> List<Word> {
  all_words = words_in(book)
  picks.filter_map(pick => if pick < 6 { some(all_words[pick]) } else { all_words[6..].last() })
}

// Returns none if her landmark can't be practiced.
fn Student.start(self) -> Game? {
  book = Sample {
    patterns: Pattern.all.filter(each => not @lacks_pattern[Int(each)]),
    landmarks: sample_landmarks[..@landmarks % 11],
  }.book()

  practice.start(book, @seed, picked(book, @practiced).map(word => book.spelling(word))) catch _ {
    none
  }
}

// Where she goes if she can misread one of her weak words.
fn Student.own_way(self, game: Game) -> Way? {
  weak = picked(game.book, @weak)
  diagnosis.misreadings(game.town, attempt_of(game).reply.steps)
    .filter(each => weak.has(each.word))
    .filter_map(each => each.walk(game.town, game.pose))
    .first()
}

fn check_order_of_turns(student: Student) {
  var game = student.start() else return, waits = Waits {}
  for _ in 0..12 {
    ask_the_way(edit game)
    if waits.next_turn(game) is some(word) {
      expect comes_up(game, word)
    } else {
      expect game.errand.corners().all(corner => errand.inner_corners().has(corner))
      expect attempt_of(game).reply.steps.size <= 4
        or is_cramped(game, errand.length_after(game.delivered))
    }

    waits.count(game)
    expect waits.crowded_out() == []
    finish(edit game, student.own_way(game))
  }
}

test "with any file and any mistakes, overdue words take turns, and only they move passersby" (
  student: Student,
) {
  set_time_limit(600s)
  check_order_of_turns(student)
}

fn check_turns_when_asking_again(student: Student) {
  var game = student.start() else return, waits = Waits {}
  for _ in 0..12 {
    heard = ask_again_at(edit game, picked(game.book, student.weak))
    waits.count(game, heard)
    expect waits.crowded_out() == []
    finish(edit game, student.own_way(game))
  }
}

test "with any file, every word keeps its turn though some make her ask again" (student: Student) {
  set_time_limit(600s)
  check_turns_when_asking_again(student)
}

test "a side that she keeps missing crowds out no ordinal, and no landmark if she asks again" {
  set_time_limit(120s)
  student = Student {
    seed: 0,
    lacks_pattern: [false; 7],
    landmarks: 1,
    practiced: [0, 0, 0, 4, 5],
    weak: [1, 0],
  }

  check_order_of_turns(student)
  check_turns_when_asking_again(Student {
    ..student,
    landmarks: 7,
    practiced: [4, 0, 0, 6, 0],
    weak: [0, 0],
  })
}
