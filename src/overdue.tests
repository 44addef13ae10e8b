// Every word in doubt gets its turn, and until one is overdue, errands are chosen as usual. A
// change that needs new digests here has changed some class's errands.
import codec
import sha256
import ./diagnosis
import ./directions { Way }
import ./errand
import ./game { Game }
import ./phrasebook { Pattern, Phrasebook }
import ./practice
import ./samples { Sample, french, sample_landmarks, words_in }
import ./students { Swap, ask_the_way, attempt_of, comes_up, finish, is_cramped, way_swapping }
import ./unpaired { panel_of }
import ./words { Word }

// The least is the sample without its pairs, and with only the two phrases that every file needs.
type File = sample | french | least

fn File.book(self) -> Phrasebook {
  match self {
    :sample => Phrasebook.parse(phrasebook.sample)
    :french => Phrasebook.parse(french)
    :least => Sample { patterns: [] }.book()
  }
}

fn practicing_all_four(book: Phrasebook, seed: Int) -> Game {
  practice.start(book, seed, words.taught_ordinals().map(each => book.spelling(:ordinal(each))))
}

const neighbors: List<Swap> = [
  :ordinals(:first, :second),
  :ordinals(:second, :third),
  :ordinals(:third, :fourth),
]

// How many errands in a row have gone by without a word, and which words were in doubt in them.
data Wait { errands: Int = 0, in_doubt: Set<Word> = Set() }

// These go by what she's told, and not by the notebook's own count.
type Waits { by_word: Map<Word, Wait> = Map() }

// Counts the errand whose directions she holds. `heard` has words that came up in an earlier reply.
fn Waits.count(edit self, game: Game, heard: [Word] = []) {
  in_doubt = game.notebook.doubted()
  passed_over = in_doubt.filter(word => not (heard.has(word) or comes_up(game, word)))
  @by_word = Map.of(passed_over, word => {
    wait = @by_word.get(word) else Wait {}
    (word, Wait { errands: wait.errands + 1, in_doubt: wait.in_doubt.union(Set.of(in_doubt)) })
  })
}

fn Waits.has_overdue(self) -> Bool { @by_word.any((_, wait) => wait.errands >= 3) }

// The overdue word that has waited longest, and of those, the first that the help lists.
fn Waits.next_turn(self, game: Game) -> Word? {
  longest = try @by_word.map((_, wait) => wait.errands).max()
  if longest < 3 { return none }
  game.notebook.doubted().first_where(word => @by_word.get(word)?.errands == longest)
}

// The words that have waited more than three errands, plus one for each other word in doubt.
fn Waits.crowded_out(self) -> List<Word> {
  @by_word.filter_map((word, wait) => {
    if wait.errands > 3 + (wait.in_doubt.size - 1) { some(word) } else { none }
  })
}

// Asks the way, and returns all that the errand has shown her by then.
fn begin_errand(edit game: Game) -> Text {
  help = panel_of(game)
  ask_the_way(edit game)
  corners = game.errand.corners().map(corner => (corner.x, corner.y))
  "{corners} {help} {panel_of(game)}\n"
}

test "with no word to practice and no mistake, she gets the errands that she always has" {
  set_time_limit(600s)
  (file, expected) = each<(File, Text)>(
    (:sample, "34636268c5c27165"),
    (:french, "971f4e5ef8f3f4b0"),
    (:least, "f59f1a4e2d546c42"),
  )
  var hash = sha256.Sha256.new()
  for seed in 1..=12 {
    var game = Game.new(file.book(), seed)
    for _ in 0..20 {
      hash.add(begin_errand(edit game))
      finish(edit game)
    }
  }

  expect codec.hex(hash.digest()[..8]) == expected
}

test "so does one who swaps two ordinals, until a word is overdue" {
  set_time_limit(600s)
  (file, expected) = each<(File, Text)>(
    (:sample, "acb5ede49b7c90c0"),
    (:french, "501ff94dcfdb6d0e"),
    (:least, "78a234d721bc7245"),
  )
  var hash = sha256.Sha256.new()
  for seed in 1..=12 {
    for swap in neighbors {
      var game = practicing_all_four(file.book(), seed), waits = Waits {}
      while game.finished < 20 and not waits.has_overdue() {
        hash.add(begin_errand(edit game))
        waits.count(game)
        finish(edit game, way_swapping(game, swap))
      }
    }
  }

  expect codec.hex(hash.digest()[..8]) == expected
}

test "with the least file and seed 64, one who practices cuarta keeps her first three errands" {
  var game = practice.start(File.least.book(), 64, ["cuarta"]), hash = sha256.Sha256.new()
  for _ in 0..3 {
    hash.add(begin_errand(edit game))
    expect comes_up(game, :ordinal(:fourth))
    finish(edit game, way_swapping(game, :ordinals(:second, :third)))
  }

  expect codec.hex(hash.digest()[..8]) == "65c36f8b4a7ec3c3"
}

fn check_turns_are_kept(take game: Game, swap: Swap) {
  var waits = Waits {}
  for _ in 0..20 {
    ask_the_way(edit game)
    waits.count(game)
    expect waits.crowded_out() == []
    finish(edit game, way_swapping(game, swap))
  }
}

test "cuarta isn't crowded out by segunda and tercera" {
  check_turns_are_kept(practicing_all_four(File.sample.book(), 1), :ordinals(:second, :third))
}

test "nor is it when she swaps it with tercera" {
  check_turns_are_kept(practicing_all_four(File.sample.book(), 10), :ordinals(:third, :fourth))
}

test "nor with the least file, when it's the only word that she practices" {
  check_turns_are_kept(
    practice.start(File.least.book(), 64, ["cuarta"]),
    :ordinals(:second, :third),
  )
}

test "no ordinal is crowded out in twelve towns of each file, whichever neighbors she swaps" {
  set_time_limit(600s)
  check_turns_are_kept(practicing_all_four(each(File.all).book(), each(1..=12)), each(neighbors))
}

// If the reply has one of the `hard` words, she turns and asks again, which may take it out of her
// directions. Returns the words in doubt that came up in the first reply.
fn ask_again_at(edit game: Game, hard: [Word]) -> List<Word> {
  ask_the_way(edit game)
  heard = game.notebook.doubted().filter(word => comes_up(game, word))
  if hard.any(word => comes_up(game, word)) {
    game.turn(:left)
    game.ask()
  }

  heard
}

test "no ordinal is crowded out by a word that always makes her ask again" {
  (hard, seed) = each<(Word, Int)>((:landmark("butcher"), 11), (:ordinal(:fourth), 2))
  practiced = words.taught_ordinals().map(ordinal => Word.ordinal(ordinal)) + [hard]
  var game = Game.new(File.sample.book(), seed, practiced), waits = Waits {}
  for _ in 0..20 {
    heard = ask_again_at(edit game, [hard])
    waits.count(game, heard)
    expect waits.crowded_out() == []
    finish(edit game, way_swapping(game, :ordinals(:second, :third)))
  }
}

// Which of a file's words: one of the two sides, one of the four ordinals, or its last landmark.
type Pick = Int where 0 <= it <= 6

data Student {
  seed: u32,
  lacks_pattern: [Bool; 7],
  landmarks: u8,  // how many of the sample's her file has
  practiced: [Pick; 5],
  weak: [Pick; 2],  // the words that she misreads whenever that can be walked
}

fn picked(book: Phrasebook, picks: [Pick]) -> List<Word> {
  all_words = words_in(book)
  picks.filter_map(pick => if pick < 6 { some(all_words[pick]) } else { all_words[6..].last() })
}

// Returns none if her landmark can't be practiced.
fn Student.start(self) -> Game? {
  book = Sample {
    patterns: Pattern.all.filter(each => not @lacks_pattern[Int(each)]),
    landmarks: sample_landmarks[..@landmarks % 11],
  }.book()

  practice.start(book, @seed, picked(book, @practiced).map(word => book.spelling(word))) catch _ {
    none
  }
}

// Where she goes if she can misread one of her weak words.
fn Student.own_way(self, game: Game) -> Way? {
  weak = picked(game.book, @weak)
  diagnosis.misreadings(game.town, attempt_of(game).reply.steps)
    .filter(each => weak.has(each.word))
    .filter_map(each => each.walk(game.town, game.pose))
    .first()
}

fn check_order_of_turns(student: Student) {
  var game = student.start() else return, waits = Waits {}
  for _ in 0..12 {
    ask_the_way(edit game)
    if waits.next_turn(game) is some(word) {
      expect comes_up(game, word)
    } else {
      expect game.errand.corners().all(corner => errand.inner_corners().has(corner))
      expect attempt_of(game).reply.steps.size <= 4
        or is_cramped(game, errand.length_after(game.delivered))
    }

    waits.count(game)
    expect waits.crowded_out() == []
    finish(edit game, student.own_way(game))
  }
}

test "with any file and any mistakes, overdue words take turns, and only they move passersby" (
  student: Student,
) {
  set_time_limit(600s)
  check_order_of_turns(student)
}

fn check_turns_when_asking_again(student: Student) {
  var game = student.start() else return, waits = Waits {}
  for _ in 0..12 {
    heard = ask_again_at(edit game, picked(game.book, student.weak))
    waits.count(game, heard)
    expect waits.crowded_out() == []
    finish(edit game, student.own_way(game))
  }
}

test "with any file, every word keeps its turn though some make her ask again" (student: Student) {
  set_time_limit(600s)
  check_turns_when_asking_again(student)
}

test "a side that she keeps missing crowds out no ordinal, and no landmark if she asks again" {
  set_time_limit(120s)
  student = Student {
    seed: 0,
    lacks_pattern: [false; 7],
    landmarks: 1,
    practiced: [0, 0, 0, 4, 5],
    weak: [1, 0],
  }

  check_order_of_turns(student)
  check_turns_when_asking_again(Student {
    ..student,
    landmarks: 7,
    practiced: [4, 0, 0, 6, 0],
    weak: [0, 0],
  })
}
