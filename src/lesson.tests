// How long errands are, and which mistakes they set out to catch. Most of these play whole games.
// That a word in doubt comes up is tested in drilling.tests.
import ./diagnosis { Misreading }
import ./directions { Step }
import ./game { Game }
import ./practice
import ./samples { foods, mix_up, passing_sample, sample_game, shops, to_bookshop, unpaired_game }
import ./students {
  ask_the_way, attempt_of, finish, is_cramped, knock_after, way_swapping, words_under_test,
}
import ./words { Kind, Word }

const towns = 20

test "a student who swaps left and right is found out" {
  var caught_at_once = 0
  for seed in 0..towns {
    var game = unpaired_game(seed)
    for errand in 0..4 {
      ask_the_way(edit game)
      finish(edit game, way_swapping(game, :sides))
      if errand == 0 and not game.notebook.doubted().is_empty() { caught_at_once += 1 }
    }

    doubted = game.notebook.doubted()
    expect not doubted.is_empty() and doubted.all(word => word.kind() == :side)
  }

  expect caught_at_once >= towns * 3 / 4
}

test "a student who makes no mistakes meets every pattern and every word" {
  var game = sample_game(each(0..5)), met = Set<Word>(), shapes = Set<List<Kind>>()
  for _ in 0..40 {
    ask_the_way(edit game)
    steps = attempt_of(game).reply.steps
    met.extend(directions.words_of(steps))
    shapes.extend(steps.map(step => step.words().map(word => word.kind())))
    finish(edit game)
  }

  expect met.size == 16
    and shapes.size == Pattern.all.size
    and game.notebook.doubts.entries.is_empty()
}

// In these towns she asks at a corner where all the usual directions that name it run into a wall.
test "until a word is overdue, directions pass four sentences only from a cramped corner" {
  set_time_limit(120s)
  seed = each(16, 27, 34, 51, 97)
  var game = practice.start(passing_sample.book(), seed, ["la carnicería"])
  while not game.notebook.doubted().is_empty() {
    ask_the_way(edit game)
    is_long = attempt_of(game).reply.steps.size > 4
    expect not is_long
      or game.notebook.overdue() is not none
      or is_cramped(game, errand.length_after(game.delivered))
    finish(edit game)
  }
}

test "there are directions even when none has the right length" {
  var rng = random.new(each(0..5))
  from = Pose { corner: Corner { x: 3, y: 3 }, heading: :north }
  request = Request { from, length: 40, patterns: [:turn, :go_to_corner], occupied: [from.corner] }
  steps = choose(Town.full(), request, Notebook.new(), edit rng).steps
  expect directions.follow(Town.full(), from, steps) is some(way)
    and way.end().corner != from.corner
}

fn blamed_in(game: Game) -> List<Misreading> {
  if game.verdict is some(:misread(blamed)) { blamed } else { [] }
}

test "a student who makes no mistakes is tested on both pairs, with no longer directions" {
  set_time_limit(600s)
  var towns_with_both = 0
  for seed in 1..=100 {
    var game = sample_game(seed), tested = Set<Text>()
    for length in [2, 2, 3, 3, 3, 3, 4, 4, 4, 4] {
      ask_the_way(edit game)
      tested.extend(words_under_test(game))

      // A route of fewer than four sentences can't cross itself, so only passersby cramp it.
      expect attempt_of(game).reply.steps.size == length
        or (length < 4 and is_cramped(game, length))
      finish(edit game)
    }

    if [shops, foods].all(pair => tested.any(label => pair.has(label))) { towns_with_both += 1 }
  }

  expect towns_with_both >= 90
}

fn is_paired(word: Word) -> Bool {
  word is :landmark(label) and (shops.has(label) or foods.has(label))
}

test "a student who swaps librería and biblioteca is blamed for it, and then tested again" {
  set_time_limit(600s)
  var towns_with_blame = 0, errands_in_doubt = 0, retests = 0
  for seed in 1..=100 {
    var game = sample_game(seed), is_blamed = false
    for _ in 0..10 {
      ask_the_way(edit game)
      doubted = game.notebook.doubted()
      if not doubted.is_empty() and doubted.all(word => is_paired(word)) {
        errands_in_doubt += 1
        if words_under_test(game).any(label => doubted.has(:landmark(label))) { retests += 1 }
      }

      knock_after(edit game, way_swapping(game, :landmarks(shops)))
      for each in blamed_in(game) {
        if [each.word, each.taken_for].all(word => shops.has(word.meaning())) { is_blamed = true }
      }

      game.next_errand()
    }

    if is_blamed { towns_with_blame += 1 }
  }

  expect towns_with_blame >= 90
  expect errands_in_doubt >= 100 and 3 * retests >= 2 * errands_in_doubt
}

test "a student who swaps left and right is blamed in seven errands in ten, though there are pairs" {
  set_time_limit(600s)
  var errands_with_blame = 0
  for seed in 1..=100 {
    var game = sample_game(seed)
    for _ in 0..10 {
      ask_the_way(edit game)
      knock_after(edit game, way_swapping(game, :sides))
      if blamed_in(game).any(each => each.word.kind() == :side) { errands_with_blame += 1 }
      game.next_errand()
    }
  }

  expect errands_with_blame >= 700
}

test "a word's first test is chosen, unless that would pass over a word in doubt" {
  // Only "turn left, and go to the bookshop" is a test, and the bank is on her right.
  var rng = random.new(each(0..5)), town = Town.full(), notebook = Notebook.new([shops])
  town.set_landmark(Corner { x: 2, y: 3 }, "library")
  town.set_landmark(Corner { x: 0, y: 3 }, "bookshop")
  town.set_landmark(Corner { x: 4, y: 3 }, "bank")
  from = Pose { corner: Corner { x: 3, y: 3 }, heading: :north }
  patterns: List<Pattern> = [:turn, :go_to_corner, :go_to_landmark]
  request = Request { from, length: 2, patterns, occupied: [from.corner] }
  notebook.record([Step { landmark: "library" }], :followed, ["library"])
  expect choose(town, request, notebook, edit rng).steps == [Step { side: :left }, to_bookshop]

  notebook.record([], :misread([mix_up(:landmark("bank"), :landmark("library"))]))
  expect choose(town, request, notebook, edit rng).steps
    == [Step { side: :right }, Step { landmark: "bank" }]
}

// In how many towns the first directions chosen with this notebook could be misread at the word.
fn towns_with_trap(notebook: Notebook, word: Word) -> Int {
  var count = 0
  for seed in 0..towns {
    var rng = random.new(seed)
    game = unpaired_game(seed)
    (town, from) = (game.town, game.pose)
    request = Request { from, length: 2, patterns: Pattern.all, occupied: [from.corner] }
    plan = choose(town, request, notebook, edit rng)
    count += Int(diagnosis.traps(town, plan.steps, plan.way).any(trap => trap.word == word))
  }

  count
}

test "a word to practice can be misread in at least as many errands as one that was blamed" {
  set_time_limit(120s)
  (word, taken_for) =
    each<(Word, Word)>((:landmark("church"), :landmark("bank")), (:side(:right), :side(:left)))
  var blamed = Notebook.new()
  blamed.record([], :misread([mix_up(word, taken_for)]))
  expect towns_with_trap(Notebook.new([], [word]), word) >= towns_with_trap(blamed, word) > 0
}
