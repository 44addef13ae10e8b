// These play whole games, since what matters is what a student meets over several errands.
import ./diagnosis { Misreading }
import ./directions { Step }
import ./game { Game }
import ./samples { Sample, foods, sample_game, shops, to_bookshop, unpaired_game, words_in }
import ./students {
  ask_the_way, attempt_of, finish, is_cramped, knock_after, way_swapping, words_under_test,
}
import ./words { Kind, Word }

const towns = 20

// Runs this many errands without a mistake, and counts those that name the word.
fn count_naming(edit game: Game, word: Word, errands: Size) -> Int {
  var count = 0
  for _ in 0..errands {
    ask_the_way(edit game)
    count += Int(directions.words_of(attempt_of(game).reply.steps).has(word))
    finish(edit game)
  }

  count
}

test "a student who swaps left and right is found out" {
  var caught_at_once = 0
  for seed in 0..towns {
    var game = unpaired_game(seed)
    for errand in 0..4 {
      ask_the_way(edit game)
      finish(edit game, way_swapping(game, :sides))

      if errand == 0 and not game.notebook.doubted().is_empty() { caught_at_once += 1 }
    }

    doubted = game.notebook.doubted()
    expect not doubted.is_empty() and doubted.all(word => word.kind() == :side)
  }

  expect caught_at_once >= towns * 3 / 4
}

// Runs errands without a mistake, until she's given one with a trap for this kind of word.
fn find_trap(edit game: Game, kind: Kind) -> Misreading {
  for _ in 0..50 {
    ask_the_way(edit game)
    reply = attempt_of(game).reply
    open_traps = diagnosis.traps(game.town, reply.steps, reply.way)
    if open_traps.first_where(trap => trap.word.kind() == kind) is some(trap) { return trap }
    finish(edit game)
  }

  panic("no errand tests that kind of word")
}

test "a word that she misread comes up in the next errands, until she has learned it" {
  set_time_limit(120s)
  kind = each(Kind.all)
  var drilled = 0, undrilled = 0
  for seed in 0..towns {
    var game = sample_game(seed)
    trap = find_trap(edit game, kind)

    // Her twin gets this errand right.
    var twin = copy game
    finish(edit twin)
    undrilled += count_naming(edit twin, trap.word, 2)

    finish(edit game, trap.walk(game.town, game.pose))
    expect game.notebook.doubted().has(trap.word)
    drilled += count_naming(edit game, trap.word, 2)
    for _ in 0..6 {
      ask_the_way(edit game)
      finish(edit game)
    }

    expect game.notebook.doubted().is_empty()
  }

  expect drilled >= 2 * towns * 9 / 10 and undrilled <= drilled * 3 / 4
}

test "a student who makes no mistakes meets every pattern and every word" {
  var game = sample_game(each(0..5)), met = Set<Word>(), shapes = Set<List<Kind>>()
  for _ in 0..40 {
    ask_the_way(edit game)
    steps = attempt_of(game).reply.steps
    met.extend(directions.words_of(steps))
    shapes.extend(steps.map(step => step.words().map(word => word.kind())))
    finish(edit game)
  }

  expect met.size == 16
    and shapes.size == Pattern.all.size
    and game.notebook.doubts.entries.is_empty()
}

test "there are directions even when none has the right length" {
  var rng = random.new(each(0..5))
  from = Pose { corner: Corner { x: 3, y: 3 }, heading: :north }
  request = Request { from, length: 40, patterns: [:turn, :go_to_corner], occupied: [from.corner] }
  steps = choose(Town.full(), request, Notebook.new(), edit rng).steps
  expect directions.follow(Town.full(), from, steps) is some(way)
    and way.end().corner != from.corner
}

fn blamed_in(game: Game) -> List<Misreading> {
  if game.verdict is some(:misread(blamed)) { blamed } else { [] }
}

test "a student who makes no mistakes is tested on both pairs, with no longer directions" {
  set_time_limit(600s)
  var towns_with_both = 0
  for seed in 1..=100 {
    var game = sample_game(seed), tested = Set<Text>()
    for length in [2, 2, 3, 3, 3, 3, 4, 4, 4, 4] {
      ask_the_way(edit game)
      tested.extend(words_under_test(game))

      // A route of fewer than four sentences can't cross itself, so only passersby cramp it.
      expect attempt_of(game).reply.steps.size == length
        or (length < 4 and is_cramped(game, length))
      finish(edit game)
    }

    if [shops, foods].all(pair => tested.any(label => pair.has(label))) { towns_with_both += 1 }
  }

  expect towns_with_both >= 90
}

fn is_paired(word: Word) -> Bool {
  word is :landmark(label) and (shops.has(label) or foods.has(label))
}

test "one who swaps librería and biblioteca is blamed for it, and then tested again" {
  set_time_limit(600s)
  var towns_with_blame = 0, errands_in_doubt = 0, retests = 0
  for seed in 1..=100 {
    var game = sample_game(seed), is_blamed = false
    for _ in 0..10 {
      ask_the_way(edit game)
      doubted = game.notebook.doubted()
      if not doubted.is_empty() and doubted.all(word => is_paired(word)) {
        errands_in_doubt += 1
        if words_under_test(game).any(label => doubted.has(:landmark(label))) { retests += 1 }
      }

      knock_after(edit game, way_swapping(game, :landmarks(shops)))
      for each in blamed_in(game) {
        if [each.word, each.taken_for].all(word => shops.has(word.meaning())) { is_blamed = true }
      }

      game.next_errand()
    }

    if is_blamed { towns_with_blame += 1 }
  }

  expect towns_with_blame >= 90
  expect errands_in_doubt >= 100 and 3 * retests >= 2 * errands_in_doubt
}

test "one who swaps left and right is blamed in seven errands in ten, though there are pairs" {
  set_time_limit(600s)
  var errands_with_blame = 0
  for seed in 1..=100 {
    var game = sample_game(seed)
    for _ in 0..10 {
      ask_the_way(edit game)
      knock_after(edit game, way_swapping(game, :sides))
      if blamed_in(game).any(each => each.word.kind() == :side) { errands_with_blame += 1 }
      game.next_errand()
    }
  }

  expect errands_with_blame >= 700
}

test "a word's first test is chosen, unless that would pass over a word in doubt" {
  // Only "turn left, and go to the bookshop" is a test, and the bank is on her right.
  var rng = random.new(each(0..5)), town = Town.full(), notebook = Notebook.new([shops])
  town.set_landmark(Corner { x: 2, y: 3 }, "library")
  town.set_landmark(Corner { x: 0, y: 3 }, "bookshop")
  town.set_landmark(Corner { x: 4, y: 3 }, "bank")
  from = Pose { corner: Corner { x: 3, y: 3 }, heading: :north }
  patterns: List<Pattern> = [:turn, :go_to_corner, :go_to_landmark]
  request = Request { from, length: 2, patterns, occupied: [from.corner] }
  notebook.record([Step { landmark: "library" }], :followed, ["library"])
  expect choose(town, request, notebook, edit rng).steps == [Step { side: :left }, to_bookshop]

  mix_up = Misreading {
    word: :landmark("bank"),
    taken_for: :landmark("library"),
    is_mutual: false,
    as_read: [],
  }

  notebook.record([], :misread([mix_up]))
  expect choose(town, request, notebook, edit rng).steps
    == [Step { side: :right }, Step { landmark: "bank" }]
}

// Of three errands in each town, how many use the word, if she makes no mistakes.
fn errands_with(word: Word, practiced: [Word], last_seed: Int) -> Int {
  var count = 0
  for seed in 1..=last_seed {
    var game = sample_game(seed, practiced)
    count += count_naming(edit game, word, 3)
  }

  count
}

test "over a hundred towns, a landmark or an ordinal comes up more often if it's practiced" {
  set_time_limit(600s)
  word = each(Word.landmark("church"), Word.ordinal(:fourth))
  (drilled, undrilled) = (errands_with(word, [word], 100), errands_with(word, [], 100))
  expect drilled > undrilled and drilled >= 3 * 100 * 9 / 10
}

test "so does each of the sample's words" {
  set_time_limit(600s)
  word = each(words_in(Sample {}.book()))
  (drilled, undrilled) = (errands_with(word, [word], 5), errands_with(word, [], 5))
  expect drilled > undrilled and drilled >= 3 * 5 * 4 / 5
}

test "if she practices every word at once, each gets its turn, until none is in doubt" {
  set_time_limit(600s)
  var game = sample_game(each(1..=3), words_in(Sample {}.book()))
  for _ in 0..25 {
    ask_the_way(edit game)
    finish(edit game)
  }

  expect game.notebook.doubted().is_empty()
}

// In how many towns the first directions chosen with this notebook could be misread at the word.
fn towns_with_trap(notebook: Notebook, word: Word) -> Int {
  var count = 0
  for seed in 0..towns {
    var rng = random.new(seed)
    game = unpaired_game(seed)
    (town, from) = (game.town, game.pose)
    request = Request { from, length: 2, patterns: Pattern.all, occupied: [from.corner] }
    plan = choose(town, request, notebook, edit rng)
    count += Int(diagnosis.traps(town, plan.steps, plan.way).any(trap => trap.word == word))
  }

  count
}

test "a word to practice can be misread in at least as many errands as one that was blamed" {
  set_time_limit(120s)
  (word, taken_for) =
    each<(Word, Word)>((:landmark("church"), :landmark("bank")), (:side(:right), :side(:left)))
  var blamed = Notebook.new()
  blamed.record([], :misread([Misreading { word, taken_for, is_mutual: false, as_read: [] }]))
  expect towns_with_trap(Notebook.new([], [word]), word) >= towns_with_trap(blamed, word) > 0
}
