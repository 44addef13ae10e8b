import ./directions { Step }
import ./errand { Passerby }
import ./panel
import ./phrasebook { Pattern }
import ./samples { Sample, all_but, sample_game, sample_landmarks, to_bookshop, unpaired_game }
import ./students {
  ask_the_way, attempt_of, follow_directions, knock_after, reply_with, walk_route, way_swapping,
  words_under_test,
}

test "a student who follows the directions delivers, and they get longer" {
  var game = unpaired_game(each(0..5)), lengths = List<Int>()
  for _ in 0..8 {
    ask_the_way(edit game)
    lengths.push(attempt_of(game).reply.steps.size)
    follow_directions(edit game)
    game.knock()
    expect game.verdict == :followed
    game.next_errand()
  }

  expect game.delivered == 8 and game.finished == 8 and lengths == [2, 2, 3, 3, 3, 3, 4, 4]
}

test "a knock elsewhere ends the errand, and counts once" {
  var game = sample_game(1)
  game.ask()
  game.knock()
  expect game.verdict is none

  follow_directions(edit game)
  game.turn(:left)
  game.turn(:left)
  game.walk()
  game.knock()
  game.knock()
  expect game.verdict is not none and game.finished == 1 and game.delivered == 0
}

test "stepping back takes back the whole route, and at last the first turn" {
  var game = sample_game(each(0..5))
  start = game.pose
  game.ask()
  follow_directions(edit game)
  for _ in 0..=attempt_of(game).trail.size { game.step_back() }
  expect game.pose == start and attempt_of(game).trail.is_empty()
}

test "a step back takes back one block, and walking back takes back none" {
  var game = unpaired_game(3)
  game.ask()
  start = game.pose.corner
  game.walk()
  next = game.pose.corner
  game.turn(:left)
  game.turn(:left)
  game.walk()
  expect attempt_of(game).route() == [next, start]

  game.step_back()
  expect attempt_of(game).route() == [next] and game.pose.corner == next
}

test "if she walks round the block and asks as she did before, her route starts afresh" {
  var game = game_with_shops([:ordinal(:fourth)])
  game.errand.passersby = [Passerby { corner: crossroads.corner, description: "A nun" }]
  game.pose = crossroads
  game.ask()
  first = attempt_of(game)
  for _ in 0..4 {
    game.walk()
    game.turn(:left)
  }

  expect attempt_of(game).trail.size == 4
  game.ask()
  expect attempt_of(game) == first
}

test "if she turns and asks again, she gets the shortest directions to the same door" {
  var game = sample_game(1, [:ordinal(:fourth)]), rng = random.new(0)
  game.ask()
  door = attempt_of(game).reply.door()
  game.turn(:left)
  game.ask()
  reply = attempt_of(game).reply
  expect reply.way.start == game.pose and reply.door() == door
  expect reply.steps.size
    == planner.shortest(game.town, Pattern.all, game.pose, door, edit rng).steps.size
}

type Action = walk | turn(Side) | step_back | ask | find_passerby | knock | next_errand

test "whatever she does, the directions that she holds bring her to the door" (
  seed: u8,
  actions: List<Action>,
) {
  var game = sample_game(seed), door: Corner? = none
  for action in actions.first_items(30) {
    match action {
      :walk => game.walk()
      :turn(side) => game.turn(side)
      :step_back => game.step_back()
      :ask => game.ask()
      :find_passerby => if game.verdict is none { ask_the_way(edit game) }
      :knock => game.knock()
      :next_errand => game.next_errand()
    }

    latest = game.attempt.map(held => held.reply.door())
    expect door is none or latest is none or latest == door
    door = latest
  }

  game.next_errand()
  ask_the_way(edit game)
  follow_directions(edit game)
  game.knock()
  expect game.verdict == :followed
}

test "errands can be run with any part of a phrase file" (
  seed: u32,
  dropped: List<Pattern>,
  landmarks: u8,
) {
  set_time_limit(120s)
  file = Sample { patterns: all_but(dropped), landmarks: sample_landmarks[..landmarks % 11] }
  var game = Game.new(file.book(), seed)
  for errand in 0..3 {
    ask_the_way(edit game)
    if errand == 1 {
      game.turn(:left)
      game.ask()
    }

    follow_directions(edit game)
    game.knock()
    expect game.verdict == :followed
    game.next_errand()
  }
}

const crossroads = Pose { corner: Corner { x: 3, y: 5 }, heading: :north }

// The sample's game, in a town that has every street. Going north from `crossroads`, there's a
// library at the next corner and a bookshop at the third. Going west, there's only a bookshop.
fn game_with_shops(practiced: [Word] = []) -> Game {
  var game = sample_game(0, practiced), town = Town.full()
  town.set_landmark(Corner { x: 3, y: 4 }, "library")
  town.set_landmark(Corner { x: 3, y: 2 }, "bookshop")
  town.set_landmark(Corner { x: 1, y: 5 }, "bookshop")
  game.town = town
  game
}

// Begins an errand at `crossroads`, with these directions and one other passerby.
fn Game.tell(edit self, steps: [Step]) {
  @next_errand()
  @pose = crossroads
  @errand.passersby = [Passerby { corner: Corner { x: 4, y: 2 }, description: "A postman" }]
  @attempt = Attempt { speaker: "A nun", reply: reply_with(@town, @book, @pose, steps) }
}

// She has been sent to the bookshop, and has knocked at the library.
fn game_with_doubt() -> Game {
  var game = game_with_shops()
  game.tell([to_bookshop])
  game.walk()
  game.knock()
  expect game.verdict is some(:misread([only])) and only.taken_for == :landmark("library")
  game
}

fn is_watching(take game: Game, spelling: Str = "la librería") -> Bool {
  game.next_errand()
  panel.describe(game).paragraphs.any(runs => runs[0].text == "Watch for: {spelling}")
}

test "a paired word's doubt falls only when she follows a test of it, word for word" {
  var game = game_with_doubt()

  // Only the last two of these test the word.
  told: List<List<Step>> = [
    [Step { side: :left }, to_bookshop],
    [Step { landmark: "library" }],
    [to_bookshop],
    [to_bookshop],
  ]
  for steps in told {
    game.tell(steps)
    knock_after(edit game)
  }

  expect is_watching(game)

  game.tell([to_bookshop])
  walk_route(edit game, [(2, 5), (2, 4), (2, 3), (2, 2), (3, 2)].map(((x, y)) => Corner { x, y }))
  game.knock()
  expect game.verdict == :detoured and is_watching(game)

  game.tell([to_bookshop])
  knock_after(edit game)
  expect not is_watching(game)
  expect panel.summary(game) == [
    "You delivered 6 of 7.",
    "“la librería” and “la biblioteca”: told apart 4, mixed up 1.",
    "“la panadería” and “la carnicería”: told apart 0, mixed up 0.",
  ]
}

test "a test counts for nothing if she asks again, and is given other directions" {
  var game = game_with_doubt()
  before = copy game.notebook
  game.tell([Step { landmark: "bookshop", side: :right }, Step { ordinal: :second }])
  expect words_under_test(game) == ["bookshop"]

  walk_route(edit game, attempt_of(game).reply.way.route()[..4])
  game.ask()
  expect attempt_of(game).reply.steps == [Step { ordinal: :first }]
  follow_directions(edit game)
  game.knock()
  expect game.verdict == :followed and game.notebook.doubts.entries == before.doubts.entries
  expect game.notebook.pairs.all(pair => game.notebook.tally(pair) == before.tally(pair))
}

// In town 34, these turn her at a bakery, into a street where only a butcher is ahead.
fn game_at_the_bakery() -> Game {
  var game = sample_game(34, [:landmark("butcher")])
  steps: List<Step> = [
    Step { landmark: "school", ordinal: :first, side: :left },
    Step { landmark: "butcher", ordinal: :second },
  ]
  reply = reply_with(game.town, game.book, game.pose, steps)
  expect game.town.landmark_at(reply.way.legs[1].from.corner) == "bakery"
  game.attempt = Attempt { speaker: "A nun", reply }
  game
}

test "she earns no credit for a word whose partner she was standing at" {
  var game = game_at_the_bakery()
  follow_directions(edit game)
  game.knock()
  expect game.verdict == :followed and game.notebook.doubt(:landmark("butcher")) == 3
  expect panel.summary(game).last()
    == "“la panadería” and “la carnicería”: told apart 0, mixed up 0."
}

test "she's blamed if she counts from the partner that she was standing at" {
  var game = game_at_the_bakery()
  way = attempt_of(game).reply.way
  walk_route(edit game, way.route()[..way.legs[0].blocks + 2])
  game.knock()
  expect game.verdict is some(:misread(blamed)) and blamed.any(each => {
    each.word == :landmark("butcher") and each.taken_for == :landmark("bakery")
  })

  expect panel.summary(game).last()
    == "“la panadería” and “la carnicería”: told apart 0, mixed up 1."
}

const turn_right = [Step { side: :right }, Step { ordinal: :first }]

test "a word to practice is gone once she has followed it in three errands" {
  var game = game_with_shops([:side(:right)])
  game.tell([Step { side: :left }, Step { ordinal: :first }])
  knock_after(edit game)
  for _ in 0..3 {
    expect is_watching(game, "derecha") and panel.summary(game)[1] == "Practice “derecha” (right)."
    game.tell(turn_right)
    knock_after(edit game)
  }

  expect not is_watching(game, "derecha")
  expect not panel.summary(game).any(line => line.contains("Practice"))
}

test "a word to practice that a knock has blamed gets the usual line, and takes six errands" {
  var game = game_with_shops([:side(:right)])
  game.tell(turn_right)
  game.turn(:left)
  game.walk()
  game.knock()
  expect game.verdict is some(:misread([only])) and only.taken_for == :side(:left)
  for _ in 0..6 {
    expect is_watching(game, "derecha")
    expect panel.summary(game)[1] == "Practice “derecha” (right), which you may have read as left."
    game.tell(turn_right)
    knock_after(edit game)
  }

  expect not is_watching(game, "derecha")
}

test "a paired word to practice is gone only after three tests" {
  var game = game_with_shops([:landmark("bookshop")])
  game.tell([Step { side: :left }, to_bookshop])
  knock_after(edit game)
  for _ in 0..3 {
    expect is_watching(game)
    game.tell([to_bookshop])
    knock_after(edit game)
  }

  expect not is_watching(game)
  expect panel.summary(game) == [
    "You delivered 4 of 4.",
    "“la librería” and “la biblioteca”: told apart 3, mixed up 0.",
    "“la panadería” and “la carnicería”: told apart 0, mixed up 0.",
  ]
}

type Habit = follow | ask_again_and_follow | swap | ask_again_and_swap

test "failing a test is always blamed, and only passing one earns credit" (
  seed: u32,
  habits: [Habit; 6],
  dropped: List<Pattern>,
) {
  set_time_limit(120s)
  var game = Game.new(Sample { patterns: all_but(dropped.first_items(3)) }.book(), seed)
  for habit in habits {
    ask_the_way(edit game)
    if habit is :ask_again_and_follow | :ask_again_and_swap {
      game.turn(:left)
      game.ask()
    }

    (before, tested) = (copy game.notebook, words_under_test(game))
    failed = if habit is :swap | :ask_again_and_swap { tested.first() } else { none }
    if failed is some(label) and before.pairs.first_where(pair => pair.has(label)) is some(pair) {
      knock_after(edit game, way_swapping(game, :landmarks(pair)))
      expect game.verdict is some(:misread(blamed))
        and blamed.any(each => each.word == :landmark(label))
      expect game.notebook.tally(pair).mixed_up == before.tally(pair).mixed_up + 1
    } else {
      knock_after(edit game)
    }

    passed: List<Text> = if failed is none { tested } else { [] }
    for pair in game.book.pairs {
      expect game.notebook.tally(pair).told_apart
        == before.tally(pair).told_apart + Int(passed.any(label => pair.has(label)))
      for label in [pair.first, pair.second] {
        (was, now) = (before.doubt(:landmark(label)), game.notebook.doubt(:landmark(label)))
        expect (now < was) == (was > 0 and passed.has(label))
      }
    }

    game.next_errand()
  }
}
