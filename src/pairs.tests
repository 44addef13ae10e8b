import ./game { Game }
import ./grid { Corner, Heading, Pose, Side }
import ./phrasebook { Pattern }
import ./samples { Sample, landmark_patterns, shops, sixteen_shops, to_bookshop }
import ./words { Ordinal }

const start = Pose { corner: Corner { x: 3, y: 5 }, heading: :north }

// Every street is there. The bookshop is at the third corner from `start`, and the library is on
// the same street, this many blocks ahead.
fn town_with_library(blocks: Int) -> Town {
  var town = Town.full()
  town.set_landmark(Corner { x: 3, y: 2 }, "bookshop")
  town.set_landmark(Corner { x: 3, y: 5 - blocks }, "library")
  town
}

fn tested_by(town: Town, steps: [Step]) -> List<Landmark> {
  way = directions.follow(town, start, steps) else panic("these can be followed")
  tested_words(town, [shops], steps, way)
}

const to_next_corner = Step { ordinal: :first }

test "a word is tested if its partner is on the same street ahead, nearer or farther" {
  town = town_with_library(1)
  expect tested_by(town, [to_bookshop]) == ["bookshop"]
  expect tested_by(town, [Step { landmark: "library" }]) == ["library"]
  expect tested_by(town, [Step { ordinal: :third }]).is_empty()
}

test "a word isn't tested if the partner is behind her, or out of reach" {
  var cut_off = town_with_library(4)
  cut_off.set_street(Pose { corner: Corner { x: 3, y: 2 }, heading: :north }, false)
  expect tested_by(each(town_with_library(-1), cut_off), [to_bookshop]).is_empty()
}

test "a word isn't tested if another sentence names the partner" {
  // She turns at a library, into a street that has the other library and then a bookshop.
  var town = Town.full()
  town.set_landmark(Corner { x: 3, y: 4 }, "library")
  town.set_landmark(Corner { x: 6, y: 4 }, "bank")
  town.set_landmark(Corner { x: 6, y: 3 }, "library")
  town.set_landmark(Corner { x: 6, y: 1 }, "bookshop")
  rest: List<Step> = [Step { landmark: "bank", side: :left }, to_bookshop]
  expect tested_by(town, [Step { landmark: "library", side: :right }] + rest).is_empty()
  expect tested_by(town, [Step { ordinal: :first, side: :right }] + rest) == ["bookshop"]
}

test "a word isn't tested if the misreading runs into a wall later on" {
  var town = town_with_library(1)
  steps = [Step { landmark: "bookshop", side: :left }, Step { ordinal: :second }]
  expect tested_by(town, steps) == ["bookshop"]
  town.set_street(Pose { corner: Corner { x: 2, y: 4 }, heading: :west }, false)
  expect tested_by(town, steps).is_empty()
}

test "a word isn't tested if the misreading ends at the same door" {
  var town = town_with_library(1)
  town.set_landmark(Corner { x: 2, y: 0 }, "bank")
  steps = [
    Step { landmark: "bookshop", side: :left },
    Step { ordinal: :first, side: :right },
    Step { landmark: "bank" },
  ]
  expect tested_by(town, steps).is_empty()
}

test "a word isn't tested if the partner is at her own corner, whichever phrase names the word" {
  step = Step {
    landmark: "bookshop",
    ordinal: each<Ordinal?>(none, :first),
    side: each<Side?>(none, :left),
  }

  expect tested_by(town_with_library(0), [step, to_next_corner]).is_empty()
}

test "the partner has to fit wherever the word is named" {
  var town = town_with_library(1)
  town.set_landmark(Corner { x: 2, y: 0 }, "bookshop")
  steps = [
    Step { landmark: "bookshop", side: :left },
    Step { ordinal: :first, side: :right },
    to_bookshop,
  ]
  expect tested_by(town, steps).is_empty()
  town.set_landmark(Corner { x: 2, y: 1 }, "library")
  expect tested_by(town, steps) == ["bookshop"]
}

test "only the first sentence that names the word has to begin with the partner ahead" {
  // Whichever she takes it for, she turns left twice, and is then on the same street, going south.
  var town = town_with_library(1)
  town.set_landmark(Corner { x: 2, y: 4 }, "library")
  town.set_landmark(Corner { x: 2, y: 5 }, "bookshop")
  steps = [
    Step { landmark: "bookshop", side: :left },
    Step { ordinal: :first, side: :left },
    Step { landmark: "bookshop", ordinal: :first },
  ]
  expect tested_by(town, steps) == ["bookshop"]
}

// The town's landmarks, once it's checked that there are two of each, never in line.
fn labels_in(town: Town) -> Set<Landmark> {
  for label in town.landmark_labels() {
    corners = grid.all_corners().filter(corner => town.landmark_at(corner) == label)
    expect corners is [a, b] and a.x != b.x and a.y != b.y
  }

  Set.of(town.landmark_labels())
}

test "pairs get the first places, and other landmarks fill the rest" (seed: u32) {
  book = sixteen_shops(each(1, 3, 5)).book()
  labels = labels_in(Game.new(book, seed).town)
  expect labels.size == 10
  expect book.pairs.all(pair => labels.has(pair.first) and labels.has(pair.second))
}

test "of six pairs, a town has five whole ones and no other landmark" {
  book = sixteen_shops(6).book()
  var seen = Set<Pair>()
  for seed in 1..=30 {
    labels = labels_in(Game.new(book, seed).town)
    whole = book.pairs.filter(pair => labels.has(pair.first) and labels.has(pair.second))
    expect labels.size == 10 and whole.size == 5
    seen.extend(whole)
  }

  expect seen.size == 6
}

// Directions of two sentences, as in a first errand, that name the landmark with this pattern.
fn short_directions(pattern: Pattern, landmark: Landmark) -> List<List<Step>> {
  named = Step { landmark, ordinal: if pattern.ordinal { :first } else { none } }
  Side.all.map(side => {
    if pattern.side { [Step { ..named, side }, to_next_corner] } else { [Step { side }, named] }
  })
}

// The words that such directions test, from some corner where a passerby could stand.
fn testable(town: Town, pair: Pair, pattern: Pattern) -> Set<Landmark> {
  var found = Set<Landmark>()
  all_steps = short_directions(pattern, pair.first) + short_directions(pattern, pair.second)
  for corner in grid.all_corners() {
    if not (1 <= corner.x <= 5 and 1 <= corner.y <= 5) { continue }
    if town.landmark_at(corner) is not none { continue }
    for heading in Heading.all {
      for steps in all_steps {
        way = directions.follow(town, Pose { corner, heading }, steps) else continue
        found.extend(tested_words(town, [pair], steps, way))
      }
    }
  }

  found
}

test "each of the sample's paired words can be tested, with any one kind of landmark phrase" {
  kept = each(landmark_patterns)
  book = Sample { patterns: [kept] }.book()
  expect book.patterns().size == 3 and book.pairs.size == 2
  for seed in 1..=30 {
    town = Game.new(book, seed).town
    for pair in book.pairs {
      expect testable(town, pair, kept) == Set.of([pair.first, pair.second])
    }
  }
}

test "all ten words of a town that's full of pairs can be tested" (seed: u32) {
  game = Game.new(sixteen_shops(5).book(), seed)
  for pattern in landmark_patterns {
    for pair in game.book.pairs { expect testable(game.town, pair, pattern).size == 2 }
  }
}
