import ./grid { Corner, Pose }

const shops = [Pair { first: "bookshop", second: "library" }]
const start = Pose { corner: Corner { x: 3, y: 5 }, heading: :north }

// Every street is there. The bookshop is at the third corner from `start`, and the library is on
// the same street, this many blocks ahead.
fn town_with_library(blocks: Int) -> Town {
  var town = Town.full()
  town.set_landmark(Corner { x: 3, y: 2 }, "bookshop")
  town.set_landmark(Corner { x: 3, y: 5 - blocks }, "library")
  town
}

fn tested_by(town: Town, steps: [Step]) -> List<Landmark> {
  way = directions.follow(town, start, steps) else panic("these can be followed")
  tested_words(town, shops, steps, way)
}

const to_bookshop = Step { landmark: "bookshop" }
const to_next_corner = Step { ordinal: :first }

test "a word is tested if its partner is on the same street ahead, nearer or farther" {
  town = town_with_library(1)
  expect tested_by(town, [to_bookshop]) == ["bookshop"]
  expect tested_by(town, [Step { landmark: "library" }]) == ["library"]
  expect tested_by(town, [Step { ordinal: :third }]).is_empty()
}

test "it isn't if the partner is behind her, or out of reach" {
  var cut_off = town_with_library(4)
  cut_off.set_street(Pose { corner: Corner { x: 3, y: 2 }, heading: :north }, false)
  expect tested_by(each(town_with_library(-1), cut_off), [to_bookshop]).is_empty()
}

test "it isn't if another sentence names the partner" {
  // She turns at a library, into a street that has the other library and then a bookshop.
  var town = Town.full()
  town.set_landmark(Corner { x: 3, y: 4 }, "library")
  town.set_landmark(Corner { x: 6, y: 4 }, "bank")
  town.set_landmark(Corner { x: 6, y: 3 }, "library")
  town.set_landmark(Corner { x: 6, y: 1 }, "bookshop")
  rest: List<Step> = [Step { landmark: "bank", side: :left }, to_bookshop]
  expect tested_by(town, [Step { landmark: "library", side: :right }] + rest).is_empty()
  expect tested_by(town, [Step { ordinal: :first, side: :right }] + rest) == ["bookshop"]
}

test "it isn't if the misreading runs into a wall later on" {
  var town = town_with_library(1)
  steps = [Step { landmark: "bookshop", side: :left }, Step { ordinal: :second }]
  expect tested_by(town, steps) == ["bookshop"]
  town.set_street(Pose { corner: Corner { x: 2, y: 4 }, heading: :west }, false)
  expect tested_by(town, steps).is_empty()
}

test "it isn't if the misreading ends at the same door" {
  var town = town_with_library(1)
  town.set_landmark(Corner { x: 2, y: 0 }, "bank")
  steps = [
    Step { landmark: "bookshop", side: :left },
    Step { ordinal: :first, side: :right },
    Step { landmark: "bank" },
  ]
  expect tested_by(town, steps).is_empty()
}

test "a partner at her own corner can be turned at, but not walked to" {
  town = town_with_library(0)
  expect tested_by(town, [Step { landmark: "bookshop", side: :left }, to_next_corner])
    == ["bookshop"]
  expect tested_by(town, [to_bookshop]).is_empty()
}

test "the partner has to fit wherever the word is named" {
  var town = town_with_library(1)
  town.set_landmark(Corner { x: 2, y: 0 }, "bookshop")
  steps = [
    Step { landmark: "bookshop", side: :left },
    Step { ordinal: :first, side: :right },
    to_bookshop,
  ]
  expect tested_by(town, steps).is_empty()
  town.set_landmark(Corner { x: 2, y: 1 }, "library")
  expect tested_by(town, steps) == ["bookshop"]
}
