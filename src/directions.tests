import random
import ./grid { Heading }

fn corner(x: Int, y: Int) -> Corner { Corner { x, y } }

const start = Pose { corner: corner(3, 6), heading: :north }

// Going north from `start`, there's a bank one block on and a bakery two blocks on. The bank's
// corner has no street on the left.
fn small_town() -> Town {
  var town = Town.full()
  town.set_street(Pose { corner: corner(3, 5), heading: :west }, false)
  town.set_landmark(corner(3, 5), "bank")
  town.set_landmark(corner(3, 4), "bakery")
  town
}

fn end_of(step: Step) -> (Int, Int, Heading)? {
  to = (try follow_step(small_town(), start, step)).to
  (to.corner.x, to.corner.y, to.heading)
}

test "streets are counted on one side only, and corners all count" {
  expect end_of(Step { ordinal: :first, side: :left }) == (3, 4, :west)
  expect end_of(Step { ordinal: :first, side: :right }) == (3, 5, :east)
  expect end_of(Step { ordinal: :fourth, side: :left }) == (3, 1, :west)
  expect end_of(Step { ordinal: :second }) == (3, 4, :north)
}

test "the second left after the bakery doesn't count the bakery's own corner" {
  expect end_of(Step { landmark: "bakery", ordinal: :second, side: :left }) == (3, 2, :west)
  expect end_of(Step { landmark: "bakery", ordinal: :first }) == (3, 3, :north)
}

test "a turn needs a street to turn into" {
  expect end_of(Step { side: :right }) == (3, 6, :east)
  expect end_of(Step { landmark: "bank", side: :right }) == (3, 5, :east)
  expect end_of(Step { landmark: "bank", side: :left }) is none
}

test "a landmark has to be on the street ahead, just once" {
  step = Step { landmark: "bakery" }
  var twice = small_town(), cut_off = small_town()
  twice.set_landmark(corner(3, 0), "bakery")
  cut_off.set_street(start, false)
  expect end_of(step) == (3, 4, :north) and end_of(Step { landmark: "zoo" }) is none
  expect follow_step(twice, start, step) is none and follow_step(cut_off, start, step) is none
}

test "each step begins where the last one ended" {
  steps = [Step { landmark: "bakery", side: :right }, Step { ordinal: :second }]
  way = follow(small_town(), start, steps) else panic("these can be followed")
  expect way.route() == [corner(3, 5), corner(3, 4), corner(4, 4), corner(5, 4)]
  expect way.end() == Pose { corner: corner(5, 4), heading: :east }
  expect follow(small_town(), start, steps + [Step { ordinal: :second }]) is none
}

test "a route goes block by block along streets, to the way's end" (
  seed: u8,
  from: Pose,
  moves: List<(Ordinal?, Side?)>,
) {
  var rng = random.new(seed), steps = List<Step>()
  town = Town.generate([], edit rng)
  for (ordinal, side) in moves {
    steps.push(Step { ordinal, side })
    if follow(town, from, steps) is none { _ = steps.pop() }
  }

  way = follow(town, from, steps) else panic("each step was tried")
  var here = from.corner
  for next in way.route() {
    expect Heading.all.any(heading => town.ahead(Pose { corner: here, heading }, 1)?.corner == next)
    here = next
  }

  expect here == way.end().corner
}
