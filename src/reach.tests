import ./game { Game }
import ./practice
import ./samples { Sample, landmark_patterns, passing_sample }
import ./students { ask_the_way, attempt_of, finish }

// The only bank is at the top of the middle street, and every street is there.
fn town_with_bank() -> Town {
  var town = Town.full()
  town.set_landmark(Corner { x: 3, y: 0 }, "bank")
  town
}

test "a passerby stays where four sentences will do, and otherwise moves" {
  // Facing south on the middle street, it takes a walk round the block.
  (near, far) = (Corner { x: 4, y: 4 }, Corner { x: 3, y: 5 })
  patterns: List<Pattern> = [:turn, :go_to_corner, :go_to_landmark]
  corners = best_corners(town_with_bank(), patterns, Drill { word: :landmark("bank") }, [far, near])
  expect corners[0] == near and not corners[..5].has(far)
  expect corners[..5].all(corner => errand.inner_corners().has(corner))
}

test "wherever they go, each passerby can drill the word, whichever way she faces" (seed: u32) {
  set_time_limit(120s)
  game = Game.new(Sample { patterns: [each(landmark_patterns)] }.book(), seed)
  (town, patterns) = (game.town, game.book.patterns())
  drill = Drill { word: :landmark("butcher"), partner: "bakery" }
  corners = best_corners(town, patterns, drill, game.errand.corners())[..5]
  for corner in corners {
    for heading in Heading.all {
      from = Pose { corner, heading }
      expect not planner.shortest_drills(town, patterns, from, corners, drill).is_empty()
    }
  }
}

// This is the hardest word to reach. If nobody moved, three in four of these directions would pass
// four sentences, and one would have fourteen.
test "passersby move so that an overdue word's directions are short, and for nothing else" {
  set_time_limit(120s)
  book = passing_sample.book()
  var lengths = List<Int>()
  for seed in 1..=40 {
    var game = practice.start(book, seed, ["la carnicería"])
    while not game.notebook.doubted().is_empty() {
      is_overdue = game.notebook.overdue() is not none
      corners = game.errand.corners()
      expect Set.of(corners).size == 5 and corners.all(each => game.town.landmark_at(each) is none)
      expect is_overdue or corners.all(each => errand.inner_corners().has(each))

      ask_the_way(edit game)
      if is_overdue { lengths.push(attempt_of(game).reply.steps.size) }
      finish(edit game)
    }
  }

  expect lengths.size >= 40 and lengths.all(length => length <= 8)
  expect 2 * lengths.count(length => length > 4) <= lengths.size
}
