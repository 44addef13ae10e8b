// Chooses the directions that begin an errand, and with them its door. Of many random sets, it
// picks the one that best tests the words that are in doubt.
import random { Rng }
import ./diagnosis { Misreading }
import ./directions { Step, Way }
import ./grid { Corner, Pose, width }
import ./notebook { Notebook }
import ./phrasebook { Pattern }
import ./planner
import ./town { Town, has_no_dead_end, is_in_one_piece }

const tries = 200
const max_length = 4

// What a set of directions scores. A word in doubt counts for far more than the rest.
const points_for_doubted_word = 60  // for each degree of doubt
const points_for_same_trap = 30     // for each degree too, if she could make her last mistake again
const points_for_mirror = 12        // if someone who swaps left and right could walk it
const points_for_featured_pattern = 8
const points_for_new_word = 1   // for each word that she has met, so that the last few get a turn
const points_for_open_word = 2  // if it could be misread without her noticing
const points_for_block = 1
const points_by_chance = 6  // at most

// Directions get longer as the student delivers more.
pub table length_after(delivered: Size) -> u8 {
  0..=1 => 2
  2..=5 => 3
  else  => max_length
}

// `occupied` has the corners where there can't be a door.
pub data Request { from: Pose, length: u8, patterns: List<Pattern>, occupied: List<Corner> }

// Whether the steps have only the request's patterns, and lead to a corner that's free.
pub spec fn answers(town: Town, request: Request, steps: [Step]) -> Bool {
  any end: Pose {
    planner.leads_to(town, request.patterns, request.from, steps, end)
      and not request.occupied.has(end.corner)
  }
}

pub fn choose(town: Town, request: Request, notebook: Notebook, edit rng: Rng) -> List<Step> {
  proved require is_in_one_piece(town), has_no_dead_end(town)
  proved require request.patterns.has(:turn), request.patterns.has(:go_to_corner)
  proved require request.occupied.has(request.from.corner), request.occupied.size < width * width
  claim never panics
  claim terminates
  claim answers(town, request, result)

  // A landmark that's in doubt may be farther away than the usual directions reach.
  all_doubt = notebook.doubted().sum(word => notebook.doubt(word))
  var best: List<Step>? = none, best_doubt = -1
  for length in request.length..=max(request.length, max_length) {
    steps = best_of_length(town, request, length, notebook, edit rng) else continue
    doubt = directions.words_of(steps).sum(word => notebook.doubt(word))
    if doubt > best_doubt { (best, best_doubt) = (steps, doubt) }
    if best_doubt == all_doubt { break }
  }

  if best is some(steps) { return steps }

  // In a cramped spot, with few patterns, there may be nothing of the right length.
  free = grid.all_corners().filter(corner => not request.occupied.has(corner))
  proof some_corner_is_free(request.occupied)
  door = rng.choice(free) else panic("most corners are free")
  planner.shortest(town, request.patterns, request.from, door, edit rng)
}

proof fn some_corner_is_free(occupied: [Corner]) {
  require occupied.size < width * width
  claim any corner in grid.all_corners() { not occupied.has(corner) }

  if every corner in grid.all_corners() { occupied.has(corner) } {
    pigeonhole(grid.all_corners(), corner => corner, occupied)
  }
}

fn best_of_length(
  town: Town,
  request: Request,
  length: u8,
  notebook: Notebook,
  edit rng: Rng,
) -> List<Step>? {
  proved require request.patterns.size > 0
  claim never panics
  claim if result is some(steps) { answers(town, request, steps) }

  (from, patterns) = (request.from, request.patterns)
  wanted: List<Text> =
    notebook.doubted().filter_map(word => if word is :landmark(label) { label } else { none })

  // Each errand favors one pattern, or the same few would always score best.
  featured = patterns[rng.below(patterns.size)]
  var scored = List<(Int, List<Step>)>()
  for _ in 0..tries {
    steps = planner.wander(town, patterns, from, length, edit rng, wanted) else continue
    way = directions.follow(town, from, steps) else panic("the planner's steps can be followed")
    prove every leg in way.legs { leg.from.advanced(leg.blocks) is not none }
    if crosses_itself(way.route() + [from.corner]) { continue }
    if request.occupied.has(way.end().corner) { continue }

    var points = score(town, steps, way, notebook) + rng.below(points_by_chance)
    if steps.any(step => featured.fits(step)) { points += points_for_featured_pattern }
    scored.push((points, steps))
  }

  (try scored.max_by(each => each.0)).1
}

fn crosses_itself(corners: [Corner]) -> Bool { Set.of(corners).size < corners.size }

// The misreadings that would take her to a wrong door. Any other runs into a wall, where she'd
// guess again, and her route would then say nothing about the word.
fn traps(town: Town, steps: [Step], way: Way) -> List<Misreading> {
  diagnosis.misreadings(town, steps).filter(misreading => {
    misreading.walk(town, way.start) is some(wrong) and wrong.end().corner != way.end().corner
  })
}

fn score(town: Town, steps: [Step], way: Way, notebook: Notebook) -> Int {
  proved require directions.is_way(town, steps, way), steps.size <= 255
  claim never panics
  claim 0 <= result < 1 << 62

  open_traps = traps(town, steps, way)
  var points = points_for_block * way.route().size
  for done, word in directions.words_of(steps) {
    // This loose bound only shows that the sum can't overflow.
    invariant 0 <= points <= (done + 1) << 50

    if not notebook.met.has(word) { points += points_for_new_word * notebook.met.size }
    if open_traps.any(trap => trap.word == word) { points += points_for_open_word }

    entry = notebook.entries.get(word) else continue
    points += entry.doubt * points_for_doubted_word
    if open_traps.any(trap => trap.word == word and trap.taken_for == entry.taken_for) {
      points += entry.doubt * points_for_same_trap
    }
  }

  mirrored = steps.map(step => Step { ..step, side: step.side.map(side => side.opposite) })
  if open_traps.any(trap => trap.as_read == mirrored) { points += points_for_mirror }
  points
}
