// Chooses the directions that begin an errand, and with them its door. Of many random sets, it
// picks the one that best tests the words that are in doubt, and after those, the paired words that
// haven't been tested. A word that's overdue comes before them all.
import random { Rng }
import ./diagnosis { Misreading }
import ./directions { Step, Way }
import ./errand { max_length }
import ./grid { Corner, Heading, Pose, width }
import ./notebook { Entry, Notebook }
import ./pairs
import ./phrasebook { Pattern }
import ./planner
import ./town { Town, has_no_dead_end, is_in_one_piece }
import ./words { Drill, Landmark, Word }

const tries = 200

// What a set of directions scores. A word in doubt counts for far more than the rest.
const points_for_doubted_word = 60  // for each degree of doubt
const points_for_same_trap = 30     // for each degree too, if she could make her last mistake again
const points_for_mention = 20       // for each degree instead, if it's paired and isn't tested
const points_for_mirror = 12        // if someone who swaps left and right could walk it
const points_for_featured_pattern = 8
const points_for_new_word = 1   // for each word that she has met, so that the last few get a turn
const points_for_open_word = 2  // if it could be misread without her noticing
const points_for_block = 1
const points_by_chance = 6  // at most

// `occupied` has the corners where there can't be a door.
pub data Request { from: Pose, length: u8, patterns: List<Pattern>, occupied: List<Corner> }

// Whether the steps have only the request's patterns, and lead to a corner that's free.
pub spec fn answers(town: Town, request: Request, steps: [Step]) -> Bool {
  any end: Pose {
    planner.leads_to(town, request.patterns, request.from, steps, end)
      and not request.occupied.has(end.corner)
  }
}

pub fn choose(town: Town, request: Request, notebook: Notebook, edit rng: Rng) -> List<Step> {
  proved require is_in_one_piece(town), has_no_dead_end(town)
  proved require request.patterns.has(:turn), request.patterns.has(:go_to_corner)
  proved require request.occupied.has(request.from.corner), request.occupied.size < width * width
  claim never panics
  claim terminates
  claim answers(town, request, result)

  wanted: List<Text> =
    notebook.doubted().filter_map(word => if word is :landmark(label) { label } else { none })

  // A landmark that's in doubt may be farther away than the usual directions reach.
  all_doubt = notebook.doubted().sum(word => notebook.doubt(word)) + mirror_doubt(notebook)
  var best: List<Step>? = none, best_doubt = (false, -1, -1)
  for length in request.length..=max(request.length, max_length) {
    found = best_of_length(town, request, length, wanted, notebook, edit rng) else continue

    // If none of them tests a paired word, it's still better to name it.
    named_doubt = directions.words_of(found.steps).sum(word => notebook.doubt(word))
    doubt = (found.has_overdue, found.doubt, named_doubt)
    if doubt > best_doubt { (best, best_doubt) = (found.steps, doubt) }
    if best_doubt.1 == all_doubt { break }
  }

  // With few patterns, it may take any number of steps to get to a word that's overdue.
  if not best_doubt.0 and notebook.overdue_drill() is some(drill) {
    if shortest_drill(town, request, drill, edit rng) is some(steps) { return steps }
  }

  if best is some(steps) { return steps }

  // If naming a wanted landmark always runs into a wall, other directions may not.
  if not wanted.is_empty() {
    for length in request.length..=max(request.length, max_length) {
      return (best_of_length(town, request, length, [], notebook, edit rng) else continue).steps
    }
  }

  // In a cramped spot, with few patterns, there may be nothing of the right length.
  free = grid.all_corners().filter(corner => not request.occupied.has(corner))
  proof some_corner_is_free(request.occupied)
  door = rng.choice(free) else panic("most corners are free")
  planner.shortest(town, request.patterns, request.from, door, edit rng)
}

// Of the shortest, one whose route doesn't cross itself is easier to read off the review's map.
fn shortest_drill(town: Town, request: Request, drill: Drill, edit rng: Rng) -> List<Step>? {
  claim never panics
  claim if result is some(steps) { answers(town, request, steps) }

  from = request.from
  var drills = planner.shortest_drills(town, request.patterns, from, request.occupied, drill)
  rng.shuffle(edit drills)
  drills.min_by(steps => {
    way = directions.follow(town, from, steps) else panic("the planner's steps can be followed")
    prove every leg in way.legs { leg.from.advanced(leg.blocks) is not none }
    way.crosses_itself()
  })
}

proof fn some_corner_is_free(occupied: [Corner]) {
  require occupied.size < width * width
  claim any corner in grid.all_corners() { not occupied.has(corner) }

  if every corner in grid.all_corners() { occupied.has(corner) } {
    pigeonhole(grid.all_corners(), corner => corner, occupied)
  }
}

// Tests of pairs take errands that would have caught a student who swaps left and right. To make up
// for that, in a town with pairs, the doubt of a side counts again if she could walk the mirror
// image.
fn mirror_doubt(notebook: Notebook) -> Int {
  if notebook.pairs.is_empty() { return 0 }
  notebook.doubt(:side(:left)) + notebook.doubt(:side(:right))
}

data Candidate {
  steps: List<Step>,
  has_overdue: Bool,    // whether it exercises the word that's overdue
  is_first_test: Bool,  // whether it tests a paired word that hasn't been tested
  doubt: Int,           // how much of the notebook's doubt it puts to the test
  doubt_points: Int,    // the part of `points` that's for words in doubt
  points: Int,
}

// Its random directions name any `wanted` landmark that comes in sight.
fn best_of_length(
  town: Town,
  request: Request,
  length: u8,
  wanted: [Landmark],
  notebook: Notebook,
  edit rng: Rng,
) -> Candidate? {
  proved require request.patterns.size > 0
  claim never panics
  claim if result is some(best) { answers(town, request, best.steps) }

  (from, patterns) = (request.from, request.patterns)

  // Each errand favors one pattern, or the same few would always score best.
  featured = patterns[rng.below(patterns.size)]
  var candidates = List<Candidate>()
  for _ in 0..tries {
    steps = planner.wander(town, patterns, from, length, edit rng, wanted) else continue
    candidates.push(rate(town, request, steps, featured, notebook, edit rng) else continue)
  }

  for steps in find_tests(town, request, length, notebook, edit rng) {
    invariant every each in candidates { answers(town, request, each.steps) }

    candidates.push(rate(town, request, steps, featured, notebook, edit rng) else continue)
  }

  if candidates.any(each => each.has_overdue) { candidates.retain(each => each.has_overdue) }

  // A word's first test wins, unless it does less for the words in doubt.
  best = try candidates.max_by(each => each.points)
  first_tests =
    candidates.filter(each => each.is_first_test and each.doubt_points >= best.doubt_points)
  first_tests.max_by(each => each.points) else best
}

// Returns directions that test a paired word that's in doubt, or that hasn't been tested. There are
// too few of them to find by chance.
fn find_tests(
  town: Town,
  request: Request,
  length: u8,
  notebook: Notebook,
  edit rng: Rng,
) -> List<List<Step>> {
  claim never panics
  claim every steps in result {
    steps.size == length and any end: Pose {
      planner.leads_to(town, request.patterns, request.from, steps, end)
    }
  }

  sought = notebook.pairs
    .flat_map(pair => [pair.first, pair.second])
    .filter(label => notebook.doubt(:landmark(label)) > 0 or not notebook.tested.has(label))
  if sought.is_empty() { return [] }

  (from, patterns) = (request.from, request.patterns)
  planner.routes_naming(town, patterns, from, length, sought, edit rng).filter(steps => {
    way = directions.follow(town, from, steps) else panic("the planner's steps can be followed")
    pairs.tested_words(town, notebook.pairs, steps, way).any(label => sought.has(label))
  })
}

// Returns none if the steps won't do for an errand.
fn rate(
  town: Town,
  request: Request,
  steps: [Step],
  featured: Pattern,
  notebook: Notebook,
  edit rng: Rng,
) -> Candidate? {
  proved require steps.size <= 255
  proved require any end: Pose {
    planner.leads_to(town, request.patterns, request.from, steps, end)
  }

  claim never panics
  claim if result is some(rated) { answers(town, request, rated.steps) }

  from = request.from
  way = directions.follow(town, from, steps) else panic("the planner's steps can be followed")
  prove every leg in way.legs { leg.from.advanced(leg.blocks) is not none }
  if way.crosses_itself() { return none }
  if request.occupied.has(way.end().corner) { return none }

  open_traps = traps(town, steps, way)
  tested = pairs.tested_words(town, notebook.pairs, steps, way)
  exercised = notebook.exercised(steps, tested)
  mirrored = if has_mirror(steps, open_traps) { mirror_doubt(notebook) } else { 0 }
  doubt_points =
    score_doubts(steps, exercised, open_traps, notebook) + mirrored * points_for_doubted_word

  var points =
    doubt_points + score(town, steps, way, open_traps, notebook) + rng.below(points_by_chance)
  if steps.any(step => featured.fits(step)) { points += points_for_featured_pattern }
  Candidate {
    steps,
    has_overdue: notebook.overdue() is some(word) and exercised.has(word),
    is_first_test: tested.any(label => not notebook.tested.has(label)),
    doubt: exercised.sum(word => notebook.doubt(word)) + mirrored,
    doubt_points,
    points,
  }
}

// The misreadings that would take her to a wrong door. Any other runs into a wall, where she'd
// guess again, and her route would then say nothing about the word.
fn traps(town: Town, steps: [Step], way: Way) -> List<Misreading> {
  diagnosis.misreadings(town, steps).filter(misreading => {
    misreading.walk(town, way.start) is some(wrong) and wrong.end().corner != way.end().corner
  })
}

// Whether someone who swaps left and right would get to a wrong door.
fn has_mirror(steps: [Step], open_traps: [Misreading]) -> Bool {
  mirrored = steps.map(step => Step { ..step, side: step.side.map(side => side.opposite) })
  open_traps.any(trap => trap.as_read == mirrored)
}

fn score_doubts(
  steps: [Step],
  exercised: [Word],
  open_traps: [Misreading],
  notebook: Notebook,
) -> Int {
  proved require steps.size <= 255
  claim never panics
  claim 0 <= result < 1 << 32

  var points = 0
  for done, word in directions.words_of(steps) {
    // This loose bound only shows that the sum can't overflow.
    invariant 0 <= points <= done << 16

    entry = notebook.entries.get(word) else continue
    if exercised.has(word) {
      points += entry.doubt * points_for_doubted_word
      if open_traps.any(trap => trap.word == word and is_same_trap(trap, entry)) {
        points += entry.doubt * points_for_same_trap
      }
    } else {
      points += entry.doubt * points_for_mention
    }
  }

  points
}

// Until a knock has blamed a word, any misreading of it could be the one that she makes.
fn is_same_trap(trap: Misreading, entry: Entry) -> Bool {
  entry.taken_for is none or entry.taken_for == trap.taken_for
}

// The points that don't depend on what's in doubt.
fn score(town: Town, steps: [Step], way: Way, open_traps: [Misreading], notebook: Notebook) -> Int {
  proved require directions.is_way(town, steps, way), steps.size <= 255
  claim never panics
  claim 0 <= result < 1 << 62

  var points = points_for_block * way.route().size
  for done, word in directions.words_of(steps) {
    // This loose bound only shows that the sum can't overflow.
    invariant 0 <= points <= (done + 1) << 50

    if not notebook.met.has(word) { points += points_for_new_word * notebook.met.size }
    if open_traps.any(trap => trap.word == word) { points += points_for_open_word }
  }

  if has_mirror(steps, open_traps) { points += points_for_mirror }
  points
}
