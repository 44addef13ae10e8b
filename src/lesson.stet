// Searches for the directions that begin an errand, and with them its door. ranking.stet says which
// of those that are found is the best.
import random { Rng }
import ./directions { Plan }
import ./errand { max_length }
import ./grid { Corner, Pose, width }
import ./notebook { Notebook }
import ./pairs
import ./phrasebook { Pattern }
import ./planner
import ./ranking { Candidate }
import ./town { Town, has_no_dead_end, is_in_one_piece }
import ./words { Landmark }

// How many random sets of directions are tried, of each length.
const tries = 200

// `occupied` has the corners where there can't be a door.
pub data Request { from: Pose, length: u8, patterns: List<Pattern>, occupied: List<Corner> }

// Whether the plan has only the request's patterns, and leads to a corner that's free.
pub spec fn answers(town: Town, request: Request, plan: Plan) -> Bool {
  planner.is_plan(town, request.patterns, request.from, plan)
    and not request.occupied.has(plan.door())
}

pub fn choose(town: Town, request: Request, notebook: Notebook, edit rng: Rng) -> Plan {
  proved require is_in_one_piece(town), has_no_dead_end(town)
  proved require request.patterns.has(:turn), request.patterns.has(:go_to_corner)
  proved require request.occupied.has(request.from.corner), request.occupied.size < width * width
  claim never panics
  claim terminates
  claim answers(town, request, result)

  wanted: List<Landmark> =
    notebook.doubted().filter_map(word => if word is :landmark(label) { label } else { none })
  best = best_of_any_length(town, request, wanted, notebook, edit rng)
  if best is some(found) and found.coverage.has_overdue { return found.plan }

  // Each of these is tried only if those before it have nothing.
  shortest_overdue_drill(town, request, notebook, edit rng)
    else best?.plan
    else without_wanted(town, request, wanted, notebook, edit rng)
    else to_random_door(town, request, edit rng)
}

// A landmark that's in doubt may be farther away than directions of the request's length reach.
fn best_of_any_length(
  town: Town,
  request: Request,
  wanted: [Landmark],
  notebook: Notebook,
  edit rng: Rng,
) -> Candidate? {
  proved require request.patterns.size > 0
  claim never panics
  claim if result is some(best) { answers(town, request, best.plan) }

  var best: Candidate? = none
  for length in request.length..=max(request.length, max_length) {
    found = best_of_length(town, request, length, wanted, notebook, edit rng) else continue
    if best is some(shorter) and not found.beats_shorter(shorter) { continue }
    if found.is_long_enough(notebook) { return found }
    best = found
  }

  best
}

// Its random directions name any `wanted` landmark that comes in sight.
fn best_of_length(
  town: Town,
  request: Request,
  length: u8,
  wanted: [Landmark],
  notebook: Notebook,
  edit rng: Rng,
) -> Candidate? {
  proved require request.patterns.size > 0
  claim never panics
  claim if result is some(best) { answers(town, request, best.plan) }

  (from, patterns) = (request.from, request.patterns)

  // Each errand favors one pattern, or the same few would always score best.
  featured = patterns[rng.below(patterns.size)]
  var candidates = List<Candidate>()
  for _ in 0..tries {
    plan = planner.wander(town, patterns, from, length, edit rng, wanted) else continue
    candidates.push(candidate(town, request, plan, featured, notebook, edit rng) else continue)
  }

  for plan in take find_tests(town, request, length, notebook, edit rng) {
    invariant every each in candidates { answers(town, request, each.plan) }

    candidates.push(candidate(town, request, plan, featured, notebook, edit rng) else continue)
  }

  ranking.best_of_one_length(candidates)
}

// Returns directions that test a paired word that's in doubt, or that hasn't been tested. There are
// too few of them to find by chance.
fn find_tests(
  town: Town,
  request: Request,
  length: u8,
  notebook: Notebook,
  edit rng: Rng,
) -> List<Plan> {
  claim never panics
  claim every plan in result {
    plan.steps.size == length and planner.is_plan(town, request.patterns, request.from, plan)
  }

  sought = notebook.pairs
    .flat_map(pair => [pair.first, pair.second])
    .filter(label => notebook.doubt(:landmark(label)) > 0 or not notebook.ever_tested.has(label))
  if sought.is_empty() { return [] }

  (from, patterns) = (request.from, request.patterns)
  planner.routes_naming(town, patterns, from, length, sought, edit rng).filter(plan => {
    pairs.tested_words(town, notebook.pairs, plan.steps, plan.way).any(label => sought.has(label))
  })
}

// Returns none if the plan won't do for an errand.
fn candidate(
  town: Town,
  request: Request,
  take plan: Plan,
  featured: Pattern,
  notebook: Notebook,
  edit rng: Rng,
) -> Candidate? {
  proved require plan.steps.size <= 255, planner.is_plan(town, request.patterns, request.from, plan)
  claim never panics
  claim if result is some(rated) { answers(town, request, rated.plan) }

  if plan.way.crosses_itself() or request.occupied.has(plan.door()) { return none }
  ranking.rate(town, plan, featured, notebook, edit rng)
}

// With few patterns, it may take any number of steps to get to a word that's overdue. Of the
// shortest, one whose route doesn't cross itself is easier to read off the review's map.
fn shortest_overdue_drill(
  town: Town,
  request: Request,
  notebook: Notebook,
  edit rng: Rng,
) -> Plan? {
  claim never panics
  claim if result is some(plan) { answers(town, request, plan) }

  (from, drill) = (request.from, try notebook.overdue_drill())
  var drills = planner.shortest_drills(town, request.patterns, from, request.occupied, drill)
  rng.shuffle(edit drills)
  drills.min_by(plan => plan.way.crosses_itself())
}

// If naming a wanted landmark always runs into a wall, other directions may not.
fn without_wanted(
  town: Town,
  request: Request,
  wanted: [Landmark],
  notebook: Notebook,
  edit rng: Rng,
) -> Plan? {
  proved require request.patterns.size > 0
  claim never panics
  claim if result is some(plan) { answers(town, request, plan) }

  if wanted.is_empty() { return none }  // That search has already been made.
  for length in request.length..=max(request.length, max_length) {
    if best_of_length(town, request, length, [], notebook, edit rng) is some(found) {
      return found.plan
    }
  }

  none
}

// In a cramped spot, with few patterns, there may be nothing of the right length.
fn to_random_door(town: Town, request: Request, edit rng: Rng) -> Plan {
  proved require is_in_one_piece(town), has_no_dead_end(town)
  proved require request.patterns.has(:turn), request.patterns.has(:go_to_corner)
  proved require request.occupied.has(request.from.corner), request.occupied.size < width * width
  claim never panics
  claim terminates
  claim answers(town, request, result)

  free = grid.all_corners().filter(corner => not request.occupied.has(corner))
  proof some_corner_is_free(request.occupied)
  door = rng.choice(free) else panic("most corners are free")
  planner.shortest(town, request.patterns, request.from, door, edit rng)
}

proof fn some_corner_is_free(occupied: [Corner]) {
  require occupied.size < width * width
  claim any corner in grid.all_corners() { not occupied.has(corner) }

  if every corner in grid.all_corners() { occupied.has(corner) } {
    pigeonhole(grid.all_corners(), corner => corner, occupied)
  }
}
