// Thinks up directions, using only the patterns that the teacher gave phrases for.
part planner_proofs

import random { Rng }
import ./directions { Step }
import ./grid { Corner, Heading, Pose, Side, width }
import ./pairs
import ./phrasebook { Pattern }
import ./town { Town, has_no_dead_end, is_in_one_piece, walking_on_leads_everywhere }
import ./words { Drill, Landmark, taught_ordinals }

// Where a listener has got to, partway through some directions.
data Progress { pose: Pose, has_just_turned: Bool = false }

// A step that could come next, and where it leaves the listener.
data Option { pattern: Pattern, step: Step, after: Progress }

// A listener who stands beside a street on her left could take it as "the first left", or not. So
// nobody counts from such a corner, unless she has just turned there, out of that very street.
fn is_clear(town: Town, at: Progress, step: Step) -> Bool {
  side = step.side else return true
  if step.landmark is not none { return true }
  if step.ordinal is none { return not at.has_just_turned }
  at.has_just_turned or not town.has_street_on(at.pose, side)
}

// The ways to fill a blank, or just none if the pattern doesn't have that blank.
fn fillings<T: Copy>(has_blank: Bool, choices: [T]) -> List<T?> {
  if has_blank { choices.map(choice => some(choice)) } else { [none] }
}

// Every step that has the pattern, and names no ordinal that isn't taught and no landmark but
// these.
fn steps_of(pattern: Pattern, landmarks: [Landmark]) -> List<Step> {
  claim every step in result {
    phrasebook.is_pattern_of(step, pattern)
      and step.ordinal?.is_taught != false
      and if step.landmark is some(label) { landmarks.has(label) }
  }

  claim every step: Step {
    if is_plain_step_of(pattern, step) { result.has(step) }
  }

  ordinals = fillings(pattern.ordinal, taught_ordinals())
  sides = fillings(pattern.side, Side.all)

  var steps = List<Step>()
  for landmarks_done, landmark in fillings(pattern.landmark, landmarks) {
    invariant every step: Step {
      if landmarks_done > 0 and is_plain_step_of(pattern, step) { steps.has(step) }
    }

    for done, ordinal in ordinals {
      invariant every earlier in ordinals[..done] {
        every side in sides { steps.has(Step { landmark, ordinal: earlier, side }) }
      }

      for side in sides { steps.push(Step { landmark, ordinal, side }) }
    }
  }

  steps
}

// Whether the step has one of the patterns, and names no ordinal that isn't taught and no landmark
// that the town lacks.
pub spec fn is_allowed(town: Town, patterns: [Pattern], step: Step) -> Bool {
  (any pattern in patterns { phrasebook.is_pattern_of(step, pattern) })
    and step.ordinal?.is_taught != false
    and if step.landmark is some(landmark) { town.has_landmark(landmark) }
}

// Whether the steps are all allowed, and can be followed to `end`.
pub spec fn leads_to(
  town: Town,
  patterns: [Pattern],
  from: Pose,
  steps: [Step],
  end: Pose,
) -> Bool {
  directions.destination(town, from, steps) == end
    and every step in steps { is_allowed(town, patterns, step) }
}

fn options(town: Town, patterns: [Pattern], at: Progress) -> List<Option> {
  claim every option in result { is_option(town, patterns, at, option) }
  claim every step: Step {
    if is_offered(patterns, at, step) { offers(result, town, at, step) }
  }

  landmarks = town.landmarks_ahead(at.pose)
  var found = List<Option>()
  for patterns_done, pattern in patterns {
    filled = steps_of(pattern, landmarks)
    for done, step in filled {
      // The earlier patterns' steps stay on offer, as this one's are added.
      invariant every each: Step {
        if is_offered(patterns[..patterns_done], at, each) { offers(found, town, at, each) }
      }

      invariant every each in filled[..done] {
        if is_offered(patterns, at, each) { offers(found, town, at, each) }
      }

      if is_clear(town, at, step) and directions.follow_step(town, at.pose, step) is some(leg) {
        after = Progress { pose: leg.to, has_just_turned: pattern.side }
        found.push(Option { pattern, step, after })
      }
    }
  }

  found
}

// The patterns that can come after `steps`, if `remaining` more are to follow. Each step but the
// last turns, or leads up to a turn, and the last walks to a door.
fn next_patterns(
  patterns: [Pattern],
  steps: [Step],
  at: Progress,
  remaining: Int,
) -> List<Pattern> {
  claim every pattern in result { patterns.has(pattern) }

  must_turn = not steps.is_empty() and not at.has_just_turned
  patterns.filter(pattern => match remaining {
    0 => not pattern.side
    _ if must_turn => pattern == :turn
    1 => pattern.side
    else => true
  })
}

// Returns `length` random steps, or none if they ran into a corner. Any of the `wanted` landmarks
// that comes in sight is named, since chance alone seldom finds a particular one.
pub fn wander(
  town: Town,
  patterns: [Pattern],
  from: Pose,
  length: Int,
  edit rng: Rng,
  wanted: [Landmark] = [],
) -> List<Step>? {
  claim if result is some(steps) { steps.size == max(length, 0) }
  claim if result is some(steps) {
    any end: Pose { leads_to(town, patterns, from, steps, end) }
  }

  var steps = List<Step>(), at = Progress { pose: from }
  for remaining in reverse 0..length {
    invariant leads_to(town, patterns, from, steps, at.pose)

    var possible = options(town, next_patterns(patterns, steps, at, remaining), at)
    preferred = possible.filter(option => {
      option.step.landmark is some(landmark)
        and wanted.has(landmark)
        and steps.all(earlier => earlier.landmark != landmark)
    })

    if not preferred.is_empty() { possible = preferred }

    prove every option in possible { is_option(town, patterns, at, option) }

    // Choosing the pattern first keeps those with many fillings from crowding out the rest.
    chosen = try rng.choice(Set.of(possible.map(option => option.pattern)).keys())
    option = try rng.choice(possible.filter(each => each.pattern == chosen))
    steps.push(option.step)
    at = option.after
  }

  steps
}

// Some directions so far, and the first of the wanted landmarks that they name.
data Draft { steps: List<Step>, at: Progress, named: Landmark? }

// Returns directions of `length` steps for every route that lets them name a `wanted` landmark,
// once for each landmark and each step that could name it. The rest of their wording is left to
// chance.
pub fn routes_naming(
  town: Town,
  patterns: [Pattern],
  from: Pose,
  length: Size,
  wanted: [Landmark],
  edit rng: Rng,
) -> List<List<Step>> {
  claim every steps in result {
    steps.size == length and any end: Pose { leads_to(town, patterns, from, steps, end) }
  }

  var drafts: List<Draft> = [Draft { steps: [], at: Progress { pose: from }, named: none }]
  for remaining in reverse 0..length {
    invariant every draft in drafts { is_draft(town, patterns, from, draft, length - remaining) }

    var longer = List<Draft>()
    for Draft { steps, at, named } in drafts {
      var possible = options(town, next_patterns(patterns, steps, at, remaining), at)
      rng.shuffle(edit possible)

      var seen = Set<(Progress, Landmark?)>()
      for option in possible {
        proof one_step_more(town, patterns, from, steps, at, option)
        first = if named is none and option.step.landmark is some(label) and wanted.has(label) {
          some(label)
        } else {
          named
        }

        if seen.add((option.after, first)) {
          longer.push(Draft { steps: steps + [option.step], at: option.after, named: first })
        }
      }
    }

    drafts = longer
  }

  drafts.filter(draft => draft.named is not none).map(draft => draft.steps)
}

// All that the rest of a drill depends on. `misled` is where she'd be by now, if she had taken the
// word for its partner.
data Stage { at: Progress, has_word: Bool = false, misled: Pose? = none }

// Returns some of the shortest directions that drill the word, and end at a corner that isn't
// `occupied`. It's empty if there are none of any length.
pub fn shortest_drills(
  town: Town,
  patterns: [Pattern],
  from: Pose,
  occupied: [Corner],
  drill: Drill,
) -> List<List<Step>> {
  claim never panics
  claim terminates
  claim every steps in result {
    any end: Pose {
      leads_to(town, patterns, from, steps, end) and not occupied.has(end.corner)
    }
  }

  start = Stage { at: Progress { pose: from } }
  var seen = Set.of([start]), drafts: List<(Stage, List<Step>)> = [(start, [])]
  for _ in 0..max_stages {
    invariant every draft in drafts { leads_to(town, patterns, from, draft.1, draft.0.at.pose) }

    var longer = List<(Stage, List<Step>)>(), found = List<List<Step>>()
    for (before, earlier) in drafts {
      for option in options(town, patterns, before.at) {
        steps = earlier + [option.step]
        stage = stage_after(town, from, steps, option.after, drill) else continue
        if stage.can_end(occupied) { found.push(steps) }
        if seen.add(stage) { longer.push((stage, steps)) }
      }
    }

    if not found.is_empty() or longer.is_empty() { return found }
    drafts = longer
  }

  []
}

// Returns none if no more steps could make these into a drill.
fn stage_after(town: Town, from: Pose, steps: [Step], at: Progress, drill: Drill) -> Stage? {
  proved require directions.destination(town, from, steps) is not none
  claim if result is some(stage) { stage.at == at }

  has_word = steps.any(step => step.word(drill.word.kind()) == drill.word)
  (:landmark(label), some(partner)) = (drill.word, drill.partner) else return Stage { at, has_word }
  if steps.any(step => step.landmark == partner) { return none }
  if not has_word { return Stage { at } }

  way = directions.follow(town, from, steps) else panic("the planner's steps can be followed")
  Stage { at, has_word, misled: (try pairs.misled_way(town, steps, way, label, partner)).end() }
}

fn Stage.can_end(self, occupied: [Corner]) -> Bool {
  door = @at.pose.corner
  @has_word and not @at.has_just_turned and not occupied.has(door) and @misled?.corner != door
}

// Returns directions to `door` in as few steps as possible. The last one walks up to it.
pub fn shortest(
  town: Town,
  patterns: [Pattern],
  from: Pose,
  door: Corner,
  edit rng: Rng,
) -> List<Step> {
  proved require is_in_one_piece(town), has_no_dead_end(town), door != from.corner
  proved require patterns.has(:turn), patterns.has(:go_to_corner)
  claim never panics
  claim terminates
  claim any end: Pose {
    end.corner == door and leads_to(town, patterns, from, result, end)
  }

  start = Progress { pose: from }
  var seen = Set.of([start]), waiting = Deque<(Progress, List<Step>)>()
  waiting.push_back((start, []))
  while waiting.pop_front() is some((at, steps)) {
    // Every place that's been seen is explored or waiting, and none is the door. So the queue can't
    // run out, since exploring would then have found every corner.
    invariant every entry in waiting.items() {
      leads_to(town, patterns, from, entry.1, entry.0.pose)
    }

    invariant seen.has(start) and seen.size <= max_places
    invariant every each in seen { each.pose.corner != door or each.has_just_turned }
    invariant every each in seen {
      is_explored(town, seen, each) or is_waiting(waiting.items(), each)
    }

    decreases max_places - seen.size + waiting.size

    var possible = options(town, patterns, at)
    rng.shuffle(edit possible)
    prove leads_to(town, patterns, from, steps, at.pose)
    prove every option in possible { is_option(town, patterns, at, option) }
    prove every each in seen {
      each == at or is_explored(town, seen, each) or is_waiting(waiting.items(), each)
    }

    spec finished = seen.size - waiting.size
    for done, option in possible {
      invariant every entry in waiting.items() {
        leads_to(town, patterns, from, entry.1, entry.0.pose)
      }

      invariant seen.has(start) and seen.size - waiting.size == finished
      invariant every each in possible[..done] { seen.has(each.after) }
      invariant every each in seen { each.pose.corner != door or each.has_just_turned }
      invariant every each in seen {
        each == at or is_explored(town, seen, each) or is_waiting(waiting.items(), each)
      }

      proof places_are_few(seen)
      proof one_step_more(town, patterns, from, steps, at, option)
      if not seen.add(option.after) { continue }
      longer = steps + [option.step]
      if option.after.pose.corner == door and not option.after.has_just_turned { return longer }
      waiting.push_back((option.after, longer))
    }

    proof options_explore(town, patterns, at, possible, seen)
    proof places_are_few(seen)
  }

  proof exploring_finds_the_door(town, seen, from, door)
  panic("a town is connected and has no dead ends, so turns and corners lead everywhere")
}
