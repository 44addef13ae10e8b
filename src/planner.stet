// Thinks up directions, using only the patterns that the teacher gave phrases for. Each search
// grows its plans a step at a time, so what it returns already has the way that it leads.
part planner_proofs

import random { Rng }
import ./directions { Leg, Plan, Step }
import ./grid { Corner, Heading, Pose, Side, width }
import ./pairs
import ./phrasebook { Pattern }
import ./town { Town, has_no_dead_end, is_in_one_piece, walking_on_leads_everywhere }
import ./words { Drill, Landmark, taught_ordinals }

// Where a listener has got to, partway through some directions.
data Progress { pose: Pose, has_just_turned: Bool = false }

// At each corner she can face four ways, and may or may not have just turned.
const max_places = width * width * 4 * 2

fn progress_of(plan: Plan) -> Progress {
  Progress { pose: plan.way.end(), has_just_turned: plan.steps.last()?.side is not none }
}

// A step that could come next, and the walk that it asks for.
data Option { pattern: Pattern, step: Step, leg: Leg }

fn Option.after(self) -> Progress {
  Progress { pose: @leg.to, has_just_turned: @step.side is not none }
}

// A listener who stands beside a street on her left could take it as "the first left", or not. So
// nobody counts from such a corner, unless she has just turned there, out of that very street.
fn is_clear(town: Town, at: Progress, step: Step) -> Bool {
  side = step.side else return true
  if step.landmark is not none { return true }
  if step.ordinal is none { return not at.has_just_turned }
  at.has_just_turned or not town.has_street_on(at.pose, side)
}

// The ways to fill a blank, or just none if the pattern doesn't have that blank.
fn fillings<T: Copy>(has_blank: Bool, choices: [T]) -> List<T?> {
  if has_blank { choices.map(choice => some(choice)) } else { [none] }
}

// Every step that has the pattern, and names no ordinal that isn't taught and no landmark but
// these.
fn steps_of(pattern: Pattern, landmarks: [Landmark]) -> List<Step> {
  claim every step in result {
    phrasebook.is_pattern_of(step, pattern)
      and step.ordinal?.is_taught != false
      and if step.landmark is some(label) { landmarks.has(label) }
  }

  claim every step: Step {
    if is_plain_step_of(pattern, step) { result.has(step) }
  }

  ordinals = fillings(pattern.ordinal, taught_ordinals())
  sides = fillings(pattern.side, Side.all)

  var steps = List<Step>()
  for landmarks_done, landmark in fillings(pattern.landmark, landmarks) {
    invariant every step: Step {
      if landmarks_done > 0 and is_plain_step_of(pattern, step) { steps.has(step) }
    }

    for done, ordinal in ordinals {
      invariant every earlier in ordinals[..done] {
        every side in sides { steps.has(Step { landmark, ordinal: earlier, side }) }
      }

      for side in sides { steps.push(Step { landmark, ordinal, side }) }
    }
  }

  steps
}

// Whether the step has one of the patterns, and names no ordinal that isn't taught and no landmark
// that the town lacks.
pub spec fn is_allowed(town: Town, patterns: [Pattern], step: Step) -> Bool {
  (any pattern in patterns { phrasebook.is_pattern_of(step, pattern) })
    and step.ordinal?.is_taught != false
    and if step.landmark is some(landmark) { town.has_landmark(landmark) }
}

// Whether the plan can be followed from `from`, and its steps are all allowed.
pub spec fn is_plan(town: Town, patterns: [Pattern], from: Pose, plan: Plan) -> Bool {
  plan.way.start == from
    and directions.is_true_to(town, plan)
    and every step in plan.steps { is_allowed(town, patterns, step) }
}

fn options(town: Town, patterns: [Pattern], at: Progress) -> List<Option> {
  claim every option in result { is_option(town, patterns, at, option) }
  claim every step: Step {
    if is_offered(patterns, at, step) { offers(result, town, at, step) }
  }

  landmarks = town.landmarks_ahead(at.pose)
  var found = List<Option>()
  for patterns_done, pattern in patterns {
    if pattern.landmark and landmarks.is_empty() { continue }
    filled = steps_of(pattern, landmarks)
    found.reserve(filled.size)
    for done, step in filled {
      // The earlier patterns' steps stay on offer, as this one's are added.
      invariant every each: Step {
        if is_offered(patterns[..patterns_done], at, each) { offers(found, town, at, each) }
      }

      invariant every each in filled[..done] {
        if is_offered(patterns, at, each) { offers(found, town, at, each) }
      }

      if is_clear(town, at, step) and directions.follow_step(town, at.pose, step) is some(leg) {
        found.push(Option { pattern, step, leg })
      }
    }
  }

  found
}

// The steps that can come after the plan's, if `remaining` more are to follow. Each step but the
// last turns, or leads up to a turn, and the last walks to a door.
fn next_options(town: Town, patterns: [Pattern], plan: Plan, remaining: Int) -> List<Option> {
  claim every option in result { is_option(town, patterns, progress_of(plan), option) }

  at = progress_of(plan)
  must_turn = not plan.steps.is_empty() and not at.has_just_turned
  fitting = patterns.filter(pattern => match remaining {
    0 => not pattern.side
    _ if must_turn => pattern == :turn
    1 => pattern.side
    else => true
  })

  options(town, fitting, at)
}

// Returns `length` random steps, or none if they ran into a corner. Any of the `wanted` landmarks
// that comes in sight is named, since chance alone seldom finds a particular one.
pub fn wander(
  town: Town,
  patterns: [Pattern],
  from: Pose,
  length: Int,
  edit rng: Rng,
  wanted: [Landmark] = [],
) -> Plan? {
  claim if result is some(plan) {
    plan.steps.size == max(length, 0) and is_plan(town, patterns, from, plan)
  }

  var plan = Plan.empty(from)
  for remaining in reverse 0..length {
    var possible = next_options(town, patterns, plan, remaining)
    preferred = possible.filter(option => {
      option.step.landmark is some(landmark)
        and wanted.has(landmark)
        and plan.steps.all(earlier => earlier.landmark != landmark)
    })

    if not preferred.is_empty() { possible = preferred }

    // Choosing the pattern first keeps those with many fillings from crowding out the rest.
    chosen = try rng.choice(Set.of(possible.map(option => option.pattern)).keys())
    option = try rng.choice(possible.filter(each => each.pattern == chosen))
    proof one_step_more(town, patterns, from, plan, option)
    plan.add(option.step, option.leg)
  }

  plan
}

// Returns directions of `length` steps for every route that lets them name a `wanted` landmark,
// once for each landmark and each step that could name it. The rest of their wording is left to
// chance.
pub fn routes_naming(
  town: Town,
  patterns: [Pattern],
  from: Pose,
  length: Size,
  wanted: [Landmark],
  edit rng: Rng,
) -> List<Plan> {
  claim every plan in result {
    plan.steps.size == length and is_plan(town, patterns, from, plan)
  }

  var plans: List<Plan> = [Plan.empty(from)]
  for remaining in reverse 0..length {
    invariant every plan in plans {
      plan.steps.size == length - remaining and is_plan(town, patterns, from, plan)
    }

    var longer = List<Plan>()
    for plan in plans {
      var possible = next_options(town, patterns, plan, remaining)
      rng.shuffle(edit possible)

      named = first_named(plan.steps, wanted)
      var seen = Set<(Progress, Size?)>()
      for option in possible {
        proof one_step_more(town, patterns, from, plan, option)
        first = named else wanted.find_where(label => option.step.landmark == label)
        if first is none and remaining == 0 { continue }
        if seen.add((option.after(), first)) { longer.push(plan.then(option.step, option.leg)) }
      }
    }

    plans = longer
  }

  plans.retain(plan => first_named(plan.steps, wanted) is not none)
  plans
}

// Which of the `wanted` landmarks the steps name first.
fn first_named(steps: [Step], wanted: [Landmark]) -> Size? {
  for step in steps {
    if wanted.find_where(label => step.landmark == label) is some(at) { return at }
  }

  none
}

// All that the rest of a drill depends on. `misled` is where she'd be by now, if she had taken the
// word for its partner.
data Stage { at: Progress, has_word: Bool = false, misled: Pose? = none }

// More than there are stages of a drill, so its search runs out of new ones before this many
// rounds.
const max_stages = max_places * max_places

// Returns some of the shortest directions that drill the word, and end at a corner that isn't
// `occupied`. It's empty if there are none of any length.
pub fn shortest_drills(
  town: Town,
  patterns: [Pattern],
  from: Pose,
  occupied: [Corner],
  drill: Drill,
) -> List<Plan> {
  claim never panics
  claim terminates
  claim every plan in result {
    is_plan(town, patterns, from, plan) and not occupied.has(plan.door())
  }

  var seen = Set.of([Stage { at: Progress { pose: from } }]), plans: List<Plan> = [Plan.empty(from)]
  for _ in 0..max_stages {
    invariant every plan in plans { is_plan(town, patterns, from, plan) }

    var longer = List<Plan>(), found = List<Plan>()
    for earlier in plans {
      for option in options(town, patterns, progress_of(earlier)) {
        proof one_step_more(town, patterns, from, earlier, option)
        plan = earlier.then(option.step, option.leg)
        stage = stage_of(town, plan, drill) else continue
        if stage.can_end(occupied) {
          found.push(plan)
        } else if found.is_empty() and seen.add(stage) {
          longer.push(plan)
        }
      }
    }

    if not found.is_empty() or longer.is_empty() { return found }
    plans = longer
  }

  []
}

// Returns none if no more steps could make the plan into a drill.
fn stage_of(town: Town, plan: Plan, drill: Drill) -> Stage? {
  claim if result is some(stage) { stage.at == progress_of(plan) }

  steps = plan.steps
  at = progress_of(plan)
  has_word = steps.any(step => step.word(drill.word.kind()) == drill.word)
  (:landmark(label), some(partner)) = (drill.word, drill.partner) else return Stage { at, has_word }
  if steps.any(step => step.landmark == partner) { return none }
  if not has_word { return Stage { at } }

  misled = try pairs.misled_way(town, steps, plan.way, label, partner)
  Stage { at, has_word, misled: misled.end() }
}

fn Stage.can_end(self, occupied: [Corner]) -> Bool {
  door = @at.pose.corner
  @has_word and not @at.has_just_turned and not occupied.has(door) and @misled?.corner != door
}

// Returns directions to `door` in as few steps as possible. The last one walks up to it.
pub fn shortest(town: Town, patterns: [Pattern], from: Pose, door: Corner, edit rng: Rng) -> Plan {
  proved require is_in_one_piece(town), has_no_dead_end(town), door != from.corner
  proved require patterns.has(:turn), patterns.has(:go_to_corner)
  claim never panics
  claim terminates
  claim is_plan(town, patterns, from, result) and result.door() == door

  start = Progress { pose: from }
  var seen = Set.of([start]), waiting = Deque<Plan>()
  waiting.push_back(Plan.empty(from))
  while waiting.pop_front() is some(plan) {
    // Every place that's been seen is explored or waiting, and none is the door. So the queue can't
    // run out, since exploring would then have found every corner.
    invariant every each in waiting.items() { is_plan(town, patterns, from, each) }
    invariant seen.has(start) and seen.size <= max_places
    invariant every each in seen { each.pose.corner != door or each.has_just_turned }
    invariant every each in seen {
      is_explored(town, seen, each) or is_waiting(waiting.items(), each)
    }

    decreases max_places - seen.size + waiting.size

    at = progress_of(plan)
    var possible = options(town, patterns, at)
    rng.shuffle(edit possible)
    prove is_plan(town, patterns, from, plan)
    prove every option in possible { is_option(town, patterns, at, option) }
    prove every each in seen {
      each == at or is_explored(town, seen, each) or is_waiting(waiting.items(), each)
    }

    spec finished = seen.size - waiting.size
    for done, option in possible {
      invariant every each in waiting.items() { is_plan(town, patterns, from, each) }
      invariant seen.has(start) and seen.size - waiting.size == finished
      invariant every each in possible[..done] { seen.has(each.after()) }
      invariant every each in seen { each.pose.corner != door or each.has_just_turned }
      invariant every each in seen {
        each == at or is_explored(town, seen, each) or is_waiting(waiting.items(), each)
      }

      proof places_are_few(seen)
      proof one_step_more(town, patterns, from, plan, option)
      after = option.after()
      if not seen.add(after) { continue }
      longer = plan.then(option.step, option.leg)
      if after.pose.corner == door and not after.has_just_turned { return longer }
      waiting.push_back(longer)
    }

    proof options_explore(town, patterns, at, possible, seen)
    proof places_are_few(seen)
  }

  proof exploring_finds_the_door(town, seen, from, door)
  panic("a town is connected and has no dead ends, so turns and corners lead everywhere")
}
