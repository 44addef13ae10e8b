// What directions mean, apart from any language: where they lead, and by which streets.
part directions_proofs

import ./grid { Blocks, Corner, Pose, Side, width }
import ./town { Town, keeps_landmarks_apart }
import ./words { Kind, Landmark, Ordinal, Word }

// One sentence of directions. Each part that it has is done in this order:
//
// 1. Go straight on to the landmark.
// 2. Go straight on, counting the streets on `side`, or with no side, the corners. The corner where
//    the count begins isn't counted.
// 3. Turn into the street on `side`.
pub data Step { landmark: Landmark? = none, ordinal: Ordinal? = none, side: Side? = none }

pub fn Step.word(self, kind: Kind) -> Word? {
  match kind {
    :side => :side(try @side)
    :ordinal => :ordinal(try @ordinal)
    :landmark => :landmark(try @landmark)
  }
}

pub spec fn has_word(step: Step, word: Word) -> Bool {
  match word {
    :side(side) => step.side == side
    :ordinal(ordinal) => step.ordinal == ordinal
    :landmark(label) => step.landmark == label
  }
}

pub fn Step.words(self) -> List<Word> {
  claim every word: Word { result.has(word) == has_word(self, word) }
  claim result.size <= 3

  Kind.all.filter_map(kind => @word(kind))
}

// Each word that the steps have, once.
pub fn words_of(steps: [Step]) -> List<Word> {
  claim every word: Word { result.has(word) == steps.any(step => has_word(step, word)) }
  claim result.all_distinct(word => word), result.size <= 3 * steps.size

  Set.of(steps.flat_map(step => step.words())).keys()
}

// The walk that one step asks for: straight on for some blocks, and then perhaps a turn.
pub data Leg { from: Pose, blocks: Blocks, to: Pose }

// Whether `leg` is a way to obey `step`, counting from the corner that's `start` blocks on. This
// doesn't prefer a nearer landmark to a farther one, so a step may have several readings.
pub spec fn is_reading(town: Town, step: Step, start: Blocks, leg: Leg) -> Bool {
  origin = town.ahead(leg.from, start) else return false
  end = town.ahead(leg.from, leg.blocks) else return false
  starts_right = match step.landmark {
    some(landmark) => town.landmark_at(origin.corner) == landmark
    none => start == 0
  }

  counts_right = match step.ordinal {
    some(ordinal) => is_counted(town, leg.from, step.side, leg.blocks)
      and counted(town, leg.from, step.side, start, leg.blocks) == ordinal.count
    none => leg.blocks == start
  }

  ends_right = match step.side {
    some(side) => leg.to == end.turned(side) and town.has_street(leg.to)
    none => leg.to == end
  }

  starts_right and counts_right and ends_right
}

// Whether the corner that's `blocks` ahead can be reached, and has a street on `side`, if any.
spec fn is_counted(town: Town, from: Pose, side: Side?, blocks: Int) -> Bool {
  if not 0 <= blocks < width { return false }
  pose = town.ahead(from, blocks) else return false
  if side is some(wanted) { town.has_street(pose.turned(wanted)) } else { true }
}

spec fn counted(town: Town, from: Pose, side: Side?, after: Int, through: Int) -> Int {
  range_list(after + 1, through + 1).count(blocks => is_counted(town, from, side, blocks))
}

pub spec fn obeys(town: Town, step: Step, leg: Leg) -> Bool {
  any start in 0..width { is_reading(town, step, start, leg) }
}

// Whether `leg` obeys `step`, and no other leg from the same pose does.
pub spec fn is_only_leg(town: Town, step: Step, leg: Leg) -> Bool {
  obeys(town, step, leg) and every other: Leg {
    if other.from == leg.from and obeys(town, step, other) { other == leg }
  }
}

// Returns none if the step can't be obeyed, or names a landmark that the street has twice.
pub fn follow_step(town: Town, from: Pose, step: Step) -> Leg? {
  claim never panics
  claim terminates
  claim if result is some(leg) { leg.from == from and is_only_leg(town, step, leg) }
  claim if keeps_landmarks_apart(town) and result is none {
    every leg: Leg { not (leg.from == from and obeys(town, step, leg)) }
  }

  start = if step.landmark is some(landmark) { try find_landmark(town, from, landmark) } else { 0 }
  blocks = match step.ordinal {
    some(ordinal) => try count_off(town, from, step.side, start, ordinal)
    none => start
  }

  end = try town.ahead(from, blocks)
  side = step.side else return Leg { from, blocks, to: end }
  if town.has_street_on(end, side) { Leg { from, blocks, to: end.turned(side) } } else { none }
}

spec fn is_ahead(town: Town, from: Pose, landmark: Landmark, blocks: Blocks) -> Bool {
  town.ahead(from, blocks) is some(pose) and town.landmark_at(pose.corner) == landmark
}

fn find_landmark(town: Town, from: Pose, landmark: Landmark) -> Blocks? {
  claim if result is some(only) {
    every blocks in 0..width { is_ahead(town, from, landmark, blocks) == (blocks == only) }
  }

  claim if keeps_landmarks_apart(town) and result is none {
    every blocks in 0..width { not is_ahead(town, from, landmark, blocks) }
  }

  var found: Blocks? = none
  for blocks in 0..width {
    if town.ahead(from, blocks) is some(pose) and town.landmark_at(pose.corner) == landmark {
      if found is not none { return none }
      found = blocks
    }
  }

  found
}

fn count_off(town: Town, from: Pose, side: Side?, start: Blocks, ordinal: Ordinal) -> Blocks? {
  claim if result is some(only) {
    every blocks in 0..width {
      (blocks == only)
        == (is_counted(town, from, side, blocks)
          and counted(town, from, side, start, blocks) == ordinal.count)
    }
  }

  claim if result is none {
    every blocks in 0..width {
      not (is_counted(town, from, side, blocks)
        and counted(town, from, side, start, blocks) == ordinal.count)
    }
  }

  var count = 0
  for blocks in start + 1..width {
    invariant count == counted(town, from, side, start, blocks - 1) and count < ordinal.count

    pose = try town.ahead(from, blocks)
    if side is some(wanted) and not town.has_street_on(pose, wanted) { continue }
    count += 1
    if count == ordinal.count { return blocks }
  }

  none
}

// The legs that a whole set of directions asks for, one for each step.
pub data Way { start: Pose, legs: List<Leg> }

// Where the walker is once she has done `count` legs.
pub spec fn pose_after(way: Way, count: Int) -> Pose {
  if 0 < count <= way.legs.size { way.legs[count - 1].to } else { way.start }
}

pub fn Way.end(self) -> Pose {
  claim result == pose_after(self, @legs.size)

  @legs.last()?.to else @start
}

// Whether `route` lists the corners that the way passes, from the one after its start to its end.
pub spec fn passes(way: Way, route: [Corner]) -> Bool {
  points(route) == way.legs.flat_map(leg => points_along(leg, leg.blocks))
}

spec fn points(corners: [Corner]) -> [(Int, Int)] { corners.map(corner => (corner.x, corner.y)) }

spec fn points_along(leg: Leg, blocks: Int) -> [(Int, Int)] {
  Pose { corner, heading } = leg.from
  range_list(1, blocks + 1).map(far => (corner.x + heading.dx * far, corner.y + heading.dy * far))
}

pub fn Way.route(self) -> List<Corner> {
  claim passes(self, result)
  claim every other: List<Corner> {
    if passes(self, other) { other == result }
  }

  var corners = List<Corner>()
  for leg in @legs {
    spec before = points(corners)
    for blocks in 1..leg.blocks + 1 {
      invariant points(corners) == before + points_along(leg, blocks - 1)

      pose = leg.from.advanced(blocks) else panic("a leg stays in the town")
      corners.push(pose.corner)
    }
  }

  corners
}

pub spec fn stays_in_town(way: Way) -> Bool {
  every leg in way.legs { leg.from.advanced(leg.blocks) is not none }
}

// Whether it comes to any corner twice, counting the one where it starts.
pub fn Way.crosses_itself(self) -> Bool {
  proved require stays_in_town(self)
  claim never panics

  corners = @route() + [@start.corner]
  Set.of(corners).size < corners.size
}

pub spec fn is_way(town: Town, steps: [Step], way: Way) -> Bool {
  way.legs.size == steps.size and every at, leg in way.legs {
    leg.from == pose_after(way, at) and obeys(town, steps[at], leg)
  }
}

// Whether `way` obeys the steps, and no other way from the same pose does.
pub spec fn is_only_way(town: Town, steps: [Step], way: Way) -> Bool {
  is_way(town, steps, way) and every other: Way {
    if other.start == way.start and is_way(town, steps, other) { other == way }
  }
}

// Where the steps lead, taken one after another, or none if one of them can't be followed.
pub spec fn destination(town: Town, start: Pose, steps: [Step]) -> Pose? {
  last = steps.last() else return start
  follow_step(town, try destination(town, start, steps[..steps.size - 1]), last)?.to
}

// Returns none if one of the steps can't be followed.
pub fn follow(town: Town, start: Pose, steps: [Step]) -> Way? {
  claim if result is some(way) { way.start == start and is_only_way(town, steps, way) }
  claim if keeps_landmarks_apart(town) and result is none {
    every way: Way { not (way.start == start and is_way(town, steps, way)) }
  }

  claim match result {
    some(way) => destination(town, start, steps) == way.end()
    none => destination(town, start, steps) is none
  }

  var way = Way { start, legs: [] }
  for done, step in steps {
    invariant destination(town, start, steps[..done]) == way.end()

    // No step so far has left a choice, which is what `ways_agree` needs.
    invariant way.legs.size == done
      and every at, leg in way.legs { is_only_leg(town, steps[at], leg) }

    prove every other: Way {
      if other.start == start and is_way(town, steps, other) { other.legs[done].from == way.end() }
    }

    proof stays_stuck(town, start, steps, done + 1)
    way.legs.push(try follow_step(town, way.end(), step))
  }

  prove every other: Way {
    if other.start == start and is_way(town, steps, other) { other == way }
  } by {
    // Any other way would have had to part from this one at some step.
    ways_agree(town, steps, way, other, steps.size)
  }

  way
}

// Some steps, and the way that they lead.
pub data Plan { steps: List<Step>, way: Way }

// Whether the plan's way is where its steps lead, and none of them leaves a choice.
pub spec fn is_true_to(town: Town, plan: Plan) -> Bool {
  Plan { steps, way } = plan
  destination(town, way.start, steps) == way.end()
    and way.legs.size == steps.size
    and every at, leg in way.legs {
      leg.from == pose_after(way, at) and is_only_leg(town, steps[at], leg)
    }
    and stays_in_town(way)
}

pub fn Plan.empty(start: Pose) -> Plan { Plan { steps: [], way: Way { start, legs: [] } } }

pub fn Plan.add(edit self, step: Step, leg: Leg) {
  @steps.push(step)
  @way.legs.push(leg)
}

// Returns a copy that's a step longer.
pub fn Plan.then(self, step: Step, leg: Leg) -> Plan {
  Plan {
    steps: with_last(@steps, step),
    way: Way { start: @way.start, legs: with_last(@way.legs, leg) },
  }
}

// This allocates once, where `+` would copy the list and then grow it. Searches make thousands.
fn with_last<T: Copy>(items: [T], take last: T) -> List<T> {
  claim result == items + [last]

  var longer = List<T>()
  longer.reserve(items.size + 1)
  longer.extend(items)
  longer.push(last)
  longer
}

pub fn Plan.door(self) -> Corner { @way.end().corner }
