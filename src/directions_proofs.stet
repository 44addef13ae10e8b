// Lemmas about following directions.
part of directions

// If no step leaves a choice, two ways that begin together stay together.
proof fn ways_agree(town: Town, steps: [Step], way: Way, other: Way, count: Int) {
  require 0 <= count <= way.legs.size <= steps.size
  require is_way(town, steps, other), other.start == way.start
  require every at, leg in way.legs {
    leg.from == pose_after(way, at) and is_only_leg(town, steps[at], leg)
  }

  claim every at in 0..count { other.legs[at] == way.legs[at] }

  if count > 0 { ways_agree(town, steps, way, other, count - 1) }
}

// A plan leaves no choice at any step, so there's no other way to follow it.
pub proof fn a_plan_has_one_way(town: Town, plan: Plan) {
  require is_true_to(town, plan)
  claim is_only_way(town, plan.steps, plan.way)

  prove every other: Way {
    if other.start == plan.way.start and is_way(town, plan.steps, other) { other == plan.way }
  } by {
    ways_agree(town, plan.steps, plan.way, other, plan.steps.size)
  }
}

// A route that passes the way's corners ends where the way does.
pub proof fn ends_at_the_door(town: Town, steps: [Step], way: Way, route: [Corner]) {
  require is_way(town, steps, way)
  claim if passes(way, route) {
    (route.last() else way.start.corner) == pose_after(way, way.legs.size).corner
  }

  legs_end_there(town, steps, way, way.legs.size)
}

proof fn legs_end_there(town: Town, steps: [Step], way: Way, count: Int) {
  require is_way(town, steps, way), 0 <= count <= way.legs.size

  spec passed = way.legs[..count].flat_map(leg => points_along(leg, leg.blocks))
  spec end = pose_after(way, count).corner
  claim (passed.last() else (way.start.corner.x, way.start.corner.y)) == (end.x, end.y)

  if count > 0 { legs_end_there(town, steps, way, count - 1) }
}

// If the first steps can't be followed, no later one mends that.
proof fn stays_stuck(town: Town, start: Pose, steps: [Step], count: Int) {
  require 0 <= count <= steps.size
  decreases steps.size - count
  claim if destination(town, start, steps[..count]) is none {
    destination(town, start, steps) is none
  }

  if count < steps.size { stays_stuck(town, start, steps, count + 1) }
}

// The two steps that every phrase file can say work wherever there's a street for them.
pub proof fn plain_steps_can_be_followed(town: Town, from: Pose) {
  claim follow_step(town, from, Step { ordinal: :first })?.to == town.ahead(from, 1)
  claim every side: Side {
    if town.has_street_on(from, side) {
      follow_step(town, from, Step { side })?.to == from.turned(side)
    }
  }
}

// However many streets or corners she counts off, there's an ordinal for that. So what's claimed of
// every misreading covers every miscount.
pub proof fn every_count_has_an_ordinal(town: Town, from: Pose, side: Side?, start: Blocks) {
  claim every blocks in start + 1..width {
    if is_counted(town, from, side, blocks) {
      any ordinal: Ordinal { ordinal.count == counted(town, from, side, start, blocks) }
    }
  }
}

// A step can be followed if its landmark is `start` blocks ahead, its ordinal is at most "first",
// and it has a street to turn into both there and `later` blocks ahead.
pub proof fn a_landmark_ahead_can_be_named(
  town: Town,
  from: Pose,
  step: Step,
  start: Blocks,
  later: Blocks,
) {
  require keeps_landmarks_apart(town), start < later, step.ordinal is none | some(:first)
  require step.landmark is some(label) and is_ahead(town, from, label, start)
  require is_counted(town, from, step.side, start), is_counted(town, from, step.side, later)
  claim follow_step(town, from, step) is some(leg)
    and if step.ordinal is none { leg.blocks == start } else { start < leg.blocks <= later }
}
