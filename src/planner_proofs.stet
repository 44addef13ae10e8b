// What the proof needs, to show that the planner finds directions and that they can be followed.
part of planner

// Whether the step has the pattern, and no word that a phrase file could lack.
spec fn is_plain_step_of(pattern: Pattern, step: Step) -> Bool {
  phrasebook.is_pattern_of(step, pattern)
    and step.landmark is none
    and step.ordinal?.is_taught != false
}

spec fn is_option(town: Town, patterns: [Pattern], at: Progress, option: Option) -> Bool {
  is_allowed(town, patterns, option.step)
    and directions.follow_step(town, at.pose, option.step) == option.leg
}

// Whether it's a turn on the spot or a walk to the next corner, and may come next.
spec fn is_offered(patterns: [Pattern], at: Progress, step: Step) -> Bool {
  match step {
    Step { landmark: none, ordinal: none, side: some(_) } =>
      patterns.has(:turn) and not at.has_just_turned
    Step { landmark: none, ordinal: some(:first), side: none } => patterns.has(:go_to_corner)
    else => false
  }
}

// Whether one of the options ends as the step would, if it can be followed.
spec fn offers(found: [Option], town: Town, at: Progress, step: Step) -> Bool {
  leg = directions.follow_step(town, at.pose, step) else return true
  any option in found {
    option.after() == Progress { pose: leg.to, has_just_turned: step.side is not none }
  }
}

// Whether `seen` has where a walk to the next corner would leave her, and where each turn would.
spec fn is_explored(town: Town, seen: Set<Progress>, at: Progress) -> Bool {
  (if town.ahead(at.pose, 1) is some(next) { seen.has(Progress { pose: next }) })
    and every side: Side {
      if not at.has_just_turned and town.has_street_on(at.pose, side) {
        seen.has(Progress { pose: at.pose.turned(side), has_just_turned: true })
      }
    }
}

proof fn options_explore(
  town: Town,
  patterns: [Pattern],
  at: Progress,
  found: [Option],
  seen: Set<Progress>,
) {
  require patterns.has(:turn), patterns.has(:go_to_corner)
  require every step: Step {
    if is_offered(patterns, at, step) { offers(found, town, at, step) }
  }

  require every option in found { seen.has(option.after()) }
  claim is_explored(town, seen, at)

  directions.plain_steps_can_be_followed(town, at.pose)
}

// A search that has run out of places to explore has walked up to every corner.
proof fn exploring_finds_the_door(town: Town, seen: Set<Progress>, from: Pose, door: Corner) {
  require is_in_one_piece(town), has_no_dead_end(town), seen.has(Progress { pose: from })
  require every at in seen { is_explored(town, seen, at) }
  claim any at in seen { at.pose.corner == door and not at.has_just_turned }

  poses = SpecSet.of(seen.keys().filter(at => not at.has_just_turned).map(at => at.pose))
  prove every pose: Pose { poses.has(pose) == seen.has(Progress { pose }) }
  prove every pose: Pose {
    every heading: Heading {
      if poses.has(pose)
          and heading != pose.reversed().heading
          and town.ahead(Pose { corner: pose.corner, heading }, 1) is some(next) {
        poses.has(next)
      }
    }
  } by {
    prove if poses.has(pose) { is_explored(town, seen, Progress { pose }) }
    prove every side: Side {
      if poses.has(pose) and town.has_street_on(pose, side) {
        is_explored(town, seen, Progress { pose: pose.turned(side), has_just_turned: true })
      }
    }
  }

  walking_on_leads_everywhere(town, poses, from, door)
}

proof fn places_are_few(seen: Set<Progress>) {
  claim seen.size <= max_places

  pigeonhole_in_range(
    seen.keys(),
    at => ((at.pose.corner.y * width + at.pose.corner.x) * 4 + Int(at.pose.heading)) * 2
      + Int(at.has_just_turned),
    0,
    max_places,
  )
}

spec fn is_waiting(waiting: [Plan], at: Progress) -> Bool {
  any plan in waiting { progress_of(plan) == at }
}

proof fn one_step_more(town: Town, patterns: [Pattern], from: Pose, plan: Plan, option: Option) {
  require is_plan(town, patterns, from, plan), is_option(town, patterns, progress_of(plan), option)
  claim is_plan(town, patterns, from, plan.then(option.step, option.leg))
  claim progress_of(plan.then(option.step, option.leg)) == option.after()
}
