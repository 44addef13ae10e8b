// What the proof needs, to show that the planner finds directions and that they can be followed.
part of planner

spec fn is_option(town: Town, patterns: [Pattern], at: Progress, option: Option) -> Bool {
  is_allowed(town, patterns, option.step)
    and directions.follow_step(town, at.pose, option.step)?.to == option.after.pose
}
