// What the proof needs, to show that a generated town is in one piece.
part of town

// Whether no region that's cut off comes between this corner and the first.
spec fn is_joined(town: Town, corner: Corner) -> Bool {
  every region: SpecSet<Corner> {
    if is_cut_off(town, region) { region.has(corner) == region.has(Corner { x: 0, y: 0 }) }
  }
}

pub proof fn streets_run_both_ways(town: Town, pose: Pose) {
  claim town.has_street(pose) == (town.ahead(pose, 1) is not none)
  claim if town.ahead(pose, 1) is some(next) { town.ahead(next.reversed(), 1) == pose.reversed() }
}

proof fn streets_join(town: Town, pose: Pose) {
  claim if is_joined(town, pose.corner) and town.ahead(pose, 1) is some(next) {
    is_joined(town, next.corner)
  }
}

proof fn a_full_grid_is_in_one_piece(town: Town) {
  require every pose: Pose { town.has_street(pose) == (pose.advanced(1) is not none) }
  claim is_in_one_piece(town)

  prove every corner: Corner { is_joined(town, corner) } by { a_full_grid_joins(town, corner) }
}

proof fn a_full_grid_joins(town: Town, corner: Corner) {
  require every pose: Pose { town.has_street(pose) == (pose.advanced(1) is not none) }
  decreases corner.x + corner.y
  claim is_joined(town, corner)

  if corner.x > 0 {
    nearer = Corner { x: corner.x - 1, y: corner.y }
    a_full_grid_joins(town, nearer)
    streets_join(town, Pose { corner: nearer, heading: :east })
  } else if corner.y > 0 {
    nearer = Corner { x: 0, y: corner.y - 1 }
    a_full_grid_joins(town, nearer)
    streets_join(town, Pose { corner: nearer, heading: :south })
  }
}

proof fn only_streets_matter(one: Town, other: Town) {
  claim if is_in_one_piece(one)
      and has_no_dead_end(one)
      and every pose: Pose { one.has_street(pose) == other.has_street(pose) } {
    is_in_one_piece(other) and has_no_dead_end(other)
  }
}
