// What the proof needs, to show that a town is in one piece, can be crossed without turning round,
// and has room for its landmarks.
part of town

// Whether no region that's cut off comes between this corner and the first.
spec fn is_joined(town: Town, corner: Corner) -> Bool {
  every region: SpecSet<Corner> {
    if is_cut_off(town, region) { region.has(corner) == region.has(Corner { x: 0, y: 0 }) }
  }
}

pub proof fn streets_run_both_ways(town: Town, pose: Pose) {
  claim town.has_street(pose) == (town.ahead(pose, 1) is not none)
  claim if town.ahead(pose, 1) is some(next) { town.ahead(next.reversed(), 1) == pose.reversed() }
}

proof fn streets_join(town: Town, pose: Pose) {
  claim if is_joined(town, pose.corner) and town.ahead(pose, 1) is some(next) {
    is_joined(town, next.corner)
  }
}

proof fn a_full_grid_is_in_one_piece(town: Town) {
  require every pose: Pose { town.has_street(pose) == (pose.advanced(1) is not none) }
  claim is_in_one_piece(town)

  prove every corner: Corner { is_joined(town, corner) } by { a_full_grid_joins(town, corner) }
}

proof fn a_full_grid_joins(town: Town, corner: Corner) {
  require every pose: Pose { town.has_street(pose) == (pose.advanced(1) is not none) }
  decreases corner.x + corner.y
  claim is_joined(town, corner)

  if corner.x > 0 {
    nearer = Corner { x: corner.x - 1, y: corner.y }
    a_full_grid_joins(town, nearer)
    streets_join(town, Pose { corner: nearer, heading: :east })
  } else if corner.y > 0 {
    nearer = Corner { x: 0, y: corner.y - 1 }
    a_full_grid_joins(town, nearer)
    streets_join(town, Pose { corner: nearer, heading: :south })
  }
}

proof fn only_streets_matter(one: Town, other: Town) {
  claim if is_in_one_piece(one)
      and has_no_dead_end(one)
      and every pose: Pose { one.has_street(pose) == other.has_street(pose) } {
    is_in_one_piece(other) and has_no_dead_end(other)
  }
}

// Whether someone in one of the poses is in another after any block that doesn't take her back.
pub spec fn is_closed_to_walking_on(town: Town, poses: SpecSet<Pose>) -> Bool {
  every pose: Pose {
    every heading: Heading {
      if poses.has(pose)
          and heading != pose.reversed().heading
          and town.ahead(Pose { corner: pose.corner, heading }, 1) is some(next) {
        poses.has(next)
      }
    }
  }
}

pub spec fn visits(poses: SpecSet<Pose>, corner: Corner) -> Bool {
  any pose: Pose { poses.has(pose) and pose.corner == corner }
}

// Nobody is told to turn round, so this shows that she never has to.
pub proof fn walking_on_leads_everywhere(
  town: Town,
  poses: SpecSet<Pose>,
  from: Pose,
  door: Corner,
) {
  require is_in_one_piece(town), has_no_dead_end(town)
  require is_closed_to_walking_on(town, poses), poses.has(from)
  claim visits(poses, door)

  region = SpecSet.of(poses.keys().map(pose => pose.corner))
  prove every corner: Corner { region.has(corner) == visits(poses, corner) }
  prove every exit: Pose {
    if visits(poses, exit.corner) and town.ahead(exit, 1) is some(next) {
      visits(poses, next.corner)
    }
  } by {
    if poses.has(exit.reversed()) {
      comes_round(town, poses, exit.reversed(), exit.reversed(), poses)
    }
  }
}

spec fn is_behind(corner: Corner, pose: Pose) -> Bool {
  corner.x + pose.heading.dx == pose.corner.x and corner.y + pose.heading.dy == pose.corner.y
}

// She walks on from `start`, turning at every corner, and has got to `now`. As the town is finite,
// she comes back to some corner. If she then faces a new way, she can retrace her steps from there.
// If she doesn't, it's her first pose that she's in again, and she has just come from behind it.
proof fn comes_round(
  town: Town,
  poses: SpecSet<Pose>,
  start: Pose,
  now: Pose,
  unvisited: SpecSet<Pose>,
) {
  require has_no_dead_end(town), is_closed_to_walking_on(town, poses)
  require poses.has(start), poses.has(now), unvisited.has(now)
  require every pose: Pose {
    if poses.has(pose) and pose != start and (pose == now or not unvisited.has(pose)) {
      any earlier: Pose {
        poses.has(earlier) and not unvisited.has(earlier) and is_behind(earlier.corner, pose)
      }
    }
  }

  decreases unvisited.size()
  claim is_met_twice(poses, now)
    or any pose: Pose { poses.has(pose) and is_behind(pose.corner, start) }

  exit = now.turned(if town.has_street_on(now, :left) { :left } else { :right })
  streets_run_both_ways(town, exit)
  if town.ahead(exit, 1) is some(next) {
    prove poses.has(next) and is_behind(now.corner, next)
    if unvisited.has(next) and next != start {
      comes_round(town, poses, start, next, unvisited.without(now))
      prove if is_met_twice(poses, next) { poses.has(exit.reversed()) }
    }
  }
}

spec fn is_met_twice(poses: SpecSet<Pose>, pose: Pose) -> Bool {
  any other: Pose {
    poses.has(other) and other.corner == pose.corner and other != pose
  }
}

pub proof fn landmarks_leave_room(town: Town, corners: [Corner]) {
  require corners.all_distinct(corner => corner)
  claim corners.count(corner => town.landmark_at(corner) is none)
    >= corners.size - town.landmark_sites()

  pigeonhole(
    corners.filter(corner => town.landmarks.has(corner)),
    corner => corner,
    town.landmarks.keys(),
  )
}

proof fn some_free_corner_is_apart(town: Town, reserved: [Corner], first: Corner) {
  require town.landmarks.size < 2 * max_landmarks, reserved.size <= 3 * max_pairs
  claim any corner: Corner {
    not town.landmarks.has(corner)
      and not reserved.has(corner)
      and corner.x != first.x
      and corner.y != first.y
  }

  // These are the corners that are left when its row and its column are taken out.
  apart = range_list(0, 36)
    .map(at => Corner { x: (first.x + 1 + at % 6) % width, y: (first.y + 1 + at / 6) % width })
  taken = town.landmarks.keys() + reserved
  if every corner in apart { taken.has(corner) } { pigeonhole(apart, corner => corner, taken) }
}
