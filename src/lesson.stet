// Chooses the directions that begin an errand, and with them its door.
import random { Rng }
import ./directions { Step }
import ./grid { Corner, Pose }
import ./phrasebook { Pattern }
import ./planner
import ./town { Town }

const tries = 200

// Directions get longer as the student delivers more.
table length_after(delivered: Size) -> Int {
  0..=1 => 2
  2..=5 => 3
  else  => 4
}

// The directions never end at one of the `occupied` corners, which have to include `from`.
pub fn choose(
  town: Town,
  patterns: [Pattern],
  from: Pose,
  occupied: [Corner],
  delivered: Size,
  edit rng: Rng,
) -> List<Step> {
  for _ in 0..tries {
    steps = planner.wander(town, patterns, from, length_after(delivered), edit rng) else continue
    if is_sensible(town, from, steps, occupied) { return steps }
  }

  free = grid.all_corners().filter(corner => not occupied.has(corner))
  planner.shortest(
    town,
    patterns,
    from,
    rng.choice(free) else panic("most corners are free"),
    edit rng,
  )
}

// Nobody would give directions that pass the same corner twice.
fn is_sensible(town: Town, from: Pose, steps: [Step], occupied: [Corner]) -> Bool {
  way = directions.follow(town, from, steps) else return false
  corners = way.route() + [from.corner]
  Set.of(corners).size == corners.size and not occupied.has(way.end().corner)
}
