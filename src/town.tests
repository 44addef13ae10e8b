fn generated(seed: u32, landmarks: Size = 0) -> Town {
  var rng = random.new(seed)
  Town.generate(List.filled_by(landmarks, at => "shop {at}"), edit rng)
}

test "a walk stops where the street does" {
  var town = Town.full()
  start = Pose { corner: Corner { x: 0, y: 2 }, heading: :east }
  expect town.ahead(start, 6)?.corner == Corner { x: 6, y: 2 }
  expect town.ahead(start.reversed(), 1) is none

  town.set_street(Pose { corner: Corner { x: 3, y: 2 }, heading: :west }, false)
  expect town.ahead(start, 2)?.corner == Corner { x: 2, y: 2 }
  expect town.ahead(start, 3) is none and town.ahead(start, 4) is none
}

test "a town that's cut in two, or has a corner that doesn't show, is refused" {
  var cut = Town.full(), plain = Town.full()
  for y in 0..width {
    cut.set_street(Pose { corner: Corner { x: 2, y }, heading: :east }, false)
  }

  plain.set_street(Pose { corner: Corner { x: 2, y: 0 }, heading: :south }, false)
  expect Town.full().is_well_formed() and not cut.is_well_formed() and not plain.is_well_formed()
}

test "every town is well formed, with streets that run both ways" (seed: u32) {
  town = generated(seed)
  expect town.is_well_formed() and town != Town.full() and town == generated(seed)
  for corner in grid.all_corners() {
    for heading in Heading.all {
      pose = Pose { corner, heading }
      far_end = pose.advanced(1)
      expect town.has_street(pose) == (far_end is some(end) and town.has_street(end.reversed()))
    }
  }
}

test "a town has two each of up to ten landmarks, never in line" (seed: u32, offered: u8) {
  town = generated(seed, offered)
  expect town.landmark_labels().size == min(offered, 10)
  for label in town.landmark_labels() {
    sites = grid.all_corners().filter(corner => town.landmark_at(corner) == label)
    expect sites is [a, b] and a.x != b.x and a.y != b.y
  }
}

test "a town that's full of pairs has as many gaps in its streets as any other" (seed: u32) {
  var rng = random.new(seed)
  pairs = List.filled_by(5, at => Pair { first: "a{at}", second: "b{at}" })
  town = Town.generate(pairs.flat_map(pair => [pair.first, pair.second]), edit rng, pairs)
  blocks = grid.all_corners().sum(corner => {
    [Heading.east, Heading.south].count(heading => town.has_street(Pose { corner, heading }))
  })

  expect town.is_well_formed() and blocks == 84 - 12
}
