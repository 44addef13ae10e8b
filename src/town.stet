// A town's streets and landmarks, and how they're laid out.
part town_proofs

import random { Rng }
import ./grid { Blocks, Corner, Heading, Pose, Side, width }
import ./places
import ./site { Site, far, near }
import ./words { Landmark, Pair }

// How many of the full grid's 84 blocks of street are built over. The gaps are what make "the
// second street on the left" differ from "the second corner". With more of them, a wrong turn would
// too often be impossible, and mix-ups would go unseen.
const built_over = 12

// A town has this many of the teacher's landmarks at most, and two of each. With only one, a
// student could make for the last landmark that's named, and skip the rest of the directions.
pub const max_landmarks = 10
pub const max_pairs = max_landmarks / 2

pub type Town {
  // Whether a street leaves each corner in each direction, by x, y and heading.
  exits: [[[Bool; 4]; width]; width] = [[[false; 4]; width]; width],
  landmarks: Map<Corner, Landmark> = Map(),
}
  // Every street leads to another corner, and runs both ways.
  claim every pose: Pose {
    if has_exit(@exits, pose) {
      pose.advanced(1) is some(end) and has_exit(@exits, end.reversed())
    }
  }

spec fn has_exit(exits: [[[Bool; 4]; width]; width], pose: Pose) -> Bool {
  exits[pose.corner.x][pose.corner.y][Int(pose.heading)]
}

// Whether no street leads out of the region.
pub spec fn is_cut_off(town: Town, region: SpecSet<Corner>) -> Bool {
  every pose: Pose {
    if region.has(pose.corner) and town.ahead(pose, 1) is some(next) { region.has(next.corner) }
  }
}

// Whether she can walk from any corner to any other: only the whole town has no way out of it.
pub spec fn is_in_one_piece(town: Town) -> Bool {
  every region: SpecSet<Corner> {
    if is_cut_off(town, region) {
      every corner: Corner { region.has(corner) == region.has(Corner { x: 0, y: 0 }) }
    }
  }
}

// Whether she can turn at every corner, whichever way she faces.
pub spec fn has_no_dead_end(town: Town) -> Bool {
  every pose: Pose {
    town.has_street_on(pose, :left) or town.has_street_on(pose, :right)
  }
}

// Returns a town with every street that the grid has room for.
pub fn Town.full() -> Town {
  claim every pose: Pose { result.has_street(pose) == (pose.advanced(1) is not none) }
  claim result.landmarks.is_empty()

  var town = Town {}
  corners = grid.all_corners()
  for done, corner in corners {
    for turns, heading in Heading.all {
      invariant every pose: Pose {
        if (corners[..done].has(pose.corner)
              or (pose.corner == corner and Int(pose.heading) < turns))
            and pose.advanced(1) is not none {
          town.has_street(pose)
        }
      }

      town.set_street(Pose { corner, heading }, true)
    }
  }

  town
}

// Whether no landmark is on the same line twice.
pub spec fn keeps_landmarks_apart(town: Town) -> Bool {
  every one: Corner {
    every other: Corner {
      if one != other
          and town.landmark_at(one) is some(label)
          and town.landmark_at(other) == label {
        one.x != other.x and one.y != other.y
      }
    }
  }
}

// Whether the pair's landmarks stand on the site, which is open, and whose start is free.
pub spec fn is_site_of(town: Town, pair: Pair, site: Site) -> Bool {
  is_open_at(town, site) and stands_on(town, pair, site)
}

spec fn stands_on(town: Town, pair: Pair, site: Site) -> Bool {
  town.landmark_at(site.pose(0).corner) is none
    and town.landmark_at(site.pose(near).corner) == pair.first
    and town.landmark_at(site.pose(far).corner) == pair.second
}

// Whether the site's street runs past both landmarks and on to the next corner, and all three of
// those corners have a street on one side. Any phrase that names a landmark then fits either.
spec fn is_open_at(town: Town, site: Site) -> Bool {
  (every blocks in 0..far + 1 { town.has_street(site.pose(blocks)) }) and any side: Side {
    town.has_street_on(site.pose(near), side)
      and town.has_street_on(site.pose(far), side)
      and town.has_street_on(site.pose(far + 1), side)
  }
}

pub spec fn has_site_for(town: Town, pair: Pair) -> Bool {
  any site: Site { is_site_of(town, pair, site) }
}

// Every pair goes in, and other landmarks fill the places that are left, the `wanted` ones first.
pub fn Town.generate(
  landmarks: [Landmark],
  edit rng: Rng,
  pairs: [Pair] = [],
  wanted: [Landmark] = [],
) -> Town {
  proved require pairs.size <= max_pairs, words.are_separate(pairs)
  proved require every pair in pairs { landmarks.has(pair.first) and landmarks.has(pair.second) }
  proved require landmarks.all_distinct(label => label)
  claim keeps_landmarks_apart(result)
  claim is_in_one_piece(result) and has_no_dead_end(result)
  claim result.landmark_sites() <= 2 * max_landmarks
  claim never panics
  claim every label: Landmark {
    if result.has_landmark(label) { landmarks.has(label) }
  }

  claim every pair in pairs { has_site_for(result, pair) }
  claim every label: Landmark {
    if pairs.size == max_pairs and result.has_landmark(label) { pairs.any(pair => pair.has(label)) }
  }

  sites = site.choose(pairs.size, edit rng)
  var town = Town.full(), removed = 0
  proof a_full_grid_is_in_one_piece(town)
  var streets = grid.all_corners().flat_map(corner => {
    [Pose { corner, heading: :east }, Pose { corner, heading: :south }]
  })

  rng.shuffle(edit streets)
  for street in streets {
    invariant is_in_one_piece(town) and has_no_dead_end(town) and town.landmarks.is_empty()
    invariant every each in sites { is_open_at(town, each) }

    spec before = town
    if removed == built_over { break }
    if not town.has_street(street) { continue }
    town.set_street(street, false)
    if town.is_well_formed() and sites.all(each => town.is_open(each)) {
      removed += 1
    } else {
      town.set_street(street, true)
    }

    proof only_streets_matter(before, town)
  }

  spec bare = town
  reserved = sites.flat_map(each => each.corners())
  town.add_pairs(pairs, sites, reserved, edit rng)

  spec paired = town
  others = landmarks.filter(label => not pairs.any(pair => pair.has(label)))
  chosen = places.fill(min(others.size, max_landmarks - 2 * pairs.size), others, wanted, edit rng)
  for done, landmark in chosen {
    invariant every _, label in town.landmarks {
      chosen[..done].has(label) or pairs.any(pair => pair.has(label))
    }

    invariant town.exits == bare.exits and town.landmarks.size <= 4 * pairs.size + 2 * done
    invariant every corner in reserved { town.landmark_at(corner) == paired.landmark_at(corner) }

    proof some_free_corner_is_apart(town, reserved, Corner { x: 0, y: 0 })
    first = rng.choice(town.free_corners(reserved)) else panic("most corners are free")
    town.add_twice(landmark, first, reserved, edit rng)
  }

  proof only_streets_matter(bare, town)
  prove every at, pair in pairs { is_site_of(town, pair, sites[at]) }
  town
}

fn Town.is_open(self, site: Site) -> Bool {
  claim result == is_open_at(self, site)

  turns = [near, far, far + 1]
  @ahead(site.pose(0), far + 1) is not none
    and Side.all.any(side => turns.all(blocks => @has_street_on(site.pose(blocks), side)))
}

fn Town.free_corners(self, reserved: [Corner]) -> List<Corner> {
  claim every corner: Corner {
    result.has(corner) == not (@landmarks.has(corner) or reserved.has(corner))
  }

  grid.all_corners().filter(corner => not @landmarks.has(corner) and not reserved.has(corner))
}

fn Town.add_pairs(edit self, pairs: [Pair], sites: [Site], reserved: [Corner], edit rng: Rng) {
  proved require @landmarks.is_empty(), words.are_separate(pairs), site.never_meet(sites)
  proved require pairs.size == sites.size <= max_pairs, reserved.size <= 3 * max_pairs
  proved require every each in sites { is_reserved(each, reserved) }
  claim never panics
  claim keeps_landmarks_apart(self), @exits == old @exits, @landmarks.size <= 4 * pairs.size
  claim every _, label in @landmarks { pairs.any(pair => pair.has(label)) }
  claim every at, pair in pairs { stands_on(self, pair, sites[at]) }

  for done, pair in pairs {
    invariant keeps_landmarks_apart(self), @exits == old @exits, @landmarks.size <= 4 * done
    invariant every _, label in @landmarks { pairs[..done].any(earlier => earlier.has(label)) }
    invariant every each in sites { @landmark_at(each.pose(0).corner) is none }
    invariant every at in 0..done { stands_on(self, pairs[at], sites[at]) }

    @add_pair(pair, sites[done], reserved, edit rng)
  }
}

spec fn is_reserved(site: Site, reserved: [Corner]) -> Bool {
  reserved.has(site.pose(0).corner)
    and reserved.has(site.pose(near).corner)
    and reserved.has(site.pose(far).corner)
}

// One of each landmark goes on the site. She can't always get to that street facing both, so the
// other two share a street that crosses it, if one has room.
fn Town.add_pair(edit self, pair: Pair, site: Site, reserved: [Corner], edit rng: Rng) {
  proved require keeps_landmarks_apart(self), every _, label in @landmarks { not pair.has(label) }
  proved require pair.first != pair.second, is_reserved(site, reserved)
  proved require @landmarks.size <= 2 * max_landmarks - 4, reserved.size <= 3 * max_pairs
  claim never panics
  claim keeps_landmarks_apart(self),
    @exits == old @exits,
    @landmarks.size <= old @landmarks.size + 4
  claim every corner, label in @landmarks {
    pair.has(label) or (old @landmarks).get(corner) == label
  }

  claim every corner in reserved {
    @landmark_at(corner)
      == if corner == site.pose(near).corner {
        some(pair.first)
      } else if corner == site.pose(far).corner {
        some(pair.second)
      } else {
        (old self).landmark_at(corner)
      }
  }

  (first, second) = (site.pose(near).corner, site.pose(far).corner)
  free = @free_corners(reserved)
  var stretches = List<(Pose, Pose)>()
  for corner in free {
    for side in Side.all {
      from = Pose { corner, heading: site.pose(0).turned(side).heading }
      to = @ahead(from, far - near) else continue
      if free.has(to.corner) and is_apart(corner, first) and is_apart(to.corner, second) {
        stretches.push((from, to))
      }
    }
  }

  // The more streets lead into it, the more errands can test the pair there.
  rng.shuffle(edit stretches)
  best = stretches.max_by(((from, to)) => @side_streets(from.reversed()) + @side_streets(to))
  @add_twice(pair.first, first, reserved, edit rng, best.map(ends => ends.0.corner))
  @add_twice(pair.second, second, reserved, edit rng, best.map(ends => ends.1.corner))
}

// How many streets she'd pass on either side, if she walked straight on as far as she could.
fn Town.side_streets(self, from: Pose) -> Int {
  claim 0 <= result <= 2 * width

  var count = 0
  for blocks in 1..width {
    pose = @ahead(from, blocks) else break
    count += Side.all.count(side => @has_street_on(pose, side))
  }

  count
}

fn is_apart(one: Corner, other: Corner) -> Bool { one.x != other.x and one.y != other.y }

// Puts the landmark at `first`, and at a free corner that's not in line, so that no street has
// both. That's `preferred`, if it's such a corner.
fn Town.add_twice(
  edit self,
  landmark: Landmark,
  first: Corner,
  reserved: [Corner],
  edit rng: Rng,
  preferred: Corner? = none,
) {
  proved require keeps_landmarks_apart(self), every _, label in @landmarks { label != landmark }
  proved require @landmarks.size < 2 * max_landmarks, reserved.size <= 3 * max_pairs
  claim never panics
  claim keeps_landmarks_apart(self), @landmarks.size <= old @landmarks.size + 2
  claim every corner, label in @landmarks {
    label == landmark or (old @landmarks).get(corner) == label
  }

  claim @landmark_at(first) == landmark
  claim every corner in reserved {
    corner == first or @landmark_at(corner) == (old self).landmark_at(corner)
  }

  apart = @free_corners(reserved).filter(corner => is_apart(corner, first))
  proof some_free_corner_is_apart(self, reserved, first)
  second = if preferred is some(corner) and apart.has(corner) {
    corner
  } else {
    rng.choice(apart) else panic("most corners are free")
  }

  @set_landmark(first, landmark)
  @set_landmark(second, landmark)
}

// Opens or closes the block in front of `pose`, from both ends. No street leaves the grid.
pub fn Town.set_street(edit self, pose: Pose, is_open: Bool) {
  claim identical(@landmarks, old @landmarks)
  claim every other: Pose {
    @has_street(other)
      == if pose.advanced(1) is some(end) and (other == pose or other == end.reversed()) {
        is_open
      } else {
        (old self).has_street(other)
      }
  }

  far_end = pose.advanced(1) else return
  for end in [pose, far_end.reversed()] {
    @exits[end.corner.x][end.corner.y][Int(end.heading)] = is_open
  }
}

pub fn Town.set_landmark(edit self, corner: Corner, landmark: Landmark) {
  @landmarks[corner] = landmark
}

pub fn Town.landmark_at(self, corner: Corner) -> read Landmark? { @landmarks.get(corner) }

pub spec fn Town.has_landmark(self, landmark: Landmark) -> Bool {
  any corner: Corner { @landmark_at(corner) == landmark }
}

// How many corners have a landmark.
pub spec fn Town.landmark_sites(self) -> Int { @landmarks.size }

// Each landmark that the town has, once.
pub fn Town.landmark_labels(self) -> List<Landmark> {
  claim every corner: Corner {
    if @landmark_at(corner) is some(label) { result.has(label) }
  }

  claim every label in result { @has_landmark(label) }

  Set.of(@landmarks.values()).keys()
}

pub fn Town.has_street(self, pose: Pose) -> Bool {
  @exits[pose.corner.x][pose.corner.y][Int(pose.heading)]
}

pub fn Town.has_street_on(self, pose: Pose, side: Side) -> Bool { @has_street(pose.turned(side)) }

// Walks straight ahead. Returns none if the street ends first.
pub fn Town.ahead(self, from: Pose, blocks: Blocks) -> Pose? {
  is_open = every block in 0..blocks { from.advanced(block) is some(pose) and @has_street(pose) }
  if is_open { from.advanced(blocks) } else { none }
}

// Whether she'd come to the landmark if she walked straight on, for a block or more.
pub spec fn lies_ahead(town: Town, from: Pose, label: Landmark) -> Bool {
  any blocks in 1..width {
    town.ahead(from, blocks) is some(pose) and town.landmark_at(pose.corner) == label
  }
}

// The nearest comes first.
pub fn Town.landmarks_ahead(self, from: Pose) -> List<Landmark> {
  claim every label in result { @has_landmark(label) }
  claim every label: Landmark { result.has(label) == lies_ahead(self, from, label) }

  var found = List<Landmark>()
  for blocks in 1..width {
    pose = @ahead(from, blocks) else break
    if @landmark_at(pose.corner) is some(label) { found.push(label) }
  }

  found
}

// One block on is the neighboring corner that she faces, and it takes a street to get there.
pub proof fn a_block_skips_no_corner(town: Town, from: Pose) {
  claim if town.ahead(from, 1) is some(to) {
    town.has_street(from) and to.heading == from.heading and from.offset_of(to.corner) == (0, 1)
  }
}

// Directions go several blocks at once and she goes one at a time, which comes to the same.
pub proof fn a_walk_goes_block_by_block(town: Town, from: Pose, blocks: Blocks) {
  claim town.ahead(from, blocks)
    == if blocks == 0 {
      some(from)
    } else if town.ahead(from, blocks - 1) is some(before) {
      town.ahead(before, 1)
    } else {
      none
    }
}

// Two streets have to meet at every corner, or a student couldn't see it to count it.
fn Town.is_well_formed(self) -> Bool {
  claim if result { is_in_one_piece(self) and has_no_dead_end(self) }

  corners_show = grid.all_corners().all(corner => [Heading.north, Heading.east].all(heading => {
    Side.all.any(side => @has_street_on(Pose { corner, heading }, side))
  }))

  corners_show and @is_connected()
}

fn Town.is_connected(self) -> Bool {
  claim if result { is_in_one_piece(self) }

  var waiting: List<Corner> = [Corner { x: 0, y: 0 }]
  var reached = Set.of(waiting)
  while waiting.pop() is some(corner) {
    invariant every each in waiting { reached.has(each) }
    invariant every each in reached { is_joined(self, each) }
    invariant reached.size <= width * width
    decreases width * width - reached.size + waiting.size

    spec finished = reached.size - waiting.size
    for heading in Heading.all {
      invariant reached.size - waiting.size == finished
      invariant every each in waiting { reached.has(each) }
      invariant every each in reached { is_joined(self, each) }

      proof streets_join(self, Pose { corner, heading })
      if @ahead(Pose { corner, heading }, 1) is some(next) and reached.add(next.corner) {
        waiting.push(next.corner)
      }
    }

    proof pigeonhole(reached.keys(), each => each, grid.all_corners())
  }

  proof pigeonhole(reached.keys(), corner => corner, grid.all_corners())
  reached.size == width * width
}
