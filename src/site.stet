// A stretch of street that's set aside for a pair, so that both of its words can be tested.
import random { Rng }
import ./grid { Corner, Heading, Pose, width }

// The rows and columns that aren't at the edge of town. Passersby stand where two of them cross.
pub type Line = Int where 1 <= it <= width - 2

// How many blocks on from where a site begins, which is one in from the edge.
pub type Offset = Int where 0 <= it <= width - 2

// Someone at its start has the pair's first landmark `near` blocks ahead, and its second `far`
// blocks ahead. There's a corner beyond that, for "the first left after" it to lead to.
pub data Site { line: Line, heading: Heading, near: Offset, far: Offset }
  where 0 < near < far < width - 2

pub fn Site.pose(self, blocks: Offset) -> Pose {
  corner = match @heading {
    :north => Corner { x: @line, y: width - 2 - blocks }
    :east => Corner { x: 1 + blocks, y: @line }
    :south => Corner { x: @line, y: 1 + blocks }
    :west => Corner { x: width - 2 - blocks, y: @line }
  }

  Pose { corner, heading: @heading }
}

// Where a passerby could stand, and then where the two landmarks go.
pub fn Site.corners(self) -> List<Corner> {
  [@pose(0).corner, @pose(@near).corner, @pose(@far).corner]
}

// The sites are on different streets that all run the same way, so that none is in another's way.
pub fn choose(count: Size, edit rng: Rng) -> List<Site> {
  proved require count <= width - 2
  claim never panics
  claim result.size == count

  // A town with no pair must draw no number here, or it would no longer be the town that it was.
  if count == 0 { return [] }

  axis = if rng.below(2) == 0 {
    [Heading.north, Heading.south]
  } else {
    [Heading.east, Heading.west]
  }

  var sites = List<Site>()
  for line in rng.sample(List.filled_by(width - 2, at => at + 1), count) {
    near = rng.between(1, width - 4)
    sites.push(Site {
      line,
      heading: axis[rng.below(2)],
      near,
      far: rng.between(near + 1, width - 3),
    })
  }

  sites
}
