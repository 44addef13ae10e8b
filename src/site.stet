// A stretch of street that's set aside for a pair, so that both of its words can be tested.
import random { Rng }
import ./grid { Corner, Heading, Pose, width }

// The rows and columns that aren't at the edge of town. Passersby stand where two of them cross.
pub type Line = Int where 1 <= it <= width - 2

// How many blocks on from a site's start, which is one in from the edge.
pub type Offset = Int where 0 <= it <= width - 2

// Where the pair's first and second landmarks go. They're in the middle of the street, so that she
// can come at them from either end. If they were next door, a student who counts one too many would
// often seem to have mixed them up.
pub const near = 1
pub const far = 3

pub data Site { line: Line, heading: Heading }

pub fn Site.pose(self, blocks: Offset) -> Pose {
  // A site starts where a passerby could stand, and not at the edge of town.
  claim if blocks == 0 {
    0 < result.corner.x < width - 1 and 0 < result.corner.y < width - 1
  }

  corner = match @heading {
    :north => Corner { x: @line, y: width - 2 - blocks }
    :east => Corner { x: 1 + blocks, y: @line }
    :south => Corner { x: @line, y: 1 + blocks }
    :west => Corner { x: width - 2 - blocks, y: @line }
  }

  Pose { corner, heading: @heading }
}

// Its start, which is left free for a passerby, and then where the two landmarks go.
pub fn Site.corners(self) -> List<Corner> {
  [@pose(0).corner, @pose(near).corner, @pose(far).corner]
}

// Whether no two of the sites share a corner.
pub spec fn never_meet(sites: [Site]) -> Bool {
  every at, site in sites {
    every other_at, other in sites {
      other_at == at
        or (other.line != site.line and (other.heading.dx == 0) == (site.heading.dx == 0))
    }
  }
}

// The sites are on different streets that all run the same way, so that none is in another's way.
pub fn choose(count: Size, edit rng: Rng) -> List<Site> {
  proved require count <= width - 2
  claim never panics
  claim result.size == count, never_meet(result)

  // Drawing a number here would change the town that each seed gives for a file with no pair.
  if count == 0 { return [] }

  axis = if rng.below(2) == 0 {
    [Heading.north, Heading.south]
  } else {
    [Heading.east, Heading.west]
  }

  var sites = List<Site>()
  lines = rng.sample(List.filled_by(width - 2, at => at + 1), count)
  for done, line in lines {
    invariant sites.size == done
      and every at, site in sites { site.line == lines[at] and axis.has(site.heading) }

    sites.push(Site { line, heading: axis[rng.below(2)] })
  }

  sites
}
