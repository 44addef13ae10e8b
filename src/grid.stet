// Positions and headings on the square grid that every town is built on.

// How many corners there are along each side of a town.
pub const width = 7

pub type Coordinate = Int where 0 <= it < width

// A distance along one street, from corner to corner.
pub type Blocks = Int where 0 <= it < width

pub table Side | opposite: Side {
  left         | :right
  right        | :left
}

pub table Heading | dx: Int | dy: Int | on_left: Heading | on_right: Heading {
  north           | 0       | -1      | :west            | :east
  east            | 1       | 0       | :north           | :south
  south           | 0       | 1       | :east            | :west
  west            | -1      | 0       | :south           | :north
}

// x grows toward the east, and y toward the south.
pub data Corner { x: Coordinate, y: Coordinate }

pub fn all_corners() -> List<Corner> {
  claim result.size == width * width and result.all_distinct(corner => corner)
  claim every corner: Corner {
    result[corner.y * width + corner.x] == corner and result.has(corner)
  }

  List.filled_by(width * width, at => Corner { x: at % width, y: at / width })
}

// Where someone stands and faces.
pub data Pose { corner: Corner, heading: Heading }

pub fn Pose.turned(self, side: Side) -> Pose {
  heading = match side {
    :left => @heading.on_left
    :right => @heading.on_right
  }

  Pose { corner: @corner, heading }
}

pub fn Pose.reversed(self) -> Pose { @turned(:left).turned(:left) }

// Goes straight ahead, whether or not there's a street. Returns none past the edge of the grid.
pub fn Pose.advanced(self, blocks: Blocks) -> Pose? {
  x = try Coordinate.of(@corner.x + @heading.dx * blocks)
  y = try Coordinate.of(@corner.y + @heading.dy * blocks)
  Pose { corner: Corner { x, y }, heading: @heading }
}

// Returns how many blocks to the right `corner` is, and how many ahead. Either may be negative.
pub fn Pose.offset_of(self, corner: Corner) -> (Int, Int) {
  (dx, dy) = (corner.x - @corner.x, corner.y - @corner.y)
  right = @heading.on_right
  (dx * right.dx + dy * right.dy, dx * @heading.dx + dy * @heading.dy)
}

test "a right turn leads to the right, and a left turn to the left" {
  pose = Pose { corner: Corner { x: 3, y: 3 }, heading: each(Heading.all) }
  expect pose.advanced(2).map(to => pose.offset_of(to.corner)) == (0, 2)
  expect pose.turned(:right).advanced(1).map(to => pose.offset_of(to.corner)) == (1, 0)
  expect pose.turned(:left).advanced(1).map(to => pose.offset_of(to.corner)) == (-1, 0)
}
