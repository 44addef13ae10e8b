// Draws the town. The map turns with the student, so that her left is the screen's left, and a
// wrong turn comes from a word and not from reading the map upside down.
import extra/tui { Frame, Style }
import ./grid { Corner, Pose, width }
import ./town { Town }

const street_style = Style { color: :numbered(245) }
const house_style = Style { color: :numbered(95) }
const landmark_style = Style { color: :cyan, bold: true }
const student_style = Style { color: :yellow, bold: true, reverse: true }

// Says where on the frame each corner goes.
type Camera {
  focus: Pose,  // This is drawn at `column` and `row`, facing up.
  column: Int,
  row: Int,
  block_columns: Int,
  block_rows: Int,
}

// Puts the student near the bottom, since directions are about what's in front of her.
fn Camera.behind(student: Pose, town: Town, frame: Frame) -> Camera {
  block_rows = (frame.rows / width).clamp(2, 4)
  Camera {
    focus: student,
    column: frame.columns / 2,
    row: frame.rows - 1 - max(block_rows, frame.rows / 4),
    block_columns: block_columns(town, frame),
    block_rows,
  }
}

// A block is long enough for its street to show between two labels, even if the town then scrolls.
fn block_columns(town: Town, frame: Frame) -> Int {
  widest = town.landmark_labels().map(label => tui.display_width(label)).max() else 0
  max((frame.columns / width).clamp(8, 18), widest + 3)
}

fn Camera.cell(self, corner: Corner) -> (Int, Int) {
  (right, ahead) = @focus.offset_of(corner)
  (@column + right * @block_columns, @row - ahead * @block_rows)
}

table junction(up: Bool, right: Bool, down: Bool, left: Bool) -> Str {
  true  | true  | true  | true  => "┼"
  true  | true  | true  | false => "├"
  true  | false | true  | true  => "┤"
  true  | true  | false | true  => "┴"
  false | true  | true  | true  => "┬"
  true  | true  | false | false => "╰"
  true  | false | false | true  => "╯"
  false | true  | true  | false => "╭"
  false | false | true  | true  => "╮"
  _     | false | _     | false => "│"
  false | _     | false | _     => "─"
}

pub fn draw(edit frame: Frame, town: Town, student: Pose) {
  camera = Camera.behind(student, town, frame)
  for corner in grid.all_corners() { draw_corner(edit frame, camera, town, corner) }
  for corner in grid.all_corners() {
    if town.landmark_at(corner) is some(label) {
      put_centered(edit frame, camera, corner, label, landmark_style)
    }
  }

  marker = if town.landmark_at(student.corner) is some(label) { "▲{label}" } else { "▲" }
  put_centered(edit frame, camera, student.corner, marker, student_style)
}

// Draws a corner, the streets that run right and down from it, and the houses between them.
fn draw_corner(edit frame: Frame, camera: Camera, town: Town, corner: Corner) {
  up = Pose { corner, heading: camera.focus.heading }
  (right, down, left) = (up.turned(:right), up.reversed(), up.turned(:left))
  (column, row) = camera.cell(corner)
  if right.advanced(1) is not none and down.advanced(1) is not none {
    houses = "░".repeat(camera.block_columns - 3)
    for below in 1..camera.block_rows { frame.put(column + 2, row + below, houses, house_style) }

    // Where a street is built over, the houses on its two sides join.
    if not town.has_street(right) and up.advanced(1) is not none {
      frame.put(column + 2, row, houses, house_style)
    }

    if not town.has_street(down) and left.advanced(1) is not none {
      for below in 1..camera.block_rows { frame.put(column - 1, row + below, "░░░", house_style) }
    }
  }

  if town.has_street(right) {
    frame.put(column + 1, row, "─".repeat(camera.block_columns - 1), street_style)
  }

  if town.has_street(down) {
    for below in 1..camera.block_rows { frame.put(column, row + below, "│", street_style) }
  }

  glyph = junction(
    town.has_street(up),
    town.has_street(right),
    town.has_street(down),
    town.has_street(left),
  )

  frame.put(column, row, glyph, street_style)
}

fn put_centered(edit frame: Frame, camera: Camera, corner: Corner, text: Str, style: Style) {
  (column, row) = camera.cell(corner)
  frame.put(column - tui.display_width(text) / 2, row, text, style)
}
