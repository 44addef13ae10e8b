// Draws the town. The map turns with the student, so that her left is the screen's left, and a
// wrong turn comes from a word and not from reading the map upside down.
import extra/tui { Frame, Style }
import ./game { Attempt, Game }
import ./grid { Corner, Pose, width }
import ./town { Town }

const street_style = Style { color: :numbered(245) }
const house_style = Style { color: :numbered(95) }
const field_style = Style { color: :numbered(65) }
const landmark_style = Style { color: :cyan, bold: true }
const student_style = Style { color: :yellow, bold: true, reverse: true }
const passerby_style = Style { color: :magenta, bold: true }
const door_style = Style { color: :green, bold: true, reverse: true }
const wrong_style = Style { color: :red, bold: true, reverse: true }

// The two routes have their own lines, so that they can be told apart without color.
type Pen { across: Text, upright: Text, style: Style }

const trail_pen = Pen { across: "━", upright: "┃", style: Style { color: :yellow } }
const right_way_pen = Pen { across: "═", upright: "║", style: Style { color: :green } }

// Says where on the frame each corner goes.
type Camera {
  focus: Pose,  // This is drawn at `column` and `row`, facing up.
  column: Int,
  row: Int,
  block_columns: Int,
  block_rows: Int,
}

// Keeps the student in the middle column. If the town is too tall for the frame, she's near the
// bottom, since directions are about what's in front of her.
fn Camera.behind(student: Pose, town: Town, frame: Frame) -> Camera {
  block_rows = (frame.rows / width).clamp(2, 4)
  top_margin = max((frame.rows - 1 - (width - 1) * block_rows) / 2, 0)
  blocks_ahead =
    grid.all_corners().count(corner => student.offset_of(corner) is (0, ahead) and ahead > 0)
  Camera {
    focus: student,
    column: frame.columns / 2,
    row: min(top_margin + blocks_ahead * block_rows, frame.rows - 2),
    block_columns: block_columns(town, frame),
    block_rows,
  }
}

// Centers the whole town if it fits, and otherwise the `route` that's taken from `start`.
fn Camera.above(start: Pose, route: [Corner], town: Town, frame: Frame) -> Camera {
  scale = Camera { ..Camera.behind(start, town, frame), column: 0, row: 0 }
  town_cells = grid.all_corners().map(corner => scale.cell(corner))
  route_cells = route.map(corner => scale.cell(corner))
  cells_across = if width * scale.block_columns <= frame.columns { town_cells } else { route_cells }
  cells_down = if (width - 1) * scale.block_rows < frame.rows { town_cells } else { route_cells }
  Camera {
    ..scale,
    column: frame.columns / 2 - middle(cells_across.map(cell => cell.0)),
    row: frame.rows / 2 - middle(cells_down.map(cell => cell.1)),
  }
}

// The middle of the smallest range that holds the offsets and the start, which is at 0.
fn middle(offsets: [Int]) -> Int {
  var low = 0, high = 0
  for offset in offsets { (low, high) = (min(low, offset), max(high, offset)) }
  (low + high) / 2
}

// Moves no farther than it has to, for `text` to be in the frame when it's centered on `corner`.
fn Camera.showing(self, corner: Corner, text: Str, frame: Frame) -> Camera {
  (column, row) = @cell(corner)
  columns = tui.display_width(text)
  Camera {
    ..self,
    column: @column + shift_into_view(column - columns / 2, columns, frame.columns),
    row: @row + shift_into_view(row, 1, frame.rows),
  }
}

// How far to move `size` cells that begin at `first`. If they can't all fit, the first is shown.
fn shift_into_view(first: Int, size: Size, room: Size) -> Int {
  max(min(first, room - size), 0) - first
}

// A block is long enough for its street to show between two labels, even if the town then scrolls.
fn block_columns(town: Town, frame: Frame) -> Int {
  widest = town.landmark_labels().map(label => tui.display_width(label)).max() else 0
  max((frame.columns / width).clamp(8, 18), widest + 3)
}

fn Camera.cell(self, corner: Corner) -> (Int, Int) {
  (right, ahead) = @focus.offset_of(corner)
  (@column + right * @block_columns, @row - ahead * @block_rows)
}

table junction(up: Bool, right: Bool, down: Bool, left: Bool) -> Str {
  true  | true  | true  | true  => "┼"
  true  | true  | true  | false => "├"
  true  | false | true  | true  => "┤"
  true  | true  | false | true  => "┴"
  false | true  | true  | true  => "┬"
  true  | true  | false | false => "╰"
  true  | false | false | true  => "╯"
  false | true  | true  | false => "╭"
  false | false | true  | true  => "╮"
  _     | false | _     | false => "│"
  false | _     | false | _     => "─"
}

// What she sees as she walks: the passersby, and her own trail since she last asked.
pub fn draw_walk(edit frame: Frame, game: Game) {
  camera = Camera.behind(game.pose, game.town, frame)
  draw_streets(edit frame, camera, game.town)
  if game.attempt is some(attempt) {
    draw_route(edit frame, camera, attempt.reply.way.start.corner, attempt.route(), trail_pen)
  }

  draw_landmarks(edit frame, camera, game.town)
  for person in game.errand.passersby {
    put_centered(edit frame, camera, person.corner, " ☺ ", passerby_style)
  }

  marker = if game.can_ask() { "▲☺" } else { "▲" }
  draw_marker(edit frame, camera, game.town, game.pose.corner, marker, student_style)
}

// Her route beside the right one, turned the way that she faced when she asked.
pub fn draw_review(edit frame: Frame, town: Town, attempt: Attempt) {
  start = attempt.reply.way.start
  (walked, right_way) = (attempt.route(), attempt.reply.way.route())
  (knock, door) = (walked.last() else panic("she walks before she knocks"), attempt.reply.door())

  // If the routes don't fit, her knock matters more than the rest, and the door most of all.
  camera = Camera.above(start, walked + right_way, town, frame)
    .showing(knock, marked(town, knock, "✗"), frame)
    .showing(door, marked(town, door, "⌂"), frame)

  draw_streets(edit frame, camera, town)
  draw_route(edit frame, camera, start.corner, right_way, right_way_pen)
  draw_route(edit frame, camera, start.corner, walked, trail_pen)
  draw_landmarks(edit frame, camera, town)
  draw_marker(edit frame, camera, town, start.corner, "▲", student_style)
  draw_marker(edit frame, camera, town, knock, "✗", wrong_style)
  draw_marker(edit frame, camera, town, door, "⌂", door_style)
}

fn draw_streets(edit frame: Frame, camera: Camera, town: Town) {
  draw_fields(edit frame, camera)
  for corner in grid.all_corners() { draw_corner(edit frame, camera, town, corner) }
}

// Scatters trees and grass around the town. They're placed from its corner, so they move with it.
fn draw_fields(edit frame: Frame, camera: Camera) {
  one = camera.cell(Corner { x: 0, y: 0 })
  opposite = camera.cell(Corner { x: width - 1, y: width - 1 })
  margin = camera.block_columns / 2 + 1
  (left, right) = (min(one.0, opposite.0) - margin, max(one.0, opposite.0) + margin)
  (top, bottom) = (min(one.1, opposite.1) - 1, max(one.1, opposite.1) + 1)
  for row in 0..frame.rows {
    for column in 0..frame.columns {
      if left <= column <= right and top <= row <= bottom { continue }
      (x, y) = (column - left, row - top)
      match (x * 7 + y * y * 13 + x * y * 3).floor_mod(61) {
        0 => frame.put(column, row, "♣", field_style)
        1 | 30 => frame.put(column, row, "\"", field_style)
        else => {}
      }
    }
  }
}

fn draw_landmarks(edit frame: Frame, camera: Camera, town: Town) {
  for corner in grid.all_corners() {
    label = town.landmark_at(corner) else continue
    put_centered(edit frame, camera, corner, label, landmark_style)
  }
}

// A marker never hides a landmark's label, which the directions may name.
fn marked(town: Town, corner: Corner, marker: Str) -> Text {
  if town.landmark_at(corner) is some(label) { "{marker}{label}" } else { " {marker} " }
}

fn draw_marker(
  edit frame: Frame,
  camera: Camera,
  town: Town,
  corner: Corner,
  marker: Str,
  style: Style,
) {
  put_centered(edit frame, camera, corner, marked(town, corner, marker), style)
}

fn draw_route(edit frame: Frame, camera: Camera, start: Corner, route: [Corner], pen: Pen) {
  var from = camera.cell(start)
  for corner in route {
    to = camera.cell(corner)
    for column in min(from.0, to.0) + 1..max(from.0, to.0) {
      frame.put(column, to.1, pen.across, pen.style)
    }

    for row in min(from.1, to.1) + 1..max(from.1, to.1) {
      frame.put(to.0, row, pen.upright, pen.style)
    }

    from = to
  }
}

// Draws a corner, the streets that run right and down from it, and the houses between them.
fn draw_corner(edit frame: Frame, camera: Camera, town: Town, corner: Corner) {
  up = Pose { corner, heading: camera.focus.heading }
  (right, down, left) = (up.turned(:right), up.reversed(), up.turned(:left))
  (column, row) = camera.cell(corner)
  if right.advanced(1) is some(next) and down.advanced(1) is not none {
    houses = "░".repeat(camera.block_columns - 3)
    for below in 1..camera.block_rows { frame.put(column + 2, row + below, houses, house_style) }

    // Where a street is built over, the houses on its two sides join, unless that crowds a label.
    is_labeled = [corner, next.corner].any(end => town.landmark_at(end) is not none)
    if not town.has_street(right) and up.advanced(1) is not none and not is_labeled {
      frame.put(column + 2, row, houses, house_style)
    }

    if not town.has_street(down) and left.advanced(1) is not none {
      for below in 1..camera.block_rows { frame.put(column - 1, row + below, "░░░", house_style) }
    }
  }

  if town.has_street(right) {
    frame.put(column + 1, row, "─".repeat(camera.block_columns - 1), street_style)
  }

  if town.has_street(down) {
    for below in 1..camera.block_rows { frame.put(column, row + below, "│", street_style) }
  }

  glyph = junction(
    town.has_street(up),
    town.has_street(right),
    town.has_street(down),
    town.has_street(left),
  )

  frame.put(column, row, glyph, street_style)
}

fn put_centered(edit frame: Frame, camera: Camera, corner: Corner, text: Str, style: Style) {
  (column, row) = camera.cell(corner)
  frame.put(column - tui.display_width(text) / 2, row, text, style)
}
