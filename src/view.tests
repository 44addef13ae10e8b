// A Session runs the view with no terminal.
import ./students { sample_game }

const up = "\x1b[A"
const right = "\x1b[C"
const left = "\x1b[D"

// Types the keys, and returns the text on the screen.
fn press(edit game: Game, keys: Str) -> Text {
  var session = ui.Session.new((80, 24))
  session.send_keys(keys)
  session.render((edit provider) => with ui.View = edit provider { show(edit game) }).text()
}

test "the screen shows the student and the keys" {
  var game = sample_game(1)
  screen = press(edit game, "")
  expect screen.contains("▲") and screen.contains("quit")
}

test "the arrows turn and walk" {
  var game = sample_game(1)
  start = game.pose
  _ = press(edit game, left)
  expect game.pose == start.turned(:left)
  _ = press(edit game, "{right}{up}")
  expect game.pose == start.advanced(1)
}
