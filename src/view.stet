// What the screen shows, and what each key does.
import extra/term_ui as ui
import ./game { Game }
import ./street_map

// This runs again after every key, so it changes the game only inside a handler.
pub fn show(edit game: Game) {
  ui.canvas((edit frame) => street_map.draw(edit frame, game.town, game.pose))
  if ui.is_pressed(:up, help: "walk") { game.walk() }
  if ui.is_pressed(:left, help: "turn") { game.turn(:left) }
  if ui.is_pressed(:right, help: "turn") { game.turn(:right) }
  if ui.is_pressed(:char('q'), help: "quit") { ui.quit() }
  ui.key_help()
}
