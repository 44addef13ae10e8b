// Plays phrase files that have odd characters wherever two pieces of text meet, and reads the
// sentences back off the screen.
import arrays
import extra/term_ui as ui
import ./diagnosis
import ./game { Game }
import ./phrasebook { Phrasebook }
import ./students { attempt_of, panel_rows, walk_route }
import ./view

// Vowel signs, accents and joiners, which go with the letter before them, and letters that take
// them.
const marks: List<Text> = [
  "",
  "\u{947}",
  "\u{940}",
  "\u{301}",
  "\u{650}",
  "\u{bcd}",
  "\u{200c}",
  "\u{200d}",
  "\u{fe0f}",
  "\u{902}\u{301}",
  "क\u{94d}",
  "ष",
  "角",
  "❤",
]

// `odd` has what goes before and after each blank, and at the start and end of each word.
fn file_with(odd: [Text; 4]) -> Text {
  [before, start, end, after] = odd
  var file = ""
  for name in ["left", "right", "first", "second", "third", "fourth", "landmark x", "landmark y"] {
    file.add("{name} = {start}{name.replace(" ", "")}{end}\n")
  }

  file.add("turn = {before}\{side}{after}.\ngo to corner = {before}\{ordinal}{after}.\n")
  file + "take street after landmark = {before}\{landmark}\{ordinal}{after}\{side}\n"
}

fn rows_shown(take game: Game) -> List<Text> {
  var session = ui.Session.new((200, 60))
  screen = session.render((edit provider) => with ui.View = edit provider { view.show(edit game) })
  panel_rows(screen.text())
}

test "whichever word is blamed, the review shows each sentence as the reply did" (
  seed: u8,
  picks: [u8; 4],
) {
  set_time_limit(120s)
  odd = arrays.map(picks, pick => marks[pick % marks.size])
  var game = Game.new(Phrasebook.parse(file_with(["a" + odd[0], odd[1], odd[2], odd[3]])), seed)
  game.ask()
  said = rows_shown(game)
  for misreading in diagnosis.misreadings(game.town, attempt_of(game).reply.steps) {
    var misled = copy game
    walk_route(edit misled, (misreading.walk(game.town, game.pose) else continue).route())
    misled.knock()
    if misled.verdict is some(:misread(_)) {
      expect rows_shown(misled).last_items(said.size) == said
    }
  }
}
