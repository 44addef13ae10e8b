// Plays phrase files that have odd characters wherever two pieces of text meet, and reads the
// sentences back off the screen.
import extra/term_ui as ui
import ./diagnosis
import ./game { Game }
import ./phrasebook { Mistake, Phrasebook }
import ./students { attempt_of, knock_after, panel_rows }
import ./view

// Vowel signs, accents and joiners, which go with the letter before them, and letters that take
// them.
const marks: List<Text> = [
  "",
  "\u{947}",
  "\u{940}",
  "\u{301}",
  "\u{650}",
  "\u{bcd}",
  "\u{200c}",
  "\u{200d}",
  "\u{fe0f}",
  "\u{902}\u{301}",
  "क\u{94d}",
  "ष",
  "角",
  "❤",
]

// `odd` has what goes before and after each blank, and at the start and end of each word.
fn file_with(odd: [Text]) -> Text {
  [before, start, end, after] = odd else panic("there are four places")
  var file = ""
  for name in ["left", "right", "first", "second", "third", "fourth", "landmark x", "landmark y"] {
    file.add("{name} = {start}{name.replace(" ", "")}{end}\n")
  }

  file.add("turn = {before}\{side}{after}.\ngo to corner = {before}\{ordinal}{after}.\n")
  file + "take street after landmark = {before}\{landmark}\{ordinal}{after}\{side}\n"
}

fn rows_shown(take game: Game) -> List<Text> {
  var session = ui.Session.new((200, 60))
  screen = session.render((edit provider) => with ui.View = edit provider { view.show(edit game) })
  panel_rows(screen.text())
}

test "whichever word is blamed, the review shows each sentence as the reply did" (
  seed: u8,
  picks: [u8; 4],
) {
  set_time_limit(120s)
  odd = picks.map(pick => marks[pick % marks.size])
  var game = Game.new(Phrasebook.parse(file_with(["a" + odd[0], odd[1], odd[2], odd[3]])), seed)
  game.ask()
  said = rows_shown(game)
  for misreading in diagnosis.misreadings(game.town, attempt_of(game).reply.steps) {
    var misled = copy game
    knock_after(edit misled, misreading.walk(game.town, game.pose) else continue)
    if misled.verdict is some(:misread(_)) {
      expect rows_shown(misled).last_items(said.size) == said
    }
  }
}

// Characters that the screen leaves out, always or in some places.
const awkward: List<Text> = [
  "\u{180e}",
  "\u{70f}",
  "\u{600}",
  "\u{6dd}",
  "\u{200b}",
  "\u{2060}",
  "\u{feff}",
  "\u{ad}",
  "\u{2062}",
  "\u{1100}",
  "\u{1161}",
  "\u{11a8}",
  "\u{13430}",
  "\u{301}".repeat(8),
]

// The text as it has to appear: these three wouldn't show anyway.
fn visible(text: Str) -> Text {
  text.replace("\u{200b}", "").replace("\u{2060}", "").replace("\u{feff}", "")
}

// The file has to be shown as it's written, or else refused at a line that has the character.
fn check_is_shown_or_refused(file: Str, seed: Int) {
  book = Phrasebook.parse(file) catch mistake {
    expect mistake is Mistake { line: some(number), problem: :unprintable(char) }
      and file.lines()[number - 1].contains("{char}")
    return
  }

  var game = Game.new(book, seed, [:landmark("x")])
  expect rows_shown(game).last() == visible("Watch for: {book.spelling(:landmark("x"))}")
  game.ask()
  sentences = attempt_of(game).reply.sentences
  expect rows_shown(game)
    == sentences.map(sentence => visible(sentence.spans.map(span => span.text).join("")))
}

test "a file is shown as it's written, or else refused" (seed: u8, picks: [u8?; 4]) {
  choices = marks + awkward
  check_is_shown_or_refused(
    file_with(picks.map(pick => if pick is some(at) { choices[at % choices.size] } else { "" })),
    seed,
  )
}

test "any two odd characters that meet at a blank are shown as they're written, or refused" {
  set_time_limit(120s)
  choices: List<Text> = [
    "",
    "\u{947}",
    "\u{200b}",
    "\u{600}",
    "\u{1100}",
    "\u{1161}",
    "\u{301}".repeat(8),
  ]
  (one, other) = (each(choices), each(choices))
  check_is_shown_or_refused(
    file_with(each<[Text; 4]>([one, other, "", ""], ["", "", one, other], ["", other, one, ""])),
    1,
  )
}
