// A Session runs the view with no terminal.
import ./grid { Side }
import ./keys { down, left, page_down, page_up, right, up }
import ./phrasebook { Phrasebook }
import ./samples { sample_game, unpaired_game, unpaired_sample }
import ./students { ask_the_way, attempt_of, follow_directions, panel_rows }

// Types the keys, and returns the text on the screen.
fn press(edit game: Game, keys: Str, size: (Int, Int) = (80, 24)) -> Text {
  var session = ui.Session.new(size)
  press_in(edit session, edit game, keys)
}

// The same, in a session that goes on, and so remembers how far the panel is scrolled.
fn press_in(edit session: ui.Session, edit game: Game, keys: Str) -> Text {
  session.send_keys(keys)
  session.render((edit provider) => with ui.View = edit provider { show(edit game) }).text()
}

test "the screen shows the student and the keys" {
  var game = sample_game(1)
  screen = press(edit game, "")
  expect screen.contains("▲") and screen.contains("quit")
}

test "the last row offers just the keys that work" {
  (pressed, offered) = each<(Text, Text)>(
    ("", " ↑ walk  ← → turn  a ask  q quit"),
    ("a", " ↑ walk  ← → turn  ↓ step back  a ask again  q quit"),
    ("a{up}", " ↑ walk  ← → turn  ↓ step back  Enter knock  q quit"),
    ("a{up}{left}{up}\r", " Enter next errand  q quit  ━━ your route  ══ the way"),
    ("a{up}{right}{up}\r", " Enter next errand  q quit  ━━ your route"),
  )

  var game = sample_game(7)
  expect press(edit game, pressed).lines().last() == offered
}

test "if she walks off without asking, she can't ask, knock or step back there" {
  var game = sample_game(7)
  screen = press(edit game, up)
  expect panel_rows(screen)[0]
    == "Mei's door isn't on the map. Walk to a passerby ☺ and ask the way."
  expect screen.lines().last() == " ↑ walk  ← → turn  q quit"
  for key in ["a", "\r", down] { expect press(edit game, key) == screen }
}

test "the arrows turn, walk and step back" {
  var game = unpaired_game(3)
  start = game.pose
  _ = press(edit game, "a{left}")
  expect game.pose == start.turned(:left)
  expect press(edit game, "{right}{up}").contains("┃") and game.pose == start.advanced(1)
  expect not press(edit game, down).contains("┃") and game.pose == start
}

test "what's on her right is on the screen's right, whichever way she faces" {
  var game = sample_game(each(0..10))
  screen = press(edit game, left.repeat(each(0..4)), (160, 40))
  row = screen.lines().first_where(line => line.contains("▲")) else panic("she isn't drawn")
  (on_left, some(on_right)) = row.cut_text("▲") else panic("she isn't drawn")
  for (side, drawn) in [(Side.left, on_left), (Side.right, on_right)] {
    next = game.pose.turned(side).advanced(1) else panic("passersby keep away from the edge")
    if game.town.landmark_at(next.corner) is some(label) { expect drawn.contains(label) }
    beside = if side == :left { drawn.trim_end().ends_with("─") } else { drawn.starts_with("☺ ─") }
    expect beside == game.town.has_street_on(game.pose, side)
  }
}

test "the door is hidden until she knocks" {
  var game = unpaired_game(3)
  expect not press(edit game, "a{up}").contains("⌂")
  screen = press(edit game, "\r")
  expect screen.contains("A stranger answers") and screen.contains("✗") and screen.count("⌂") == 2
  expect press(edit game, "\r").contains("Delivered 0 of 1")
}

test "each of the keys for asking asks" {
  var game = unpaired_game(3)
  expect press(edit game, each("a", "A", " ")).contains("says") and game.attempt is not none
}

test "asking again from the same spot repeats the reply, which then counts once" {
  var game = sample_game(1, [:ordinal(:fourth)])
  first = press(edit game, "a")
  expect panel_rows(first).any(row => row.contains("cuarta"))
  expect press(edit game, each<Text>("a", "{left}{right}a", "{up}{down}a")) == first

  follow_directions(edit game)
  game.knock()
  expect game.verdict == :followed and game.notebook.doubt(:ordinal(:fourth)) == 2
}

test "the review draws her route to where she knocked, and the way to the door" {
  // She's told to turn right at the second corner, and turns left there.
  var game = unpaired_game(7)
  screen = press(edit game, "a{up}{up}{left}{up}{up}{up}\r")
  row = screen.lines().first_where(line => line.contains("✗")) else panic("her knock isn't drawn")
  (hers, some(rest)) = row.cut_text("bookshop") else panic("that corner isn't on this row")
  expect hers.trim_start().starts_with("✗market━") and not hers.contains("═")
  expect rest.starts_with("═") and rest.contains("═⌂school") and not rest.contains("━")
}

// The help's lines after the first, which is about the errand.
const conventions: List<Text> = [
  "Directions start from where you stand and face. Knock where they end.",
  "Counting begins at the next corner, or the next one after a landmark.",
  "A landmark that's named is always the one straight ahead.",
]

// In town 108, one church is five blocks on from her turn, and the other is three blocks away.
test "the help and the sample say that the church is the one straight ahead" {
  var game = unpaired_game(108)
  help = press(edit game, "")
  expect panel_rows(help)
    == ["Theo's door isn't on the map. Here's a passerby. Press a to ask the way."] + conventions
  expect not help.contains("PgDn")
  expect panel_rows(press(edit game, "a"))
    == ["Tome la primera calle a la derecha.", "Camine todo recto hasta la iglesia."]

  review = press(edit game, "{up}{right}{up.repeat(5)}\r")
  expect review.contains("Theo opens the door") and review.contains("You followed every word.")
}

test "if she knocks at the nearer church, the gloss says which was meant" {
  var game = unpaired_game(108)
  review = press(edit game, "a{up}{right}{up}{up}{left}{up}\r")
  expect review.contains("A stranger answers") and review.contains("✗church")
  expect panel_rows(review) == [
    "No single mix-up fits your route. Here's what was said:",
    "Tome la primera calle a la derecha.  (first right)",
    "Camine todo recto hasta la iglesia.  (straight on to the church)",
  ]
}

test "the words to watch for come after the help, with no need to scroll" {
  var game = unpaired_game(7)
  help = press(edit game, "a{up}{up}{left}{up}{up}{up}\r\r")
  expect panel_rows(help)[1..] == conventions + ["Watch for: derecha"]
  expect not help.contains("PgDn")
}

test "if the teacher's phrase doesn't say to go straight on, the help does, and her phrase stays" {
  file = unpaired_sample.text().replace("Camine todo recto hasta", "Camine hasta")
  var game = Game.new(Phrasebook.parse(file), 108)
  expect panel_rows(press(edit game, ""))[1..] == conventions
  expect panel_rows(press(edit game, "a"))[1] == "Camine hasta la iglesia."
}

// The file, with another label for one landmark. Blocks are as long as the widest label.
fn game_with_label(file: [u8], label: Str, seed: Int) -> Game {
  Game.new(Phrasebook.parse(file.replace("landmark bank", "landmark {label}")), seed)
}

test "the review shows the door, though a long label makes the town wider than the screen" {
  var game = game_with_label(unpaired_sample.text(), "department store", 7)
  screen = press(edit game, "a{up}{up}{left}{up}{up}{up}\r")
  expect screen.contains("lives at ⌂") and screen.count("⌂") == 2
}

test "the review always shows the door, and her knock too if there's room for both" (
  seed: u8,
  letters: u8,
  turns: List<Side?>,
) {
  // `reach` is how many blocks apart two corners can be, and both fit with the longest label.
  (size, reach) = each(((80, 24), 3), ((60, 20), 2), ((40, 16), 1))
  var game = game_with_label(phrasebook.sample, "x".repeat(1 + letters % 16), seed)
  _ = press(edit game, "a{up}{left}{left}{up}")
  for turn in turns.first_items(12) {
    if turn is some(side) { game.turn(side) }
    game.walk()
  }

  screen = press(edit game, "\r", size)
  map = screen.lines().filter(row => not row.contains("lives at")).join("\n")
  (across, ahead) = game.pose.offset_of(attempt_of(game).reply.door())
  expect map.contains("⌂")
  if 0 < max(across.abs(), ahead.abs()) <= reach { expect map.contains("✗") }
}

test "every sentence of the sample is on the screen, whole" (seed: u8) {
  var game = sample_game(seed)
  for _ in 0..7 {
    ask_the_way(edit game)
    asked = press(edit game, "")
    follow_directions(edit game)
    knocked = press(edit game, "\r")
    expect knocked.contains("opens the door") and not knocked.contains("✗")
    for sentence in attempt_of(game).reply.sentences {
      text = sentence.spans.map(span => span.text).join("")
      expect asked.contains("│ {text} ") and knocked.contains("│ {text} ")
    }

    _ = press(edit game, "\r")
  }
}

// Every reply from this book ends with `phrase`.
fn game_with(phrase: Str) -> Game {
  words = "left = L\nright = R\nfirst = 1\nsecond = 2\nthird = 3\nfourth = 4\n"
  Game.new(Phrasebook.parse("{words}turn = \{side}\ngo to corner = \{ordinal}{phrase}"), 1)
}

test "other scripts and odd spacing reach the screen unchanged" {
  phrase = each(
    "つ目の角まで行ってください。",
    "e  rue\u{a0}!",
    " मोड़ पर जाइए",
    " cafe\u{301}",
    " می\u{200c}روید",
  )
  var game = game_with(phrase)
  expect press(edit game, "a").contains(phrase)
}

test "a blamed word is still marked, along with the sign on its last letter" {
  marked = Style { underline: true }
  paragraph: List<Run> = [
    Run { text: "la " },
    Run { text: "cafe", style: marked },
    Run { text: "\u{301} noir" },
  ]
  expect with_whole_letters(paragraph)
    == [Run { text: "la " }, Run { text: "cafe\u{301}", style: marked }, Run { text: " noir" }]
}

test "a phrase that's too long for the screen can be scrolled to its end" {
  var game = game_with("{" und weiter".repeat(200)} Ende")
  screen = press(edit game, "a")
  expect screen.contains("PgDn") and not screen.contains("Ende")
  expect press(edit game, page_down.repeat(5)).contains("Ende")
}

test "on a small screen, PgDn shows the end of the help, and PgUp its start again" {
  var game = sample_game(7), session = ui.Session.new((40, 12))
  first = press_in(edit session, edit game, "")
  expect not first.contains("the one straight ahead.")
  expect press_in(edit session, edit game, page_down).contains("the one straight ahead.")
  expect press_in(edit session, edit game, page_up) == first
}

test "a reply whose rows reach the panel's edge isn't cut short" {
  // The sentence would just fill three rows of 76 columns.
  var game = game_with("{"x".repeat(222)} Ende")
  expect press(edit game, "a").contains("Ende")
}

// What's in sight inside the panel, less its spaces, which wrapping moves.
fn text_in_sight(screen: Str) -> Text {
  panel_rows(screen).join("").replace("┃", "").replace(" ", "")
}

// All that the panel has to say, in the same form.
fn text_to_read(game: Game) -> Text {
  runs = panel.describe(game).paragraphs.flat_map(paragraph => paragraph)
  runs.map(run => run.text).join("").replace(" ", "")
}

test "at any width, the panel shows all of its text, or else offers PgDn" {
  size = (each(20..100), each(16, 24))
  var game = sample_game(size.0)
  for keys in ["", "a", "{up}{left}{left}{up}\r"] {
    screen = press(edit game, keys, size)
    expect screen.contains("PgDn") == (text_in_sight(screen) != text_to_read(game))
  }
}

test "if she asks the same passerby again, the new reply is shown from its start" {
  var game = game_with(" und weiter".repeat(100)), session = ui.Session.new((80, 24))
  for keys in ["a", page_down, left] { _ = press_in(edit session, edit game, keys) }
  screen = press_in(edit session, edit game, "a")
  expect text_to_read(game).starts_with(text_in_sight(screen))
}

test "whatever she has scrolled, a new text is shown from its start" (seed: u8, moves: List<u8>) {
  keys = ["a", "a", left, right, up, down, "\r"]
  var game = sample_game(seed), session = ui.Session.new((30, 9)), shown = ""
  for move in moves.first_items(12) {
    screen = press_in(edit session, edit game, keys[move % keys.size])
    if text_to_read(game) != shown { expect text_to_read(game).starts_with(text_in_sight(screen)) }
    shown = text_to_read(game)
    _ = press_in(edit session, edit game, page_down)
  }
}

test "any keys can be pressed on a screen of any size" (choices: List<u8>, columns: u8, rows: u8) {
  keys = [up, up, down, left, right, "a", "\r", page_down]
  var game = sample_game(choices.size)
  for choice in choices.first_items(20) {
    _ = press(edit game, keys[choice % keys.size], (columns, rows / 4))
  }
}

test "on the usual screen, the whole street ahead is in sight" {
  var game = sample_game(each(0..10))
  _ = press(edit game, "{left.repeat(each(0..4))}{up.repeat(6)}{left}{left}")
  screen = press(edit game, "")
  row = screen.lines().find_where(line => line.contains("▲")) else panic("she isn't drawn")
  for blocks in 1..grid.width {
    pose = game.town.ahead(game.pose, blocks) else break
    expect row - 2 * blocks > 0
    if game.town.landmark_at(pose.corner) is some(label) {
      expect screen.lines()[row - 2 * blocks].contains(label)
    }
  }
}
