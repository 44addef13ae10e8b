import ./samples { Sample, all_but, landmark_patterns, unpaired_sample }

// The least that a file can have. The next line is line 9.
const least = """
  left = links
  right = rechts
  first = erste
  second = zweite
  third = dritte
  fourth = vierte
  turn = Nach \{side}!
  go to corner = Die \{ordinal} Ecke.

  """

fn said(file: [u8], step: Step, seed: Int = 0) -> Text {
  var rng = random.new(seed)
  Phrasebook.parse(file).say(step, edit rng).spans.map(span => span.text).join("")
}

fn complaint(file: [u8]) -> Text {
  _ = Phrasebook.parse(file) catch mistake { return mistake.message() }
  "none"
}

test "the sample has every pattern, and each of a pattern's wordings is used" {
  book = Phrasebook.parse(sample)
  expect book.patterns().size == Pattern.all.size and book.landmarks().size == 10

  step = Step { landmark: "bank", ordinal: :second, side: :left }
  var wordings = Set<Text>()
  for seed in 0..20 { wordings.add(said(sample, step, seed)) }
  expect wordings == Set.of([
    "Tome la segunda a la izquierda después del banco.",
    "Pase el banco y luego tome la segunda a la izquierda.",
  ])
}

test "spacing, case and punctuation are the teacher's" {
  file = least
    + `landmark inn = das {Gast}haus # 1`
    + "\n"
    + `go to landmark = {landmark}  = |#? {landmark}`
  expect said(file, Step { landmark: "inn" }) == `das {Gast}haus # 1  = |#? das {Gast}haus # 1`
}

test "forms count from the left, and a landmark's label isn't a phrase's name" {
  file = least
    + "landmark turn = eins | zwei | drei\n"
    + `go to landmark = {landmark:3} {landmark} {landmark:2}`
  expect said(file, Step { landmark: "turn" }) == "drei eins zwei"
  expect said(file, Step { side: :left }) == "Nach links!"
}

test "a file from a Windows editor is read" {
  expect said("\u{feff}" + least.replace("\n", "\r\n"), Step { side: :left }) == "Nach links!"
}

table LineEnd     | text: Str {
  line_feed       | "\n"
  carriage_return | "\r"
  both            | "\r\n"
}

// Puts the ends between the lines, taking them by turns.
fn saved(lines: [List<u8>], ends: [LineEnd]) -> List<u8> {
  var file = copy lines[0]
  for at, line in lines[1..] {
    end = ends[at % ends.size]

    // A line feed alone would join a carriage return that's just before it, as one end.
    file.extend(if end == :line_feed and file.ends_with("\r") { "\r\n" } else { end.text })
    file.extend(line)
  }

  file
}

fn sample_lines() -> List<List<u8>> { sample.lines().map(line => copy line) }

type LineEnds = List<LineEnd> where it.size > 0

test "a file means the same with any mix of line ends" (ends: LineEnds, has_last_end: Bool) {
  var lines = sample_lines()
  if has_last_end { lines.push([]) }
  expect Phrasebook.parse(saved(lines, ends)) == Phrasebook.parse(sample)
}

test "a mistake has its own line's number with any mix of line ends" (ends: LineEnds, place: u8) {
  // The last two of these are only found once the whole file has been read.
  (mistake, message) = each(
    (concat(["right derecha"]), "expected a name, an = and then the words"),
    (concat(["# caf", [0xe9]]), "this isn't UTF-8 text"),
    (concat([`turn = {side:2}`]), `the word for "left" has no form 2`),
    (concat(["pair = bank | museum"]), `there's no landmark "museum"`),
  )

  var lines = sample_lines()
  at = place % (lines.size + 1)
  lines.insert(at, mistake)
  expect complaint(saved(lines, ends)) == "line {at + 1}: {message}"
}

test "no other control character ends a line or a comment" {
  for code in 0..0x2030 {
    char = Char.of(u32(code)) else continue
    if char is '\n' | '\r' or not char.is_unsafe_to_print() { continue }
    expect complaint("{least}landmark inn = a{char}b")
      == "line 9: the character U+{code.hex(4).upper_ascii()} can't be shown"
    expect complaint("{least}# a{char}b\nc") == "line 10: expected a name, an = and then the words"
  }
}

test "a character that the screen would leave out is refused at its own line" {
  (lines, number, code) = each(
    ("turn = a\u{600}1 \{side}", 9, "0600"),
    ("turn = \{side}\u{180e}a", 9, "180E"),
    ("turn = \u{301}\{side}", 9, "0301"),
    ("landmark i\u{2062}nn = a", 9, "2062"),
    ("landmark \u{301}inn = a", 9, "0301"),
    ("landmark inn = a | b\u{70f}c", 9, "070F"),
    ("landmark inn = a{"\u{301}".repeat(16)}", 9, "0301"),
    ("landmark inn = a | \u{947}\ngo to landmark = \{landmark:2}", 9, "0947"),
    ("landmark inn = a\u{200b}\ngo to landmark = \{landmark}\u{947}", 10, "0947"),
  )

  expect complaint(least + lines) == "line {number}: the character U+{code} can't be shown"
}

test "what the screen does show is accepted, even a sign whose letter is across a blank" {
  lines = each<Text>(
    "landmark inn = a | \u{947}\ngo to landmark = क\{landmark:2}\u{902}",
    "landmark inn = \u{1100}\u{1161}\ngo to landmark = \{landmark}\u{11a8}",
    "landmark inn = a{"\u{301}".repeat(15)}",
    "turn = \u{feff}a\u{ad}b\u{200b}\{side}\u{2060} \u{200c}c",
    "turn = à\u{a0}\{side}\u{3000}\{side} é \{side}",
    "go to landmark = \{landmark}\u{947}",
    "# \u{180e}\u{600}",
  )

  expect complaint(least + lines) == "none"
}

test "a mistake is reported with its line" {
  (line, message) = each(
    ("left links", "expected a name, an = and then the words"),
    ("fifth = fünfte", `"fifth" isn't the name of a word or a phrase`),
    ("landmark  = x", `"landmark" isn't the name of a word or a phrase`),
    ("left = linke", `"left" is already given`),
    ("landmark inn = a | | b", "a word, or one of its forms, is empty"),
    ("landmark \u{200b} = a", "the landmark's label is empty"),
    ("landmark inn = a | Links", `this is spelled like the word for "left"`),
    ("landmark inn = a\x1b[2J", "the character U+001B can't be shown"),
    ("landmark inn = a\u{202e}b", "the character U+202E can't be shown"),
    ("landmark i\u{200f}nn = a", "the character U+200F can't be shown"),
    ("turn = a\x07 \{side}", "the character U+0007 can't be shown"),
    (`turn = Nach {side`, "a brace has no partner"),
    (`turn = Nach {Seite}`, `{Seite} isn't a blank`),
    (`turn = {side} {ordinal}`, `"turn" needs just these blanks: {side}`),
    (`take street = {side}`, `"take street" needs just these blanks: {side} {ordinal}`),
    (`turn = {side:2}`, `the word for "left" has no form 2`),
  )

  expect complaint(least + line) == "line 9: {message}"
}

test "two landmarks can't look alike, on the map or in a sentence" {
  expect complaint(least + "landmark inn = a\nlandmark Inn = b")
    == `line 10: "Inn" is already given`
  expect complaint(least + "landmark inn = caf\u{e9}\nlandmark bar = cafe\u{301}")
    == `line 10: this is spelled like the word for "inn"`
}

test "a no-break space doesn't tell two words apart" {
  expect complaint(least + "landmark bank = el banco\nlandmark bench = el\u{a0}banco")
    == `line 10: this is spelled like the word for "bank"`
}

// Each character that a file may have, and that shows as a gap or as nothing at all.
fn unseen_characters() -> List<Char> {
  var found = List<Char>()
  for code in 0..0x110000 {
    char = Char.of(u32(code)) else continue
    is_unseen = char.is_space() or unicode.is_default_ignorable(char)
    if is_unseen and not char.is_unsafe_to_print() { found.push(char) }
  }

  found
}

test "what she can't see never tells two words or labels apart, or stands for one" {
  known = least + "landmark old inn = la posada\n"
  for char in unseen_characters() {
    expect complaint("{known}landmark bar = la {char}posada")
      == `line 10: this is spelled like the word for "old inn"`
    expect complaint("{known}landmark old{char} inn = el bar")
      == "line 10: \"old{char} inn\" is already given"
    expect complaint("{known}landmark bar = {char}").starts_with("line 10: a word, or one")
    expect complaint("{known}landmark {char} = el bar").starts_with("line 10: ")
  }
}

test "what she can see does tell two words apart" {
  word = each("laposada", "la posáda", "la-posada", "la posa da")
  expect complaint(least + "landmark inn = la posada\nlandmark bar = {word}") == "none"
}

test "a file in an old encoding is refused" {
  expect complaint(concat([least, "landmark inn = caf", [0xe9]])) == "line 9: this isn't UTF-8 text"
}

test "every line of the least file is needed" {
  line = least.lines()[each(0..8)]
  expect complaint(least) == "none"
  expect complaint(least.replace(line, "")) == "there's no line for \"{line.cut('=').0.trim()}\""
}

test "a damaged sample is refused, or can still say everything" (at: u16, cut: u8, added: Text) {
  from = at % sample.size
  file = concat([sample[..from], added, sample[min(from + cut, sample.size)..]])
  book = Phrasebook.parse(file) catch _ { return }
  var rng = random.new(at)
  for pattern in book.patterns() {
    for label in book.landmarks() {
      step = Step {
        landmark: if pattern.landmark { label } else { none },
        ordinal: if pattern.ordinal { rng.choice(taught_ordinals()) } else { none },
        side: if pattern.side { rng.choice(Side.all) } else { none },
      }

      used = book.say(step, edit rng).spans.filter_map(span => span.word)
      expect Set.of(used) == Set.of(step.words())
    }
  }
}

fn pairs_in(file: [u8]) -> List<Text> {
  Phrasebook.parse(file).pairs.map(pair => "{pair.first}|{pair.second}")
}

test "the sample has two pairs" {
  expect pairs_in(sample) == ["bookshop|library", "bakery|butcher"]
}

test "a pair may come before its landmarks, and names them as labels are compared" {
  line =
    each("pair = Library | bookshop", "pair=library|BOOKSHOP", "pair = lib\u{200b}rary | bookshop")
  expect pairs_in("{line}\n{unpaired_sample.text()}") == ["library|bookshop"]
  expect pairs_in("pair = old\u{a0} inn | bank\n{sample.utf8_lossy()}landmark Old Inn = a | b | c")
    == ["Old Inn|bank", "bookshop|library", "bakery|butcher"]
}

test "a bad pair is refused at its own line, with the label as it's written there" {
  needs_two = "a pair needs two labels, with a | between them"
  (line, message) = each(
    ("pair =", needs_two),
    ("pair = bookshop", needs_two),
    ("pair = bookshop |", needs_two),
    ("pair = | bookshop", needs_two),
    ("pair = bookshop | \u{200b}", needs_two),
    ("pair = bank | church | school", needs_two),
    ("pair = bank | church |", needs_two),
    ("pair = bookshop | museum", `there's no landmark "museum"`),
    ("pair = Museum | bookshop", `there's no landmark "Museum"`),
    ("pair = left | right", `there's no landmark "left"`),
    ("pair = bank | Bank", `"Bank" is already in a pair`),
    ("pair = bank | a\x1b[2J", "the character U+001B can't be shown"),
  )

  expect complaint("{line}\n{unpaired_sample.text()}") == "line 1: {message}"
}

test "a landmark can't be in a second pair" {
  (line, label) = each(("pair = library | school", "library"), ("pair = school | BAKERY", "BAKERY"))
  expect complaint(concat([sample, line]))
    == "line {sample_lines().size + 1}: \"{label}\" is already in a pair"
}

test "pairs are refused, at the first, if no phrase names a landmark" {
  rest = Sample { patterns: all_but(landmark_patterns) }.text()
  expect complaint("{rest}pair = bookshop | library\npair = bakery | butcher")
    == "line {rest.lines().size + 1}: no phrase names a landmark, so a pair can't be tested"
}
