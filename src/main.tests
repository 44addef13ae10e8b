// These tests run the real main on a fake terminal. Time is simulated, so waiting takes no time.
import sockets { FakeSignals }
import system { FakeDisk, FakeEnv, FakeLog, FakeStdin, FakeStdout }
import unix { FakeTerminal }
import extra/tui
import ./keys { ctrl_c, down, left, right, up }
import ./samples { french, unpaired_sample }
import ./students { panel_rows }

with Env = FakeEnv.new(),
  Fs, Disk = FakeDisk.new(),
  Log = FakeLog.new(),
  Signals = FakeSignals.new(),
  Stdin = FakeStdin { input: [], stays_open: true },
  Stdout, Console = FakeStdout.new(),
  Terminal = FakeTerminal.new()

test "q quits, and the terminal is put back" {
  // If the q were lost, the program would rightly keep running.
  run_as_written()
  Stdin.after(1s, up)
  Stdin.after(2s, "q")
  expect main() == 0 and Terminal.mode is :normal
  expect Stdout.out.contains("▲")
}

test "Ctrl-C isn't a success" {
  run_as_written()
  Stdin.after(1s, ctrl_c)
  expect main() == 130
}

const untested_pairs = """
  “la librería” and “la biblioteca”: told apart 0, mixed up 0.
  “la panadería” and “la carnicería”: told apart 0, mixed up 0.

  """

// What the terminal is sent to leave the full screen.
const leave_screen = "\x1b[?1049l"

// The last that was drawn on the full screen.
fn last_screen() -> Text {
  var screen = tui.Pane.new(80, 24, 0)
  _ = screen.push(Stdout.out.cut_bytes(leave_screen).0)
  screen.frame(0).text()
}

// What's left on the terminal once the program has ended.
fn printed() -> Text {
  var screen = tui.Pane.new(80, 24, 0)
  _ = screen.push(Stdout.out.replace("\n", "\r\n"))
  screen.frame(0).text().lines().filter(row => not row.is_empty()).map(row => "{row}\n").join("")
}

test "Ctrl-C still prints the score, the words to practice and the pairs" {
  run_as_written()
  Env.arguments = ["--seed", "7"]
  Stdin.after(1s, "a{up}{left}{up}\r")
  Stdin.after(2s, ctrl_c)
  expect main() == 130
  expect printed()
    == "You delivered 0 of 1.\n"
      + "Practice “derecha” (right), which you may have read as left.\n"
      + untested_pairs
}

const readme: [u8] = embed "../README.md"

test "README.md's example runs as it's shown, and its French file is the one that's tested" {
  run_as_written()
  Env.arguments = ["--seed", "7"]
  Stdin.after(1s, "a{up}{left}{up}\r")
  Stdin.after(2s, "q")
  expect main() == 0
  for shown in [last_screen(), printed(), Text(french)] {
    expect readme.contains("```text\n{shown.trim_end()}\n```")
  }
}

test "a delivery counts in the top row, and a capital Q quits with no word to practice" {
  run_as_written()
  Env.arguments = ["--seed", "7"]
  Stdin.after(1s, "a{up}{right}{up}\r")
  Stdin.after(2s, "Q")
  expect main() == 0 and last_screen().lines()[0].ends_with("Delivered 1 of 1")
  expect printed() == "You delivered 1 of 1.\n" + untested_pairs
}

test "quitting prints nothing if she has walked and knocked without asking" {
  run_as_written()
  Env.arguments = ["--seed", "7"]
  Stdin.after(1s, "{up}a\r{down}")
  Stdin.after(2s, "q")
  expect main() == 0 and printed() == ""
}

test "a bad command line is refused" {
  (arguments, message) = each<(List<Text>, Text)>(
    (["--seed", "abc"], "bakery: --seed has to be an integer (see --help)"),
    (["a.txt", "b.txt"], "bakery: too many arguments for [FILE]: expected at most 1 (see --help)"),
  )

  Env.arguments = arguments
  expect main() == 2 and Log.lines == [message] and Stdout.out.is_empty()
}

test "the terminal is put back after SIGTERM" {
  run_as_written()  // If the signal were lost, the program would rightly keep running.
  Signals.after(1s, :term)
  _ = main()
  expect Terminal.mode is :normal and Signals.exit_signal == :term
}

test "it says so if there's no terminal" {
  Terminal.attached = false
  expect main() == 1 and Log.lines.any(line => line.contains("can't use the terminal"))
}

test "the printed sample, once edited, gives the town its landmarks" {
  run_as_written()
  Env.arguments = ["--sample"]
  expect main() == 0 and Stdout.out == phrasebook.sample

  Fs.files["class.txt"] = concat([Stdout.out.replace("landmark b", "landmark B")])
  Env.arguments = ["class.txt", "--seed", "1"]
  Stdin.after(1s, "q")
  expect main() == 0 and Stdout.out.contains("Bakery")
}

test "a mistake in the file is reported before the screen is taken" {
  run_as_written()
  Env.arguments = ["class.txt"]
  Fs.files["class.txt"] = concat(["# French\nleft: gauche"])
  expect main() == 1 and Stdout.out.is_empty()
  expect Log.lines
    == ["bakery: in the phrase file, line 2: expected a name, an = and then the words"]
}

test "an empty file is refused for the first line that it lacks" {
  run_as_written()
  Env.arguments = ["class.txt"]
  Fs.files["class.txt"] = []
  expect main() == 1 and Log.lines == [`bakery: in the phrase file, there's no line for "left"`]
}

test "--sample ignores a file's name, even if there's no such file" {
  run_as_written()
  Env.arguments = ["--sample", "class.txt"]
  expect main() == 0 and Stdout.out == phrasebook.sample
}

test "a missing file isn't replaced by the sample" {
  run_as_written()
  Env.arguments = ["class.txt"]
  expect main() == 1 and Log.lines == [`bakery: "class.txt": no such file or folder`]
}

test "the score is printed once the screen is put back" {
  run_as_written()
  Fs.files["class.txt"] = unpaired_sample.text().into_bytes()
  Env.arguments = ["class.txt", "--seed", "3"]
  Stdin.after(1s, "a{up}\rq")
  expect main() == 0 and Stdout.out.ends_with("You delivered 0 of 1.\n")
}

test "a wrong turn is explained on the screen, and again at the end" {
  run_as_written()
  Fs.files["class.txt"] = unpaired_sample.text().into_bytes()
  Env.arguments = ["class.txt", "--seed", "7"]
  Stdin.after(1s, "a")
  Stdin.after(2s, "{up}{up}{left}{up}{up}{up}\r")
  Stdin.after(3s, "q")
  expect main() == 0
  expect Stdout.out.contains("Al llegar a la librería, gire a la derecha.")
  expect Stdout.out.contains("Siga recto hasta la tercera esquina.")
  expect Stdout.out.contains("Your route fits reading “derecha” as left. It means right.")
  expect Stdout.out.ends_with(
    "You delivered 0 of 1.\nPractice “derecha” (right), which you may have read as left.\n"
  )
}

// Each ordinal's second form is its stem, and the phrase adds the ending.
const hindi = """
  left = बाएँ
  right = दाएँ
  first = पहला | पहल
  second = दूसरा | दूसर
  third = तीसरा | तीसर
  fourth = चौथा | चौथ
  turn = यहाँ \{side} मुड़िए।
  take street = \{ordinal:2}ी गली में \{side} मुड़िए।
  go to corner = \{ordinal:2}\u{0947} चौराहे तक सीधे जाइए।
  """

test "the review sends the terminal the vowel sign that follows the blamed word" {
  run_as_written()
  Fs.files["class.txt"] = concat([hindi])
  Env.arguments = ["class.txt", "--seed", "1"]
  Stdin.after(1s, "a{up.repeat(5)}{left}{up}\r")
  Stdin.after(2s, "q")
  expect main() == 0

  shown = last_screen()
  expect shown.contains("reading “दूसरा” as first") and shown.contains("│ दूसरे चौराहे तक सीधे जाइए। ")

  // The cursor is placed again after "दू", as in the reply.
  expect Stdout.out.cut_bytes(leave_screen).0.contains("सर\u{947}")
}

// All that a run draws if she asks the way and quits: the town, and the first reply.
fn drawn_with(arguments: List<Text>) -> List<u8> {
  Env.arguments = arguments
  Stdout.out = []
  Stdin.after(1s, "a")
  Stdin.after(2s, "q")
  expect main() == 0 and Stdout.out.contains("says")
  Stdout.out
}

test "the sample plays the same, whichever line ends it's saved with" {
  run_as_written()
  ends = each<List<Text>>(["\r"], ["\r\n"], ["\n", "\r", "\r\n"])
  var file = ""
  for at, line in phrasebook.sample.utf8_lossy().lines() { file.add(line + ends[at % ends.size]) }
  Fs.files["class.txt"] = file.into_bytes()
  expect drawn_with(["class.txt", "--seed", "7"]) == drawn_with(["--seed", "7"])
}

test "a mistake has the same line number, whichever line ends the file has" {
  run_as_written()
  end = each("\n", "\r", "\r\n")
  Env.arguments = ["class.txt"]
  Fs.files["class.txt"] = concat(["# Spanish{end}left = izquierda{end}right derecha{end}"])
  expect main() == 1
  expect Log.lines
    == ["bakery: in the phrase file, line 3: expected a name, an = and then the words"]
}

test "each run draws a new town, unless it's given a seed" {
  run_as_written()
  var unseeded = Set<List<u8>>()
  for _ in 0..5 { unseeded.add(drawn_with([])) }
  expect unseeded.size == 5
  expect drawn_with(["--seed", "7"]) == drawn_with(["--seed", "7"])
}

test "a bad pair is refused like any mistake" {
  run_as_written()
  Env.arguments = ["class.txt"]
  Fs.files["class.txt"] = concat(["pair = bookshop | museum\n", unpaired_sample.text()])
  expect main() == 1 and Stdout.out.is_empty()
  expect Log.lines == [`bakery: in the phrase file, line 1: there's no landmark "museum"`]
}

fn practice_market_with(char: Char) {
  word = "\u{1835}\u{1820}\u{182c}{char}\u{1820}"
  Fs.files["class.txt"] = concat([phrasebook.sample.replace("mercado", word)])
  Env.arguments = ["class.txt", "--seed", "1", "--practice", "el {word}"]
  Stdin.after(1s, "q")
}

test "a word that the screen would drop a character from is refused" {
  run_as_written()
  (char, code) =
    each(('\u{180e}', "180E"), ('\u{70f}', "070F"), ('\u{600}', "0600"), ('\u{6dd}', "06DD"))
  practice_market_with(char)
  expect main() == 1 and Stdout.out.is_empty()
  expect Log.lines == ["bakery: in the phrase file, line 20: the character U+{code} can't be shown"]
}

test "a word is accepted if the character that's dropped wouldn't show anyway" {
  run_as_written()
  practice_market_with(each('\u{200b}', '\u{2060}', '\u{feff}'))
  expect main() == 0 and Stdout.out.contains("Watch for: el ")
}

test "a pair's line on quitting has its words in the order of its labels" {
  run_as_written()
  Env.arguments = ["class.txt", "--seed", "3"]
  Fs.files["class.txt"] = concat(["pair = Library | bookshop\n", unpaired_sample.text()])
  Stdin.after(1s, "a{up}{left}{left}{up}\rq")
  expect main() == 0
  expect Stdout.out.ends_with(
    "You delivered 0 of 1.\n“la biblioteca” and “la librería”: told apart 0, mixed up 0.\n"
  )
}

test "turning at the bakery and walking past the butcher doesn't tell them apart" {
  run_as_written()
  Env.arguments = ["--seed", "69", "--practice", "la carnicería"]
  Stdin.after(1s, "a{right}{up}{right}{up.repeat(2)}{left}{up.repeat(4)}\r")
  Stdin.after(2s, "q")
  expect main() == 0
  expect panel_rows(last_screen()) == [
    "“Thank you!” You followed every word.",
    "Gire aquí a la derecha.",
    "Métase por la primera a la derecha.",
    "Al llegar a la panadería, gire a la izquierda.",
    "Vaya hasta la segunda esquina después de la carnicería.",
  ]

  expect printed()
    == "You delivered 1 of 1.\nPractice “la carnicería” (butcher).\n" + untested_pairs
}

test "a word to practice is watched for from the start, and quitting then prints nothing" {
  run_as_written()
  Env.arguments = ["--seed", "7", "--practice", "derecha"]
  Stdin.after(1s, "q")
  expect main() == 0 and Stdout.out.contains("Watch for: derecha")
  expect not Stdout.out.contains("You delivered") and not Stdout.out.contains("Practice")
}

test "with no word to practice, there's none to watch for, and seed 7 sends her to the school" {
  run_as_written()
  drawn = drawn_with(["--seed", "7"])
  expect not drawn.contains("Watch for")
  expect drawn.contains("Al llegar al colegio, gire a la derecha.")
  expect drawn.contains("Siga recto hasta la primera esquina.")
}

fn practicing(typed: [Text]) -> List<Text> { typed.flat_map(each => ["--practice", each]) }

test "words to practice that no knock has blamed are listed on quitting, in the order given" {
  run_as_written()
  Env.arguments = ["--seed", "3"] + practicing(["La Iglesia", "derecha", "la iglesia"])
  Stdin.after(1s, "a{up}{left}{left}{up}\r")
  Stdin.after(2s, "q")
  expect main() == 0 and Stdout.out.contains("Watch for: la iglesia, derecha")
  expect Stdout.out.ends_with("""
    You delivered 0 of 1.
    Practice “la iglesia” (church).
    Practice “derecha” (right).
    “la librería” and “la biblioteca”: told apart 0, mixed up 0.
    “la panadería” and “la carnicería”: told apart 0, mixed up 0.

    """)
}

test "the first word that can't be practiced is refused, as it was typed" {
  run_as_written()
  (typed, named) = each<(List<Text>, Text)>(
    (["el museo"], "el museo"),
    (["right"], "right"),
    (["a la iglesia"], "a la iglesia"),
    (["derecha", "Norte", "sur"], "Norte"),
  )

  Env.arguments = practicing(typed)
  expect main() == 1 and Stdout.out.is_empty()
  expect Log.lines == ["bakery: can't practice \"{named}\": the phrase file has no such word"]
}

test "words to practice are those of the teacher's file, and not of the sample" {
  run_as_written()
  Fs.files["class.txt"] = concat([phrasebook.sample.replace("derecha", "droite")])
  expect drawn_with(["--practice", "Droite", "class.txt"]).contains("Watch for: droite")
  Env.arguments = ["class.txt", "--practice", "derecha"]
  expect main() == 1
}

test "--sample ignores the words to practice" {
  run_as_written()
  Env.arguments = ["--sample", "--practice", "Norte"]
  expect main() == 0 and Stdout.out == phrasebook.sample
}
