// Types into the built program, PROGRAM, on a terminal of its own, and checks what it draws.
//
// This is kept to one errand. Whole screens are tested in src/view.tests.
import exec
import io
import net
import tasks
import extra/tui

// Plays the program's output on `screen`, which is a terminal emulator, until that shows `text`.
fn wait_for(terminal: net.Conn, edit screen: tui.Pane, text: Str) {
  while not screen.frame(0).text().contains(text) {
    output = tasks.limit_waits(10s, () => terminal.next()) catch _ { none }
    _ = screen.push(output else panic("it didn't show {text}, but {screen.frame(0).text()}"))
  }
}

// Starts the command, asks the way and waits for `reply`, and then walks off, knocks and quits.
fn run_errand(command: exec.Command, reply: Str) {
  options = exec.Start {
    input: :terminal,
    output: :terminal,
    rows: 24,
    columns: 80,
    input_permit: exec.any_input(),
  }

  :started(child) = exec.start(command, options) else panic("it didn't start")
  terminal = Exec.stream(child, :input) else panic("it has no terminal")
  var screen = tui.Pane.new(80, 24, 0)
  wait_for(terminal, edit screen, "Press a to ask")

  // Every corner has a street that runs ahead or behind, so these keys walk at least a block.
  walk = "\x1b[A\x1b[D\x1b[D\x1b[A"
  turns: List<(Str, Str)> = [
    ("a", reply),
    (walk, "Enter knock"),
    ("\r", "next errand"),
    ("q", "You delivered"),
  ]
  for (keys, text) in turns {
    terminal.add(keys.bytes)
    wait_for(terminal, edit screen, text)
  }

  // Read to the end, since it can't end while the terminal's buffer is full.
  while tasks.limit_waits(10s, () => terminal.next()) is not none {}
  if not exec.wait_for_end(child) is :exited(0) { panic("it didn't end cleanly") }
}

// A file that's far larger than any teacher would write, with all three kinds of line end.
fn huge_file() -> Text {
  var file = "left = L\nright = R\nfirst = 1\nsecond = 2\nthird = 3\nfourth = 4\n"
  for number in 0..50_000 {
    file.add("landmark p{number} = Platz {number}\rturn = Nach \{side}, {number}.\r\n")
    file.add("go to corner = Bitte \{ordinal}, {number}.\n")
    file.add("go to landmark = Bitte über \{landmark}\u{301}.\n")
  }

  file
}

// Lines that put every landmark of that file in a pair.
fn all_paired() -> Text {
  List.filled_by(25_000, at => "pair = P{2 * at} | p{2 * at + 1}\n").join("")
}

fn main() {
  program = Env.get("PROGRAM") else panic("PROGRAM isn't set")
  io.save("huge.txt", huge_file())
  io.save("paired.txt", all_paired() + huge_file())
  run_errand("{program}", "says")
  run_errand("{program} huge.txt", "Bitte")
  run_errand("{program} paired.txt", "Bitte")

  // By chance alone, a town would hardly ever have these landmarks.
  practiced = List.filled_by(10_000, at => "platz {49_990 + at % 10}")
  run_errand("{program} --practice={exec.any_argument(practiced)} huge.txt", "Bitte")
  run_errand("{program} paired.txt --practice={exec.any_argument(practiced)}", "Bitte")

  if not exec.output("{program} --help", timeout: 10s).contains("--practice WORD") {
    panic("--help doesn't show --practice")
  }
}
