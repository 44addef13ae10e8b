// bakery [FILE]
//
// Runs the drill on the terminal until the student quits.
import cli
import io
import screen_io { ScreenIo }
import system
import terminal
import extra/term_ui as ui
import ./game { Game }
import ./panel
import ./phrasebook { Phrasebook }
import ./practice
import ./view

// A language drill: follow passersby's directions through an invented town.
data Options {
  file: cli.File?,       // the teacher's phrase file, in place of the Spanish sample
  sample: Bool,          // print the sample, to start a phrase file from
  seed: Int?,            // build the same town each time
  practice: List<Text>,  // drill this word from the start
}

Options is cli.Cli {
  file as "FILE", seed as "--seed N", practice as "--practice WORD"
}

// How long the program has to finish after a signal such as SIGTERM.
const time_to_stop = 5s

// Takes over the terminal, runs the view until it ends, and then puts the terminal back.
fn run_on_screen(edit game: Game) -> ui.Ending {
  (ending, received) = terminal.full_screen(time_to_stop, screen => with ScreenIo = screen.io() {
    ui.run(
      edit game,
      ui.Options { uses_mouse: false },
      (edit draft, edit provider) => with ui.View = edit provider { view.show(edit draft) },
    )
  })

  // If a signal stopped the program, it exits by that signal once main has returned.
  if received is some(signal) { Signals.exit_with_signal(signal) }
  ending
}

fn load(file: cli.File?) -> Phrasebook {
  claim if succeeds {
    match file {
      some(named) => any io.read(path, _) returned contents {
        path == named.path() and phrasebook.is_read_from(result, contents)
      }
      none => phrasebook.is_read_from(result, phrasebook.sample)
    }
  }

  named = file else return Phrasebook.parse(phrasebook.sample)
  Phrasebook.parse(io.read(named.path()))
}

fn main() -> u8 {
  // The game is played with the phrasebook that was read.
  claim before Game.new(book, _) { last load returned loaded and identical(book, loaded) }

  options = cli.read<Options>("bakery") catch e { return cli.report(e) }
  if options.sample {
    io.write_stdout(phrasebook.sample) catch e { return io.report(1, "bakery: {e}") }
    return 0
  }

  book = load(options.file) catch e {
    return match e {
      io.Error(reason) => io.report(1, "bakery: {reason}")
      phrasebook.Mistake(mistake) => {
        io.report(1, "bakery: in the phrase file, {system.unquoted_line(mistake.message())}")
      }
    }
  }

  var game = practice.start(book, options.seed, options.practice) catch refusal {
    return io.report(1, "bakery: {system.unquoted_line(refusal.message())}")
  }

  ending = run_on_screen(edit game) catch e {
    return io.report(1, "bakery: can't use the terminal: {e}")
  }

  if game.finished > 0 {
    for line in panel.summary(game) { Console.print(line) }
  }

  match ending {
    :quit => 0
    :interrupted => 130  // as a shell reports Ctrl-C
  }
}
