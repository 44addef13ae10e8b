// How the screen is laid out, and what each key does.
import extra/term_ui as ui
import extra/tui { Key, Run, Style }
import ./game { Game }
import ./panel
import ./street_map

// This is room for the usual directions, so that the map keeps its size when they appear.
const min_panel_rows = 4

// This runs again after every key, so it changes the game only inside a handler.
pub fn show(edit game: Game) {
  // The panel would otherwise take the arrows to scroll by.
  ui.intercept_keys(event => event is :key(key, :plain) and handle_key(edit game, key))

  ui.with_size((columns, rows) => {
    show_header(game)
    ui.canvas((edit frame) => {
      if game.verdict is not none and game.attempt is some(attempt) {
        street_map.draw_review(edit frame, game.town, attempt)
      } else {
        street_map.draw_walk(edit frame, game)
      }
    })

    is_cut_off = show_panel(game, columns, rows / 2)
    show_keys(game, is_cut_off)
  })
}

fn handle_key(edit game: Game, key: Key) -> Bool {
  match key {
    :up => game.walk()
    :down => game.step_back()
    :left => game.turn(:left)
    :right => game.turn(:right)
    :char('a' | 'A' | ' ') => game.ask()
    :enter => if game.verdict is none { game.knock() } else { game.next_errand() }
    :char('q' | 'Q') => ui.quit()
    else => return false
  }

  true
}

fn show_header(game: Game) {
  ui.row(gap: 2, padding: (1, 0), () => {
    task = "Take {game.errand.parcel} to {game.errand.recipient}."
    ui.label(task, style: Style { bold: true }, width: :fill)
    ui.label("Delivered {game.delivered} of {game.finished}")
  })
}

// Returns true if the text needs more than `max_rows`, and so has to be scrolled.
fn show_panel(game: Game, columns: Size, max_rows: Size) -> Bool {
  content = panel.describe(game)
  paragraphs = content.paragraphs.map(paragraph => with_whole_letters(paragraph))

  // The border and the padding take two on each side, and one is always kept for the scroll bar.
  text_columns = max(columns - 5, 1)
  needed = paragraphs.sum(paragraph => tui.wrap(paragraph, text_columns).size)
  height = min(max(needed, min_panel_rows), max_rows) + 2
  ui.panel(content.title, height: :fixed(height), padding: (1, 0), () => {
    // It's named by what it holds, since a new name starts the scrolling again from the top.
    text = paragraphs.flat_map(paragraph => paragraph.map(run => run.text)).join("")
    ui.scroll("{content.title} {text}", () => {
      for paragraph in paragraphs { ui.styled_text(paragraph) }
    })
  })

  needed > max_rows
}

// The screen drops a vowel sign or an accent whose style differs from its letter's. So this moves
// each change of style to the end of the letter that it falls in.
fn with_whole_letters(paragraph: [Run]) -> List<Run> {
  var text = "", ranges = List<tui.StyledRange>()
  for run in paragraph {
    ranges.push(tui.StyledRange {
      start: text.size,
      end: text.size + run.text.size,
      style: run.style,
    })

    text.add(run.text)
  }

  tui.styled_runs(text, ranges)
}

fn show_keys(game: Game, is_cut_off: Bool) {
  is_walking = game.verdict is none
  keys = [
    (is_cut_off, "PgDn", "more"),
    (is_walking, "↑", "walk"),
    (is_walking, "← →", "turn"),
    (is_walking and game.attempt is not none, "↓", "step back"),
    (game.can_ask(), "a", if game.attempt is none { "ask" } else { "ask again" }),
    (game.can_knock(), "Enter", "knock"),
    (not is_walking, "Enter", "next errand"),
    (true, "q", "quit"),
    (not is_walking, "━━", "your route"),
    (not is_walking and game.verdict != :followed, "══", "the way"),
  ]

  var runs = List<Run>()
  for (is_shown, key, help) in keys {
    if not is_shown { continue }
    runs.push(Run { text: " {key}", style: Style { bold: true } })
    runs.push(Run { text: " {help} ", style: Style { dim: true } })
  }

  ui.styled_text(runs)
}
