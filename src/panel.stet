// The words below the map: how to play, a passerby's reply, or how the errand went.
import extra/tui { Run, Style }
import ./game { Attempt, Game, Verdict }

// Each paragraph starts on a new row, and wraps.
pub data Panel { title: Text, paragraphs: List<List<Run>> }

const good_style = Style { color: :green, bold: true }
const bad_style = Style { color: :red, bold: true }

fn plain(text: Str) -> List<Run> { [Run { text }] }

pub fn describe(game: Game) -> Panel {
  attempt = game.attempt else return Panel { title: "Which way?", paragraphs: how_to_play(game) }
  said = sentences(attempt)
  verdict = game.verdict else return Panel { title: "{attempt.speaker} says", paragraphs: said }
  Panel { title: "You knock", paragraphs: [outcome(game, verdict)] + said }
}

fn how_to_play(game: Game) -> List<List<Run>> {
  advice = if game.can_ask() {
    "Here's a passerby. Press a to ask the way."
  } else {
    "Walk to a passerby ☺ and ask the way."
  }

  [
    plain("{game.errand.recipient}'s door isn't on the map. {advice}"),
    plain("Directions start from where you stand and face. Knock where they end."),
    plain("Counting begins at the next corner, or the next one after a landmark."),
  ]
}

fn sentences(attempt: Attempt) -> List<List<Run>> {
  attempt.reply.sentences.map(sentence => sentence.spans.map(span => Run { text: span.text }))
}

fn outcome(game: Game, verdict: Verdict) -> List<Run> {
  (name, parcel) = (game.errand.recipient, game.errand.parcel)
  match verdict {
    :delivered => [
      Run { text: "{name} opens the door, and thanks you for {parcel}!", style: good_style },
    ]
    :wrong_door => [Run { text: "A stranger answers. {name} lives at ⌂.", style: bad_style }]
  }
}
