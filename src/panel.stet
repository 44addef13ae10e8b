// The words below the map: how to play, a passerby's reply, or how the errand went.
import extra/tui { Run, Style }
import ./diagnosis { Misreading, Verdict }
import ./directions { Step }
import ./game { Game }
import ./phrasebook { Phrasebook, Sentence }
import ./reply { Reply }
import ./words { Word }

// Each paragraph starts on a new row, and wraps.
pub data Panel { title: Text, paragraphs: List<List<Run>> }

const praise_style = Style { color: :green, bold: true }
const finding_style = Style { color: :yellow }
const blamed_style = Style { color: :red, bold: true, underline: true }
const gloss_style = Style { dim: true }

fn line(text: Str, style: Style = Style {}) -> List<Run> { [Run { text, style }] }

// Whether the paragraph is the sentence, with nothing added unless it's a gloss at the end.
spec fn quotes(paragraph: [Run], sentence: Sentence, is_glossed: Bool) -> Bool {
  paragraph.size == sentence.spans.size + Int(is_glossed)
    and every at, span in sentence.spans { paragraph[at].text == span.text }
}

// Whether the paragraphs, from `first` on, are the reply's sentences, all of them and in order.
spec fn quotes_from(paragraphs: [List<Run>], first: Int, reply: Reply, is_glossed: Bool) -> Bool {
  0 <= first
    and paragraphs.size == first + reply.sentences.size
    and every at, sentence in reply.sentences {
      quotes(paragraphs[first + at], sentence, is_glossed)
    }
}

pub fn describe(game: Game) -> Panel {
  // As she walks, the panel has the directions that she holds, and nothing else.
  claim if game.attempt is some(held) and game.verdict is none {
    quotes_from(result.paragraphs, 0, held.reply, false)
  }

  // The review ends with them too.
  claim if game.attempt is some(held) and game.verdict is some(verdict) {
    quotes_from(
      result.paragraphs,
      result.paragraphs.size - held.reply.sentences.size,
      held.reply,
      verdict is :detoured | :unexplained,
    )
  }

  attempt = game.attempt else return Panel { title: "Which way?", paragraphs: how_to_play(game) }
  if game.verdict is some(verdict) { return review(game, attempt.reply, verdict) }
  Panel { title: "{attempt.speaker} says", paragraphs: sentences(attempt.reply) }
}

fn how_to_play(game: Game) -> List<List<Run>> {
  advice = if game.can_ask() {
    "Here's a passerby. Press a to ask the way."
  } else {
    "Walk to a passerby ☺ and ask the way."
  }

  var paragraphs: List<List<Run>> = [
    line("{game.errand.recipient}'s door isn't on the map. {advice}"),
    line("Directions start from where you stand and face. Knock where they end."),
    line("Counting begins at the next corner, or the next one after a landmark."),
    line("A landmark that's named is always the one straight ahead."),
  ]

  doubted = game.notebook.doubted().map(word => game.book.spelling(word))
  if not doubted.is_empty() {
    paragraphs.push(line("Watch for: {doubted.join(", ")}", finding_style))
  }

  paragraphs
}

// What's left on the terminal after she quits, for her or her teacher to read.
pub fn summary(game: Game) -> List<Text> {
  var lines: List<Text> = ["You delivered {game.delivered} of {game.finished}."]
  for word in game.notebook.doubted() {
    advice = "Practice {defined(game.book, word)}"
    lines.push(match game.notebook.doubts.entries[word].taken_for {
      some(other) => "{advice}, which you may have read as {other.meaning()}."
      none => "{advice}."
    })
  }

  for pair in game.notebook.pairs {
    tally = game.notebook.tally(pair)
    (first, second) =
      (game.book.spelling(:landmark(pair.first)), game.book.spelling(:landmark(pair.second)))
    lines.push(
      "“{first}” and “{second}”: told apart {tally.told_apart}, mixed up {tally.mixed_up}."
    )
  }

  lines
}

fn review(game: Game, reply: Reply, verdict: Verdict) -> Panel {
  proved require reply.steps.size == reply.sentences.size
  claim quotes_from(
    result.paragraphs,
    result.paragraphs.size - reply.sentences.size,
    reply,
    verdict is :detoured | :unexplained,
  )

  name = game.errand.recipient
  paragraphs = match verdict {
    :followed => [line("“Thank you!” You followed every word.", praise_style)] + sentences(reply)
    :detoured =>
      [line("“Thank you!” You came by another way than this one:", praise_style)] + glossed(reply)
    :misread(blamed) => findings(game.book, blamed) + sentences(reply, blamed)
    :unexplained => [line("No single mix-up fits your route. Here's what was said:", finding_style)]
      + glossed(reply)
  }

  title = if verdict.is_delivered() {
    "{name} opens the door"
  } else {
    "A stranger answers. {name} lives at ⌂"
  }

  Panel { title, paragraphs }
}

// Misreadings that differ only in which sentences they change share a line.
fn findings(book: Phrasebook, blamed: [Misreading]) -> List<List<Run>> {
  mix_ups = Set.of(blamed.map(misreading => mix_up(book, misreading))).keys()
  List.filled_by(mix_ups.size, at => {
    opening = if at == 0 { "Your route fits" } else { "Or it fits" }
    line("{opening} {mix_ups[at]}.", finding_style)
  })
}

fn mix_up(book: Phrasebook, misreading: Misreading) -> Text {
  (word, other) = (misreading.word, misreading.taken_for)
  if misreading.is_mutual {
    return "swapping {defined(book, word)} and {defined(book, other)}"
  }

  "reading “{book.spelling(word)}” as {other.meaning()}. It means {word.meaning()}"
}

fn defined(book: Phrasebook, word: Word) -> Text { "“{book.spelling(word)}” ({word.meaning()})" }

// The reply, with a word marked wherever one of the misreadings changes it.
fn sentences(reply: Reply, blamed: [Misreading] = []) -> List<List<Run>> {
  claim quotes_from(result, 0, reply, false)

  List.filled_by(reply.sentences.size, at => runs(reply.sentences[at], word => {
    blamed.any(each => each.as_read[at].word(word.kind()) != word)
  }))
}

fn runs(sentence: Sentence, is_blamed: fn(Word) -> Bool) -> List<Run> {
  sentence.spans.map(span => {
    style = if span.word is some(word) and is_blamed(word) { blamed_style } else { Style {} }
    Run { text: span.text, style }
  })
}

// The reply, with what each sentence means.
fn glossed(reply: Reply) -> List<List<Run>> {
  proved require reply.steps.size == reply.sentences.size
  claim quotes_from(result, 0, reply, true)

  var paragraphs = sentences(reply)
  for at, step in reply.steps { paragraphs[at] += line("  ({gloss(step)})", gloss_style) }
  paragraphs
}

fn gloss(step: Step) -> Text {
  target = step.side?.name else "corner"
  match (step.ordinal, step.landmark) {
    (some(ordinal), some(landmark)) => "{ordinal.name} {target} after the {landmark}"
    (some(ordinal), none) => "{ordinal.name} {target}"
    (none, some(landmark)) if step.side is none => "straight on to the {landmark}"
    (none, some(landmark)) => "{target} at the {landmark}"
    (none, none) => "{target} here"
  }
}
