// Reads the teacher's file. Whatever could make a sentence unclear, or impossible to say, is
// refused here, so that the teacher hears of it and not the student.
part of phrasebook

pub const sample: [u8] = embed "spanish.txt"

// `line` counts from 1, and is none if the mistake is something that the file lacks.
pub data Mistake { line: Int?, problem: Problem }

pub type Problem =
  | not_utf8
  | unprintable(Char)
  | no_equals_sign
  | unknown_name(Text)
  | empty_word
  | empty_label
  | repeated(Text)
  | spelled_like(Word)
  | unmatched_brace
  | unknown_blank(Text)
  | wrong_blanks(Pattern)
  | lacks_form(Word, Blank)
  | missing(Text)
  | not_two_labels
  | no_such_landmark(Text)
  | already_paired(Text)
  | no_landmark_phrase

pub fn Mistake.message(self) -> Text {
  reason = match @problem {
    :not_utf8 => "this isn't UTF-8 text"
    :unprintable(char) => "the character U+{Int(char).hex(4).upper_ascii()} can't be shown"
    :no_equals_sign => "expected a name, an = and then the words"
    :unknown_name(name) => "\"{name}\" isn't the name of a word or a phrase"
    :empty_word => "a word, or one of its forms, is empty"
    :empty_label => "the landmark's label is empty"
    :repeated(name) => "\"{name}\" is already given"
    :spelled_like(word) => "this is spelled like the word for \"{word.meaning()}\""
    :unmatched_brace => "a brace has no partner"
    :unknown_blank(blank) => "{blank} isn't a blank"
    :wrong_blanks(pattern) => "\"{pattern.key}\" needs just these blanks: {blank_list(pattern)}"
    :lacks_form(word, blank) => "the word for \"{word.meaning()}\" has no form {blank.form + 1}"
    :missing(name) => "there's no line for \"{name}\""
    :not_two_labels => "a pair needs two labels, with a | between them"
    :no_such_landmark(label) => "there's no landmark \"{label}\""
    :already_paired(label) => "\"{label}\" is already in a pair"
    :no_landmark_phrase => "no phrase names a landmark, so a pair can't be tested"
  }

  if @line is some(number) { "line {number}: {reason}" } else { reason }
}

fn blank_list(pattern: Pattern) -> Text {
  Kind.all.filter(kind => pattern.has(kind)).map(kind => "\{{kind.name}}").join(" ")
}

// With these two, a passerby can describe any route.
const required_patterns = [Pattern.turn, Pattern.go_to_corner]

fn required_words() -> List<Word> {
  claim every word: Word { result.has(word) == words.is_required(word) }

  Side.all.map(side => Word.side(side)) + taught_ordinals().map(ordinal => Word.ordinal(ordinal))
}

// A pair's labels as they're written. They may come before the landmarks' own lines.
data PairLine { number: Int, first: Text, second: Text }

// A phrasebook that's partly read.
type Draft {
  forms: Map<Word, List<Text>> = Map(),
  phrases: Map<Pattern, List<Phrase>> = Map(),
  labels: Map<Text, Landmark> = Map(),   // by `look_of`
  spellings: Map<Text, Word> = Map(),    // by `look_of`
  first_lines: Map<Blank, Int> = Map(),  // where each blank is first used
  word_lines: Map<Word, Int> = Map(),
  phrase_lines: List<(Int, Phrase)> = [],
  pair_lines: List<PairLine> = [],
}
  claim has_right_blanks(@phrases)
  claim every _, forms in @forms { forms.size > 0 }
  claim every _, wordings in @phrases {
    every phrase in wordings {
      every piece in phrase.pieces {
        if piece.blank is some(blank) { @first_lines.has(blank) }
      }
    }
  }

// Whether each label is that of a landmark that has a word. A line that's refused may leave it
// false.
spec fn has_labels(forms: Map<Word, List<Text>>, labels: Map<Text, Landmark>) -> Bool {
  every _, label in labels { forms.has(:landmark(label)) }
}

pub fn Phrasebook.parse(file: [u8]) -> Phrasebook {
  claim if succeeds { is_read_from(result, file) }

  var draft = Draft {}, number = 0
  text = with_line_feeds(file.strip_prefix("\u{feff}") else file)
  for line in text.split('\n') {
    invariant 0 <= number <= lines_of(file).size and _rest.remaining() == lines_of(file)[number..]
    invariant has_lines(draft.forms, draft.phrases, lines_of(file)[..number])
    invariant has_labels(draft.forms, draft.labels)

    number += 1
    draft.add_line(line, number) catch problem { fail Mistake { line: number, problem } }
  }

  draft.check_complete()
  pairs = draft.pairs()
  draft.check_is_shown()
  Phrasebook { forms: draft.forms, spellings: draft.spellings, phrases: draft.phrases, pairs }
}

// Makes each line's end a single line feed.
fn with_line_feeds(text: [u8]) -> List<u8> {
  claim result.parts('\n') == lines_in(text)

  proof replacing_ends_keeps_the_lines(text)
  text.replace("\r\n", "\n").replace("\r", "\n")
}

fn Draft.add_line(edit self, bytes: [u8], number: Int) {
  claim if succeeds and has_labels(old @forms, old @labels) { has_labels(@forms, @labels) }
  claim if succeeds {
    every pattern: Pattern {
      wordings_in(@phrases, pattern)
        == wordings_in(old @phrases, pattern) + phrases_on(bytes, pattern)
    }
  }

  claim if succeeds {
    every word: Word {
      forms_in(@forms, word) == forms_in(old @forms, word) + forms_on(bytes, word)
    }
  }

  line = unicode.trim(bytes.utf8() else fail Problem.not_utf8)
  if line.is_empty() or line.starts_with("#") { return }
  (before, some(after)) = line.cut('=') else fail Problem.no_equals_sign
  name = safe_text(before)
  if Pattern.all.first_where(pattern => pattern.key == name) is some(pattern) {
    @add_phrase(pattern, safe_text(after), number)
  } else if name == "pair" {
    @pair_lines.push(pair_line(after, number))
  } else {
    word = word_named(name) else fail Problem.unknown_name(name)
    @add_word(word, after)
    @word_lines[word] = number
  }
}

// What a student could tell the text by: not its case, its kind of spaces, or what doesn't show.
fn look_of(text: Str) -> Text {
  var shown = ""
  for char in text.chars {
    if not unicode.is_default_ignorable(char) { shown.push_char(char) }
  }

  unicode.name_key(unicode.words(shown).join(" "))
}

fn word_named(name: Str) -> Word? {
  claim every word: Word { (result == word) == is_name_of(word, name) }

  if name.strip_prefix("landmark ") is some(label) { return :landmark(unicode.trim(label)) }
  required_words().first_where(word => word.meaning() == name)
}

fn Draft.add_word(edit self, word: Word, written: Str) {
  claim identical(@phrases, old @phrases)
  claim if succeeds and has_labels(old @forms, old @labels) { has_labels(@forms, @labels) }
  claim if succeeds {
    forms_in(@forms, word)
      == forms_in(old @forms, word) + written.bytes.parts('|').map(part => trimmed(part))
  }

  claim every other: Word {
    other == word or @forms.get(other) == (old @forms).get(other)
  }

  is_new = if word is :landmark(label) {
    if look_of(label).is_empty() { fail Problem.empty_label }
    @labels.put(look_of(label), label) is none
  } else {
    not @forms.has(word)
  }

  if not is_new { fail Problem.repeated(word.meaning()) }
  for part in written.split('|') {
    invariant forms_in(@forms, word) + _rest.remaining().map(each => trimmed(each))
      == forms_in(old @forms, word) + written.bytes.parts('|').map(each => trimmed(each))

    form = safe_text(part)
    look = look_of(form)
    if look.is_empty() { fail Problem.empty_word }
    owner = @spellings.get_or_insert(look, word)
    if owner != word { fail Problem.spelled_like(owner) }
    @forms.get_or_insert(word, []).push(form)
  }
}

fn Draft.add_phrase(edit self, pattern: Pattern, written: Str, number: Int) {
  claim identical(@forms, old @forms)
  claim if succeeds {
    wordings_in(@phrases, pattern) == wordings_in(old @phrases, pattern) + [written.bytes]
  }

  claim every other: Pattern {
    other == pattern or @phrases.get(other) == (old @phrases).get(other)
  }

  parsed = Phrase.parse(written) catch e {
    fail match e {
      :unmatched_brace => Problem.unmatched_brace
      :unknown_blank(blank) => Problem.unknown_blank(blank)
    }
  }

  blanks = parsed.blanks()
  if Kind.all.any(kind => pattern.has(kind) != blanks.any(blank => blank.kind == kind)) {
    fail Problem.wrong_blanks(pattern)
  }

  for blank in blanks { _ = @first_lines.get_or_insert(blank, number) }
  @phrase_lines.push((number, parsed))
  @phrases.get_or_insert(pattern, []).push(parsed)
}

fn pair_line(written: Str, number: Int) -> PairLine {
  [before, after] = written.split('|').list() else fail Problem.not_two_labels
  (first, second) = (safe_text(before), safe_text(after))
  if look_of(first).is_empty() or look_of(second).is_empty() { fail Problem.not_two_labels }
  PairLine { number, first, second }
}

fn Draft.pairs(self) -> List<Pair> {
  proved require has_labels(@forms, @labels)
  claim if succeeds {
    words.are_separate(result) and every pair in result { has_words_for(@forms, pair) }
  }

  var pairs = List<Pair>(), paired = Set<Landmark>()
  for line in @pair_lines {
    invariant words.are_separate(pairs) and every pair in pairs {
      has_words_for(@forms, pair) and paired.has(pair.first) and paired.has(pair.second)
    }

    pairs.push(Pair {
      first: @take_label(line.first, line.number, edit paired),
      second: @take_label(line.second, line.number, edit paired),
    })
  }

  if @pair_lines.first() is some(line) and not @phrases.any((pattern, _) => pattern.landmark) {
    fail Mistake { line: line.number, problem: :no_landmark_phrase }
  }

  pairs
}

// Finds the landmark that a pair's line names, and adds it to those that are paired.
fn Draft.take_label(self, written: Str, line: Int, edit paired: Set<Landmark>) -> Landmark {
  label = @labels.get(look_of(written))
    else fail Mistake { line, problem: :no_such_landmark(written) }
  if not paired.add(label) { fail Mistake { line, problem: :already_paired(written) } }
  label
}

fn Draft.check_complete(self) {
  claim if succeeds {
    has_essentials(@forms, @phrases) and has_enough_forms(@forms, @phrases)
  }

  for word in required_words() {
    if not @forms.has(word) {
      fail Mistake { line: none, problem: :missing(word.meaning()) }
    }
  }

  for done, pattern in required_patterns {
    invariant every earlier in 0..done { @phrases.has(required_patterns[earlier]) }

    if not @phrases.has(pattern) { fail Mistake { line: none, problem: :missing(pattern.key) } }
  }

  prove @phrases.has(required_patterns[0]) and @phrases.has(required_patterns[1])
  for blank, line in @first_lines {
    invariant every checked, _ in @first_lines {
      _rest.has(checked)
        or every word, forms in @forms { word.kind() != checked.kind or checked.form < forms.size }
    }

    for word, forms in @forms {
      if word.kind() == blank.kind and blank.form >= forms.size {
        fail Mistake { line, problem: :lacks_form(word, blank) }
      }
    }
  }
}
