// Starts a game with the words that she typed to practice, unless one is missing or out of reach.
import ./game { Game }
import ./phrasebook { Phrasebook }
import ./reach
import ./town
import ./words { Landmark, Word }

pub table Reason     | message: Str {
  no_such_word       | "the phrase file has no such word"
  no_landmark_phrase | "no phrase names a landmark"
  no_room            | "pairs and earlier words take all of a town's places for landmarks"
  not_in_town        | "this seed's town doesn't have it"
  out_of_reach       | "the file's phrases can't reach it in this seed's town"
}

pub data Refusal { typed: Text, reason: Reason }

pub fn Refusal.message(self) -> Text { "can't practice \"{@typed}\": {@reason.message}" }

// Whether it's a word of the game's phrasebook, which the town has if it's a landmark.
spec fn is_in_play(game: Game, typed: Str) -> Bool {
  game.book.word_spelled(typed) is some(word) and is_in_town(game, word)
}

spec fn is_in_town(game: Game, word: Word) -> Bool {
  if word is :landmark(label) { game.town.has_landmark(label) }
}

// A seed's town is the same whatever she practices, as a whole class may be sharing it. With no
// seed, a town is drawn to suit her words.
pub fn start(book: Phrasebook, seed: Int?, typed: [Text]) -> Game {
  // The words in doubt are just those that she typed, and none of hers is passed over.
  claim if succeeds {
    every word: Word {
      result.notebook.doubt(word)
        == if typed.any(each => book.word_spelled(each) == word) { 3 } else { 0 }
    }
  }

  claim if succeeds {
    every each in typed { is_in_play(result, each) }
  }

  // Her words ask nothing of a seed's town.
  claim before Game.new(_, used, _, wanted) { seed is none or (seed == used and wanted.is_empty()) }

  practiced = typed.filter_map(each => book.word_spelled(each))
  if seed is some(given) {
    game = Game.new(book, given, practiced)
    if first_refusal(game, typed) is some(refusal) { fail refusal }
    return game
  }

  loop {
    game = Game.new(book, Random.below(Int.max_value()), practiced, first_landmarks(practiced))
    refusal = first_refusal(game, typed) else return game
    match refusal.reason {
      :out_of_reach => {}  // It will stand somewhere else in the next town.
      :not_in_town => fail Refusal { ..refusal, reason: :no_room }
      else => fail refusal
    }
  }
}

// The landmarks among the words, up to as many as a town can have.
fn first_landmarks(practiced: [Word]) -> List<Landmark> {
  labels: List<Landmark> =
    practiced.filter_map(word => if word is :landmark(label) { label } else { none })
  Set.of(labels).keys().first_items(town.max_landmarks)
}

fn first_refusal(game: Game, typed: [Text]) -> Refusal? {
  claim if result is none {
    every each in typed { is_in_play(game, each) }
  }

  var checked = Set<Word>()
  for done, each in typed {
    invariant every earlier in typed[..done] { is_in_play(game, earlier) }
    invariant every word in checked { is_in_town(game, word) }

    word = game.book.word_spelled(each) else return Refusal { typed: each, reason: :no_such_word }
    if checked.add(word) and obstacle(game, word) is some(reason) {
      return Refusal { typed: each, reason }
    }
  }

  none
}

// Why the word can't be practiced. Every file has phrases for the sides and the ordinals.
fn obstacle(game: Game, word: Word) -> Reason? {
  claim if result is none { is_in_town(game, word) }

  :landmark(label) = word else return none
  patterns = game.book.patterns()
  if not patterns.any(pattern => pattern.landmark) { return :no_landmark_phrase }
  if not game.town.landmark_labels().has(label) { return :not_in_town }
  if not reach.can_name(game.town, patterns, label) { return :out_of_reach }
  none
}
