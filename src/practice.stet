// Starts a game with the words that she typed to practice, unless one of them could never come up.
import ./game { Game }
import ./lesson
import ./phrasebook { Phrasebook }
import ./words { Word }

pub table Reason     | message: Str {
  no_such_word       | "the phrase file has no such word"
  no_landmark_phrase | "no phrase names a landmark"
  not_in_town        | "this seed's town doesn't have it"
  out_of_reach       | "the file's phrases can't reach it in this seed's town"
}

pub data Refusal { typed: Text, reason: Reason }

pub fn Refusal.message(self) -> Text { "can't practice \"{@typed}\": {@reason.message}" }

// With no seed, the town is a new one.
pub fn start(book: Phrasebook, seed: Int?, typed: [Text]) -> Game {
  practiced = typed.filter_map(each => book.word_spelled(each))
  game = Game.new(book, seed else Random.below(Int.max_value()), practiced)
  if first_refusal(game, typed) is some(refusal) { fail refusal }
  game
}

fn first_refusal(game: Game, typed: [Text]) -> Refusal? {
  var checked = Set<Word>()
  for each in typed {
    word = game.book.word_spelled(each) else return Refusal { typed: each, reason: :no_such_word }
    if checked.add(word) and obstacle(game, word) is some(reason) {
      return Refusal { typed: each, reason }
    }
  }

  none
}

// Why no directions could have the word. Every file has phrases for the sides and the ordinals.
fn obstacle(game: Game, word: Word) -> Reason? {
  :landmark(label) = word else return none
  patterns = game.book.patterns()
  if not patterns.any(pattern => pattern.landmark) { return :no_landmark_phrase }
  if not game.town.landmark_labels().has(label) { return :not_in_town }
  if not lesson.can_name(game.town, patterns, label) { return :out_of_reach }
  none
}
