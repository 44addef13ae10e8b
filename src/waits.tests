// A model of how long each word in doubt has waited. It goes by what she's told, and not by
// src/turns.
import ./game { Game }
import ./students { comes_up }
import ./words { Word }

// How many errands in a row have gone by without a word, and which words were in doubt in them.
pub data Wait { errands: Int = 0, in_doubt: Set<Word> = Set() }

pub data Waits { by_word: Map<Word, Wait> = Map() }

// Counts the errand whose directions she holds. `heard` has words that came up in an earlier reply.
pub fn Waits.count(edit self, game: Game, heard: [Word] = []) {
  in_doubt = game.notebook.doubted()
  passed_over = in_doubt.filter(word => not (heard.has(word) or comes_up(game, word)))
  @by_word = Map.of(passed_over, word => {
    wait = @by_word.get(word) else Wait {}
    (word, Wait { errands: wait.errands + 1, in_doubt: wait.in_doubt.union(Set.of(in_doubt)) })
  })
}

pub fn Waits.has_overdue(self) -> Bool { @by_word.any((_, wait) => wait.errands >= 3) }

// The overdue word that has waited longest, and of those, the first that the help lists.
pub fn Waits.next_turn(self, game: Game) -> Word? {
  longest = try @by_word.map((_, wait) => wait.errands).max()
  if longest < 3 { return none }
  game.notebook.doubted().first_where(word => @by_word.get(word)?.errands == longest)
}

// The words that have waited more than three errands, plus one for each other word in doubt.
pub fn Waits.crowded_out(self) -> List<Word> {
  @by_word.filter_map((word, wait) => {
    if wait.errands > 3 + (wait.in_doubt.size - 1) { some(word) } else { none }
  })
}
