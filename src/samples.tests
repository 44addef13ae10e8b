// The phrase files, words and mix-ups that tests play with.
import ./diagnosis { Misreading }
import ./directions { Step }
import ./game { Game }
import ./grid { Side }
import ./phrasebook { Pattern, Phrasebook }
import ./practice
import ./words { Landmark, Pair, Word }

// The file in README.md.
pub const french = """
  left = gauche
  right = droite
  first = premier | première
  second = deuxième | deuxième
  third = troisième | troisième
  fourth = quatrième | quatrième
  landmark bakery = la boulangerie | de la boulangerie
  landmark museum = le musée | du musée

  turn = Tournez à \{side}.
  go to corner = Allez tout droit jusqu'au \{ordinal} carrefour.
  take street = Prenez la \{ordinal:2} rue à \{side}.
  take street after landmark = Allez tout droit et, à partir \{landmark:2}, prenez la \{ordinal:2} à \{side}.
  """

// The sample's landmarks, in its order, and its two pairs.
pub const sample_landmarks: List<Landmark> = [
  "bakery", "butcher", "bookshop", "library", "church", "school", "market", "fountain", "bank",
  "cinema",
]

pub const shops = Pair { first: "bookshop", second: "library" }
pub const foods = Pair { first: "bakery", second: "butcher" }

pub const left_word = Word.side(:left)
pub const right_word = Word.side(:right)
pub const second_word = Word.ordinal(:second)
pub const bookshop_word = Word.landmark("bookshop")
pub const library_word = Word.landmark("library")

pub const to_bookshop = Step { landmark: "bookshop" }

// A misreading for the notebook, which doesn't look at the steps as they were read.
pub fn mix_up(word: Word, taken_for: Word, is_mutual: Bool = false) -> Misreading {
  Misreading { word, taken_for, is_mutual, as_read: [] }
}

// The built-in sample, with whatever differences a test names.
pub data Sample {
  patterns: List<Pattern> = Pattern.all,  // those it keeps, besides "turn" and "go to corner"
  landmarks: List<Landmark> = sample_landmarks,
  has_pairs: Bool = true,  // whether it keeps those of its pairs that can still be tested
  numbered: Size = 0,      // how many landmarks are added, from "shop 0", which is spelled "s0"
  numbered_pairs: Size = 0,
  pairs_odd_first: Bool = false,  // whether those are written as "shop 1 | shop 0"
}

pub fn Sample.text(self) -> Text {
  var file = ""
  for line in phrasebook.sample.utf8_lossy().lines() {
    if @keeps(line) { file.add("{line}\n") }
  }

  for at in 0..@numbered {
    file.add("landmark shop {at} = s{at} | a s{at} | de s{at}\n")
  }

  for at in 0..@numbered_pairs {
    (first, second) = if @pairs_odd_first { (2 * at + 1, 2 * at) } else { (2 * at, 2 * at + 1) }
    file.add("pair = shop {first} | shop {second}\n")
  }

  file
}

fn Sample.keeps(self, line: Str) -> Bool {
  (name, some(rest)) = line.cut_text(" = ") else return true
  if name.strip_prefix("landmark ") is some(label) { return @landmarks.has(label) }
  if name == "pair" {
    return @has_pairs
      and @patterns.any(pattern => pattern.landmark)
      and rest.split('|').all(label => @landmarks.has(label.trim()))
  }

  pattern = Pattern.all.first_where(each => each.key == name) else return true
  pattern is :turn | :go_to_corner or @patterns.has(pattern)
}

pub fn Sample.book(self) -> Phrasebook { Phrasebook.parse(@text()) }

pub const unpaired_sample = Sample { has_pairs: false }

// Its only phrase for a landmark goes on past it.
pub const passing_sample = Sample { patterns: [:go_to_corner_after] }

// Sixteen numbered landmarks in place of the sample's, which is more than a town has room for.
pub fn sixteen_shops(pairs: Size) -> Sample {
  Sample { landmarks: [], numbered: 16, numbered_pairs: pairs, pairs_odd_first: true }
}

pub const landmark_patterns: List<Pattern> = Pattern.all.filter(pattern => pattern.landmark)

pub fn all_but(dropped: [Pattern]) -> List<Pattern> {
  Pattern.all.filter(pattern => not dropped.has(pattern))
}

pub fn sample_game(seed: Int, practiced: [Word] = []) -> Game {
  Game.new(Phrasebook.parse(phrasebook.sample), seed, practiced)
}

pub fn unpaired_game(seed: Int) -> Game { Game.new(unpaired_sample.book(), seed) }

// The two sides, the four ordinals, and then the file's landmarks.
pub fn words_in(book: Phrasebook) -> List<Word> {
  Side.all.map(side => Word.side(side))
    + words.taught_ordinals().map(ordinal => Word.ordinal(ordinal))
    + book.landmarks().map(label => Word.landmark(label))
}

// Three files that differ in how many kinds of phrase they have. The least is the sample without
// its pairs, and with only the two phrases that every file needs.
pub type File = sample | french | least

pub fn File.book(self) -> Phrasebook {
  match self {
    :sample => Phrasebook.parse(phrasebook.sample)
    :french => Phrasebook.parse(french)
    :least => Sample { patterns: [] }.book()
  }
}

// A game in which she practices every ordinal.
pub fn practicing_ordinals(book: Phrasebook, seed: Int) -> Game {
  practice.start(book, seed, words.taught_ordinals().map(each => book.spelling(:ordinal(each))))
}
