// The words that go in a phrase's blanks, named by what they mean and not by how they're spelled.
import ./grid { Side }

// Only those that are taught have a line in the phrase file, and are said. She can still miscount
// as far as a street goes.
pub table Ordinal | count: Int | is_taught: Bool {
  first           | 1          | true
  second          | 2          | true
  third           | 3          | true
  fourth          | 4          | true
  fifth           | 5          | false
  sixth           | 6          | false
}

// The claims on directions count by this table too, so a slip in it would change both.
claim every ordinal: Ordinal { ordinal.count == Int(ordinal) + 1 }

pub fn taught_ordinals() -> List<Ordinal> {
  claim every ordinal: Ordinal { result.has(ordinal) == ordinal.is_taught }

  Ordinal.all.filter(ordinal => ordinal.is_taught)
}

// A landmark is known by its label on the map, which is in the student's own language.
pub type Landmark = Text

// Two landmarks that students confuse, in the order that the teacher wrote them. Each is the
// other's partner.
pub data Pair { first: Landmark, second: Landmark }

pub fn Pair.has(self, label: Landmark) -> Bool { label == @first or label == @second }

pub fn Pair.partner_of(self, label: Landmark) -> Landmark {
  // The claims on tests use this too, so a slip in it would change both.
  claim if @first != @second and @has(label) { @has(result) and result != label }

  if label == @first { @second } else { @first }
}

// Whether no landmark is paired twice, or with itself.
pub spec fn are_separate(pairs: [Pair]) -> Bool {
  every at, pair in pairs {
    pair.first != pair.second and every other_at, other in pairs {
      other_at == at or not (other.has(pair.first) or other.has(pair.second))
    }
  }
}

pub type Word = side(Side) | ordinal(Ordinal) | landmark(Landmark)

// A word that directions have to have. If it's a landmark with a partner, they have to test it.
pub data Drill { word: Word, partner: Landmark? = none }

pub type Kind = side | ordinal | landmark

pub fn Word.kind(self) -> Kind {
  match self {
    :side(_) => :side
    :ordinal(_) => :ordinal
    :landmark(_) => :landmark
  }
}

// Whether every phrase file has to have the word.
pub spec fn is_required(word: Word) -> Bool {
  match word {
    :side(_) => true
    :ordinal(ordinal) => ordinal.is_taught
    :landmark(_) => false
  }
}

pub fn Word.meaning(self) -> Text {
  match self {
    :side(side) => side.name
    :ordinal(ordinal) => ordinal.name
    :landmark(label) => label
  }
}
