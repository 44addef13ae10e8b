// The words that go in a phrase's blanks, named by what they mean and not by how they're spelled.
import ./grid { Side }

pub table Ordinal | count: Int {
  first           | 1
  second          | 2
  third           | 3
  fourth          | 4
}

// A landmark is known by its label on the map, which is in the student's own language.
pub type Landmark = Text

pub type Word = side(Side) | ordinal(Ordinal) | landmark(Landmark)

pub type Kind = side | ordinal | landmark

pub fn Word.kind(self) -> Kind {
  match self {
    :side(_) => :side
    :ordinal(_) => :ordinal
    :landmark(_) => :landmark
  }
}

pub fn Word.meaning(self) -> Text {
  match self {
    :side(side) => side.name
    :ordinal(ordinal) => ordinal.name
    :landmark(label) => label
  }
}
