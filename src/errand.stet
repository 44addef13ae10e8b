// The people of the town, what they need carried, and how long their directions are.
import random { Rng }
import ./grid { Corner, width }
import ./town { Town, landmarks_leave_room, max_landmarks }

const passerby_count = 5

// The most sentences that directions usually have.
pub const max_length = 4

// Directions get longer as the student delivers more.
pub table length_after(delivered: Size) -> u8 {
  0..=1 => 2
  2..=5 => 3
  else  => max_length
}

const parcels: List<Text> = [
  "a birthday cake", "a mended violin", "a jar of honey", "a lost kitten", "a love letter",
  "a borrowed ladder", "a basket of plums", "a spare key", "a pot of soup", "an overdue book",
  "a left boot",
]

const recipients: List<Text> = [
  "Marta", "Yusuf", "Ingrid", "Kofi", "Mei", "Pavel", "Noor", "Theo", "Lucia",
]

const descriptions: List<Text> = [
  "A woman with a dog",
  "A postman",
  "A boy on a bicycle",
  "An old man with a cane",
  "A street sweeper",
  "A girl with a cello",
  "A nun in a hurry",
  "A painter on her break",
  "A man selling balloons",
]

pub data Passerby { corner: Corner, description: Text }

pub data Errand { parcel: Text, recipient: Text, passersby: List<Passerby> }

// At the edge of town, a turn can often go only one way, and so tests nothing.
pub fn inner_corners() -> List<Corner> {
  claim result.size == (width - 2) * (width - 2), result.all_distinct(corner => corner)

  across = width - 2
  List.filled_by(across * across, at => Corner { x: 1 + at % across, y: 1 + at / across })
}

pub fn Errand.generate(town: Town, edit rng: Rng) -> Errand {
  proved require town.landmark_sites() <= 2 * max_landmarks
  claim never panics

  inner = inner_corners()
  proof landmarks_leave_room(town, inner)
  var corners = inner.filter(corner => town.landmark_at(corner) is none)
  rng.shuffle(edit corners)
  people = rng.sample(descriptions, passerby_count)
  Errand {
    parcel: parcels[rng.below(parcels.size)],
    recipient: recipients[rng.below(recipients.size)],
    passersby: List.filled_by(passerby_count, at => Passerby {
      corner: corners[at],
      description: people[at],
    }),
  }
}

pub fn Errand.corners(self) -> List<Corner> { @passersby.map(person => person.corner) }

// Puts the passersby at the first of the corners, one at each.
pub fn Errand.move_passersby(edit self, corners: [Corner]) {
  claim @passersby.size == old @passersby.size

  for at, corner in corners.first_items(@passersby.size) { @passersby[at].corner = corner }
}

pub fn Errand.passerby_at(self, corner: Corner) -> read Passerby? {
  @passersby.first_where(person => person.corner == corner)
}

test "there's room for every passerby, even if the landmarks fill the middle of town" {
  var rng = random.new(0), town = Town.full()
  inner = grid.all_corners().filter(corner => 1 <= corner.x <= 5 and 1 <= corner.y <= 5)
  for corner in inner[..2 * max_landmarks] { town.set_landmark(corner, "inn") }
  corners = Errand.generate(town, edit rng).corners()
  expect Set.of(corners) == Set.of(inner.last_items(passerby_count))
}
