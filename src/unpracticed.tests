// Records how files with pairs play, with no word to practice. The towns' digest must never change.
// A change that needs new ones for the rest has changed some class's errands. Those for files with
// no pair are in unpaired.tests.
import codec
import sha256
import ./game { Game }
import ./phrasebook { Phrasebook }
import ./samples { Sample }
import ./unpaired { digest_of, town_of }

test "every seed keeps its town" {
  set_time_limit(120s)
  var hash = sha256.Sha256.new()
  for file in [
    phrasebook.sample.utf8_lossy(),
    Sample { numbered: 8, numbered_pairs: 1 }.text(),
    Sample { numbered: 8, numbered_pairs: 4 }.text(),
  ] {
    book = Phrasebook.parse(file)
    for seed in 0..100 { hash.add(town_of(Game.new(book, seed))) }
  }

  expect codec.hex(hash.digest()[..8]) == "ab6c1da9bd54afc5"
}

test "the sample plays as it did" {
  set_time_limit(120s)
  expect digest_of(phrasebook.sample.utf8_lossy()) == "4769f080bf60174e"
}

test "so does a file whose pairs leave too few places for its other landmarks" {
  set_time_limit(120s)
  expect digest_of(Sample { numbered: 8, numbered_pairs: 1 }.text()) == "a43e70ad7f1c7ff5"
}

test "so does a file with more pairs than a town has room for" {
  set_time_limit(120s)
  expect digest_of(Sample { numbered: 8, numbered_pairs: 4 }.text()) == "d416a18dab6f892e"
}
