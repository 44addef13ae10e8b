// With no word to practice, a run is as it was before there were any. The digests here were taken
// from that program. Those for files with no pair are in unpaired.tests.
import ./phrasebook
import ./unpaired { digest_of }

// The sample, with eight more landmarks and this many pairs of them.
fn larger_sample(pairs: Size) -> Text {
  shops = List.filled_by(8, at => "landmark shop {at} = s{at} | a s{at} | de s{at}\n")
  lines = List.filled_by(pairs, at => "pair = shop {2 * at} | shop {2 * at + 1}\n")
  phrasebook.sample.utf8_lossy() + shops.join("") + lines.join("")
}

test "the sample plays as it did" {
  set_time_limit(120s)
  expect digest_of(phrasebook.sample.utf8_lossy()) == "f95bb5999ad0d38b"
}

test "so does a file whose pairs leave too few places for its other landmarks" {
  set_time_limit(120s)
  expect digest_of(larger_sample(1)) == "35185952eccde970"
}

test "so does a file with more pairs than a town has room for" {
  set_time_limit(120s)
  expect digest_of(larger_sample(4)) == "33b5f87fd8e99893"
}
