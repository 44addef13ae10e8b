// A class shares a town by its seed, so a seed has to give the same town and errands in every
// release. Each digest here records some games. The towns' must never change, and a change that
// needs a new one for the rest has changed some class's errands.
import codec
import random
import sha256 { Sha256 }
import ./diagnosis
import ./game { Game }
import ./grid { Heading, Pose }
import ./panel
import ./phrasebook { Phrasebook }
import ./practice
import ./samples { File, Sample, practicing_ordinals, unpaired_sample }
import ./students {
  ask_the_way, attempt_of, comes_up, finish, knock_after, neighbors, way_swapping,
}
import ./waits { Waits }

fn digest(hash: Sha256) -> Text { codec.hex(hash.digest()[..8]) }

fn town_of(game: Game) -> Text {
  grid.all_corners()
    .map(corner => {
      streets = Heading.all.filter(heading => game.town.has_street(Pose { corner, heading }))
      "{game.town.landmark_at(corner) else ""} {streets.map(heading => heading.name).join(" ")}\n"
    })
    .join("")
}

fn panel_of(game: Game) -> Text {
  shown = panel.describe(game)
  shown.title + shown.paragraphs.flat_map(runs => runs.map(run => run.text)).join("")
}

// All that a student is shown in six errands. In one she turns and asks again, and she misreads
// about half.
fn transcript(book: Phrasebook, seed: Int) -> Text {
  var game = Game.new(book, seed), whim = random.new(seed)
  var shown = town_of(game)
  for errand in 0..6 {
    shown.add(panel_of(game))
    ask_the_way(edit game)
    if errand == 3 {
      game.turn(:left)
      game.ask()
    }

    reply = attempt_of(game).reply
    wrong_ways = diagnosis.misreadings(game.town, reply.steps)
      .filter_map(each => each.walk(game.town, game.pose))
    way = if whim.below(2) == 0 { reply.way } else { whim.choice(wrong_ways) else reply.way }
    knock_after(edit game, way)
    shown.add("{game.pose.corner.x} {game.pose.corner.y} {panel_of(game)}\n")
    game.next_errand()
  }

  shown + panel.summary(game).join("\n")
}

// Its pairs leave too few places for its other landmarks.
const crowded = Sample { numbered: 8, numbered_pairs: 1 }
const six_pairs = Sample { numbered: 8, numbered_pairs: 4 }

const sparse = Sample {
  patterns: [:go_to_landmark, :go_to_corner_after],
  landmarks: ["library", "church", "school", "market", "fountain", "cinema"],
}

test "every seed keeps its town" {
  set_time_limit(120s)
  var hash = Sha256.new()
  for file in [Sample {}, crowded, six_pairs] {
    book = file.book()
    for seed in 0..100 { hash.add(town_of(Game.new(book, seed))) }
  }

  expect digest(hash) == "ab6c1da9bd54afc5"
}

test "a seed keeps all that it shows a student who misreads half of her errands" {
  set_time_limit(120s)
  (file, expected) = each<(Sample, Text)>(
    (Sample {}, "4769f080bf60174e"),
    (crowded, "a43e70ad7f1c7ff5"),
    (six_pairs, "d416a18dab6f892e"),
    (unpaired_sample, "497780ba1473a2c3"),
    (Sample { ..unpaired_sample, numbered: 6 }, "22926a9d646dd13f"),
    (sparse, "a9150fce3b598eb9"),
  )

  var hash = Sha256.new()
  for seed in 0..12 { hash.add(transcript(file.book(), seed)) }
  expect digest(hash) == expected
}

// Asks the way, and returns all that the errand has shown her by then.
fn begin_errand(edit game: Game) -> Text {
  help = panel_of(game)
  ask_the_way(edit game)
  corners = game.errand.corners().map(corner => (corner.x, corner.y))
  "{corners} {help} {panel_of(game)}\n"
}

test "a seed keeps its twenty errands for a student who makes no mistakes" {
  set_time_limit(600s)
  (file, expected) = each<(File, Text)>(
    (:sample, "34636268c5c27165"),
    (:french, "971f4e5ef8f3f4b0"),
    (:least, "f59f1a4e2d546c42"),
  )
  var hash = Sha256.new()
  for seed in 1..=12 {
    var game = Game.new(file.book(), seed)
    for _ in 0..20 {
      hash.add(begin_errand(edit game))
      finish(edit game)
    }
  }

  expect digest(hash) == expected
}

test "a seed keeps its errands for one who swaps two ordinals, until a word is overdue" {
  set_time_limit(600s)
  (file, expected) = each<(File, Text)>(
    (:sample, "acb5ede49b7c90c0"),
    (:french, "501ff94dcfdb6d0e"),
    (:least, "78a234d721bc7245"),
  )
  var hash = Sha256.new()
  for seed in 1..=12 {
    for swap in neighbors {
      var game = practicing_ordinals(file.book(), seed), waits = Waits {}
      while game.finished < 20 and not waits.has_overdue() {
        hash.add(begin_errand(edit game))
        waits.count(game)
        finish(edit game, way_swapping(game, swap))
      }
    }
  }

  expect digest(hash) == expected
}

test "seed 64 of the least file keeps its first three errands for one who practices cuarta" {
  var game = practice.start(File.least.book(), 64, ["cuarta"]), hash = Sha256.new()
  for _ in 0..3 {
    hash.add(begin_errand(edit game))
    expect comes_up(game, :ordinal(:fourth))
    finish(edit game, way_swapping(game, :ordinals(:second, :third)))
  }

  expect digest(hash) == "65c36f8b4a7ec3c3"
}
