// A phrase file with no pair plays as it did before there were pairs. The digests here were taken
// from that program, so a change that needs new ones has changed some class's towns or errands.
import codec
import random
import sha256
import ./diagnosis
import ./game { Game }
import ./grid { Heading, Pose }
import ./panel
import ./phrasebook { Phrasebook }
import ./samples { Sample, sample_landmarks, unpaired_sample }
import ./students { ask_the_way, attempt_of, knock_after }

pub fn town_of(game: Game) -> Text {
  grid.all_corners()
    .map(corner => {
      streets = Heading.all.filter(heading => game.town.has_street(Pose { corner, heading }))
      "{game.town.landmark_at(corner) else ""} {streets.map(heading => heading.name).join(" ")}\n"
    })
    .join("")
}

pub fn panel_of(game: Game) -> Text {
  shown = panel.describe(game)
  shown.title + shown.paragraphs.flat_map(runs => runs.map(run => run.text)).join("")
}

// All that a student is shown in six errands. In one she turns and asks again, and she misreads
// about half.
fn transcript(file: Str, seed: Int) -> Text {
  var game = Game.new(Phrasebook.parse(file), seed), whim = random.new(seed)
  var shown = town_of(game)
  for errand in 0..6 {
    shown.add(panel_of(game))
    ask_the_way(edit game)
    if errand == 3 {
      game.turn(:left)
      game.ask()
    }

    reply = attempt_of(game).reply
    wrong_ways = diagnosis.misreadings(game.town, reply.steps)
      .filter_map(each => each.walk(game.town, game.pose))
    way = if whim.below(2) == 0 { reply.way } else { whim.choice(wrong_ways) else reply.way }
    knock_after(edit game, way)
    shown.add("{game.pose.corner.x} {game.pose.corner.y} {panel_of(game)}\n")
    game.next_errand()
  }

  shown + panel.summary(game).join("\n")
}

pub fn digest_of(file: Str) -> Text {
  var hash = sha256.Sha256.new()
  for seed in 0..12 { hash.add(transcript(file, seed)) }
  codec.hex(hash.digest()[..8])
}

test "the sample plays as it did, without its pairs" {
  set_time_limit(120s)
  expect digest_of(unpaired_sample.text()) == "497780ba1473a2c3"
}

test "so does a file with more landmarks than a town has room for" {
  set_time_limit(120s)
  expect digest_of(Sample { has_pairs: false, numbered: 6 }.text()) == "22926a9d646dd13f"
}

test "so does a file with few landmarks and few phrases" {
  set_time_limit(120s)
  file = Sample {
    patterns: [:go_to_landmark, :go_to_corner_after],
    landmarks: sample_landmarks.filter(label => not label.starts_with("b")),
  }

  expect digest_of(file.text()) == "a9150fce3b598eb9"
}
