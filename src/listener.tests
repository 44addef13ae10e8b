// A student who knows every word, but only those of the town's customs that the help tells her.
// Wherever it leaves her a choice, she tries each way. The proofs take those customs as given, so
// she doesn't use src/directions to find her way.
import ./directions { Step }
import ./game { Game }
import ./grid { Corner, Heading, Pose }
import ./panel
import ./phrasebook { Pattern }
import ./samples { Sample, all_but, sample_landmarks }
import ./students { ask_the_way, attempt_of, finish }
import ./town { Town }

table Custom | help: Str {
  start      | "Directions start from where you stand and face."
  counting   | "Counting begins at the next corner, or the next one after a landmark."
  landmarks  | "A landmark that's named is always the one straight ahead."
}

fn customs_told(game: Game) -> List<Custom> {
  runs = panel.describe(game).paragraphs.flat_map(paragraph => paragraph)
  Custom.all.filter(custom => runs.any(run => run.text.contains(custom.help)))
}

fn facing_any_way(corner: Corner) -> List<Pose> {
  Heading.all.map(heading => Pose { corner, heading })
}

// Each corner that she comes to if she goes straight on.
fn street_ahead(town: Town, from: Pose) -> List<Pose> {
  next = town.ahead(from, 1) else return []
  [next] + street_ahead(town, next)
}

// Everywhere that she might stand and face once she has obeyed the step.
fn poses_after(town: Town, told: [Custom], from: Pose, step: Step) -> List<Pose> {
  var poses: List<Pose> = [from]
  if step.landmark is some(label) {
    candidates = if told.has(:landmarks) {
      street_ahead(town, from)
    } else {
      grid.all_corners().flat_map(corner => facing_any_way(corner))
    }

    poses = candidates.filter(pose => town.landmark_at(pose.corner) == label)
  }

  if step.ordinal is some(ordinal) {
    poses = poses.flat_map(pose => {
      var streets: List<List<Pose>> = [street_ahead(town, pose)]
      if not told.has(:counting) { streets.push([pose] + street_ahead(town, pose)) }
      streets.filter_map(street => {
        street.filter(each => can_finish(town, each, step)).get(ordinal.count - 1)
      })
    })
  }

  side = step.side else return poses
  poses.filter(pose => can_finish(town, pose, step)).map(pose => pose.turned(side))
}

// Whether there's a street to turn into, if the step has a turn.
fn can_finish(town: Town, pose: Pose, step: Step) -> Bool {
  side = step.side else return true
  town.has_street_on(pose, side)
}

// Every corner where she might knock, given the directions that she has just been told.
fn endings(game: Game, told: [Custom]) -> List<Corner> {
  var poses: List<Pose> = if told.has(:start) {
    [game.pose]
  } else {
    facing_any_way(game.pose.corner)
  }

  for step in attempt_of(game).reply.steps {
    poses = Set.of(poses.flat_map(pose => poses_after(game.town, told, pose, step))).keys()
  }

  Set.of(poses.map(pose => pose.corner)).keys()
}

test "if she does what the help and the directions say, she can only end up at the door" (
  seed: u32,
  dropped: List<Pattern>,
  fewer_landmarks: u8,
) {
  set_time_limit(120s)
  file = Sample {
    patterns: all_but(dropped.first_items(3)),
    landmarks: sample_landmarks[..10 - fewer_landmarks % 11],
  }

  var game = Game.new(file.book(), seed)
  for _ in 0..4 {
    told = customs_told(game)
    ask_the_way(edit game)
    expect endings(game, told) == [attempt_of(game).reply.door()]

    // Asking again gets other directions, which are made another way.
    game.turn(:left)
    game.ask()
    expect endings(game, told) == [attempt_of(game).reply.door()]

    finish(edit game)
  }
}
