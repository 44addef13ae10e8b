// Works out which misread words would explain a student's route.
part diagnosis_proofs

import ./directions { Step, Way }
import ./grid { Corner, Pose, Side }
import ./town { Town, keeps_landmarks_apart }
import ./words { Kind, Ordinal, Word }

// One mix-up: `word` was read as `taken_for`, in some or all of the steps that have it. If it's
// mutual, `taken_for` was also read as `word`. `as_read` is the directions as they were understood.
pub data Misreading { word: Word, taken_for: Word, is_mutual: Bool, as_read: List<Step> }

pub spec fn blames(misreading: Misreading, word: Word) -> Bool {
  misreading.word == word or (misreading.is_mutual and misreading.taken_for == word)
}

pub spec fn mixes_up(misreading: Misreading, word: Word, other: Word) -> Bool {
  (misreading.word == word and misreading.taken_for == other)
    or (misreading.is_mutual and misreading.taken_for == word and misreading.word == other)
}

// Whether the two sets of directions differ in just the words that `misreading` names.
pub spec fn is_misreading(steps: [Step], misreading: Misreading) -> Bool {
  Misreading { word, taken_for, is_mutual, as_read } = misreading
  word != taken_for
    and as_read.size == steps.size
    and (any at, step in steps { is_taken_for(step, as_read[at], word, taken_for) })
    and is_mutual == (any at, step in steps { is_taken_for(step, as_read[at], taken_for, word) })
    and every at, step in steps {
      as_read[at] == step
        or is_taken_for(step, as_read[at], word, taken_for)
        or is_taken_for(step, as_read[at], taken_for, word)
    }
}

// Whether `read` is `given`, with `other` in place of `word` and nothing else changed.
spec fn is_taken_for(given: Step, read: Step, word: Word, other: Word) -> Bool {
  same_side = given.side == read.side
  same_ordinal = given.ordinal == read.ordinal
  same_landmark = given.landmark == read.landmark
  match (word, other) {
    (:side(a), :side(b)) => given.side == a and read.side == b and same_ordinal and same_landmark
    (:ordinal(a), :ordinal(b)) =>
      given.ordinal == a and read.ordinal == b and same_side and same_landmark
    (:landmark(a), :landmark(b)) =>
      given.landmark == a and read.landmark == b and same_side and same_ordinal
    else => false
  }
}

// Returns none if the step doesn't have `word`.
fn replaced(step: Step, word: Word, other: Word) -> Step? {
  claim every read: Step { (result == read) == is_taken_for(step, read, word, other) }

  match (word, other) {
    (:side(a), :side(b)) if step.side == a => Step { ..step, side: b }
    (:ordinal(a), :ordinal(b)) if step.ordinal == a => Step { ..step, ordinal: b }
    (:landmark(a), :landmark(b)) if step.landmark == a => Step { ..step, landmark: b }
    else => none
  }
}

// Every way to read the steps, for someone who can't tell the two words apart.
fn readings(steps: [Step], word: Word, other: Word) -> List<List<Step>> {
  claim every reading in result { is_confused(steps, reading, word, other) }
  claim every reading: List<Step> {
    if is_confused(steps, reading, word, other) { result.has(reading) }
  }

  var found: List<List<Step>> = [copy steps]
  for at, step in steps {
    invariant has_readings(found, steps, at, word, other)

    swapped = replaced(step, word, other) else replaced(step, other, word) else continue
    spec before = found
    for earlier in 0..found.size {
      invariant found == before + before[..earlier].map(each => each.with_item_at(at, swapped))

      var reading = found[earlier]
      reading[at] = swapped
      found.push(reading)
    }

    // A reading that changes this step is an earlier one, with the swapped step put in.
    prove every reading: List<Step> {
      if is_confused(steps, reading, word, other) and agrees_from(steps, reading, at + 1) {
        found.has(reading)
      }
    } by {
      spec plain = reading.with_item_at(at, step)
      prove before.has(plain)
      prove reading == plain or reading == plain.with_item_at(at, swapped)
    }
  }

  found
}

spec fn is_confused(steps: [Step], reading: [Step], word: Word, other: Word) -> Bool {
  reading.size == steps.size and every at, step in steps {
    reading[at] == step
      or is_taken_for(step, reading[at], word, other)
      or is_taken_for(step, reading[at], other, word)
  }
}

// She can only mistake a landmark for one that the town has.
fn vocabulary(town: Town, kind: Kind) -> List<Word> {
  claim every word: Word {
    if word.kind() == kind and is_known(town, word) { result.has(word) }
  }

  match kind {
    :side => Side.all.map(side => Word.side(side))
    :ordinal => Ordinal.all.map(ordinal => Word.ordinal(ordinal))
    :landmark => town.landmark_labels().map(label => Word.landmark(label))
  }
}

// Whether `wanted` is one of them. A swap of two words counts whichever word it names first.
pub spec fn includes(found: [Misreading], wanted: Misreading) -> Bool {
  any each in found { each.as_read == wanted.as_read }
}

// Every misreading of the steps, once each, whether or not it can be walked.
pub fn misreadings(town: Town, steps: [Step]) -> List<Misreading> {
  claim every each in result { is_misreading(steps, each) }
  claim every wanted: Misreading {
    if is_misreading(steps, wanted) and is_known(town, wanted.taken_for) {
      includes(result, wanted)
    }
  }

  var found = List<Misreading>()
  used = directions.words_of(steps)
  for words_done, word in used {
    invariant every earlier in used[..words_done] { is_covered(found, town, steps, earlier) }

    others = vocabulary(town, word.kind())
    for others_done, other in others {
      invariant every earlier in others[..others_done] { covers(found, steps, word, earlier) }

      if other != word { add_misreadings(edit found, steps, word, other) }
    }
  }

  found
}

fn add_misreadings(edit found: List<Misreading>, steps: [Step], word: Word, other: Word) {
  proved require word != other, every each in found { is_misreading(steps, each) }
  claim every each in found { is_misreading(steps, each) }
  claim every wanted: Misreading {
    if includes(old found, wanted) { includes(found, wanted) }
  }

  claim covers(found, steps, word, other)

  possible = readings(steps, word, other)
  for done, as_read in possible {
    invariant every reading in possible[..done] {
      if takes_for(steps, reading, word, other) {
        any each in found { each.as_read == reading }
      }
    }

    is_misread = any at, step in steps { replaced(step, word, other) == as_read[at] }
    is_mutual = any at, step in steps { replaced(step, other, word) == as_read[at] }
    prove is_misread == takes_for(steps, as_read, word, other)

    // A mutual one comes up again under its other word.
    if is_misread and not (is_mutual and found.any(each => each.as_read == as_read)) {
      found.push(Misreading { word, taken_for: other, is_mutual, as_read })
    }
  }
}

// Whether `way` is the one way to obey the steps, and she moves or turns at each of them.
pub spec fn is_walkable(town: Town, steps: [Step], way: Way) -> Bool {
  directions.is_only_way(town, steps, way) and every leg in way.legs { leg.to != leg.from }
}

// Where the misreading would take her, or none if she'd see that it can't be right.
pub fn Misreading.walk(self, town: Town, start: Pose) -> Way? {
  claim if result is some(way) { way.start == start and is_walkable(town, @as_read, way) }
  claim if keeps_landmarks_apart(town) {
    every way: Way {
      if way.start == start and is_walkable(town, @as_read, way) { result == way }
    }
  }

  way = try directions.follow(town, start, @as_read)

  // "Walk to the bank", misread as the landmark that she's already at, is just stopping short.
  if way.legs.any(leg => leg.to == leg.from) { none } else { way }
}

// The misreadings that would take her to a wrong door. Any other runs into a wall, where she'd
// guess again, and her route would then say nothing about the word.
pub fn traps(town: Town, steps: [Step], way: Way) -> List<Misreading> {
  misreadings(town, steps).filter(misreading => {
    misreading.walk(town, way.start) is some(wrong) and wrong.end().corner != way.end().corner
  })
}

pub type Verdict =
  | followed                   // She walked just the route that she was told.
  | detoured                   // She reached the door some other way.
  | misread(List<Misreading>)  // Any one of these gives her route.
  | unexplained

pub fn Verdict.is_delivered(self) -> Bool { self is :followed | :detoured }

// Whether someone who misread the steps this way would walk just this route, corner for corner.
pub spec fn explains(
  town: Town,
  start: Pose,
  steps: [Step],
  route: [Corner],
  misreading: Misreading,
) -> Bool {
  is_misreading(steps, misreading) and any way: Way {
    way.start == start
      and is_walkable(town, misreading.as_read, way)
      and directions.passes(way, route)
  }
}

// Whether every misreading that explains the route is among those that the verdict blames.
pub spec fn overlooks_nothing(
  town: Town,
  start: Pose,
  steps: [Step],
  route: [Corner],
  verdict: Verdict,
) -> Bool {
  every wanted: Misreading {
    if explains(town, start, steps, route, wanted) {
      verdict is :misread(blamed) and includes(blamed, wanted)
    }
  }
}

// `way` is where the steps really lead, and `route` is the corners that she passed instead.
pub fn judge(town: Town, steps: [Step], way: Way, route: [Corner]) -> Verdict {
  proved require keeps_landmarks_apart(town), directions.is_way(town, steps, way)
  claim never panics

  // She's told that she followed every word if, and only if, she walked just that way.
  claim (result is :followed) == directions.passes(way, route)

  // A word is blamed only if misreading it reproduces her route.
  claim if result is :misread(blamed) {
    not blamed.is_empty() and every each in blamed { explains(town, way.start, steps, route, each) }
  }

  // At a wrong door, every mix-up that fits is named. So she's told that none fits only if none
  // does.
  claim result.is_delivered() or overlooks_nothing(town, way.start, steps, route, result)

  // At the right door she's never told that she's wrong, and at any other she always is.
  claim result.is_delivered() == ((route.last() else way.start.corner) == way.end().corner)

  proof directions.ends_at_the_door(town, steps, way, route)
  if (route.last() else way.start.corner) == way.end().corner {
    return if route == way.route() { :followed } else { :detoured }
  }

  var blamed = List<Misreading>()
  possible = misreadings(town, steps)
  for done, misreading in possible {
    invariant every each in possible[..done] {
      if explains(town, way.start, steps, route, each) { blamed.has(each) }
    }

    walked = misreading.walk(town, way.start) else continue
    if walked.route() == route { blamed.push(misreading) }
  }

  prove every wanted: Misreading {
    if explains(town, way.start, steps, route, wanted) { includes(blamed, wanted) }
  } by {
    explanations_are_known(town, way.start, steps, route, wanted)
    prove includes(possible, wanted)
  }

  if blamed.is_empty() { :unexplained } else { :misread(blamed) }
}
