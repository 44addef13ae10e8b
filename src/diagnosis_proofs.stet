// What the proof needs, to show that the search overlooks no misreading.
part of diagnosis

spec fn agrees_from(steps: [Step], reading: [Step], from: Int) -> Bool {
  every at, step in steps {
    if at >= from { reading.get(at) == step }
  }
}

// Whether `found` has every reading that confuses the two words in only the first `count` steps.
spec fn has_readings(
  found: [List<Step>],
  steps: [Step],
  count: Int,
  word: Word,
  other: Word,
) -> Bool {
  every reading: List<Step> {
    if is_confused(steps, reading, word, other) and agrees_from(steps, reading, count) {
      found.has(reading)
    }
  }
}

// Whether the word is a side, an ordinal, or a landmark that the town has.
spec fn is_known(town: Town, word: Word) -> Bool {
  if word is :landmark(label) { town.has_landmark(label) } else { true }
}

spec fn is_covered(found: [Misreading], town: Town, steps: [Step], word: Word) -> Bool {
  every other: Word {
    if is_known(town, other) { covers(found, steps, word, other) }
  }
}

// Whether `found` includes every misreading that takes `word` for `other`.
spec fn covers(found: [Misreading], steps: [Step], word: Word, other: Word) -> Bool {
  every wanted: Misreading {
    if is_misreading(steps, wanted) and wanted.word == word and wanted.taken_for == other {
      includes(found, wanted)
    }
  }
}

spec fn takes_for(steps: [Step], reading: [Step], word: Word, other: Word) -> Bool {
  any at, step in steps {
    reading.get(at) is some(read) and is_taken_for(step, read, word, other)
  }
}

// A misreading that can be walked names only landmarks that the town has.
proof fn explanations_are_known(
  town: Town,
  start: Pose,
  steps: [Step],
  route: [Corner],
  misreading: Misreading,
) {
  require explains(town, start, steps, route, misreading)
  claim is_known(town, misreading.taken_for)
}
