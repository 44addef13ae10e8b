// What makes the best errand. The first three functions are the whole rule, and the rest measure
// what they compare.
import random { Rng }
import ./diagnosis { Misreading }
import ./directions { Plan, Step }
import ./grid { Side }
import ./notebook { Notebook }
import ./pairs
import ./phrasebook { Pattern }
import ./town { Town }
import ./words { Word }

// How much directions do for the words in doubt. Coverages are compared field by field, in order.
pub data Coverage {
  has_overdue: Bool,     // whether they exercise the word that's overdue
  exercised_doubt: Int,  // how much doubt they put to the test
  named_doubt: Int,      // the doubt of all their words, even a paired one that they don't test
}

Coverage is Ordered

// Directions that would do for an errand, and how good they are.
pub data Candidate {
  plan: Plan,
  coverage: Coverage,
  points: Int,
  doubt_points: Int,    // the part of `points` that's for words in doubt
  is_first_test: Bool,  // whether they test a paired word that no errand has tested
}

// Among directions of one length, the overdue word comes first, and then points. But a paired
// word's first test beats more points, unless it does less for the words in doubt.
pub fn best_of_one_length(take candidates: List<Candidate>) -> Candidate? {
  claim never panics
  claim if result is some(best) { (old candidates).has(best) }

  if candidates.any(each => each.coverage.has_overdue) {
    candidates.retain(each => each.coverage.has_overdue)
  }

  top = try candidates.max_by(each => each.points)
  first_tests =
    candidates.filter(each => each.is_first_test and each.doubt_points >= top.doubt_points)
  first_tests.max_by(each => each.points) else top
}

// Longer directions have to do more for the words in doubt, whatever their points.
pub fn Candidate.beats_shorter(self, shorter: Candidate) -> Bool { @coverage > shorter.coverage }

// Once directions put all of her doubt to the test, longer ones aren't tried.
pub fn Candidate.is_long_enough(self, notebook: Notebook) -> Bool {
  @coverage.exercised_doubt == exercised_doubt(notebook, notebook.doubted(), has_mirror: true)
}

// Points for each degree of doubt, which count for far more than the rest.
const points_for_exercised = 60
const points_for_same_trap = 30  // as well, if she could make her last mistake again
const points_for_mention = 20    // instead, if the word is paired and isn't tested

// Points that don't depend on what's in doubt.
const points_for_mirror = 12  // if someone who swaps left and right could walk it
const points_for_featured_pattern = 8
const points_for_new_word = 1   // for each word that she has met, so that the last few get a turn
const points_for_open_word = 2  // if it could be misread without her noticing
const points_for_block = 1
const points_by_chance = 6  // at most

pub fn rate(
  town: Town,
  take plan: Plan,
  featured: Pattern,
  notebook: Notebook,
  edit rng: Rng,
) -> Candidate {
  proved require directions.is_true_to(town, plan), plan.steps.size <= 255
  claim never panics
  claim result.plan == old plan

  Plan { steps, way } = plan
  named = directions.words_of(steps)
  tested = pairs.tested_words(town, notebook.pairs, steps, way)
  exercised = notebook.exercised(steps, tested)
  traps = diagnosis.traps(town, steps, way)
  has_mirror = is_mirror_among(traps, steps)
  coverage = Coverage {
    has_overdue: notebook.overdue() is some(word) and exercised.has(word),
    exercised_doubt: exercised_doubt(notebook, exercised, has_mirror),
    named_doubt: total_doubt(notebook, named),
  }

  repeatable = exercised.filter(word => has_same_trap(traps, word, notebook))
  mentioned = named.filter(word => not exercised.has(word))
  doubt_points = points_for_exercised * coverage.exercised_doubt
    + points_for_same_trap * total_doubt(notebook, repeatable)
    + points_for_mention * total_doubt(notebook, mentioned)

  other_points = points_for_mirror * Int(has_mirror)
    + points_for_featured_pattern * Int(steps.any(step => featured.fits(step)))
    + points_for_new_word * notebook.met.size * named.count(word => not notebook.met.has(word))
    + points_for_open_word * named.count(word => traps.any(trap => trap.word == word))
    + points_for_block * way.route().size
    + rng.below(points_by_chance)

  Candidate {
    plan,
    coverage,
    points: doubt_points + other_points,
    doubt_points,
    is_first_test: tested.any(label => not notebook.ever_tested.has(label)),
  }
}

// Tests of pairs take errands that would have caught a student who swaps left and right. To make up
// for that, in a town with pairs, the sides' doubt counts again if she could walk the mirror image.
fn exercised_doubt(notebook: Notebook, exercised: [Word], has_mirror: Bool) -> Int {
  claim never panics
  claim 0 <= result <= 6 * (exercised.size + 2)

  doubt = total_doubt(notebook, exercised)
  if not has_mirror or notebook.pairs.is_empty() { return doubt }
  doubt + Side.all.sum(side => notebook.doubt(:side(side)))
}

fn total_doubt(notebook: Notebook, among: [Word]) -> Int {
  claim never panics
  claim 0 <= result <= 6 * among.size

  among.sum(word => notebook.doubt(word))
}

// Whether one of the traps is that of someone who swaps left and right.
fn is_mirror_among(traps: [Misreading], steps: [Step]) -> Bool {
  mirrored = steps.map(step => Step { ..step, side: step.side.map(side => side.opposite) })
  traps.any(trap => trap.as_read == mirrored)
}

// Whether she could make her last mistake with the word again. Until a knock has blamed it, any
// misreading of it could be the one that she makes.
fn has_same_trap(traps: [Misreading], word: Word, notebook: Notebook) -> Bool {
  entry = notebook.doubts.entries.get(word) else return false
  traps.any(trap => {
    trap.word == word and (entry.taken_for is none or entry.taken_for == trap.taken_for)
  })
}
