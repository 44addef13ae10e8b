// Which pairs a town gets, and which of their words a set of directions tests.
part pairs_proofs

import random { Rng }
import ./diagnosis { Misreading, Verdict }
import ./directions { Step, Way }
import ./grid { Corner, Pose, Side }
import ./phrasebook { Pattern, is_pattern_of }
import ./places
import ./site { Site, far, near }
import ./town { Town, is_site_of, keeps_landmarks_apart, lies_ahead, max_pairs }
import ./words { Landmark, Pair }

// As many of the pairs as a town has room for, in their own order. Those with a `wanted` landmark
// are picked first.
pub fn for_town(offered: [Pair], edit rng: Rng, wanted: [Landmark] = []) -> List<Pair> {
  claim never panics
  claim result.size == min(offered.size, max_pairs), every pair in result { offered.has(pair) }
  claim offered.size > max_pairs or result == offered
  claim if words.are_separate(offered) { words.are_separate(result) }

  if offered.size <= max_pairs { return offered }
  positions = List.filled_by(offered.size, at => at)
  first = wanted.filter_map(label => offered.find_where(pair => pair.has(label)))
  places.fill(max_pairs, positions, first, edit rng).sorted().map(at => offered[at])
}

spec fn names(steps: [Step], label: Landmark) -> Bool {
  any step in steps { step.landmark == label }
}

// Whether `as_read` is the steps, with `partner` read for `word` throughout.
spec fn is_read_with(steps: [Step], as_read: [Step], word: Landmark, partner: Landmark) -> Bool {
  as_read.size == steps.size and every at, step in steps {
    as_read[at].ordinal == step.ordinal
      and as_read[at].side == step.side
      and as_read[at].landmark == if step.landmark == word { some(partner) } else { step.landmark }
  }
}

// Whether someone whose only mistake is to read `partner` for `word` throughout would walk `wrong`.
pub spec fn is_misled(
  town: Town,
  steps: [Step],
  word: Landmark,
  partner: Landmark,
  wrong: Way,
) -> Bool {
  any as_read: List<Step> {
    is_read_with(steps, as_read, word, partner) and diagnosis.is_walkable(town, as_read, wrong)
  }
}

// Whether both landmarks lie ahead of her, where the first sentence that names the word begins.
spec fn is_choice(town: Town, steps: [Step], way: Way, word: Landmark, partner: Landmark) -> Bool {
  any at, step in steps {
    step.landmark == word
      and (every earlier in 0..at { steps[earlier].landmark != word })
      and lies_ahead(town, directions.pose_after(way, at), word)
      and lies_ahead(town, directions.pose_after(way, at), partner)
  }
}

// Directions test a word if she has to choose between it and its partner, which they don't name,
// and if, with the partner read for it throughout, they can still be walked to their end, at
// another door. `way` is where they really lead.
pub spec fn tests(town: Town, steps: [Step], way: Way, word: Landmark, partner: Landmark) -> Bool {
  is_choice(town, steps, way, word, partner) and not names(steps, partner) and any wrong: Way {
    wrong.start == way.start
      and is_misled(town, steps, word, partner, wrong)
      and wrong.end().corner != way.end().corner
  }
}

// Whether the verdict blames reading `partner` for `word`, if that alone took her along `route` and
// the directions test the word.
pub spec fn catches(
  town: Town,
  steps: [Step],
  way: Way,
  route: [Corner],
  word: Landmark,
  partner: Landmark,
  verdict: Verdict,
) -> Bool {
  every wrong: Way {
    if tests(town, steps, way, word, partner)
        and wrong.start == way.start
        and is_misled(town, steps, word, partner, wrong)
        and directions.passes(wrong, route) {
      verdict is :misread(blamed) and any each in blamed {
        each.word == :landmark(word) and each.taken_for == :landmark(partner)
      }
    }
  }
}

// Whether the word is in one of the pairs, and the directions test it.
pub spec fn is_tested(town: Town, pairs: [Pair], steps: [Step], way: Way, word: Landmark) -> Bool {
  any pair in pairs {
    pair.has(word) and tests(town, steps, way, word, pair.partner_of(word))
  }
}

pub fn tested_words(town: Town, pairs: [Pair], steps: [Step], way: Way) -> List<Landmark> {
  claim never panics
  claim if keeps_landmarks_apart(town) {
    every word: Landmark { result.has(word) == is_tested(town, pairs, steps, way, word) }
  }

  var tested = List<Landmark>()
  for pair in pairs {
    if is_test(town, steps, way, pair.first, pair.second) { tested.push(pair.first) }
    if is_test(town, steps, way, pair.second, pair.first) { tested.push(pair.second) }
  }

  tested
}

fn is_test(town: Town, steps: [Step], way: Way, word: Landmark, partner: Landmark) -> Bool {
  claim if keeps_landmarks_apart(town) { result == tests(town, steps, way, word, partner) }

  wrong = misled_way(town, steps, way, word, partner) else return false
  wrong.end().corner != way.end().corner
}

// Where she'd go if she read `partner` for `word`. It's none if the steps don't give her that
// choice, or can't be walked that way.
pub fn misled_way(town: Town, steps: [Step], way: Way, word: Landmark, partner: Landmark) -> Way? {
  first = steps.find_where(step => step.landmark == word) else return none
  if steps.any(step => step.landmark == partner) { return none }

  // The help says that a named landmark is ahead, which rules out one at her own corner.
  from = way.legs.get(first - 1)?.to else way.start
  ahead = town.landmarks_ahead(from)
  if not (ahead.has(word) and ahead.has(partner)) { return none }

  // The review's own walk decides, so that whoever fails a test is blamed for it.
  mix_up = Misreading {
    word: :landmark(word),
    taken_for: :landmark(partner),
    is_mutual: false,
    as_read: steps.map(step => if step.landmark == word {
      Step { ..step, landmark: partner }
    } else {
      step
    }),
  }

  mix_up.walk(town, way.start)
}

// Whether some directions from `from` test the word, using only this pattern and "go to corner".
spec fn can_test(
  town: Town,
  from: Pose,
  pattern: Pattern,
  word: Landmark,
  partner: Landmark,
) -> Bool {
  any steps: List<Step> {
    1 <= steps.size <= 2
      and steps[steps.size - 1].side is none
      and (every step in steps {
        (is_pattern_of(step, pattern) or is_pattern_of(step, :go_to_corner))
          and step.ordinal?.is_taught != false
      })
      and any way: Way {
        way.start == from
          and directions.is_way(town, steps, way)
          and tests(town, steps, way, word, partner)
      }
  }
}

// Whichever landmark phrase the file has, a passerby at a site's start could test either word.
pub proof fn a_site_tests_both_words(town: Town, pair: Pair, site: Site, pattern: Pattern) {
  require keeps_landmarks_apart(town), is_site_of(town, pair, site)
  require pair.first != pair.second, pattern.landmark
  claim can_test(town, site.pose(0), pattern, pair.first, pair.second)
  claim can_test(town, site.pose(0), pattern, pair.second, pair.first)

  side = if has_turns(town, site, :left) { Side.left } else { Side.right }
  a_site_leads_to_two_doors(town, pair, site, pattern, side)
  two_doors_make_a_test(town, site.pose(0), pattern, side, pair.first, pair.second)
  two_doors_make_a_test(town, site.pose(0), pattern, side, pair.second, pair.first)
}
