// How often she has told each pair's words apart, and how often she has mixed them up.
import ./diagnosis { Misreading, Verdict, mixes_up }
import ./words { Landmark, Pair, Word }

pub data Tally { told_apart: Size = 0, mixed_up: Size = 0 }

pub type Tallies { by_pair: Map<Pair, Tally> }

pub fn Tallies.new() -> Tallies { Tallies { by_pair: Map() } }

pub fn Tallies.tally(self, pair: Pair) -> Tally { @by_pair.get(pair) else Tally {} }

// `tested` has the paired words that this errand's directions test.
pub fn Tallies.record(edit self, pairs: [Pair], verdict: Verdict, tested: [Landmark]) {
  claim every pair in pairs {
    is_counted((old self).tally(pair), @tally(pair), pair, verdict, tested)
  }

  @by_pair = Map.of(pairs, pair => (pair, counted(@tally(pair), pair, verdict, tested)))
}

fn counted(take tally: Tally, pair: Pair, verdict: Verdict, tested: [Landmark]) -> Tally {
  match verdict {
    :followed if tested.any(label => pair.has(label)) => tally.told_apart += 1
    :misread(blamed) if blamed.any(each => confuses(each, pair)) => tally.mixed_up += 1
    else => {}
  }

  tally
}

fn confuses(misreading: Misreading, pair: Pair) -> Bool {
  misreading.word is :landmark(label)
    and pair.has(label)
    and misreading.taken_for == :landmark(pair.partner_of(label))
}

// Whether the pair's counts have grown by just what one errand showed.
pub spec fn is_counted(
  before: Tally,
  after: Tally,
  pair: Pair,
  verdict: Verdict,
  tested: [Landmark],
) -> Bool {
  (one, other) = (Word.landmark(pair.first), Word.landmark(pair.second))
  is_told_apart = verdict is :followed and (tested.has(pair.first) or tested.has(pair.second))
  is_mixed_up = verdict is :misread(blamed)
    and blamed.any(each => mixes_up(each, one, other) or mixes_up(each, other, one))

  after.told_apart == before.told_apart + Int(is_told_apart)
    and after.mixed_up == before.mixed_up + Int(is_mixed_up)
}
