// Why a student who fails a test is blamed for it, and why both words can be tested on a site.
part of pairs

// The review overlooks no misreading, and a test leaves her just one way to misread the word.
pub proof fn a_failed_test_is_blamed(
  town: Town,
  steps: [Step],
  way: Way,
  route: [Corner],
  verdict: Verdict,
) {
  require is_judged(town, steps, way, route, verdict)
  claim every word: Landmark {
    every partner: Landmark { catches(town, steps, way, route, word, partner, verdict) }
  }

  prove every word: Landmark {
    every partner: Landmark {
      every wrong: Way {
        every as_read: List<Step> {
          if tests(town, steps, way, word, partner)
              and wrong.start == way.start
              and is_read_with(steps, as_read, word, partner)
              and diagnosis.is_walkable(town, as_read, wrong)
              and directions.passes(wrong, route) {
            verdict is :misread(blamed) and any each in blamed {
              each.word == :landmark(word) and each.taken_for == :landmark(partner)
            }
          }
        }
      }
    }
  } by {
    mix_up = Misreading {
      word: :landmark(word),
      taken_for: :landmark(partner),
      is_mutual: false,
      as_read,
    }

    directions.ends_at_the_door(town, as_read, wrong, route)
    prove every other: List<Step> {
      if is_read_with(steps, other, word, partner) { other == as_read }
    }

    // So she's at a wrong door, where every misreading that gives her route is blamed.
    prove wrong.end().corner != way.end().corner

    // Reading the partner for the word is one of those.
    prove diagnosis.explains(town, way.start, steps, route, mix_up)
    prove verdict is :misread(blamed) and diagnosis.includes(blamed, mix_up)
  }
}

// What `diagnosis.judge` claims of a wrong door.
pub spec fn is_judged(
  town: Town,
  steps: [Step],
  way: Way,
  route: [Corner],
  verdict: Verdict,
) -> Bool {
  (route.last() else way.start.corner) == way.end().corner
    or (diagnosis.overlooks_nothing(town, way.start, steps, route, verdict)
      and if verdict is :misread(blamed) {
        every each in blamed { diagnosis.is_misreading(steps, each) }
      })
}

spec fn has_turns(town: Town, site: Site, side: Side) -> Bool {
  town.has_street_on(site.pose(near), side)
    and town.has_street_on(site.pose(far), side)
    and town.has_street_on(site.pose(far + 1), side)
}

spec fn step_naming(label: Landmark, pattern: Pattern, side: Side) -> Step {
  Step {
    landmark: label,
    ordinal: if pattern.ordinal { :first } else { none },
    side: if pattern.side { side } else { none },
  }
}

// That step, and if it turns, a walk to the next corner.
spec fn steps_naming(label: Landmark, pattern: Pattern, side: Side) -> [Step] {
  step = step_naming(label, pattern, side)
  if pattern.side { [step, Step { ordinal: :first }] } else { [step] }
}

// The way that those steps lead, if she moves at each of them.
spec fn way_naming(town: Town, from: Pose, label: Landmark, pattern: Pattern, side: Side) -> Way? {
  leg = try directions.follow_step(town, from, step_naming(label, pattern, side))
  if leg.blocks == 0 { return none }
  if not pattern.side { return Way { start: from, legs: [leg] } }
  Way {
    start: from,
    legs: [leg, try directions.follow_step(town, leg.to, Step { ordinal: :first })],
  }
}

spec fn has_two_doors(
  town: Town,
  from: Pose,
  pattern: Pattern,
  side: Side,
  word: Landmark,
  partner: Landmark,
) -> Bool {
  lies_ahead(town, from, word)
    and lies_ahead(town, from, partner)
    and way_naming(town, from, word, pattern, side) is some(way)
    and way_naming(town, from, partner, pattern, side) is some(wrong)
    and way.end().corner != wrong.end().corner
}

proof fn a_site_leads_to_two_doors(
  town: Town,
  pair: Pair,
  site: Site,
  pattern: Pattern,
  side: Side,
) {
  require keeps_landmarks_apart(town), is_site_of(town, pair, site), has_turns(town, site, side)
  claim has_two_doors(town, site.pose(0), pattern, side, pair.first, pair.second)

  from = site.pose(0)
  prove every blocks in 0..far + 2 { town.ahead(from, blocks) == site.pose(blocks) }
  directions.a_landmark_ahead_can_be_named(
    town,
    from,
    step_naming(pair.first, pattern, side),
    near,
    far,
  )
  directions.a_landmark_ahead_can_be_named(
    town,
    from,
    step_naming(pair.second, pattern, side),
    far,
    far + 1,
  )
  if directions.follow_step(town, from, step_naming(pair.first, pattern, side)) is some(leg) {
    directions.plain_steps_can_be_followed(town, leg.to)
  }

  if directions.follow_step(town, from, step_naming(pair.second, pattern, side)) is some(leg) {
    directions.plain_steps_can_be_followed(town, leg.to)
  }
}

proof fn two_doors_make_a_test(
  town: Town,
  from: Pose,
  pattern: Pattern,
  side: Side,
  word: Landmark,
  partner: Landmark,
) {
  require has_two_doors(town, from, pattern, side, word, partner), word != partner, pattern.landmark
  claim can_test(town, from, pattern, word, partner)

  (steps, as_read) = (steps_naming(word, pattern, side), steps_naming(partner, pattern, side))
  way = way_naming(town, from, word, pattern, side) else return
  wrong = way_naming(town, from, partner, pattern, side) else return
  prove directions.is_way(town, steps, way)
  prove diagnosis.is_walkable(town, as_read, wrong)
  prove is_read_with(steps, as_read, word, partner)
  prove steps[0].landmark == word and directions.pose_after(way, 0) == from
  prove tests(town, steps, way, word, partner)
}
