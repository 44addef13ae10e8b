// Why a student who fails a test is blamed for it.
part of pairs

// The review overlooks no misreading, and a test leaves her just one way to misread the word.
pub proof fn a_failed_test_is_blamed(
  town: Town,
  steps: [Step],
  way: Way,
  route: [Corner],
  verdict: Verdict,
) {
  require is_judged(town, steps, way, route, verdict)
  claim every word: Landmark {
    every partner: Landmark { catches(town, steps, way, route, word, partner, verdict) }
  }

  prove every word: Landmark {
    every partner: Landmark {
      every wrong: Way {
        every as_read: List<Step> {
          if tests(town, steps, way, word, partner)
              and wrong.start == way.start
              and is_read_with(steps, as_read, word, partner)
              and diagnosis.is_walkable(town, as_read, wrong)
              and directions.passes(wrong, route) {
            verdict is :misread(blamed) and any each in blamed {
              each.word == :landmark(word) and each.taken_for == :landmark(partner)
            }
          }
        }
      }
    }
  } by {
    mix_up = Misreading {
      word: :landmark(word),
      taken_for: :landmark(partner),
      is_mutual: false,
      as_read,
    }

    directions.ends_at_the_door(town, as_read, wrong, route)
    prove every other: List<Step> {
      if is_read_with(steps, other, word, partner) { other == as_read }
    }

    prove wrong.end().corner != way.end().corner
    prove diagnosis.is_misreading(steps, mix_up)
    prove diagnosis.explains(town, way.start, steps, route, mix_up)
    prove verdict is :misread(blamed) and diagnosis.includes(blamed, mix_up)
  }
}

// What `diagnosis.judge` claims of a wrong door.
pub spec fn is_judged(
  town: Town,
  steps: [Step],
  way: Way,
  route: [Corner],
  verdict: Verdict,
) -> Bool {
  (route.last() else way.start.corner) == way.end().corner
    or (diagnosis.overlooks_nothing(town, way.start, steps, route, verdict)
      and if verdict is :misread(blamed) {
        every each in blamed { diagnosis.is_misreading(steps, each) }
      })
}
