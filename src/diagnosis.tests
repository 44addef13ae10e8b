import random
import ./phrasebook { Pattern }
import ./planner

const start = Pose { corner: Corner { x: 3, y: 6 }, heading: :north }

// Every street is there. Going north from `start`, there's a bakery and then a bank.
fn small_town() -> Town {
  var town = Town.full()
  town.set_landmark(Corner { x: 3, y: 5 }, "bakery")
  town.set_landmark(Corner { x: 3, y: 4 }, "bank")
  town
}

// A route from `start`, with a compass letter for each block.
fn route_by(letters: Str) -> List<Corner> {
  var corner = start.corner, route = List<Corner>()
  for letter in letters.chars {
    x = corner.x + Int(letter == 'E') - Int(letter == 'W')
    corner = Corner { x, y: corner.y + Int(letter == 'S') - Int(letter == 'N') }
    route.push(corner)
  }

  route
}

fn verdict_on(steps: [Step], letters: Str) -> Text {
  way = directions.follow(small_town(), start, steps) else panic("these can be followed")
  match judge(small_town(), steps, way, route_by(letters)) {
    :misread(blamed) => blamed
      .map(each => {
        "{each.word.meaning()}{if each.is_mutual { "<>" } else { ">" }}{each.taken_for.meaning()}"
      })
      .join(" ")
    :followed => "followed"
    :detoured => "detoured"
    :unexplained => "unexplained"
  }
}

const after_bakery: List<Step> = [
  Step { landmark: "bakery", ordinal: :second, side: :left },
  Step { ordinal: :first },
]

const zigzag: List<Step> = [
  Step { ordinal: :second, side: :left },
  Step { ordinal: :second, side: :right },
  Step { ordinal: :first },
]

test "each kind of mistake is named" {
  expect verdict_on(after_bakery, "NNNW") == "followed"
  expect verdict_on(after_bakery, "NNNE") == "left>right"
  expect verdict_on(after_bakery, "NNW") == "second>first"
  expect verdict_on([Step { landmark: "bakery", side: :left }, after_bakery[1]], "NNW")
    == "bakery>bank"
}

test "counting one too many is named, even from the last ordinal that's taught" {
  expect verdict_on([Step { ordinal: :fourth, side: :left }, after_bakery[1]], "NNNNNW")
    == "fourth>fifth"
}

test "if two mistakes would give the same route, both are named" {
  expect verdict_on(after_bakery, "NNNNW") == "second>third bakery>bank"
}

test "a word can be misread once, every time, or swapped with its opposite" {
  expect verdict_on(zigzag, "NNWWS") == "right>left"
  expect verdict_on(zigzag, "NNWWWN") == "second>third"
  expect verdict_on(zigzag, "NNNWWWN") == "second>third"
  expect verdict_on(zigzag, "NNEEN") == "left<>right"
}

test "ending where a misreading would isn't enough" {
  expect verdict_on(after_bakery, "ENNN") == "unexplained"
  expect verdict_on(after_bakery, "NNNEWE") == "unexplained"
}

test "nothing is blamed for stopping short, or for two mistakes at once" {
  expect verdict_on(after_bakery, each("", "NNN", "NNE")) == "unexplained"
}

test "counting one too many in every sentence is two mistakes, though it's one habit" {
  expect verdict_on(zigzag, "NNNWWWNN") == "unexplained"
}

test "a misreading that runs into a wall blames nothing" {
  // If she turns left twice, the town ends a block later.
  turns: List<Step> = [
    Step { ordinal: :first, side: :left },
    Step { ordinal: :first, side: :right },
  ]
  expect verdict_on(turns + [Step { ordinal: :first }], "NWS") == "right>left"
  expect verdict_on(turns + [Step { ordinal: :third }], "NWS") == "unexplained"
}

test "turning at the bakery, and not after it, blames nothing" {
  steps = [Step { landmark: "bakery", ordinal: :first, side: :left }, Step { ordinal: :first }]
  expect verdict_on(steps, "NW") == "unexplained"
}

test "giving up at one landmark isn't mistaking the next for it" {
  expect verdict_on([Step { landmark: "bakery" }, Step { landmark: "bank" }], "N") == "unexplained"
}

test "nothing is blamed at the right door, even if a misreading gives her route" {
  expect verdict_on(after_bakery, "WNNN") == "detoured"

  // With "first" and "second" swapped, she gets there too.
  steps = [
    Step { ordinal: :first, side: :left },
    Step { ordinal: :third, side: :right },
    Step { ordinal: :second },
  ]
  expect verdict_on(steps, "NNWWWN") == "detoured"
}

test "any single slip that can be walked is found" (seed: u32, from: Pose, is_long: Bool) {
  var rng = random.new(seed)
  town = Town.generate(["a", "b", "c", "d", "e", "f", "g", "h"], edit rng)
  plan = planner.wander(town, Pattern.all, from, if is_long { 4 } else { 2 }, edit rng) else return
  (steps, way) = (plan.steps, plan.way)
  for at, step in steps {
    var slips = List<Step>()
    if step.side is not none { slips += Side.all.map(side => Step { ..step, side }) }
    if step.ordinal is not none {
      slips += Ordinal.all.map(ordinal => Step { ..step, ordinal })
    }

    if step.landmark is not none {
      slips += town.landmark_labels().map(landmark => Step { ..step, landmark })
    }

    for slip in slips {
      as_read = steps[..at] + [slip] + steps[at + 1..]
      walked = directions.follow(town, from, as_read) else continue
      if walked.end().corner == way.end().corner { continue }
      if walked.legs.any(leg => leg.blocks == 0 and leg.to.heading == leg.from.heading) { continue }
      verdict = judge(town, steps, way, walked.route())
      expect verdict is :misread(blamed) and blamed.count(each => each.as_read == as_read) == 1
    }
  }
}
