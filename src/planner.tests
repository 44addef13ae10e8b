import ./samples { landmark_patterns }

const fewest_patterns = [Pattern.turn, Pattern.go_to_corner]

type Length = Int where 2 <= it <= 4

fn generated(edit rng: Rng) -> Town { Town.generate(["a", "b", "c", "d", "e", "f"], edit rng) }

// Checks the plan's way and what a listener would notice, and returns where its steps lead.
fn destination(town: Town, from: Pose, plan: Plan) -> Corner {
  Plan { steps, way } = plan
  expect directions.follow(town, from, steps) == way
  expect steps.last() is some(last) and last.side is none
  for at, step in steps {
    leg = way.legs[at]
    follows_turn = at > 0 and steps[at - 1].side is not none
    if step is Step { landmark: none, ordinal: some(_), side: some(side) } {
      expect follows_turn or not town.has_street_on(leg.from, side)
    }

    expect leg.blocks > 0 or (step.words().size == 1 and step.side is not none and not follows_turn)
  }

  way.end().corner
}

test "nobody says \"the first left\" to a student who's standing beside one" {
  pose = Pose { corner: Corner { x: 0, y: 3 }, heading: :north }
  var town = Town.full()
  counts = options(town, [:take_street], Progress { pose })
  expect counts.is_empty()

  town.set_street(pose.turned(:right), false)
  expect options(town, [:take_street], Progress { pose }).size == 3
}

test "random directions can be followed, and have a turn" (seed: u32, from: Pose, length: Length) {
  var rng = random.new(seed)
  town = generated(edit rng)
  plan = wander(town, Pattern.all, from, length, edit rng) else return
  _ = destination(town, from, plan)
  expect plan.steps.size == length and plan.steps.any(step => step.side is not none)
}

test "there are directions to any door" (seed: u32, from: Pose, door: Corner, is_brief: Bool) {
  var rng = random.new(seed)
  town = generated(edit rng)
  plan = shortest(town, if is_brief { fewest_patterns } else { Pattern.all }, from, door, edit rng)
  expect destination(town, from, plan) == door
  if is_brief {
    expect plan.steps.all(step => step.words().size == 1 and step.landmark is none)
  }
}

// Counts steps by spreading out from the start, one step at a time.
fn fewest_steps(town: Town, patterns: [Pattern], from: Pose, door: Corner) -> Int {
  var reached = Set.of([Progress { pose: from }]), count = 0
  while not reached.any(at => at.pose.corner == door and not at.has_just_turned) {
    reached.extend(
      reached.keys().flat_map(at => options(town, patterns, at)).map(each => each.after())
    )
    count += 1
  }

  count
}

test "no directions are shorter than the shortest" {
  set_time_limit(120s)
  var rng = random.new(each(0..2))
  town = generated(edit rng)
  patterns: [Pattern] = if each(true, false) { fewest_patterns } else { Pattern.all }
  from = Pose { corner: Corner { x: 1, y: 1 }, heading: :north }
  for door in grid.all_corners().filter(corner => corner != from.corner) {
    expect shortest(town, patterns, from, door, edit rng).steps.size
      == fewest_steps(town, patterns, from, door)
  }
}

test "the shortest directions use a landmark to cross the town" {
  var rng = random.new(0), town = Town.full()
  town.set_landmark(Corner { x: 0, y: 0 }, "inn")
  from = Pose { corner: Corner { x: 0, y: 6 }, heading: :north }
  expect shortest(town, Pattern.all, from, Corner { x: 2, y: 0 }, edit rng).steps
    == [Step { landmark: "inn", side: :right }, Step { ordinal: :second }]
}

test "there are directions to a door behind her, when the only street to it is the one she's on" {
  // The four corners at the top left are joined to the rest by one street, and she faces them.
  var rng = random.new(0), town = Town.full()
  town.set_street(Pose { corner: Corner { x: 1, y: 0 }, heading: :east }, false)
  for x in 0..2 {
    town.set_street(Pose { corner: Corner { x, y: 1 }, heading: :south }, false)
  }

  from = Pose { corner: Corner { x: 1, y: 1 }, heading: :west }
  door = Corner { x: 2, y: 1 }
  expect destination(town, from, shortest(town, fewest_patterns, from, door, edit rng)) == door
}

test "each route that can name a wanted landmark is found, and can be followed" (
  seed: u32,
  from: Pose,
  length: Length,
) {
  var rng = random.new(seed)
  town = generated(edit rng)
  found = routes_naming(town, Pattern.all, from, length, ["a"], edit rng)
  doors = found.map(plan => destination(town, from, plan))
  expect found.all(
    plan => plan.steps.size == length and plan.steps.any(step => step.landmark == "a")
  )
  for _ in 0..20 {
    plan = wander(town, Pattern.all, from, length, edit rng, ["a"]) else continue
    if plan.steps.any(step => step.landmark == "a") {
      expect doors.has(destination(town, from, plan))
    }
  }
}

// Whether the steps have the word, and test it if it has a partner.
fn is_drill(town: Town, from: Pose, steps: [Step], drill: Drill) -> Bool {
  way = directions.follow(town, from, steps) else panic("these steps can't be followed")
  (:landmark(label), some(partner)) =
    (drill.word, drill.partner) else return directions.words_of(steps).has(drill.word)
  pairs.tested_words(town, [words.Pair { first: label, second: partner }], steps, way).has(label)
}

// All directions of this many steps, with nothing left out as a repeat.
fn every_plan(town: Town, patterns: [Pattern], from: Pose, length: Int) -> List<Plan> {
  if length == 0 { return [Plan.empty(from)] }
  every_plan(town, patterns, from, length - 1).flat_map(plan => {
    options(town, patterns, progress_of(plan)).map(option => plan.then(option.step, option.leg))
  })
}

test "a word can be drilled from anywhere, and no drill is shorter" (seed: u32, from: Pose) {
  set_time_limit(120s)
  var rng = random.new(seed)
  town = Town.generate(["a", "b"], edit rng, [words.Pair { first: "a", second: "b" }])
  patterns = fewest_patterns.map(pattern => pattern) + [each(landmark_patterns)]
  drill = each(
    Drill { word: :landmark("a"), partner: "b" },
    Drill { word: :landmark("b"), partner: "a" },
    Drill { word: :landmark("a") },
    Drill { word: :ordinal(:fourth) },
  )

  found = shortest_drills(town, patterns, from, [], drill)
  expect not found.is_empty()
  for plan in found {
    _ = destination(town, from, plan)
    expect plan.steps.size == found[0].steps.size and is_drill(town, from, plan.steps, drill)
  }

  // There are too many longer ones to try.
  for length in 1..min(found[0].steps.size, 7) {
    for plan in every_plan(town, patterns, from, length) {
      expect progress_of(plan).has_just_turned or not is_drill(town, from, plan.steps, drill)
    }
  }
}
