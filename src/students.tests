// Helpers that play the game as a student would, by turning and walking.
import random
import ./directions { Plan, Step, Way }
import ./game { Attempt, Game }
import ./grid { Corner, Heading, Pose }
import ./phrasebook { Phrasebook }
import ./planner
import ./reply { Reply }
import ./town { Town }
import ./words { Landmark, Ordinal, Pair, Word }

// A reply whose steps a test has chosen.
pub fn reply_with(town: Town, book: Phrasebook, from: Pose, steps: [Step]) -> Reply {
  var rng = random.new(0)
  way = directions.follow(town, from, steps) else panic("these can be followed")
  Reply.new(town, book, Plan { steps, way }, edit rng)
}

pub fn attempt_of(game: Game) -> Attempt { game.attempt else panic("she hasn't asked") }

pub fn walk_route(edit game: Game, route: [Corner]) {
  for corner in route {
    for _ in 0..3 {
      if game.pose.advanced(1)?.corner != corner { game.turn(:right) }
    }

    game.walk()
    expect game.pose.corner == corner
  }
}

// Walks to the nearest passerby, and asks.
pub fn ask_the_way(edit game: Game) {
  var routes = Map<Corner, List<Corner>>(), waiting = Deque<Corner>()
  routes[game.pose.corner] = []
  waiting.push_back(game.pose.corner)
  while waiting.pop_front() is some(corner) {
    route = copy routes[corner]
    if game.errand.passerby_at(corner) is not none {
      walk_route(edit game, route)
      return game.ask()
    }

    for heading in Heading.all {
      next = (game.town.ahead(Pose { corner, heading }, 1) else continue).corner
      if routes.has(next) { continue }
      routes[next] = route + [next]
      waiting.push_back(next)
    }
  }

  panic("she can't reach anyone")
}

pub fn follow_directions(edit game: Game) {
  walk_route(edit game, attempt_of(game).reply.way.route())
}

// Walks a way of her own, or with none, just the way that she was told, and knocks.
pub fn knock_after(edit game: Game, own_way: Way? = none) {
  walk_route(edit game, (own_way else attempt_of(game).reply.way).route())
  game.knock()
  expect own_way is not none or game.verdict == :followed
}

// The same, and then she goes on to the next errand.
pub fn finish(edit game: Game, own_way: Way? = none) {
  knock_after(edit game, own_way)
  game.next_errand()
}

// Where she'd go, from where she asked, if she understood the directions this way. It's none if she
// would meet a wall, or a sentence that does nothing.
pub fn way_as_read(game: Game, understand: fn(Step) -> Step) -> Way? {
  reply = attempt_of(game).reply
  as_read = reply.steps.map(step => understand(step))
  way = try directions.follow(game.town, reply.way.start, as_read)
  if way.legs.all(leg => leg.to != leg.from) { way } else { none }
}

// Two words that she takes for each other.
pub type Swap = sides | ordinals(Ordinal, Ordinal) | landmarks(Pair)

pub const neighbors: List<Swap> = [
  :ordinals(:first, :second),
  :ordinals(:second, :third),
  :ordinals(:third, :fourth),
]

// Where she'd go if she swapped them throughout, or none if that can't be walked.
pub fn way_swapping(game: Game, swap: Swap) -> Way? {
  way_as_read(game, step => match swap {
    :sides => Step { ..step, side: step.side.map(side => side.opposite) }
    :ordinals(one, other) => Step { ..step, ordinal: exchanged(step.ordinal, one, other) }
    :landmarks(pair) => Step { ..step, landmark: exchanged(step.landmark, pair.first, pair.second) }
  })
}

fn exchanged<T: Equal + Copy>(word: T?, one: T, other: T) -> T? {
  if word == one { other } else if word == other { one } else { word }
}

// The landmarks that she'd come to if she walked straight on.
fn in_sight(town: Town, from: Pose) -> List<Landmark> {
  next = town.ahead(from, 1) else return []
  beyond = in_sight(town, next)
  if town.landmark_at(next.corner) is some(label) { beyond + [label] } else { beyond }
}

// The paired words that her directions test. This goes by the rule's own words, and not src/pairs.
pub fn words_under_test(game: Game) -> List<Landmark> {
  reply = attempt_of(game).reply
  named = reply.steps.filter_map(step => step.landmark)
  game.book.pairs.filter_map(pair => {
    if named.has(pair.first) == named.has(pair.second) { return none }
    at = try reply.steps.find_where(step => step.landmark is some(label) and pair.has(label))
    seen = in_sight(game.town, reply.way.legs[at].from)
    if not (seen.has(pair.first) and seen.has(pair.second)) { return none }
    wrong = try way_swapping(game, :landmarks(pair))
    if wrong.end().corner == reply.door() { return none }
    if named.has(pair.first) { pair.first } else { pair.second }
  })
}

// Whether her directions have the word, and test it if it's paired.
pub fn comes_up(game: Game, word: Word) -> Bool {
  if word is :landmark(label) and game.book.pairs.any(pair => pair.has(label)) {
    return words_under_test(game).has(label)
  }

  directions.words_of(attempt_of(game).reply.steps).has(word)
}

// Whether no directions of this length would do for an errand from where she stands, as each ends
// at a passerby or crosses itself.
pub fn is_cramped(game: Game, length: Int) -> Bool {
  var rng = random.new(0)
  for _ in 0..1000 {
    plan =
      planner.wander(game.town, game.book.patterns(), game.pose, length, edit rng) else continue
    corners = plan.way.route() + [game.pose.corner]
    is_free = game.errand.passerby_at(plan.door()) is none
    if is_free and Set.of(corners).size == corners.size { return false }
  }

  true
}

// The panel's rows that aren't empty, without its border.
pub fn panel_rows(screen: Str) -> List<Text> {
  rows = screen.lines()
  top = rows.find_last_where(row => row.starts_with("╭")) else panic("the panel isn't drawn")
  inside = rows[top..].filter(row => row.starts_with("│"))
  inside.map(row => Text(row.replace("│", "").trim())).filter(row => not row.is_empty())
}
