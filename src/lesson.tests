// These play whole games, since what matters is what a student meets over several errands.
import ./game { Game }
import ./students {
  ask_the_way, attempt_of, follow_directions, sample_game, unpaired_game, walk_as_read, walk_route,
}
import ./words { Kind, Word }

const towns = 20

fn finish(edit game: Game) {
  game.knock()
  game.next_errand()
}

// Runs an errand, and returns the words that it used. If her reading hits a wall, she corrects it.
fn run_errand(edit game: Game, understand: fn(Step) -> Step) -> List<Word> {
  ask_the_way(edit game)
  used = directions.words_of(attempt_of(game).reply.steps)
  if not walk_as_read(edit game, understand) or not game.can_knock() {
    follow_directions(edit game)
  }

  finish(edit game)
  used
}

test "a student who swaps left and right is found out" {
  var caught_at_once = 0
  for seed in 0..towns {
    var game = unpaired_game(seed)
    for errand in 0..4 {
      _ = run_errand(edit game, step => Step { ..step, side: step.side.map(side => side.opposite) })
      if errand == 0 and not game.notebook.doubted().is_empty() { caught_at_once += 1 }
    }

    doubted = game.notebook.doubted()
    expect not doubted.is_empty() and doubted.all(word => word.kind() == :side)
  }

  expect caught_at_once >= towns * 3 / 4
}

// Runs errands without a mistake, until she's given one with a trap for this kind of word.
fn find_trap(edit game: Game, kind: Kind) -> Misreading {
  for _ in 0..50 {
    ask_the_way(edit game)
    reply = attempt_of(game).reply
    open_traps = traps(game.town, reply.steps, reply.way)
    if open_traps.first_where(trap => trap.word.kind() == kind) is some(trap) { return trap }
    follow_directions(edit game)
    finish(edit game)
  }

  panic("no errand tests that kind of word")
}

// Counts how many of the next two errands use the word.
fn uses_of(edit game: Game, word: Word) -> Int {
  var count = 0
  for _ in 0..2 { count += Int(run_errand(edit game, step => step).has(word)) }
  count
}

test "a word that she misread comes up in the next errands, until she has learned it" {
  set_time_limit(120s)
  kind = each(Kind.all)
  var drilled = 0, undrilled = 0
  for seed in 0..towns {
    var game = sample_game(seed)
    trap = find_trap(edit game, kind)

    // Her twin gets this errand right.
    var twin = copy game
    follow_directions(edit twin)
    finish(edit twin)
    undrilled += uses_of(edit twin, trap.word)

    walk_route(edit game, (trap.walk(game.town, game.pose) else panic("it's a trap")).route())
    finish(edit game)
    expect game.notebook.doubted().has(trap.word)
    drilled += uses_of(edit game, trap.word)
    for _ in 0..6 { _ = run_errand(edit game, step => step) }
    expect game.notebook.doubted().is_empty()
  }

  expect drilled >= 2 * towns * 9 / 10 and undrilled <= drilled * 3 / 4
}

test "a student who makes no mistakes meets every pattern and every word" {
  var game = sample_game(each(0..5)), met = Set<Word>(), shapes = Set<List<Kind>>()
  for _ in 0..40 {
    met.extend(run_errand(edit game, step => {
      shapes.add(step.words().map(word => word.kind()))
      step
    }))
  }

  expect met.size == 16 and shapes.size == Pattern.all.size and game.notebook.entries.is_empty()
}

test "there are directions even when none has the right length" {
  var rng = random.new(each(0..5))
  from = Pose { corner: Corner { x: 3, y: 3 }, heading: :north }
  request = Request { from, length: 40, patterns: [:turn, :go_to_corner], occupied: [from.corner] }
  steps = choose(Town.full(), request, Notebook.new(), edit rng)
  expect directions.follow(Town.full(), from, steps) is some(way)
    and way.end().corner != from.corner
}
