import ./phrasebook { Pattern }
import ./students {
  ask_the_way, attempt_of, follow_directions, sample_game, thinned_sample, unpaired_game,
}

test "a student who follows the directions delivers, and they get longer" {
  var game = unpaired_game(each(0..5)), lengths = List<Int>()
  for _ in 0..8 {
    ask_the_way(edit game)
    lengths.push(attempt_of(game).reply.steps.size)
    follow_directions(edit game)
    game.knock()
    expect game.verdict == :followed
    game.next_errand()
  }

  expect game.delivered == 8 and game.finished == 8 and lengths == [2, 2, 3, 3, 3, 3, 4, 4]
}

test "a knock elsewhere ends the errand, and counts once" {
  var game = sample_game(1)
  game.ask()
  game.knock()
  expect game.verdict is none

  follow_directions(edit game)
  game.turn(:left)
  game.turn(:left)
  game.walk()
  game.knock()
  game.knock()
  expect game.verdict is not none and game.finished == 1 and game.delivered == 0
}

test "stepping back takes back the whole route, and at last the first turn" {
  var game = sample_game(each(0..5))
  start = game.pose
  game.ask()
  follow_directions(edit game)
  for _ in 0..=attempt_of(game).trail.size { game.step_back() }
  expect game.pose == start and attempt_of(game).trail.is_empty()
}

test "a step back takes back one block, and walking back takes back none" {
  var game = unpaired_game(3)
  game.ask()
  start = game.pose.corner
  game.walk()
  next = game.pose.corner
  game.turn(:left)
  game.turn(:left)
  game.walk()
  expect attempt_of(game).route() == [next, start]

  game.step_back()
  expect attempt_of(game).route() == [next] and game.pose.corner == next
}

type Action = walk | turn(Side) | step_back | ask | find_passerby | knock | next_errand

test "whatever she does, the directions that she holds bring her to the door" (
  seed: u8,
  actions: List<Action>,
) {
  var game = sample_game(seed), door: Corner? = none
  for action in actions.first_items(30) {
    match action {
      :walk => game.walk()
      :turn(side) => game.turn(side)
      :step_back => game.step_back()
      :ask => game.ask()
      :find_passerby => if game.verdict is none { ask_the_way(edit game) }
      :knock => game.knock()
      :next_errand => game.next_errand()
    }

    latest = game.attempt.map(held => held.reply.door())
    expect door is none or latest is none or latest == door
    door = latest
  }

  game.next_errand()
  ask_the_way(edit game)
  follow_directions(edit game)
  game.knock()
  expect game.verdict == :followed
}

test "errands can be run with any part of a phrase file" (
  seed: u32,
  dropped: List<Pattern>,
  landmarks: u8,
) {
  set_time_limit(120s)
  var game = Game.new(thinned_sample(dropped, landmarks % 11), seed)
  for errand in 0..3 {
    ask_the_way(edit game)
    if errand == 1 {
      game.turn(:left)
      game.ask()
    }

    follow_directions(edit game)
    game.knock()
    expect game.verdict == :followed
    game.next_errand()
  }
}
