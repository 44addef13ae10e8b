// A student's visit to one town. This module knows nothing about the screen.
import random { Rng }
import ./diagnosis { Verdict }
import ./directions
import ./doubts { Entry }
import ./errand { Errand }
import ./grid { Corner, Pose, Side }
import ./lesson
import ./notebook { Notebook, is_recorded }
import ./pairs
import ./phrasebook { Phrasebook }
import ./planner
import ./reach
import ./reply { Reply }
import ./tallies { Tally }
import ./town { Town }
import ./words { Landmark, Word }

// The latest directions, and where she has been since: one pose for each block that she walked.
pub data Attempt { speaker: Text, reply: Reply, trail: List<Pose> = [] }

pub fn Attempt.route(self) -> List<Corner> {
  claim result.size == @trail.size
    and every at, corner in result { corner == corner_after(self, at + 1) }

  @trail.map(pose => pose.corner)
}

// Where she was once she had walked that many blocks of the trail.
spec fn corner_after(attempt: Attempt, blocks: Int) -> Corner {
  if 0 < blocks <= attempt.trail.size {
    attempt.trail[blocks - 1].corner
  } else {
    attempt.reply.way.start.corner
  }
}

// Whether `after` has the directions of `before`, and `trail` as its trail.
spec fn has_trail(after: Attempt?, before: Attempt, trail: [Pose]) -> Bool {
  after is some(held)
    and held.speaker == before.speaker
    and held.reply == before.reply
    and held.trail == trail
}

pub type Game {
  pub readonly book: Phrasebook,
  pub readonly town: Town,
  pub readonly pose: Pose,
  pub readonly errand: Errand,
  pub readonly attempt: Attempt? = none,  // This is none until she asks the way.
  pub readonly verdict: Verdict? = none,  // This is none until she knocks.
  pub readonly notebook: Notebook,
  pub readonly finished: Size = 0,
  pub readonly delivered: Size = 0,
  rng: Rng,
}
  // She can walk to every corner, and turn there.
  claim town.is_in_one_piece(@town), town.has_no_dead_end(@town)

  // No street has the same landmark twice.
  claim town.keeps_landmarks_apart(@town)

  // The teacher has a word for each of the town's landmarks.
  claim every label: Landmark {
    if @town.has_landmark(label) { @book.has_landmark(label) }
  }

  // As many of the teacher's pairs as fit are in town, each where both of its words can be tested.
  claim @notebook.pairs.size == min(@book.pairs.size, 5), words.are_separate(@notebook.pairs)
  claim every pair in @notebook.pairs { @book.pairs.has(pair) and town.has_site_for(@town, pair) }

  // Any other pair has neither of its landmarks there.
  claim every pair in @book.pairs {
    @notebook.pairs.has(pair)
      or not (@town.has_landmark(pair.first) or @town.has_landmark(pair.second))
  }

  // The landmarks leave room for passersby.
  claim @town.landmark_sites() <= 2 * town.max_landmarks

  // There's someone to ask, and some corner is free for a door.
  claim 0 < @errand.passersby.size < grid.width * grid.width

  // The phrasebook and the town never change.
  claim every method { identical(@book, old @book) and identical(@town, old @town) }

  // The directions that she holds are in the teacher's words, and lead to exactly one place.
  claim if @attempt is some(held) { reply.is_sound(@town, @book, held.reply) }

  // No passerby stands at the door.
  claim if @attempt is some(held) {
    every person in @errand.passersby { person.corner != held.reply.door() }
  }

  // Her recorded route ends where she stands.
  claim if @attempt is some(held) {
    (held.trail.last() else held.reply.way.start).corner == @pose.corner
  }

  // It begins where she asked, and goes from each corner to the next along a street.
  claim if @attempt is some(held) {
    every at, pose in held.trail {
      @town.ahead(Pose { corner: corner_after(held, at), heading: pose.heading }, 1) == pose
    }
  }

  // Nothing but walking and stepping back takes her to another corner, or changes the record.
  claim every method except [walk, step_back] { @pose.corner == old @pose.corner }
  claim every method except [walk, step_back, ask, next_errand] { @attempt == old @attempt }

  // While she stands and faces as she did when she asked, nothing that she does changes the reply.
  claim every method except [next_errand] {
    if old @attempt is some(before) and old @pose == before.reply.way.start {
      @attempt is some(held) and held.speaker == before.speaker and held.reply == before.reply
    }
  }

  // She has delivered if, and only if, she stands at the door that the directions lead to.
  claim if @verdict is some(verdict) {
    @attempt is some(held) and verdict.is_delivered() == (@pose.corner == held.reply.door())
  }

  // She has followed every word if, and only if, her route is the one that she was told.
  claim if @verdict is some(verdict) and @attempt is some(held) {
    (verdict is :followed) == directions.passes(held.reply.way, held.route())
  }

  // Each misreading that's blamed reproduces the route that she walked with those directions.
  claim if @verdict is some(:misread(blamed)) and @attempt is some(held) {
    every each in blamed {
      diagnosis.explains(@town, held.reply.way.start, held.reply.steps, held.route(), each)
    }
  }

  // At a wrong door, each misreading that reproduces it is blamed.
  claim if @verdict is some(verdict) and not verdict.is_delivered() and @attempt is some(held) {
    diagnosis.overlooks_nothing(
      @town,
      held.reply.way.start,
      held.reply.steps,
      held.route(),
      verdict,
    )
  }

  // If she was given a test, and only read the word's partner for it, that's what is blamed.
  claim if @verdict is some(verdict) and @attempt is some(held) {
    every pair in @book.pairs {
      every word: Landmark {
        if pair.has(word) {
          pairs.catches(
            @town,
            held.reply.steps,
            held.reply.way,
            held.route(),
            word,
            pair.partner_of(word),
            verdict,
          )
        }
      }
    }
  }

  // A paired word's doubt falls only when she follows directions that test it.
  claim every method {
    every pair in @book.pairs {
      every word: Landmark {
        if pair.has(word)
            and @notebook.doubt(:landmark(word)) < (old @notebook).doubt(:landmark(word)) {
          has_passed(self, word, pair.partner_of(word))
        }
      }
    }
  }

  // A pair is told apart only when she follows directions that test one of its words.
  claim every method {
    every pair in @notebook.pairs {
      @notebook.tally(pair).told_apart == (old @notebook).tally(pair).told_apart
        or has_passed(self, pair.first, pair.second)
        or has_passed(self, pair.second, pair.first)
    }
  }

  // The notebook and the score change only when she's given a verdict, and as that verdict says.
  claim every method {
    if old @verdict is none and @verdict is some(verdict) and @attempt is some(held) {
      tested = pairs.tested_words(@town, @notebook.pairs, held.reply.steps, held.reply.way)
      is_recorded(old @notebook, @notebook, held.reply.steps, verdict, tested)
        and @finished == old @finished + 1
        and @delivered == old @delivered + Int(verdict.is_delivered())
    } else {
      identical(@notebook, old @notebook)
        and @finished == old @finished
        and @delivered == old @delivered
    }
  }

  // A verdict stands until the next errand.
  claim every method except [next_errand] { old @verdict is none or @verdict == old @verdict }

// Whether she has followed, word for word, directions that test the word.
spec fn has_passed(game: Game, word: Landmark, partner: Landmark) -> Bool {
  game.verdict == :followed
    and game.attempt is some(held)
    and pairs.tests(game.town, held.reply.steps, held.reply.way, word, partner)
}

// The town makes room for the `wanted` landmarks, so they change which town a seed gives.
pub fn Game.new(
  take book: Phrasebook,
  seed: Int,
  practiced: [Word] = [],
  wanted: [Landmark] = [],
) -> Game {
  claim never panics
  claim terminates
  claim result.can_ask()
  claim identical(result.book, book)
  claim result.finished == 0 and result.delivered == 0
  claim every pair in result.notebook.pairs { result.notebook.tally(pair) == Tally {} }

  // Just the words to practice are noted, each as if one knock had blamed it, but with no mix-up.
  claim every word: Word {
    result.notebook.doubts.entries.get(word)
      == if practiced.has(word) { some(Entry { taken_for: none, doubt: 3 }) } else { none }
  }

  var rng = random.new(seed)
  in_town = pairs.for_town(book.pairs, edit rng, wanted)
  town = Town.generate(book.landmarks(), edit rng, in_town, wanted)
  errand = Errand.generate(town, edit rng)

  // She begins beside a passerby, so that the first thing to do is to ask.
  pose = Pose { corner: errand.passersby[0].corner, heading: :north }
  Game { book, town, pose, errand, notebook: Notebook.new(in_town, practiced), rng }
}

pub fn Game.turn(edit self, side: Side) {
  claim @pose == if old @verdict is none { (old @pose).turned(side) } else { old @pose }

  if @verdict is none { @pose = @pose.turned(side) }
}

// Walks to the next corner, if there's a street ahead.
pub fn Game.walk(edit self) {
  // The block that she walks is added to her route, and nothing else is.
  claim if old @verdict is none and @town.ahead(old @pose, 1) is some(next) {
    @pose == next and match old @attempt {
      some(before) => has_trail(@attempt, before, before.trail + [next])
      none => @attempt is none
    }
  } else {
    identical(self, old self)
  }

  if @verdict is not none { return }
  @pose = @town.ahead(@pose, 1) else return
  if edit @attempt is some(held) { held.trail.push(@pose) }
}

// Takes back the last block of her route. With none left, she faces as she did when she asked.
pub fn Game.step_back(edit self) {
  // Her route loses its last block and no other, and she's left facing along that block.
  claim if old @verdict is none and old @attempt is some(before) {
    has_trail(@attempt, before, before.trail[..max(before.trail.size - 1, 0)])
      and @pose.heading == (before.trail.last() else before.reply.way.start).heading
  } else {
    identical(self, old self)
  }

  if @verdict is not none { return }
  edit held = @attempt else return
  start = held.reply.way.start
  heading = (held.trail.pop() else start).heading
  @pose = Pose { corner: (held.trail.last() else start).corner, heading }
}

pub fn Game.can_ask(self) -> Bool {
  claim result
    == (@verdict is none and @errand.passersby.any(person => person.corner == @pose.corner))

  @verdict is none and @errand.passerby_at(@pose.corner) is not none
}

pub fn Game.ask(edit self) {
  // Every passerby can tell her the way.
  claim never panics
  claim terminates

  // Directions start from where she stands and faces.
  claim @pose == old @pose
  claim if (old self).can_ask() {
    @attempt is some(held) and held.reply.way.start == @pose and held.trail.is_empty()
  } else {
    identical(self, old self)
  }

  // Everyone that she asks sends her to the same door.
  claim if old @attempt is some(before) { @attempt?.reply.door() == before.reply.door() }

  if @verdict is not none { return }
  passerby = @errand.passerby_at(@pose.corner) else return
  if edit @attempt is some(held) and held.reply.way.start == @pose {
    held.trail = []
    return
  }

  // The door isn't on the map, so it can wait to be chosen until the first directions are.
  patterns = @book.patterns()
  plan = match @attempt {
    some(held) => planner.shortest(@town, patterns, @pose, held.reply.door(), edit @rng)
    none => {
      request = lesson.Request {
        from: @pose,
        length: errand.length_after(@delivered),
        patterns,
        occupied: @errand.corners(),
      }

      lesson.choose(@town, request, @notebook, edit @rng)
    }
  }

  answer = Reply.new(@town, @book, plan, edit @rng)
  @attempt = Attempt { speaker: passerby.description, reply: answer }
}

// No door is at a passerby's corner, so a knock before she has moved can only be a slip.
pub fn Game.can_knock(self) -> Bool {
  @verdict is none and @attempt is some(held) and not held.trail.is_empty()
}

pub fn Game.knock(edit self) {
  // Once she has walked a block, a knock is always answered.
  claim if @attempt is some(held) and held.trail.size > 0 {
    @verdict is not none
  } else {
    identical(self, old self)
  }

  if @can_knock() and @attempt is some(held) {
    verdict = diagnosis.judge(@town, held.reply.steps, held.reply.way, held.route())
    proof pairs.a_failed_test_is_blamed(
      @town,
      held.reply.steps,
      held.reply.way,
      held.route(),
      verdict,
    )
    tested = pairs.tested_words(@town, @notebook.pairs, held.reply.steps, held.reply.way)
    @notebook.record(held.reply.steps, verdict, tested)
    @finished += 1
    if verdict.is_delivered() { @delivered += 1 }
    @verdict = verdict
  }
}

pub fn Game.next_errand(edit self) {
  claim never panics

  // Her route is dropped only once it has been judged.
  claim if old @verdict is none { identical(self, old self) } else { @attempt is none }

  if @verdict is none { return }
  @errand = Errand.generate(@town, edit @rng)
  if @notebook.overdue_drill() is some(drill) {
    @errand.move_passersby(reach.best_corners(@town, @book.patterns(), drill, @errand.corners()))
  }

  (@attempt, @verdict) = (none, none)
}
