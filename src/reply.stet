// What a passerby answers when she's asked the way.
import random { Rng }
import ./directions { Step, Way }
import ./grid { Corner, Pose }
import ./phrasebook { Phrasebook, Sentence }
import ./town { Town }

pub type Reply {
  pub readonly steps: List<Step>,
  pub readonly sentences: List<Sentence>,
  pub readonly way: Way,
}

// Whether the sentences are the teacher's phrases for the steps, which can be followed just one
// way.
pub spec fn is_sound(town: Town, book: Phrasebook, reply: Reply) -> Bool {
  directions.is_only_way(town, reply.steps, reply.way)
    and reply.sentences.size == reply.steps.size
    and every at, sentence in reply.sentences { phrasebook.says(book, reply.steps[at], sentence) }
}

pub fn Reply.new(
  town: Town,
  book: Phrasebook,
  from: Pose,
  take steps: List<Step>,
  edit rng: Rng,
) -> Reply {
  proved require directions.destination(town, from, steps) is not none
  proved require every step in steps { phrasebook.can_say(book, step) }
  claim never panics
  claim result.way.start == from and is_sound(town, book, result)
  claim result.steps == steps and directions.destination(town, from, steps)?.corner == result.door()

  way = directions.follow(town, from, steps) else panic("the planner's steps can be followed")
  var sentences = List<Sentence>()
  for step in steps { sentences.push(book.say(step, edit rng)) }
  Reply { steps, sentences, way }
}

// The door is wherever the directions lead.
pub fn Reply.door(self) -> Corner { @way.end().corner }
