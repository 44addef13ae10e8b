// What a passerby answers when she's asked the way.
import random { Rng }
import ./directions { Plan, Step, Way }
import ./grid { Corner }
import ./phrasebook { Phrasebook, Sentence }
import ./town { Town }

pub type Reply {
  pub readonly steps: List<Step>,
  pub readonly sentences: List<Sentence>,
  pub readonly way: Way,
}

// Whether the sentences are the teacher's phrases for the steps, which can be followed just one
// way.
pub spec fn is_sound(town: Town, book: Phrasebook, reply: Reply) -> Bool {
  directions.is_only_way(town, reply.steps, reply.way)
    and reply.sentences.size == reply.steps.size
    and every at, sentence in reply.sentences { phrasebook.says(book, reply.steps[at], sentence) }
}

// Puts the plan into the teacher's words.
pub fn Reply.new(town: Town, book: Phrasebook, take plan: Plan, edit rng: Rng) -> Reply {
  proved require directions.is_true_to(town, plan)
  proved require every step in plan.steps { phrasebook.can_say(book, step) }
  claim never panics
  claim result.way == plan.way and is_sound(town, book, result)
  claim result.steps == plan.steps
    and directions.destination(town, plan.way.start, plan.steps)?.corner == result.door()

  proof directions.a_plan_has_one_way(town, plan)
  var sentences = List<Sentence>()
  for step in plan.steps { sentences.push(book.say(step, edit rng)) }
  Reply { steps: plan.steps, sentences, way: plan.way }
}

// The door is wherever the directions lead.
pub fn Reply.door(self) -> Corner { @way.end().corner }
