// An evening is everything that the player did, and when. The dinner follows from it.
import json { Json }
import ./courses { Course }
import ./dinner { Act, Dinner, Offset }
import ./edition { Edition, latest_edition }

// `wait` is the number of steps since the cue before.
pub data Cue { wait: Size, offset: Offset, act: Act }
pub Cue is Json

// `tail` is the number of steps since the last cue. `edition` is the one that the evening began in,
// which the first edition's evenings didn't name.
pub data Evening { edition: Edition = 1, cues: List<Cue>, tail: Size }
pub Evening is Json

// The last course that was rung for.
pub fn Evening.last_course(self) -> Course {
  Course.all.get(@cues.count(cue => cue.act == :ring)) else :farewell
}

pub fn Evening.note_count(self) -> Int { @cues.count(cue => cue.act is :press(_)) }

// Whether there has been just one move, not counting the pace that the evening begins at.
pub fn Evening.has_just_begun(self) -> Bool {
  @cues.size == if @cues.first()?.act is some(:begin_at(_)) { 2 } else { 1 }
}

// Whether the two differ at most in how long they go on.
pub fn Evening.is_played_like(self, other: Evening) -> Bool {
  @edition == other.edition and @cues == other.cues
}

// A dinner together with the evening that led to it. Playing live and replaying both go through
// this, so a dinner can't change in any way that isn't written down.
pub type Recording { pub readonly dinner: Dinner, pub readonly evening: Evening }
  claim identical(@dinner, outcome(@evening))

pub fn Recording.new(edition: Edition = latest_edition) -> Recording {
  claim result.evening.cues.is_empty() and result.evening.tail == 0
  claim result.evening.edition == edition

  Recording { dinner: Dinner(edition: edition), evening: Evening { edition, cues: [], tail: 0 } }
}

pub fn Recording.advance(edit self) {
  claim @evening.cues == old @evening.cues and @evening.tail == old @evening.tail + 1
  claim @evening.edition == old @evening.edition

  @dinner = after_step(@dinner)
  @evening.tail += 1
}

pub fn Recording.apply(edit self, act: Act, offset: Offset) {
  claim @evening.cues == old @evening.cues + [Cue { wait: old @evening.tail, offset, act }]
  claim @evening.tail == 0 and @evening.edition == old @evening.edition

  @dinner = after_act(@dinner, act, offset)
  @evening.cues.push(Cue { wait: @evening.tail, offset, act })
  @evening.tail = 0
}

// The one dinner that an evening leads to.
pub spec fn outcome(evening: Evening) -> Dinner {
  after_steps(after_cues(evening.edition, evening.cues), evening.tail)
}

spec fn after_cues(edition: Edition, cues: [Cue]) -> Dinner {
  cue = cues.last() else return Dinner(edition: edition)
  after_act(after_steps(after_cues(edition, cues[..cues.size - 1]), cue.wait), cue.act, cue.offset)
}

spec fn after_steps(start: Dinner, steps: Int) -> Dinner {
  if steps <= 0 { start } else { after_step(after_steps(start, steps - 1)) }
}

fn after_act(take dinner: Dinner, act: Act, offset: Offset) -> Dinner {
  dinner.apply(act, offset)
  dinner
}

fn after_step(take dinner: Dinner) -> Dinner {
  dinner.advance()
  dinner
}
