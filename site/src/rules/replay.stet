// Playing a saved evening again.
import ./evening { Cue, Evening, Recording, outcome }

pub type Replay { pub readonly script: Evening, pub readonly so_far: Recording }
  // What has been replayed is always the script's beginning, cue for cue and step for step.
  claim @so_far.evening.edition == @script.edition
  claim @so_far.evening.cues.size <= @script.cues.size
  claim @so_far.evening.cues == @script.cues[..@so_far.evening.cues.size]
  claim @so_far.evening.tail
    <= (@script.cues.get(@so_far.evening.cues.size)?.wait else @script.tail)

pub fn Replay.new(take script: Evening) -> Replay {
  claim result.script == script
  claim result.so_far.evening.cues.is_empty() and result.so_far.evening.tail == 0

  so_far = Recording(edition: script.edition)
  Replay { script, so_far }
}

// The cue that comes before the next step, if there is one.
pub fn Replay.due_cue(self) -> Cue? {
  cue = try @script.cues.get(@so_far.evening.cues.size)
  if cue.wait == @so_far.evening.tail { cue } else { none }
}

pub fn Replay.is_finished(self) -> Bool {
  claim result == (@so_far.evening == @script)

  @so_far.evening.cues.size == @script.cues.size and @so_far.evening.tail == @script.tail
}

// Plays the cue that's due, or else the next step.
pub fn Replay.advance(edit self) {
  claim @script == old @script
  claim old @is_finished() or @so_far.evening != old @so_far.evening

  // It never skips anything, which would then go unheard.
  spec before = old @so_far.evening
  claim old @is_finished()
    or (@so_far.evening.cues.size == before.cues.size + 1
      and @so_far.evening.tail == 0
      and @script.cues[before.cues.size].wait == before.tail)
    or (@so_far.evening.cues.size == before.cues.size and @so_far.evening.tail == before.tail + 1)

  if @due_cue() is some(cue) {
    @so_far.apply(cue.act, cue.offset)
  } else if not @is_finished() {
    @so_far.advance()
  }
}

// Goes through a whole evening at once.
pub fn skip_to_end(evening: Evening) -> Recording {
  claim result.evening == evening and identical(result.dinner, outcome(evening))

  var replay = Replay(evening)
  while not replay.is_finished() { replay.advance() }
  replay.so_far
}

// This holds at every moment of the evening, and not only at its end.
pub proof fn replays_exactly(original: Recording, replay: Replay) {
  claim if replay.so_far.evening == original.evening {
    identical(replay.so_far.dinner, original.dinner)
  }
}
