// What a body remembers: when each note came, and how long it was held.
import ./pulse { round_up_to_bar, steps_per_beat }

// A note is heard, and drawn, this much shorter than its steps, which leaves room for a breath.
pub const breath_steps = 0.3

// Both are in steps, and the onset is counted from the start of the phrase.
pub data Hit { onset: Int, length: Int }

pub data Rhythm { hits: List<Hit> = [] }

// Each hit lasts a step or more, and comes after those before it.
pub spec fn Rhythm.is_playable(self) -> Bool {
  every i, hit in @hits {
    hit.onset >= 0 and hit.length >= 1 and every j in 0..i { @hits[j].onset < hit.onset }
  }
}

// `since` is the step at which the body's rhythm begins.
pub data Body { rhythm: Rhythm = Rhythm {}, since: Int = 0 }

// One playing of a hit. `count` is how many came before it, over all the rounds so far.
pub data Stroke { hit: Size, count: Int, length: Int }

// A body that hasn't been taught keeps plain time, so that it doesn't silence a visiting head.
pub fn Rhythm.plain(hit_count: Size) -> Rhythm {
  claim result.hits.size == hit_count and result.is_playable()
  claim every beat, hit in result.hits { hit.onset == beat * steps_per_beat }

  Rhythm { hits: List.filled_by(hit_count, i => Hit { onset: i * steps_per_beat, length: 3 }) }
}

// Plain time has a hit for each note of the head's tune, or else for each of its keepsakes.
pub fn Rhythm.or_plain(self, tune_size: Size, keepsake_count: Size) -> Rhythm {
  if not @hits.is_empty() { return self }
  Rhythm.plain(if tune_size == 0 { keepsake_count } else { tune_size })
}

// A round lasts for whole bars, which keeps all the guests in time with each other.
pub fn Rhythm.round_steps(self) -> Int {
  claim result > 0 and pulse.is_bar_line(result)
  claim if @is_playable() {
    result - pulse.steps_per_bar <= (@hits.last()?.onset else 0) < result
  }

  round_up_to_bar(max(@hits.last()?.onset else 0, 0) + 1)
}

// The length of the fewest rounds that have this many strokes.
pub fn Rhythm.steps_for(self, strokes: Size) -> Int {
  require not @hits.is_empty()
  claim every elapsed: Int {
    if elapsed >= result { elapsed / @round_steps() * @hits.size >= strokes }
  }

  strokes.ceil_div(@hits.size) * @round_steps()
}

// What the body plays this many steps after it began, if anything.
pub fn Rhythm.stroke_at(self, elapsed: Int) -> Stroke? {
  // Every hit is played in every round, and nothing is played in between.
  claim (result is not none)
    == (elapsed >= 0 and any due in @hits { due.onset == elapsed % @round_steps() })
  claim if result is some(stroke) {
    stroke.hit < @hits.size
      and @hits[stroke.hit].onset == elapsed % @round_steps()
      and stroke.count == elapsed / @round_steps() * @hits.size + stroke.hit
      and stroke.count >= 0
  }

  // It's held for as long as it was taught, unless that would run into the next.
  claim if result is some(stroke) {
    spec taught = @hits[stroke.hit]
    spec room = (@hits.get(stroke.hit + 1)?.onset else @round_steps()) - taught.onset
    stroke.length == min(taught.length, room) and if @is_playable() { stroke.length >= 1 }
  }

  if elapsed < 0 { return none }

  round = @round_steps()
  onset = elapsed % round
  hit = try @hits.find_where(other => other.onset == onset)

  // A guest has only one mouth, so a note ends by the time that the next begins.
  next_onset = @hits.get(hit + 1)?.onset else round
  Stroke {
    hit,
    count: elapsed / round * @hits.size + hit,
    length: min(@hits[hit].length, next_onset - onset),
  }
}
