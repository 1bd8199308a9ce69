// What a body remembers: when each note came, and how long it was held.
import ./pulse { round_up_to_bar, steps_per_beat }

// Both are in steps, and the onset is counted from the start of the phrase.
pub data Hit { onset: Int, length: Int }

pub data Rhythm { hits: List<Hit> = [] }

// One playing of a hit. `count` is how many came before it, over all the rounds so far.
pub data Stroke { hit: Size, count: Int, length: Int }

// A body that hasn't been taught keeps plain time, so that it doesn't silence a visiting head.
pub fn Rhythm.plain(hit_count: Size) -> Rhythm {
  Rhythm { hits: List.filled_by(hit_count, i => Hit { onset: i * steps_per_beat, length: 3 }) }
}

// A round lasts for whole bars, which keeps all the guests in time with each other.
pub fn Rhythm.round_steps(self) -> Int {
  claim result > 0 and pulse.is_bar_line(result)

  round_up_to_bar(max(@hits.last()?.onset else 0, 0) + 1)
}

// What the body plays this many steps after it began, if anything.
pub fn Rhythm.stroke_at(self, elapsed: Int) -> Stroke? {
  if elapsed < 0 { return none }

  round = @round_steps()
  onset = elapsed % round
  hit = try @hits.find_where(other => other.onset == onset)

  // A guest has only one mouth, so a note ends by the time that the next begins.
  next_onset = @hits.get(hit + 1)?.onset else round
  Stroke {
    hit,
    count: elapsed / round * @hits.size + hit,
    length: min(@hits[hit].length, next_onset - onset),
  }
}
