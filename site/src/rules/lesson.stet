// Taking down the rhythm of a phrase while it's played, and telling when the phrase is over.
import ./cast { Guest }
import ./notes { Key }
import ./pulse { nearest_step, steps_per_bar, steps_per_beat, ticks_per_step }
import ./rhythm { Hit, Rhythm }

pub const most_notes = 16
const most_steps = 4 * steps_per_bar
const longest_note = steps_per_bar
const closing_silence = 2 * steps_per_beat * ticks_per_step

// A lesson stays with the head and the body that began it, even if they're parted halfway through.
// Its times are in ticks.
pub type Lesson {
  pub readonly head: Guest,
  pub readonly body: Guest,
  pub readonly rhythm: Rhythm = Rhythm {},
  pub readonly has_overflowed: Bool = false,
  began: Int,
  pub readonly last_touch: Int,
  // The key of the latest note, while it's down.
  pub readonly sounding: Key? = none,
}
  claim @rhythm.is_playable()

pub fn Lesson.new(head: Guest, body: Guest, now: Int) -> Lesson {
  Lesson { head, body, began: now, last_touch: now }
}

// A phrase holds 16 notes or four bars.
pub spec fn Lesson.has_room(self, now: Int) -> Bool {
  @rhythm.hits.size < 16 and @next_onset(now) < 64
}

// A note falls on the nearest step, unless an earlier note has got that far.
spec fn Lesson.next_onset(self, now: Int) -> Int {
  nearest = (now - @began + 50).floor_div(100)
  latest = @rhythm.hits.last()?.onset else -1
  if nearest > latest { nearest } else { latest + 1 }
}

// Whether this is the phrase as it has been played up to now. A note that's still down has lasted
// until now, and any note lasts from one step to a bar.
pub spec fn Lesson.is_played_as(self, learned: Rhythm, now: Int) -> Bool {
  learned.hits.size == @rhythm.hits.size and every i, hit in @rhythm.hits {
    spec is_down = i == @rhythm.hits.size - 1 and @sounding is not none
    spec held = (now - @began + 50).floor_div(100) - hit.onset
    learned.hits[i].onset == hit.onset
      and learned.hits[i].length == if is_down { min(max(held, 1), 16) } else { hit.length }
  }
}

// Returns false if the phrase has no room for the note.
pub fn Lesson.press(edit self, key: Key, now: Int) -> Bool {
  claim @rhythm.hits.size == old @rhythm.hits.size + if result { 1 } else { 0 }
  claim result == (old self).has_room(now)
  claim @rhythm.hits[..old @rhythm.hits.size] == old @rhythm.hits
  claim if result {
    @rhythm.hits.last()?.onset == (old self).next_onset(now) and @sounding == key
  } else {
    @sounding == old @sounding
  }

  claim @head == old @head and @body == old @body and @began == old @began

  @last_touch = now

  // Notes are timed from the first one, so a phrase keeps its shape even if it ignores the band.
  // Keys that are struck together are spread over the following steps.
  onset = max(nearest_step(now - @began), (@rhythm.hits.last()?.onset else -1) + 1)
  if @rhythm.hits.size >= most_notes or onset >= most_steps {
    @has_overflowed = true
    return false
  }

  @rhythm.hits.push(Hit { onset, length: longest_note })
  @sounding = key
  true
}

pub fn Lesson.release(edit self, key: Key, now: Int) {
  // Only the latest note's own key ends it, and it then lasts from one step to a bar.
  claim @sounding == if old @sounding == key { none } else { old @sounding }
  claim @rhythm.hits.size == old @rhythm.hits.size
  claim every i, before in old @rhythm.hits {
    spec is_ended = i == @rhythm.hits.size - 1 and old @sounding == key
    spec held = (now - @began + 50).floor_div(100) - before.onset
    @rhythm.hits[i].onset == before.onset
      and @rhythm.hits[i].length == if is_ended { min(max(held, 1), 16) } else { before.length }
  }

  claim @head == old @head and @body == old @body and @began == old @began

  @last_touch = now
  if @sounding != key { return }

  @sounding = none
  ended = nearest_step(now - @began)
  if edit @rhythm.hits.last() is some(hit) {
    hit.length = (ended - hit.onset).clamp(1, longest_note)
  }
}

// The first step, from this one on, at which the guest can come in. It's the point in the bar where
// the phrase began, to the nearest eighth note, so what was played against the others stays put.
pub fn Lesson.entrance(self, step: Int) -> Int {
  pulse.same_point_in_bar(2 * nearest_step(@began.floor_div(2)), step)
}

pub fn Lesson.is_over(self, step: Int) -> Bool {
  step * ticks_per_step - @last_touch >= closing_silence and @entrance(step) == step
}

// The step on which it will be over, unless a key is touched first.
pub fn Lesson.ends_at(self) -> Int {
  claim @is_over(result)
  claim every step in 0..result { not @is_over(step) }

  @entrance((@last_touch + closing_silence).ceil_div(ticks_per_step))
}
