// What the guests sing at each step: the body says when, and the head says what.
import ./cast { Guest }
import ./dinner { Dinner }
import ./notes { Note }
import ./rhythm { Rhythm, Stroke }
import ./verse

// `place` is the note's position among the head's tune and then its keepsakes, and `loudness` is a
// percentage.
pub data Sung { head: Guest, body: Guest, note: Note, place: Int, stroke: Stroke, loudness: Int }

pub fn sung_by(dinner: Dinner, body: Guest) -> Sung? {
  claim if result is some(sung) { dinner.memory.played.has(sung.note) }
  claim if result is some(sung) { sung.loudness == dinner.whereabouts(body).loudness() }
  claim if dinner.whereabouts(body) == :gone { result is none }

  head = dinner.seating.head_on(body)
  whereabouts = dinner.whereabouts(body)
  is_listening = dinner.lesson?.head == head or dinner.lesson?.body == body
  if whereabouts == :gone or is_listening { return none }

  tune = dinner.memory.tune(head)
  keepsakes = dinner.memory.keepsakes(head)
  places = verse.places(tune.size, keepsakes.size)
  if places.is_empty() { return none }

  learned = dinner.body(body)
  plain_hits = if tune.is_empty() { keepsakes.size } else { tune.size }
  rhythm = if learned.rhythm.hits.is_empty() { Rhythm.plain(plain_hits) } else { learned.rhythm }
  stroke = try rhythm.stroke_at(dinner.step - learned.since)
  place = places[stroke.count % places.size]
  note = if place < tune.size { tune[place] } else { keepsakes[place - tune.size] }
  Sung { head, body, note, place, stroke, loudness: whereabouts.loudness() }
}
