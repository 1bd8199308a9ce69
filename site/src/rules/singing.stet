// What the guests sing at each step: the body says when, and the head says what. One who has been
// silenced still sings to themselves, which is how they keep their place.
import ./cast { Guest }
import ./dinner { Dinner }
import ./memory { Loan }
import ./notes { Note }
import ./rhythm { Rhythm, Stroke }
import ./verse

// `place` is the note's position among the head's tune and then its keepsakes, and `loudness` is a
// percentage.
pub data Sung { head: Guest, body: Guest, note: Note, place: Int, stroke: Stroke, loudness: Int }

pub fn sung_by(dinner: Dinner, body: Guest) -> Sung? {
  claim if result is some(sung) { dinner.memory.played.has(sung.note) }
  claim if result is some(sung) { sung.loudness == dinner.whereabouts(body).loudness() }
  claim if dinner.whereabouts(body) == :gone { result is none }

  // A guest sings on every stroke of their body's rhythm, and at no other time, unless they've
  // gone, are being taught, or have a head that knows no notes.
  spec wearer = dinner.seating.head_on(body)
  spec own = dinner.memory.tune(wearer)
  spec kept = dinner.memory.keepsakes(wearer)
  spec is_silent = dinner.whereabouts(body) == :gone
    or (dinner.lesson is some(lesson) and (lesson.head == wearer or lesson.body == body))
    or own.size + kept.size == 0
  spec elapsed = dinner.step - dinner.body(body).since
  claim if is_silent {
    result is none
  } else if dinner.body(body).rhythm.hits.size > 0 {
    result?.stroke == dinner.body(body).rhythm.stroke_at(elapsed)
  } else {
    result?.stroke
      == Rhythm.plain(if own.size > 0 { own.size } else { kept.size }).stroke_at(elapsed)
  }

  // Each stroke takes the next note of the verse of the head that's on this body.
  spec order = verse.places(own.size, kept.size)
  claim if result is some(sung) {
    sung.head == wearer
      and sung.body == body
      and sung.place == order[sung.stroke.count % order.size]
      and sung.note == (own + kept)[sung.place]
  }

  // So nobody sings a stranger's note, unless their head has been on that stranger's neck.
  claim if result is some(sung) and sung.note.first_singer != wearer {
    dinner.memory.loans.has(Loan { head: wearer, lender: sung.note.first_singer })
  }

  // By the time that anyone leaves, each head has been through its whole verse.
  spec has_anyone_left = any guest: Guest { dinner.whereabouts(guest) != :seated }
  claim if dinner.follows(:verses_finish_at_home) and has_anyone_left and result is some(sung) {
    sung.stroke.count >= order.size
  }

  head = dinner.seating.head_on(body)
  whereabouts = dinner.whereabouts(body)
  is_listening = dinner.lesson?.head == head or dinner.lesson?.body == body
  if whereabouts == :gone or is_listening { return none }

  tune = dinner.memory.tune(head)
  keepsakes = dinner.memory.keepsakes(head)
  places = verse.places(tune.size, keepsakes.size)
  if places.is_empty() { return none }

  learned = dinner.body(body)
  rhythm = learned.rhythm.or_plain(tune.size, keepsakes.size)
  stroke = try rhythm.stroke_at(dinner.step - learned.since)
  place = places[stroke.count % places.size]
  note = if place < tune.size { tune[place] } else { keepsakes[place - tune.size] }
  Sung { head, body, note, place, stroke, loudness: whereabouts.loudness() }
}
