// What has just happened at the table, which is all that the animation needs to know. Times here
// are steps as they're heard, with fractions.
import ./layout { Point }
import ../rules/cast { Guest }
import ../rules/dinner { Act, Dinner, Flight }
import ../rules/notes { Note }
import ../rules/rhythm { breath_steps }
import ../rules/seating { Seating }
import ../rules/singing

// How many steps a note stays in the air after it's sung.
pub const float_steps = 9.0

const hover_height = 130.0

// `place` and `hit` say which note of the head's and which hit of the body's it was. A key that's
// still down has no end. A body plays out its hit even once the note has been silenced.
pub data Echo {
  key id: Int,
  head: Guest,
  body: Guest,
  note: Note,
  place: Int,
  hit: Int,
  began: F64,
  ends: F64?,
  is_key: Bool = false,
  silenced_at: F64? = none,
}

// Where the player let go of a head.
pub data Drop { head: Guest, at: Point }

// The latest flight. It outlasts the Dinner's own, which ends a little before the landing is heard.
pub data Voyage {
  from: Seating,
  to: Seating,
  is_for_everyone: Bool,
  began: F64,
  lands: F64,
  drop: Drop?,
}

pub type Motion {
  pub readonly echoes: List<Echo> = [],
  pub readonly voyage: Voyage? = none,
  pub hovering: Drop? = none,
  next_id: Int = 0,
}

pub fn Motion.new() -> Motion { Motion {} }

// The motion at a table that has come back. Where the player let go of a head wasn't kept, so one
// whose trade is waiting hovers over the neck that it's bound for.
pub fn Motion.resumed(dinner: Dinner, waiting_moves: [Act]) -> Motion {
  flight = dinner.flight else return Motion()

  // Heads that have only just taken off are put clear of their necks.
  began = F64(min(flight.took_off, dinner.step - 1))
  var motion = Motion { voyage: voyage_of(dinner, flight, began, none) }
  if waiting_moves.first() is some(:trade(from, to)) {
    neck = layout.neck(to)
    at = Point { ..neck, y: neck.y - hover_height }
    motion.hovering = Drop { head: dinner.seating.head_on(from), at }
  }

  motion
}

fn voyage_of(dinner: Dinner, flight: Flight, began: F64, drop: Drop?) -> Voyage {
  Voyage {
    from: dinner.seating,
    to: flight.seating,
    is_for_everyone: dinner.is_serving(),
    began,
    lands: F64(flight.lands),
    drop,
  }
}

pub fn Motion.follow_step(edit self, dinner: Dinner) {
  now = F64(dinner.step)
  @echoes.retain(echo => (echo.ends else now) + float_steps + 1.0 > now)
  for body in Guest.all {
    singing.Sung { head, note, place, stroke, .. } = singing.sung_by(dinner, body) else continue
    ends = now + F64(stroke.length) - breath_steps
    @add(Echo { id: @next_id, head, body, note, place, hit: stroke.hit, began: now, ends })
  }

  for edit echo in @echoes {
    is_held = not echo.is_key and echo.silenced_at is none and echo.if_sounding(now) is not none
    if is_held and dinner.silences(echo.head, echo.body) { echo.silenced_at = now }
  }
}

pub fn Motion.follow_act(edit self, dinner: Dinner, act: Act, now: F64) {
  if act is :press(key) and dinner.lesson is some(lesson) {
    (head, body) = (lesson.head, lesson.body)
    note = Note { key, first_singer: head }
    hit = lesson.rhythm.hits.size - 1
    @add(Echo {
      id: @next_id,
      head,
      body,
      note,
      place: hit,
      hit,
      began: now,
      ends: none,
      is_key: true,
    })
  }

  if act is :trade(_, _) | :ring and dinner.flight is some(flight) {
    @voyage = voyage_of(dinner, flight, now, @hovering.take())
  }

  if act is :release(key) {
    for edit echo in @echoes {
      if echo.note.key == key and echo.ends is none { echo.ends = max(now, echo.began + 0.7) }
    }
  }
}

pub fn Motion.fall_silent(edit self) { @echoes.clear() }

fn Motion.add(edit self, echo: Echo) {
  @echoes.push(echo)
  @next_id += 1
}

// A head shows only what's heard.
pub fn Motion.latest_from_head(self, head: Guest, now: F64) -> Echo? {
  (try @echoes.last_where(echo => echo.head == head and echo.began <= now)).as_heard()
}

pub fn Motion.latest_from_body(self, body: Guest, now: F64) -> Echo? {
  @echoes.last_where(echo => echo.body == body and echo.began <= now)
}

pub fn Echo.as_heard(self) -> Echo? {
  ends = @silenced_at else return self
  if ends > @began { Echo { ..self, ends } } else { none }
}

pub fn Echo.if_sounding(self, now: F64) -> Echo? {
  if @began <= now <= (@ends else now) { self } else { none }
}

// Rises from 0 to 1 as the note begins, and falls back after it ends, taking `ramp` steps each way.
pub fn Echo.swell(self, now: F64, ramp: F64) -> F64 {
  end = min(@ends else now, now)
  (min((end - @began) / ramp, 1.0) - (now - end) / ramp).clamp(0.0, 1.0)
}

table ramp_of(body: Guest) -> F64 {
  :strongman                      => 1.6
  :juggler                        => 0.4
  :seer or :clown or :wire_walker => 1.0
}

// A body throws itself into each note and then relaxes, so even a legato rhythm can be seen.
pub fn Motion.effort(self, body: Guest, now: F64) -> F64 {
  var effort = 0.0
  for echo in @echoes {
    if echo.body != body or echo.began > now { continue }

    age = (now - echo.began) / ramp_of(body)
    effort = max(effort, age * age * (2.0 - 2.0 * age).exp())
  }

  if effort < 0.005 { 0.0 } else { effort }
}
