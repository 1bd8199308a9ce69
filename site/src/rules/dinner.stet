// The whole state of the table. Only two things change it: an act of the player's, and the passing
// of a step. Neither reads a clock or a random number, which is why an evening can be replayed.
import json { Json }
import ./cast { Guest, guest_count }
import ./courses { Course }
import ./edition { Edition, Rule, first_kept_edition, latest_edition }
import ./farewell { Whereabouts, homecoming_steps, shortest_homecoming, verse_fits }
import ./hushing { Hushing, Quiet }
import ./lesson { Lesson }
import ./memory { Loan, Memory, keeps_keepsakes }
import ./notes { Key, Note }
import ./pace { Pace, Pacing }
import ./pulse { is_beat, steps_per_bar, ticks_per_step }
import ./rhythm { Body, Rhythm }
import ./seating { Seating }

// The fewest steps that heads spend in the air.
const shortest_trade = 3
const shortest_sail = 10

// A Guest here is a place at the table. With nobody picked, the keys ring the wine glasses.
pub type Act =
  | pick(Guest)
  | pick_nobody
  | press(Key)
  | release(Key)
  | trade(Guest, Guest)
  | ring
  | take_back
  | hush(Guest)
  | hush_band
  | toast(Guest)
  | pace(Pace)
  | begin_at(Pace)
  | adopt(Edition)

pub Act is Json

pub fn Act.is_hushing(self) -> Bool { self is :hush(_) | :hush_band | :toast(_) }

pub fn Act.is_pacing(self) -> Bool { self is :pace(_) | :begin_at(_) }

// How many ticks after the latest step an act came. Steps are worked out a little before they're
// heard, so it may be negative.
pub type Offset = Int where -ticks_per_step <= it <= ticks_per_step

// Heads in the air, with the seating and the course that begin when they land.
pub data Flight { seating: Seating, course: Course, took_off: Int, lands: Int }

// What a head and a body had as a lesson began. The tune or the rhythm may be empty.
pub data Replaced { head: Guest, tune: List<Note>, body: Guest, rhythm: Rhythm, since: Int }

// The course and the pace that a step went by. It's still being heard as the next is worked out.
pub data PastStep { course: Course, pace: Pace }

pub type Dinner {
  pub readonly edition: Edition,
  pub readonly step: Int = 0,
  pub readonly course: Course = :soup,
  pub readonly served_at: Int = 0,
  pub readonly seating: Seating = Seating.home(),
  pub readonly flight: Flight? = none,
  pub readonly memory: Memory = Memory(),
  pub readonly picked: Guest? = :strongman,
  pub readonly lesson: Lesson? = none,
  // This is from the latest lesson that replaced anything, until that's taken back.
  pub readonly replaced: Replaced? = none,
  pub readonly held_keys: Set<Key> = Set(),
  pub readonly hushing: Hushing = Hushing(),
  pub readonly pacing: Pacing = Pacing.at(:steady),
  pub readonly previous_step: PastStep? = none,
  bodies: [Body; guest_count] = [Body {}; guest_count],
  // The steps between the heads' coming home and the first guest's leaving.
  pub readonly homecoming: Int = shortest_homecoming,
}
  // Only the first step has none before it.
  claim @step >= 0 and (@previous_step is none) == (@step == 0)
  // A head that's on another's neck has that loan on record, and so has its keepsake.
  claim every body: Guest {
    @seating.head_on(body) == body
      or @memory.loans.has(Loan { head: @seating.head_on(body), lender: body })
  }
  // A flight has a beat ahead of it to land on.
  claim if @flight is some(flight) { flight.lands > @step and is_beat(flight.lands) }
  // After dessert, every head goes home and stays there.
  claim if @flight is some(flight) and flight.course == :farewell { flight.seating.is_home() }
  claim if @course == :farewell { @seating.is_home() and @flight is none }
  // A lesson is given at the picked place, and its head has a note for each of its body's hits.
  claim if @lesson is some(lesson) {
    @picked == lesson.body and lesson.rhythm.hits.size == @memory.tune(lesson.head).size
  }
  // A note is open only while its key is down.
  claim if @lesson?.sounding is some(key) { @held_keys.has(key) }
  // What can be brought back is fit to be sung.
  claim if @replaced is some(earlier) {
    earlier.rhythm.is_playable() and @memory.can_restore(earlier.head, earlier.tune)
  }
  // Once the last bell has rung, nobody can be taught.
  claim if @course == :farewell or @flight?.course == :farewell { @picked is none }
  // Nobody is hushed or toasted at home.
  claim if @course == :farewell { @hushing.asked.is_open() and @hushing.in_force.is_open() }
  // Every body can play its rhythm, and none waits for more than a bar to come in.
  claim every body in @bodies {
    body.rhythm.is_playable() and body.since <= @step + steps_per_bar
  }
  // Each head has time at home for its whole verse, before anyone leaves.
  claim @homecoming == 6 * steps_per_bar
    or (@homecoming > 6 * steps_per_bar and @follows(:verses_finish_at_home))
  claim if @course == :farewell and @follows(:verses_finish_at_home) {
    every guest: Guest {
      spec body = @bodies[Int(guest)]
      @served_at <= body.since and verse_fits(@memory, guest, body, @served_at + @homecoming)
    }
  }

pub fn Dinner.new(edition: Edition = latest_edition) -> Dinner {
  claim result.memory.played.is_empty() and result.memory.loans.is_empty()
  claim result.edition == edition and result.pacing == Pacing.at(:steady)

  Dinner { edition }
}

pub fn Dinner.follows(self, rule: Rule) -> Bool { rule.is_in(@edition) }

pub fn Dinner.body(self, guest: Guest) -> read Body { @bodies[Int(guest)] }

// How fast the table goes from this step on, in steps a minute.
pub fn Dinner.speed(self) -> Int { @course.steps_a_minute(@pacing.in_force) }

// The speed of the step before.
pub fn Dinner.previous_speed(self) -> Int {
  claim if @step == 0 { result == @speed() }

  previous = @previous_step else return @speed()
  course = if @follows(:last_step_keeps_its_course) { previous.course } else { @course }
  course.steps_a_minute(previous.pace)
}

// A body's rhythm, or as much of a new one as it has been taught.
pub fn Dinner.rhythm_so_far(self, guest: Guest) -> Rhythm {
  claim @lesson?.body == guest or result == @body(guest).rhythm

  if @lesson is some(lesson) and lesson.body == guest { lesson.rhythm } else { @body(guest).rhythm }
}

// Whether a body is learning a note whose key is still down.
pub spec fn Dinner.is_note_open(self, body: Guest) -> Bool {
  @lesson is some(lesson) and lesson.body == body and lesson.sounding is not none
}

// Once the last bell has rung, nobody can be taught.
pub fn Dinner.is_closing(self) -> Bool { @course == :farewell or @flight?.course == :farewell }

pub fn Dinner.is_serving(self) -> Bool { @flight is some(flight) and flight.course != @course }

pub fn Dinner.can_move_heads(self) -> Bool {
  claim result or @course == :farewell or @flight is not none

  @course != :farewell and @flight is none
}

pub fn Dinner.can_take_back(self) -> Bool { @replaced is not none and not @is_closing() }

// A head that's in the air is toasted at the place that it's leaving.
pub fn Dinner.can_toast(self, place: Guest) -> Bool {
  not @is_closing() and @knows_notes(@seating.head_on(place))
}

fn Dinner.knows_notes(self, head: Guest) -> Bool {
  claim result == (@memory.tune(head).size + @memory.keepsakes(head).size > 0)

  not @memory.tune(head).is_empty() or not @memory.keepsakes(head).is_empty()
}

// Whether a note that this head began on this body is kept silent. It may be on another by now.
pub fn Dinner.silences(self, head: Guest, body: Guest) -> Bool {
  quiet = @hushing.in_force
  quiet.silences(head, body) or quiet.silences(head, @seating.body_under(head))
}

pub fn Dinner.whereabouts(self, guest: Guest) -> Whereabouts {
  // Nobody leaves with another's head.
  claim result == :seated or (@course == :farewell and @seating.head_on(guest) == guest)

  @whereabouts_after(guest, 0)
}

// Where a guest will be after more steps of this course.
pub fn Dinner.whereabouts_after(self, guest: Guest, steps: Int) -> Whereabouts {
  if @course != :farewell { return :seated }
  farewell.whereabouts(guest, @step + steps - @served_at - @homecoming)
}

pub fn Dinner.is_over(self) -> Bool {
  // The last guest has gone ten bars after the first stood up.
  claim result == (@course == :farewell and @step - @served_at >= @homecoming + 10 * steps_per_bar)

  Guest.all.all(guest => @whereabouts(guest) == :gone)
}

// Guests leave singly.
pub proof fn one_on_the_road(dinner: Dinner, a: Guest, b: Guest) {
  claim if dinner.whereabouts(a) is :walking(_) and dinner.whereabouts(b) is :walking(_) { a == b }
}

pub fn Dinner.apply(edit self, act: Act, offset: Offset) {
  // No act moves a head at once.
  claim identical(@seating, old @seating) and @course == old @course and @step == old @step
  claim @served_at == old @served_at and @homecoming == old @homecoming
  claim keeps_keepsakes(old @memory, @memory)
  claim every loan: Loan { @memory.loans.has(loan) == (old @memory).loans.has(loan) }

  // A note counts as played only once its key has been pressed, while its first singer listens.
  claim every note: Note {
    if @memory.played.has(note) and not (old @memory).played.has(note) {
      act == :press(note.key) and (old self).listener() == note.first_singer
    }
  }

  // A lesson can be taken back just once, and not after the last bell. That ends any lesson, and
  // leaves the keepsakes.
  spec restored = if act == :take_back and not (old @is_closing()) { old @replaced } else { none }
  claim if restored is not none {
    @replaced is none and @lesson is none and identical(@memory.loans, old @memory.loans)
  } else if act == :take_back {
    identical(self, old self)
  }

  // Only the first key of a lesson gives a new chance, which is to have what it found there.
  claim identical(@replaced, old @replaced)
    or restored is not none
    or (act is :press(_)
      and old @lesson is none
      and @replaced is some(earlier)
      and (old self).listener() == earlier.head
      and old @picked == earlier.body
      and earlier.tune == (old @memory).tune(earlier.head)
      and earlier.rhythm == (old self).body(earlier.body).rhythm
      and earlier.tune.size + earlier.rhythm.hits.size > 0)

  // The keys go to the place that's picked, and stay there until another pick, a taking back or the
  // last bell.
  claim if @is_closing() or act == :pick_nobody or restored is not none {
    @listener() is none
  } else if act is :pick(body) {
    @picked == body and @listener() == @seating.head_on(body)
  } else {
    @picked == old @picked and @listener() == (old self).listener()
  }

  // A tune survives everything but a key that's played to its own head, and a rhythm everything but
  // one that's played to its own body, and the taking back of a lesson that replaced it. A note
  // that's still down is finished as its lesson ends.
  claim every head: Guest {
    @memory.tune(head) == (old @memory).tune(head)
      or (act is :press(_) and (old self).listener() == head)
      or (restored is some(earlier) and earlier.head == head and not earlier.tune.is_empty())
  }

  claim every body: Guest {
    @rhythm_so_far(body) == (old self).rhythm_so_far(body)
      or (act is :press(_) | :release(_) and old @picked == body)
      or (old @is_note_open(body) and @lesson is none and @follows(:open_notes_end_with_lesson))
      or (restored is some(earlier) and earlier.body == body and not earlier.rhythm.hits.is_empty())
  }

  // Whichever act ends a lesson, the body learns what has been played up to that moment, unless it
  // gets an earlier rhythm back.
  claim if old @lesson is some(lesson)
      and @lesson is none
      and @follows(:open_notes_end_with_lesson) {
    lesson.is_played_as(@body(lesson.body).rhythm, @step * ticks_per_step + offset)
      or (restored is some(earlier)
        and earlier.body == lesson.body
        and not earlier.rhythm.hits.is_empty())
  }

  // The first key of a lesson begins a new tune. Later ones add to it, for as long as there's room.
  claim if act is :press(key) and (old self).listener() is some(head) {
    spec note = Note { key, first_singer: head }
    spec known = (old @memory).tune(head)
    @lesson?.head == head and match old @lesson {
      none => @memory.tune(head) == [note]
      some(lesson) if lesson.has_room(@step * ticks_per_step + offset) =>
        @memory.tune(head) == known + [note]
      some(_) => @memory.tune(head) == known
    }
  }

  // A body keeps its place in its rhythm, unless it's being taught, or gets an earlier one back.
  claim every body: Guest {
    @body(body) == (old self).body(body)
      or old @lesson?.body == body
      or (restored is some(earlier) and earlier.body == body and not earlier.rhythm.hits.is_empty())
  }

  // A trade is taken up whenever heads can move, and lands within a beat and a half.
  claim if act is :trade(a, b) and a != b and old @can_move_heads() {
    @flight is some(flight)
      and flight.seating == @seating.traded(a, b)
      and flight.course == @course
      and flight.lands <= @step + 6
  }

  // So is the bell, which brings the next course.
  claim if act == :ring and old @can_move_heads() {
    @flight?.course == @course.next() and @is_serving()
  }

  // It sends every head one place along, or home after dessert, to land on one of the next two bar
  // lines.
  claim if act == :ring and old @can_move_heads() {
    @flight is some(flight)
      and pulse.is_bar_line(flight.lands)
      and flight.lands < @step + 2 * steps_per_bar
      and if @course == :dessert {
        flight.seating.is_home()
      } else {
        flight.seating == @seating.passed_along()
          and every body: Guest { flight.seating.head_on(body) != @seating.head_on(body) }
      }
  }

  // Nothing else sends heads up, and nothing diverts or delays those that are in the air.
  spec is_a_send = act == :ring or (act is :trade(a, b) and a != b)
  claim if old @flight is not none or not is_a_send { identical(@flight, old @flight) }

  // A hush or a toast changes nothing else, and nothing that's heard until the beat.
  claim if act.is_hushing() {
    identical(self, Dinner { ..old self, hushing: @hushing })
      and identical(@hushing.in_force, old @hushing.in_force)
  }

  // Each press turns its own hush or toast on or off, until the last bell. A head that knows no
  // notes can't be toasted.
  spec before = old @hushing.asked
  claim if act.is_hushing() and old @is_closing() { identical(self, old self) }
  claim if act.is_hushing() and not @is_closing() {
    spec asked = @hushing.asked
    asked.is_band_hushed == (before.is_band_hushed != (act == :hush_band))
      and every place: Guest {
        asked.is_hushed(place) == (before.is_hushed(place) != (act == :hush(place)))
      }
      and if act is :toast(place) and @knows_notes(@seating.head_on(place)) {
        spec head = @seating.head_on(place)
        asked.toasted == if before.toasted == head { old @hushing.displaced } else { head }
      } else {
        asked.toasted == before.toasted
      }
  }

  // No other act changes them, not even a taking back, unless it ends a lesson.
  claim if old @lesson is some(lesson) and @lesson is none {
    makes_way(before, @hushing.asked, lesson)
      and makes_way(old @hushing.in_force, @hushing.in_force, lesson)
  } else {
    act.is_hushing() or identical(@hushing, old @hushing)
  }

  // A pace changes nothing else, and no other act changes the pace.
  claim if act.is_pacing() {
    identical(self, Dinner { ..old self, pacing: @pacing })
  } else {
    @pacing == old @pacing and @previous_step == old @previous_step
  }

  // Every choice is taken, in place of any earlier one, and waits. Only the pace that an evening
  // begins at is in force at once.
  claim if act is :pace(pace) { @pacing == Pacing { ..old @pacing, asked: pace } }
  claim if act is :begin_at(pace) {
    @pacing == if @step == 0 { Pacing { asked: pace, in_force: pace } } else { old @pacing }
  }

  // A table that was kept can go on under later rules. That changes nothing that it has learned.
  claim if act is :adopt(edition) and first_kept_edition <= old @edition < edition {
    identical(self, Dinner { ..old self, edition })
  } else {
    @edition == old @edition
  }

  now = @step * ticks_per_step + offset
  match act {
    :pick(body) => if not @is_closing() { @pick(body, now) }
    :pick_nobody => @pick(none, now)
    :press(key) => @press(key, now)
    :release(key) => @release(key, now)
    :trade(a, b) => @trade(a, b)
    :ring => @ring(now)
    :take_back => @take_back(now)
    :hush(place) => if not @is_closing() { @hushing.hush(place) }
    :hush_band => if not @is_closing() { @hushing.hush_band() }
    :toast(place) => if @can_toast(place) { @hushing.toast(@seating.head_on(place)) }
    :pace(pace) => @pacing.asked = pace
    :begin_at(pace) => if @step == 0 { @pacing = Pacing.at(pace) }
    :adopt(edition) => if first_kept_edition <= @edition < edition { @edition = edition }
  }
}

// Moves on by one step.
pub fn Dinner.advance(edit self) {
  claim @step == old @step + 1
  claim is_beat(@step) or (identical(@seating, old @seating) and @course == old @course)
  claim if old @flight is some(flight) and flight.lands == @step {
    identical(@seating, flight.seating) and @course == flight.course and @flight is none
  } else {
    identical(@seating, old @seating) and @course == old @course and identical(@flight, old @flight)
  }

  claim @served_at == if @course == old @course { old @served_at } else { @step }
  claim @edition == old @edition and (@homecoming == old @homecoming or @course != old @course)

  claim identical(@memory.played, old @memory.played)
  claim keeps_keepsakes(old @memory, @memory)

  // No tune or rhythm is changed by time, by a landing or by the end of a lesson.
  claim every head: Guest { @memory.tune(head) == (old @memory).tune(head) }
  claim every body: Guest { @rhythm_so_far(body) == (old self).rhythm_so_far(body) }

  // Time ends a lesson only once its last note has ended.
  claim @lesson is not none or old @lesson?.sounding is none

  // A body keeps its place in its rhythm, until it gets a new head, a new course or a new phrase.
  claim every body: Guest {
    @body(body) == (old self).body(body)
      or @seating.head_on(body) != (old @seating).head_on(body)
      or @course != old @course
      or old @lesson?.body == body
  }

  // The keys never pass by themselves to a head whose tune they would wipe out.
  claim if @listener() is some(head) and not @memory.tune(head).is_empty() {
    (old self).listener() == head and identical(@lesson, old @lesson)
  }

  // A voice is softer after each step on the road, and is otherwise as loud as it was.
  claim every guest: Guest {
    spec was = (old self).whereabouts(guest)
    spec fall = was.loudness() - @whereabouts(guest).loudness()
    if was is :walking(_) { 0 < fall <= 4 } else { fall == 0 }
  }

  // A keepsake that's still owed isn't forgotten.
  claim every loan: Loan {
    if (old @memory).loans.has(loan) { @memory.loans.has(loan) }
  }

  // A head takes nothing from a neck that it isn't on.
  claim every loan: Loan {
    if @memory.loans.has(loan) and not (old @memory).loans.has(loan) {
      @seating.head_on(loan.lender) == loan.head
    }
  }

  // What was asked for comes into force on the beat. Nothing else changes a hush or a toast before
  // the heads are home, but the end of a lesson.
  spec due = if (old @step + 1) % 4 == 0 { old @hushing.asked } else { old @hushing.in_force }
  claim @course == :farewell
    or if old @lesson is some(lesson) and @lesson is none {
      makes_way(old @hushing.asked, @hushing.asked, lesson)
        and makes_way(due, @hushing.in_force, lesson)
    } else {
      identical(@hushing.asked, old @hushing.asked) and identical(@hushing.in_force, due)
    }

  // Only the toast that was asked for is left after a beat, so toasting that head again ends it.
  claim if is_beat(@step) { @hushing.displaced is none }

  // The latest choice of pace comes into force on the bar line, whatever the course. No bar changes
  // its pace partway through.
  claim @pacing.asked == old @pacing.asked
  claim @pacing.in_force == if @step % 16 == 0 { old @pacing.asked } else { old @pacing.in_force }

  // The step that's still being heard keeps its speed, whatever arrives with this one.
  claim @previous_step == PastStep { course: old @course, pace: old @pacing.in_force }
  claim @previous_speed() == old @speed()
    or (not @follows(:last_step_keeps_its_course) and @course != old @course)

  is_landing = @flight?.lands == @step + 1
  arrival = if is_landing { @flight.take() } else { none }
  @previous_step = PastStep { course: @course, pace: @pacing.in_force }
  @step += 1
  if is_beat(@step) { @hushing.land() }
  @pacing.reach(@step)
  if arrival is some(flight) { @land(flight) }
  if @lesson is some(lesson) and @held_keys.is_empty() and lesson.is_over(@step) {
    pupil = @next_pupil(lesson.body)
    @end_lesson(@step)
    @picked = pupil
  }
}

// The end of a lesson wakes its place, and ends a toast to any other head.
spec fn makes_way(before: Quiet, after: Quiet, lesson: Lesson) -> Bool {
  after.is_band_hushed == before.is_band_hushed
    and after.toasted == (if before.toasted == lesson.head { before.toasted } else { none })
    and every place: Guest {
      after.is_hushed(place) == (before.is_hushed(place) and place != lesson.body)
    }
}

// Whether two tables differ at most in who's hushed and toasted, and in their pace.
pub spec fn are_alike(a: Dinner, b: Dinner) -> Bool {
  identical(a, Dinner { ..b, hushing: a.hushing, pacing: a.pacing, previous_step: a.previous_step })
    and a.previous_step?.course == b.previous_step?.course
}

pub spec fn are_paced_alike(a: Dinner, b: Dinner) -> Bool {
  a.pacing == b.pacing and a.previous_step == b.previous_step
}

// The head that would learn the next key to be pressed.
pub fn Dinner.listener(self) -> Guest? {
  claim (result is none) == (@picked is none)
  claim if @picked is some(body) { result == (@lesson?.head else @seating.head_on(body)) }

  if @lesson is some(lesson) { lesson.head } else { @seating.head_on(try @picked) }
}

fn Dinner.pick(edit self, body: Guest?, now: Int) {
  proved require body is none or not @is_closing()

  // The key stays among the held ones, since it sounds until it's let go.
  if @follows(:open_notes_end_with_lesson)
      and edit @lesson is some(lesson)
      and lesson.sounding is some(key) {
    lesson.release(key, now)
  }

  @end_lesson(@step + 1)  // This step has been sung already.
  @picked = body
}

fn Dinner.end_lesson(edit self, earliest: Int) {
  proved require earliest <= @step + 1

  if @lesson.take() is some(lesson) {
    @bodies[Int(lesson.body)] = Body { rhythm: lesson.rhythm, since: lesson.entrance(earliest) }
    @hushing.make_way(lesson.head, lesson.body)
  }
}

// The next place along the table where a lesson wouldn't overwrite anything.
fn Dinner.next_pupil(self, previous: Guest) -> Guest? {
  claim if result is some(body) {
    @body(body).rhythm.hits.is_empty() and not @has_tune_on(body)
  }

  for distance in 1..guest_count {
    body = Guest.all[(Int(previous) + distance) % guest_count]
    if @body(body).rhythm.hits.is_empty() and not @has_tune_on(body) { return body }
  }

  none
}

fn Dinner.has_tune_on(self, body: Guest) -> Bool {
  not @memory.tune(@seating.head_on(body)).is_empty()
}

fn Dinner.press(edit self, key: Key, now: Int) {
  @held_keys.add(key)
  body = @picked else return
  is_first = @lesson is none
  if is_first { @set_aside(body) }
  var lesson = @lesson.take() else Lesson(@seating.head_on(body), body, now)
  if lesson.press(key, now) { @memory.learn(lesson.head, key, is_first) }
  @lesson = lesson
}

// Keeps whatever a lesson at this place is about to replace.
fn Dinner.set_aside(edit self, body: Guest) {
  head = @seating.head_on(body)
  tune = @memory.tune(head)
  Body { rhythm, since } = @body(body)
  if tune.is_empty() and rhythm.hits.is_empty() { return }

  @replaced = Replaced { head, tune, body, rhythm, since }
}

fn Dinner.take_back(edit self, now: Int) {
  if @is_closing() { return }

  Replaced { head, tune, body, rhythm, since } = @replaced.take() else return
  @pick(none, now)
  @memory.restore(head, tune)
  if not rhythm.hits.is_empty() {
    @bodies[Int(body)] = Body { rhythm, since: pulse.same_point_in_bar(since, @step + 1) }
  }
}

fn Dinner.release(edit self, key: Key, now: Int) {
  @held_keys.swap_remove(key)
  if edit @lesson is some(lesson) { lesson.release(key, now) }
}

fn Dinner.trade(edit self, a: Guest, b: Guest) {
  if a == b or not @can_move_heads() { return }

  lands = pulse.round_up_to_beat(@step + shortest_trade)
  @flight = Flight { seating: @seating.traded(a, b), course: @course, took_off: @step, lands }
}

fn Dinner.ring(edit self, now: Int) {
  if not @can_move_heads() { return }

  course = @course.next() else return
  if course == :farewell { @pick(none, now) }
  @flight = Flight {
    seating: if course == :farewell { Seating.home() } else { @seating.passed_along() },
    course,
    took_off: @step,
    lands: pulse.round_up_to_bar(@step + shortest_sail),
  }
}

fn Dinner.land(edit self, flight: Flight) {
  proved require @flight is none and (flight.course != :farewell or flight.seating.is_home())
  proved require @course != :farewell and (flight.course != :farewell or @picked is none)

  is_new_course = flight.course != @course
  for body in Guest.all {
    head = flight.seating.head_on(body)
    @memory.borrow(Loan { head, lender: body })
    if head == @seating.head_on(body) and not is_new_course { continue }

    // A trade starts from the top, so that it's heard on the very beat where it lands. In a new
    // course each body keeps its place in the bar, or they would all come in at once.
    delay = if is_new_course { (@body(body).since - @step).floor_mod(steps_per_bar) } else { 0 }
    @bodies[Int(body)].since = @step + delay

    // The player didn't pick this head, so a stray key mustn't wipe out its tune.
    if @picked == body and @lesson is none and not @memory.tune(head).is_empty() { @picked = none }
  }

  if flight.course == :farewell and @follows(:verses_finish_at_home) {
    @homecoming = homecoming_steps(@memory, @bodies, @step)
  }

  if flight.course == :farewell { @hushing = Hushing() }
  if is_new_course { @served_at = @step }
  @seating = flight.seating
  @course = flight.course
}
