// The whole state of the table. Only two things change it: an act of the player's, and the passing
// of a step. Neither reads a clock or a random number, which is why an evening can be replayed.
import json { Json }
import ./cast { Guest, guest_count }
import ./courses { Course }
import ./edition { Edition, Rule, first_kept_edition, latest_edition }
import ./farewell { Whereabouts, homecoming_steps, shortest_homecoming, verse_fits }
import ./hushing { Hushing, Quiet }
import ./lesson { Lesson }
import ./memory { Loan, Memory, keeps_keepsakes }
import ./notes { Key, Note }
import ./pace { Pace, Pacing }
import ./pulse { is_beat, steps_per_bar, ticks_per_step }
import ./rhythm { Body, Rhythm }
import ./seating { Seating }

part dinner/lessons, dinner/flights, dinner/hushes

// A Guest here is a place at the table. With nobody picked, the keys ring the wine glasses.
pub type Act =
  | pick(Guest)
  | pick_nobody
  | press(Key)
  | release(Key)
  | trade(Guest, Guest)
  | ring
  | take_back
  | hush(Guest)
  | hush_band
  | toast(Guest)
  | pace(Pace)
  | begin_at(Pace)
  | adopt(Edition)

pub Act is Json

pub fn Act.is_hushing(self) -> Bool { self is :hush(_) | :hush_band | :toast(_) }

pub fn Act.is_pacing(self) -> Bool { self is :pace(_) | :begin_at(_) }

// How many ticks after the latest step an act came. Steps are worked out a little before they're
// heard, so it may be negative.
pub type Offset = Int where -ticks_per_step <= it <= ticks_per_step

// The course and the pace that a step went by. It's still being heard as the next is worked out.
pub data PastStep { course: Course, pace: Pace }

pub type Dinner {
  pub readonly edition: Edition,
  pub readonly step: Int = 0,
  pub readonly course: Course = :soup,
  pub readonly served_at: Int = 0,
  pub readonly seating: Seating = Seating.home(),
  pub readonly flight: Flight? = none,
  pub readonly memory: Memory = Memory(),
  pub readonly picked: Guest? = :strongman,
  pub readonly lesson: Lesson? = none,
  // This is from the latest lesson that replaced anything, until that's taken back.
  pub readonly replaced: Replaced? = none,
  pub readonly held_keys: Set<Key> = Set(),
  pub readonly hushing: Hushing = Hushing(),
  pub readonly pacing: Pacing = Pacing.at(:steady),
  pub readonly previous_step: PastStep? = none,
  bodies: [Body; guest_count] = [Body {}; guest_count],
  // The steps between the heads' coming home and the first guest's leaving.
  pub readonly homecoming: Int = shortest_homecoming,
}
  // Only the first step has none before it.
  claim @step >= 0 and (@previous_step is none) == (@step == 0)
  // A head that's on another's neck has that loan on record, and so has its keepsake.
  claim every body: Guest {
    @seating.head_on(body) == body
      or @memory.loans.has(Loan { head: @seating.head_on(body), lender: body })
  }
  // A flight has a beat ahead of it to land on.
  claim if @flight is some(flight) { flight.lands > @step and is_beat(flight.lands) }
  // After dessert, every head goes home and stays there.
  claim if @flight is some(flight) and flight.course == :farewell { flight.seating.is_home() }
  claim if @course == :farewell { @seating.is_home() and @flight is none }
  // A lesson is given at the picked place, and its head has a note for each of its body's hits.
  claim if @lesson is some(lesson) {
    @picked == lesson.body and lesson.rhythm.hits.size == @memory.tune(lesson.head).size
  }
  // A note is open only while its key is down.
  claim if @lesson?.sounding is some(key) { @held_keys.has(key) }
  // What can be brought back is fit to be sung.
  claim if @replaced is some(earlier) {
    earlier.rhythm.is_playable() and @memory.can_restore(earlier.head, earlier.tune)
  }
  // Once the last bell has rung, nobody can be taught.
  claim if @course == :farewell or @flight?.course == :farewell { @picked is none }
  // Nobody is hushed or toasted at home.
  claim if @course == :farewell { @hushing.asked.is_open() and @hushing.in_force.is_open() }
  // Every body can play its rhythm, and none waits for more than a bar to come in.
  claim every body in @bodies {
    body.rhythm.is_playable() and body.since <= @step + steps_per_bar
  }
  // Each head has time at home for its whole verse, before anyone leaves.
  claim @homecoming == 6 * steps_per_bar
    or (@homecoming > 6 * steps_per_bar and @follows(:verses_finish_at_home))
  claim if @course == :farewell and @follows(:verses_finish_at_home) {
    every guest: Guest {
      spec body = @bodies[Int(guest)]
      @served_at <= body.since and verse_fits(@memory, guest, body, @served_at + @homecoming)
    }
  }

pub fn Dinner.new(edition: Edition = latest_edition) -> Dinner {
  claim result.memory.played.is_empty() and result.memory.loans.is_empty()
  claim result.edition == edition and result.pacing == Pacing.at(:steady)

  Dinner { edition }
}

pub fn Dinner.follows(self, rule: Rule) -> Bool { rule.is_in(@edition) }

pub fn Dinner.body(self, guest: Guest) -> read Body { @bodies[Int(guest)] }

// How fast the table goes from this step on, in steps a minute.
pub fn Dinner.speed(self) -> Int { @course.steps_a_minute(@pacing.in_force) }

// The speed of the step before.
pub fn Dinner.previous_speed(self) -> Int {
  claim if @step == 0 { result == @speed() }

  previous = @previous_step else return @speed()
  course = if @follows(:last_step_keeps_its_course) { previous.course } else { @course }
  course.steps_a_minute(previous.pace)
}

// Once the last bell has rung, nobody can be taught.
pub fn Dinner.is_closing(self) -> Bool { @course == :farewell or @flight?.course == :farewell }

pub fn Dinner.whereabouts(self, guest: Guest) -> Whereabouts {
  // Nobody leaves with another's head.
  claim result == :seated or (@course == :farewell and @seating.head_on(guest) == guest)

  @whereabouts_after(guest, 0)
}

// Where a guest will be after more steps of this course.
pub fn Dinner.whereabouts_after(self, guest: Guest, steps: Int) -> Whereabouts {
  if @course != :farewell { return :seated }
  farewell.whereabouts(guest, @step + steps - @served_at - @homecoming)
}

pub fn Dinner.is_over(self) -> Bool {
  // The last guest has gone ten bars after the first stood up.
  claim result == (@course == :farewell and @step - @served_at >= @homecoming + 10 * steps_per_bar)

  Guest.all.all(guest => @whereabouts(guest) == :gone)
}

// Guests leave singly.
pub proof fn one_on_the_road(dinner: Dinner, a: Guest, b: Guest) {
  claim if dinner.whereabouts(a) is :walking(_) and dinner.whereabouts(b) is :walking(_) { a == b }
}

pub fn Dinner.apply(edit self, act: Act, offset: Offset) {
  spec act_time = old @step * ticks_per_step + offset

  // Picking, playing and taking back, whose rules are in dinner/lessons.stet.
  claim directs_the_keys(old self, self, act)
  claim if act is :press(key) { teaches_a_note(old self, self, key, act_time) }
  claim if act == :take_back { takes_back_once(old self, self, act) }
  claim sets_aside_only_what_it_replaces(old self, self, act)
  claim learns_the_rhythm_as_played(old self, self, act, act_time)
  claim remembers_only_played_notes(old self, self, act)
  claim spares_keepsakes(old self, self)
  claim spares_other_tunes(old self, self, act)
  claim spares_other_rhythms(old self, self, act)
  claim spares_other_bodies(old self, self, act)

  // Trading and ringing, whose rules are in dinner/flights.stet.
  claim if act is :trade(a, b) { sends_two_heads(old self, self, a, b) }
  claim if act == :ring { serves_the_next_course(old self, self) }
  claim moves_no_head_at_once(old self, self)
  claim spares_other_flights(old self, self, act)

  // Hushing and toasting, whose rules are in dinner/hushes.stet.
  claim if act.is_hushing() { waits_for_the_beat(old self, self) }
  claim if act.is_hushing() { toggles_its_own_button(old self, self, act) }
  claim spares_other_hushes(old self, self, act)

  // Every choice of pace is taken, in place of any earlier one, and waits. Only the pace that an
  // evening begins at is in force at once.
  claim if act is :pace(pace) { @pacing == Pacing { ..old @pacing, asked: pace } }
  claim if act is :begin_at(pace) {
    @pacing == if @step == 0 { Pacing { asked: pace, in_force: pace } } else { old @pacing }
  }

  // A pace changes nothing else, and no other act changes the pace.
  claim if act.is_pacing() {
    identical(self, Dinner { ..old self, pacing: @pacing })
  } else {
    @pacing == old @pacing and @previous_step == old @previous_step
  }

  // A table that was kept can go on under later rules. That changes nothing that it has learned.
  claim if act is :adopt(edition) and first_kept_edition <= old @edition < edition {
    identical(self, Dinner { ..old self, edition })
  } else {
    @edition == old @edition
  }

  now = @step * ticks_per_step + offset
  match act {
    :pick(body) => if not @is_closing() { @pick(body, now) }
    :pick_nobody => @pick(none, now)
    :press(key) => @press(key, now)
    :release(key) => @release(key, now)
    :trade(a, b) => @trade(a, b)
    :ring => @ring(now)
    :take_back => @take_back(now)
    :hush(place) => if not @is_closing() { @hushing.hush(place) }
    :hush_band => if not @is_closing() { @hushing.hush_band() }
    :toast(place) => if @can_toast(place) { @hushing.toast(@seating.head_on(place)) }
    :pace(pace) => @pacing.asked = pace
    :begin_at(pace) => if @step == 0 { @pacing = Pacing.at(pace) }
    :adopt(edition) => if first_kept_edition <= @edition < edition { @edition = edition }
  }
}

// Moves on by one step.
pub fn Dinner.advance(edit self) {
  claim @step == old @step + 1
  claim is_beat(@step) or (identical(@seating, old @seating) and @course == old @course)
  claim if old @flight is some(flight) and flight.lands == @step {
    identical(@seating, flight.seating) and @course == flight.course and @flight is none
  } else {
    identical(@seating, old @seating) and @course == old @course and identical(@flight, old @flight)
  }

  claim @served_at == if @course == old @course { old @served_at } else { @step }
  claim @edition == old @edition and (@homecoming == old @homecoming or @course != old @course)

  claim identical(@memory.played, old @memory.played)
  claim keeps_keepsakes(old @memory, @memory)

  // No tune or rhythm is changed by time, by a landing or by the end of a lesson.
  claim every head: Guest { @memory.tune(head) == (old @memory).tune(head) }
  claim every body: Guest { @rhythm_so_far(body) == (old self).rhythm_so_far(body) }

  // Time ends a lesson only once its last note has ended.
  claim @lesson is not none or old @lesson?.sounding is none

  // A body keeps its place in its rhythm, until it gets a new head, a new course or a new phrase.
  claim every body: Guest {
    @body(body) == (old self).body(body)
      or @seating.head_on(body) != (old @seating).head_on(body)
      or @course != old @course
      or old @lesson?.body == body
  }

  // The keys never pass by themselves to a head whose tune they would wipe out.
  claim if @listener() is some(head) and not @memory.tune(head).is_empty() {
    (old self).listener() == head and identical(@lesson, old @lesson)
  }

  // A voice is softer after each step on the road, and is otherwise as loud as it was.
  claim every guest: Guest {
    spec was = (old self).whereabouts(guest)
    spec fall = was.loudness() - @whereabouts(guest).loudness()
    if was is :walking(_) { 0 < fall <= 4 } else { fall == 0 }
  }

  // A keepsake that's still owed isn't forgotten.
  claim every loan: Loan {
    if (old @memory).loans.has(loan) { @memory.loans.has(loan) }
  }

  // A head takes nothing from a neck that it isn't on.
  claim every loan: Loan {
    if @memory.loans.has(loan) and not (old @memory).loans.has(loan) {
      @seating.head_on(loan.lender) == loan.head
    }
  }

  // What was asked for comes into force on the beat. Nothing else changes a hush or a toast before
  // the heads are home, but the end of a lesson.
  spec due = if (old @step + 1) % 4 == 0 { old @hushing.asked } else { old @hushing.in_force }
  claim @course == :farewell
    or if old @lesson is some(lesson) and @lesson is none {
      makes_way(old @hushing.asked, @hushing.asked, lesson)
        and makes_way(due, @hushing.in_force, lesson)
    } else {
      identical(@hushing.asked, old @hushing.asked) and identical(@hushing.in_force, due)
    }

  // Only the toast that was asked for is left after a beat, so toasting that head again ends it.
  claim if is_beat(@step) { @hushing.displaced is none }

  // The latest choice of pace comes into force on the bar line, whatever the course. No bar changes
  // its pace partway through.
  claim @pacing.asked == old @pacing.asked
  claim @pacing.in_force == if @step % 16 == 0 { old @pacing.asked } else { old @pacing.in_force }

  // The step that's still being heard keeps its speed, whatever arrives with this one.
  claim @previous_step == PastStep { course: old @course, pace: old @pacing.in_force }
  claim @previous_speed() == old @speed()
    or (not @follows(:last_step_keeps_its_course) and @course != old @course)

  is_landing = @flight?.lands == @step + 1
  arrival = if is_landing { @flight.take() } else { none }
  @previous_step = PastStep { course: @course, pace: @pacing.in_force }
  @step += 1
  if is_beat(@step) { @hushing.land() }
  @pacing.reach(@step)
  if arrival is some(flight) { @land(flight) }
  if @lesson is some(lesson) and @held_keys.is_empty() and lesson.is_over(@step) {
    pupil = @next_pupil(lesson.body)
    @end_lesson(@step)
    @picked = pupil
  }
}

// Whether two tables differ at most in who's hushed and toasted, and in their pace.
pub spec fn are_alike(a: Dinner, b: Dinner) -> Bool {
  identical(a, Dinner { ..b, hushing: a.hushing, pacing: a.pacing, previous_step: a.previous_step })
    and a.previous_step?.course == b.previous_step?.course
}

pub spec fn are_paced_alike(a: Dinner, b: Dinner) -> Bool {
  a.pacing == b.pacing and a.previous_step == b.previous_step
}
