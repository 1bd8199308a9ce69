// Picking a guest, playing to them, and taking a lesson back. The code comes first, and then the
// rules that Dinner.apply claims of it.
part of dinner

// What a head and a body had as a lesson began. The tune or the rhythm may be empty.
pub data Replaced { head: Guest, tune: List<Note>, body: Guest, rhythm: Rhythm, since: Int }

// A body's rhythm, or as much of a new one as it has been taught.
pub fn Dinner.rhythm_so_far(self, guest: Guest) -> Rhythm {
  claim @lesson?.body == guest or result == @body(guest).rhythm

  if @lesson is some(lesson) and lesson.body == guest { lesson.rhythm } else { @body(guest).rhythm }
}

// Whether a body is learning a note whose key is still down.
pub spec fn Dinner.is_note_open(self, body: Guest) -> Bool {
  @lesson is some(lesson) and lesson.body == body and lesson.sounding is not none
}

pub fn Dinner.can_take_back(self) -> Bool { @replaced is not none and not @is_closing() }

// The head that would learn the next key to be pressed.
pub fn Dinner.listener(self) -> Guest? {
  claim (result is none) == (@picked is none)
  claim if @picked is some(body) { result == (@lesson?.head else @seating.head_on(body)) }

  if @lesson is some(lesson) { lesson.head } else { @seating.head_on(try @picked) }
}

fn Dinner.pick(edit self, body: Guest?, now: Int) {
  proved require body is none or not @is_closing()

  // The key stays among the held ones, since it sounds until it's let go.
  if @follows(:open_notes_end_with_lesson)
      and edit @lesson is some(lesson)
      and lesson.sounding is some(key) {
    lesson.release(key, now)
  }

  @end_lesson(@step + 1)  // This step has been sung already.
  @picked = body
}

fn Dinner.end_lesson(edit self, earliest: Int) {
  proved require earliest <= @step + 1

  if @lesson.take() is some(lesson) {
    @bodies[Int(lesson.body)] = Body { rhythm: lesson.rhythm, since: lesson.entrance(earliest) }
    @hushing.make_way(lesson.head, lesson.body)
  }
}

// The next place along the table where a lesson wouldn't overwrite anything.
fn Dinner.next_pupil(self, previous: Guest) -> Guest? {
  claim if result is some(body) {
    @body(body).rhythm.hits.is_empty() and not @has_tune_on(body)
  }

  for distance in 1..guest_count {
    body = Guest.all[(Int(previous) + distance) % guest_count]
    if @body(body).rhythm.hits.is_empty() and not @has_tune_on(body) { return body }
  }

  none
}

fn Dinner.has_tune_on(self, body: Guest) -> Bool {
  not @memory.tune(@seating.head_on(body)).is_empty()
}

fn Dinner.press(edit self, key: Key, now: Int) {
  @held_keys.add(key)
  body = @picked else return
  is_first = @lesson is none
  if is_first { @set_aside(body) }
  var lesson = @lesson.take() else Lesson(@seating.head_on(body), body, now)
  if lesson.press(key, now) { @memory.learn(lesson.head, key, is_first) }
  @lesson = lesson
}

// Keeps whatever a lesson at this place is about to replace.
fn Dinner.set_aside(edit self, body: Guest) {
  head = @seating.head_on(body)
  tune = @memory.tune(head)
  Body { rhythm, since } = @body(body)
  if tune.is_empty() and rhythm.hits.is_empty() { return }

  @replaced = Replaced { head, tune, body, rhythm, since }
}

fn Dinner.take_back(edit self, now: Int) {
  if @is_closing() { return }

  Replaced { head, tune, body, rhythm, since } = @replaced.take() else return
  @pick(none, now)
  @memory.restore(head, tune)
  if not rhythm.hits.is_empty() {
    @bodies[Int(body)] = Body { rhythm, since: pulse.same_point_in_bar(since, @step + 1) }
  }
}

fn Dinner.release(edit self, key: Key, now: Int) {
  @held_keys.swap_remove(key)
  if edit @lesson is some(lesson) { lesson.release(key, now) }
}

// The keys go to the place that's picked, and stay there until another pick, a taking back or the
// last bell.
spec fn directs_the_keys(before: Dinner, after: Dinner, act: Act) -> Bool {
  if after.is_closing() or act == :pick_nobody or restored(before, act) is not none {
    after.listener() is none
  } else if act is :pick(body) {
    after.picked == body and after.listener() == after.seating.head_on(body)
  } else {
    after.picked == before.picked and after.listener() == before.listener()
  }
}

// The first key of a lesson begins a new tune. Later ones add to it, for as long as there's room.
spec fn teaches_a_note(before: Dinner, after: Dinner, key: Key, now: Int) -> Bool {
  head = before.listener() else return true
  note = Note { key, first_singer: head }
  known = before.memory.tune(head)
  after.lesson?.head == head and match before.lesson {
    none => after.memory.tune(head) == [note]
    some(lesson) if lesson.has_room(now) => after.memory.tune(head) == known + [note]
    some(_) => after.memory.tune(head) == known
  }
}

// A lesson can be taken back just once, and not after the last bell. That ends any lesson, and
// leaves the keepsakes.
spec fn takes_back_once(before: Dinner, after: Dinner, act: Act) -> Bool {
  if restored(before, act) is none { return identical(after, before) }

  after.replaced is none
    and after.lesson is none
    and identical(after.memory.loans, before.memory.loans)
}

// Only the first key of a lesson gives a new chance, which is to have what it found there.
spec fn sets_aside_only_what_it_replaces(before: Dinner, after: Dinner, act: Act) -> Bool {
  identical(after.replaced, before.replaced)
    or restored(before, act) is not none
    or (act is :press(_)
      and before.lesson is none
      and after.replaced is some(earlier)
      and before.listener() == earlier.head
      and before.picked == earlier.body
      and earlier.tune == before.memory.tune(earlier.head)
      and earlier.rhythm == before.body(earlier.body).rhythm
      and earlier.tune.size + earlier.rhythm.hits.size > 0)
}

// Whichever act ends a lesson, the body learns what has been played up to that moment, unless it
// gets an earlier rhythm back.
spec fn learns_the_rhythm_as_played(before: Dinner, after: Dinner, act: Act, now: Int) -> Bool {
  lesson = ended_lesson(before, after) else return true
  not after.follows(:open_notes_end_with_lesson)
    or lesson.is_played_as(after.body(lesson.body).rhythm, now)
    or restores_rhythm(before, act, lesson.body)
}

// A note counts as played only once its key has been pressed, while its first singer listens.
spec fn remembers_only_played_notes(before: Dinner, after: Dinner, act: Act) -> Bool {
  every note: Note {
    if after.memory.played.has(note) and not before.memory.played.has(note) {
      act == :press(note.key) and before.listener() == note.first_singer
    }
  }
}

// No act costs a head a keepsake, or changes which necks it has borrowed.
spec fn spares_keepsakes(before: Dinner, after: Dinner) -> Bool {
  keeps_keepsakes(before.memory, after.memory) and every loan: Loan {
    after.memory.loans.has(loan) == before.memory.loans.has(loan)
  }
}

// A tune survives everything but a key that's played to its own head, and the taking back of a
// lesson that replaced it.
spec fn spares_other_tunes(before: Dinner, after: Dinner, act: Act) -> Bool {
  every head: Guest {
    after.memory.tune(head) == before.memory.tune(head)
      or (act is :press(_) and before.listener() == head)
      or restores_tune(before, act, head)
  }
}

// A rhythm survives everything but a key that's played to its own body, and the taking back of a
// lesson that replaced it. A note that's still down is finished as its lesson ends.
spec fn spares_other_rhythms(before: Dinner, after: Dinner, act: Act) -> Bool {
  every body: Guest {
    after.rhythm_so_far(body) == before.rhythm_so_far(body)
      or (act is :press(_) | :release(_) and before.picked == body)
      or (before.is_note_open(body)
        and after.lesson is none
        and after.follows(:open_notes_end_with_lesson))
      or restores_rhythm(before, act, body)
  }
}

// A body keeps its place in its rhythm, unless it's being taught, or gets an earlier one back.
spec fn spares_other_bodies(before: Dinner, after: Dinner, act: Act) -> Bool {
  every body: Guest {
    after.body(body) == before.body(body)
      or before.lesson?.body == body
      or restores_rhythm(before, act, body)
  }
}

spec fn ended_lesson(before: Dinner, after: Dinner) -> Lesson? {
  if after.lesson is none { before.lesson } else { none }
}

// What the act brings back, if it takes a lesson back.
spec fn restored(before: Dinner, act: Act) -> Replaced? {
  if act == :take_back and not before.is_closing() { before.replaced } else { none }
}

spec fn restores_tune(before: Dinner, act: Act, head: Guest) -> Bool {
  restored(before, act) is some(earlier) and earlier.head == head and not earlier.tune.is_empty()
}

spec fn restores_rhythm(before: Dinner, act: Act, body: Guest) -> Bool {
  restored(before, act) is some(earlier)
    and earlier.body == body
    and not earlier.rhythm.hits.is_empty()
}
