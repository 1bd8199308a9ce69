// The evening in progress. This is where musical time meets the clock and the speakers.
import storage
import ./audio/speakers { Speakers, now_ms }
import ./poster/layout { Point }
import ./poster/motion { Drop, Motion }
import ./rules/cast { Guest }
import ./rules/courses { Course }
import ./rules/dinner { Act, Offset }
import ./rules/edition { latest_edition }
import ./rules/evening { Evening, Recording }
import ./rules/kept { Kept }
import ./rules/pace { Pace }
import ./rules/pulse { ticks_per_step }
import ./rules/replay { Replay }
import ./rules/rhythm { breath_steps }
import ./rules/score
import ./rules/sounding { Sounding }

// Each step is worked out this many milliseconds before it's heard, so that a busy page still keeps
// time. It has to be shorter than the fastest course's step at a brisk pace.
const lead = 90.0

pub var recording = Recording()
pub var tables_cleared = 0

// The player's latest choice, which each new evening begins at. Only this area outlasts a crash.
live usual_pace = storage.slot("pace", Pace.steady, area: :unsent, shows_notice: false)

// When the player last made a move, even if the table has been cleared since.
pub var moved_at: Moment? = none

// While this plays, the player's own evening waits as they left it.
pub var replay: Replay? = none
var replays_started = 0

var step_heard_at = 0.0
pub var waiting_moves = List<Act>()
pub var is_running = false
pub var motion = Motion()
var sounding_notes = Sounding()

// The moment that's being drawn, in steps.
pub var now = 0.0

pub live dinner = if @replay is some(replay) { replay.so_far.dinner } else { @recording.dinner }
pub live evening = @recording.evening
pub live has_begun = not @evening.cues.is_empty()
pub live has_notes = @evening.note_count() > 0
pub live has_ended = @recording.dinner.is_over()
pub live can_host = @replay is none and not @dinner.is_closing()

pub live can_resume = if @replay is some(replay) {
  not replay.is_finished()
} else {
  @has_begun and not @dinner.is_over()
}

pub live can_choose_pace = @replay is none and not @has_ended

pub live pace = if @has_begun or @replay is not none {
  @dinner.pacing.asked
} else {
  @usual_pace.value
}

live step_ms = courses.step_ms(@dinner.speed())

// The length of a step just before the latest is heard, if `lateness` is negative, or just after.
fn step_ms_at(lateness: F64) -> F64 {
  if lateness < 0.0 { courses.step_ms(@dinner.previous_speed()) } else { @step_ms }
}

// Everything that the player does at the table comes through here, but for choosing a pace.
pub fn perform(act: Act) {
  time = now_ms()
  if @replay is not none or @dinner.is_over() {
    if act is :press(key) { Speakers.play(score.glass(key), time, 0.0, @step_ms) }
    return
  }

  // A pause has let go of this key already.
  if act is :release(key) and not @dinner.held_keys.has(key) { return }

  resume()
  if not @has_begun and @pace != :steady { @recording.apply(:begin_at(@pace), 0) }
  record(act, time)
  present_act(act, time)
  if @evening.has_just_begun() { present_step() }  // The first move strikes up the band.
}

// Unlike other moves, this doesn't begin the evening or end a pause.
pub fn choose_pace(choice: Pace) {
  if not @can_choose_pace { return }

  @usual_pace.set(choice)
  if @has_begun and choice != @pace {
    record(:pace(choice), if @is_running { now_ms() } else { @step_heard_at })
  }
}

fn record(act: Act, time: F64) {
  // This is timed as early as it can be, so that a replay doesn't wait for it.
  if @dinner.edition < latest_edition { @recording.apply(:adopt(latest_edition), -ticks_per_step) }

  ticks = (steps_past_latest(time) * F64(ticks_per_step)).round()
  @recording.apply(act, Offset(ticks.to_int_clamped(-ticks_per_step, ticks_per_step)))
  @moved_at = Clock.now()
}

pub fn can_lift(head: Guest) -> Bool {
  body = @dinner.seating.body_under(head)
  is_flying = @dinner.flight is some(flight) and flight.seating.head_on(body) != head
  @can_host and @waiting_moves.is_empty() and not is_flying
}

// Trades a head for the one on another body. It sets off from the point where it was let go.
pub fn send_head(head: Guest, to: Guest, at: Point) {
  from = @dinner.seating.body_under(head)
  if from == to { return }

  @motion.hovering = Drop { head, at }
  move_heads(:trade(from, to))
}

pub fn ring() {
  if not @dinner.is_serving() and not @waiting_moves.has(:ring) { move_heads(:ring) }
}

// A trade or a ring has to wait for any heads that are already in the air.
fn move_heads(act: Act) {
  if @dinner.flight is none { return perform(act) }

  @waiting_moves.push(act)
  @moved_at = Clock.now()
  resume()
}

pub fn resume() {
  if @is_running { return }

  @is_running = true
  @step_heard_at = now_ms() + if @replay is none { 0.0 } else { 2.0 * lead }
}

pub fn pause() {
  for key in copy @dinner.held_keys { perform(:release(key)) }
  @is_running = false
  @motion.fall_silent()
  Speakers.stop_all()
}

pub fn start_over() {
  clear_stage()
  @recording = Recording()
  @tables_cleared += 1
  @waiting_moves.clear()
}

// The device takes a moment to be read. A key that's struck meanwhile mustn't cost a whole evening,
// so this replaces anything that has been played.
pub fn bring_back(earlier: Kept) {
  if @replay is none { clear_stage() }
  @recording = earlier.reopen()
  @moved_at = earlier.moved_at
  @waiting_moves = earlier.waiting_moves
  if @replay is none { show_own_table() }
}

pub fn start_replay(take script: Evening) {
  clear_stage()
  @replay = Replay(script)
  @replays_started += 1
  resume()
}

pub fn leave_replay() {
  clear_stage()
  @replay = none
  show_own_table()
}

fn show_own_table() {
  @motion = Motion.resumed(@dinner, @waiting_moves)
  @now = F64(@dinner.step)
}

fn clear_stage() {
  pause()
  @motion = Motion()
  @sounding_notes = Sounding()
  @now = 0.0
}

task keep_time {
  run while @is_running and @replay is none

  while not @dinner.is_over() {
    await reach_next_step(lead)
    @recording.advance()
    present_step()
    if @dinner.flight is none and not @waiting_moves.is_empty() {
      perform(@waiting_moves.remove(0))
    }
  }

  come_to_rest()
}

task play_back {
  run while @is_running and @replay is not none
  restart on @replays_started

  while @can_resume {
    if @replay?.due_cue() is some(cue) {
      steps = F64(cue.offset) / F64(ticks_per_step)
      at = @step_heard_at + steps * step_ms_at(steps)
      await sleep_until(at - lead)
      advance_replay()
      present_act(cue.act, at)
      if @replay?.so_far.evening.has_just_begun() == true { present_step() }
    } else {
      // A cue may be heard up to one lead before its step, and needs a lead of its own.
      await reach_next_step(2.0 * lead)
      advance_replay()
      present_step()
    }
  }

  come_to_rest()
}

// A key may still be down when the last guest has gone, or where an evening was saved.
fn come_to_rest() {
  for key in @dinner.held_keys { Speakers.let_go(key, @step_heard_at + @step_ms) }
  @motion.fall_silent()
  @is_running = false
}

fn advance_replay() {
  if edit @replay is some(replay) { replay.advance() }
}

fn reach_next_step(early_by: F64) {
  due = @step_heard_at + @step_ms
  await sleep_until(due - early_by)

  // After a stall, the music goes on from where it was, and doesn't rush to catch up.
  @step_heard_at = max(due, now_ms())
}

task animate {
  run while @is_running

  loop {
    _ = await Window.next_frame()
    @now = steps_at(now_ms())
  }
}

// Setting up the audio takes a moment, which the first key shouldn't have to wait for.
task warm_up { Speakers.warm_up() }

fn steps_at(time: F64) -> F64 { F64(@dinner.step) + min(steps_past_latest(time), 1.0) }

fn steps_past_latest(time: F64) -> F64 {
  lateness = time - @step_heard_at
  lateness / step_ms_at(lateness)
}

fn sleep_until(time: F64) {
  await sleep(Duration.from_ms((time - now_ms()).to_int_clamped(0, 1000)))
}

fn present_step() {
  @motion.follow_step(@dinner)
  (previous, speed) = (@dinner.previous_speed(), @dinner.speed())
  if previous != speed {
    Speakers.change_speed(@step_heard_at, F64(previous) / F64(speed))
  }

  for sound in @sounding_notes.follow_step(@dinner) { Speakers.cut_short(sound, @step_heard_at) }
  for sound in score.at_step(@dinner) {
    Speakers.play(sound, @step_heard_at, (F64(sound.steps) - breath_steps) * @step_ms, @step_ms)
  }
}

fn present_act(act: Act, at: F64) {
  @motion.follow_act(@dinner, act, steps_at(at))
  match act {
    :press(key) => Speakers.hold(key, score.for_key(@dinner, key), at)
    :release(key) => Speakers.let_go(key, at)
    :trade(_, _) => Speakers.play(score.cork, at, 0.0, @step_ms)
    :ring => Speakers.play(score.bell, at, 0.0, @step_ms)
    :pick(_) | :pick_nobody | :take_back | :hush(_) | :hush_band | :toast(_) => {}
    :pace(_) | :begin_at(_) | :adopt(_) => {}
  }
}

expect Course.all.all(course => lead < course.step_ms(:brisk))
