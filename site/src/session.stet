// The evening in progress. This is where musical time meets the clock and the speakers.
import ./audio/speakers { Speakers, now_ms }
import ./poster/layout { Point }
import ./poster/motion { Drop, Motion }
import ./rules/cast { Guest }
import ./rules/dinner { Act, Offset }
import ./rules/evening { Recording }
import ./rules/pulse { ticks_per_step }
import ./rules/score

// Each step is worked out this many milliseconds before it's heard, so that a busy page still keeps
// time. It has to be shorter than the fastest course's step.
const lead = 90.0

var recording = Recording()
var step_heard_at = 0.0
var waiting_moves = List<Act>()
pub var is_running = false
pub var motion = Motion()

// The moment that's being drawn, in steps.
pub var now = 0.0

pub live dinner = @recording.dinner
pub live can_host = not @dinner.is_closing()
live step_ms = @dinner.course.step_ms()

// Everything that the player does at the table comes through here.
pub fn perform(act: Act) {
  time = now_ms()
  if @dinner.is_over() { return present_act(act, time) }

  resume()
  ticks = ((time - @step_heard_at) / @step_ms * F64(ticks_per_step)).round()
  @recording.apply(act, Offset(ticks.to_int_clamped(-ticks_per_step, ticks_per_step)))
  present_act(act, time)
  if @recording.evening.cues.size == 1 { present_step() }
}

pub fn can_lift(head: Guest) -> Bool {
  body = @dinner.seating.body_under(head)
  is_flying = @dinner.flight is some(flight) and flight.seating.head_on(body) != head
  @can_host and @waiting_moves.is_empty() and not is_flying
}

// Trades a head for the one on another body. It sets off from the point where it was let go.
pub fn send_head(head: Guest, to: Guest, at: Point) {
  from = @dinner.seating.body_under(head)
  if from == to { return }

  @motion.hovering = Drop { head, at }
  move_heads(:trade(from, to))
}

pub fn ring() {
  if not @dinner.is_serving() and not @waiting_moves.has(:ring) { move_heads(:ring) }
}

// A trade or a ring has to wait for any heads that are already in the air.
fn move_heads(act: Act) {
  if @dinner.flight is none { return perform(act) }

  @waiting_moves.push(act)
  resume()
}

pub fn resume() {
  if @is_running { return }

  @is_running = true
  @step_heard_at = now_ms()
}

task keep_time {
  run while @is_running

  while not @dinner.is_over() {
    due = @step_heard_at + @step_ms
    await sleep_until(due - lead)

    // After a stall, the music goes on from where it was, and doesn't rush to catch up.
    @step_heard_at = max(due, now_ms())
    @recording.advance()
    present_step()
    if @dinner.flight is none and not @waiting_moves.is_empty() {
      perform(@waiting_moves.remove(0))
    }
  }

  @is_running = false
}

task animate {
  run while @is_running

  loop {
    _ = await Window.next_frame()
    @now = steps_at(now_ms())
  }
}

// Setting up the audio takes a moment, which the first key shouldn't have to wait for.
task warm_up { Speakers.warm_up() }

fn steps_at(time: F64) -> F64 {
  F64(@dinner.step) + min((time - @step_heard_at) / @step_ms, 1.0)
}

fn sleep_until(time: F64) {
  await sleep(Duration.from_ms((time - now_ms()).to_int_clamped(0, 1000)))
}

fn present_step() {
  @motion.follow_step(@dinner)
  for sound in score.at_step(@dinner) {
    Speakers.play(sound, @step_heard_at, (F64(sound.steps) - 0.3) * @step_ms)
  }
}

fn present_act(act: Act, at: F64) {
  @motion.follow_act(@dinner, act, steps_at(at))
  match act {
    :press(key) => Speakers.hold(key, score.for_key(@dinner, key), at)
    :release(key) => Speakers.let_go(key, at)
    :trade(_, _) => Speakers.play(score.cork, at, 0.0)
    :ring => Speakers.play(score.bell, at, 0.0)
    :pick(_) | :pick_nobody => {}
  }
}
