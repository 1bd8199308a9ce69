// The ribbon along the top of the keys, which runs out as the phrase ends.
import ../rules/lesson { Lesson }
import ../rules/pulse { ticks_per_step }
import ../session

pub view Countdown() {
  if session.dinner.lesson is some(lesson) and session.dinner.held_keys.is_empty() {
    percent = 100.0 * share_left(lesson, session.now)
    <div
      class="countdown"
      role="progressbar"
      aria-label="Time until the phrase ends"
      aria-valuenow={percent.round()}
    >
      <div style.width="{percent.round_to(1)}%" style.background-color={lesson.head.color}></div>
    </div>
  }
}

// `now` is the last frame's, which may be from just before the key came up.
fn share_left(lesson: Lesson, now: F64) -> F64 {
  (began, ends) = (F64(lesson.last_touch) / F64(ticks_per_step), F64(lesson.ends_at()))
  min((ends - now) / (ends - began), 1.0)
}
