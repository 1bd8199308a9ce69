// The buttons and keys that set the pace.
import ../rules/pace { Pace }
import ../session

// These go by what's printed on them, or else by where they are on an English keyboard.
pub fn key_down(event: KeyEvent) {
  if event.repeat { return }

  match (event.key, event.code) {
    ("-", _) => session.choose_pace(session.pace.slower())
    ("=", _) | (_, "Equal") => session.choose_pace(session.pace.faster())
    (_, "Minus") => session.choose_pace(session.pace.slower())
    else => {}
  }
}

// A pace is pressed as soon as it has been chosen, and is dashed until its bar line.
pub view PaceButtons() {
  live pacing = session.dinner.pacing

  <div
    class="pace"
    role="group"
    aria-label="Pace"
    aria-description="Minus goes slower, and equals goes faster."
  >
    <b aria-hidden="true">"Pace"</b>
    <kbd aria-hidden="true">"−"</kbd>
    for pace in Pace.all {
      is_waiting = pace == @pacing.asked and pace != @pacing.in_force
      <button
        class="plain toggle"
        class.waiting={is_waiting}
        aria-pressed={pace == session.pace}
        aria-description={if is_waiting { some("Waiting for the next bar") } else { none }}
        disabled={not session.can_choose_pace}
        on.click={session.choose_pace(pace)}
      >
        {pace.title}
      </button>
    }
    <kbd aria-hidden="true">"="</kbd>
  </div>
}
