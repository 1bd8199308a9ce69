// What the host has to hand, beside the keys.
import ../poster/tableware { WineGlass }
import ../session

pub view Service() {
  <div class="service">
    <button
      class="plain glasses"
      aria-pressed={session.dinner.picked is none}
      disabled={not session.can_host}
      on.click={session.perform(:pick_nobody)}
    >
      <svg class="inked" viewBox="-30 -56 60 60" aria-hidden="true"><WineGlass/></svg>
      "Play the glasses"
    </button>
    <Bell/>
  </div>
}

// The bell stays enabled while a course is being served, so that it keeps the keyboard's focus.
view Bell() {
  <button
    class="plain bell"
    class.ringing={session.dinner.is_serving()}
    disabled={not session.can_host}
    on.click={session.ring()}
  >
    <svg class="inked" viewBox="-40 -42 80 84" aria-hidden="true">
      <circle class="ink" cy="33" r="6"/>
      <path class="cream" d="M-4-14q-11-26 4-26t4 26z"/>
      <path class="gold" d="M-31 30q12-8 13-26q2-20 18-20t18 20q1 18 13 26z"/>
      <path class="gleam" d="M-13 16q3-8 3-14q1-8 6-10"/>
    </svg>
    match session.dinner.course.next() {
      some(:farewell) => "Ring for the road home"
      some(next) => "Ring for the {next.name}"
      none => "Dinner is over"
    }
  </button>
}
