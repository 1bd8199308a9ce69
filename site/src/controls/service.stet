// What the host has to hand, beside the keys.
import ../poster/tableware { WineGlass }
import ../session

pub view Service() {
  <div class="service">
    <button
      class="plain glasses"
      aria-pressed={session.dinner.picked is none}
      disabled={not session.can_host}
      on.click={session.perform(:pick_nobody)}
    >
      <svg class="inked" viewBox="-30 -56 60 60" aria-hidden="true"><WineGlass/></svg>
      "Play the glasses"
    </button>
  </div>
}
