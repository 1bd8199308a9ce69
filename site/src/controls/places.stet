// The place cards that hang from the table. Each picks its guest, and shows their body's rhythm.
import ./hush_buttons { PlaceButtons }
import ../rules/cast { Guest }
import ../rules/dinner { Dinner }
import ../rules/pulse { steps_per_beat }
import ../rules/rhythm { Rhythm, breath_steps }
import ../session

pub fn key_down(event: KeyEvent) {
  guest = Guest.all.first_where(other => event.code == "Digit{Int(other) + 1}") else return
  if not event.repeat { pick(guest) }
}

pub fn pick(guest: Guest) {
  if session.can_host { session.perform(:pick(guest)) }
}

pub view Places() {
  <div class="cloth" role="group" aria-label="Guests">
    for guest in Guest.all {
      <PlaceCard guest={guest}/>
      <PlaceButtons place={guest}/>
    }
  </div>
}

view PlaceCard(guest: Guest) {
  live head = session.dinner.seating.head_on(guest)
  live rhythm = session.dinner.rhythm_so_far(guest)
  live latest = session.motion.latest_from_body(guest, session.now)

  <button
    class="plain place"
    data-body={guest.name}
    style.color={guest.color}
    aria-label="Teach {guest.title}"
    aria-describedby="wearing-{guest.name}"
    aria-pressed={session.dinner.picked == guest}
    disabled={not session.can_host}
    on.click={pick(guest)}
  >
    <span class="billing">
      <span class="number">"{Int(guest) + 1}"</span><b>{guest.title}</b><i>{guest.billing}</i>
    </span>
    <PunchedStrip rhythm={@rhythm} lit={@latest?.if_sounding(session.now)?.hit}/>
    <span class="wearing" id="wearing-{guest.name}">
      <span class="dot" style.background-color={@head.color}></span>
      {wearing(session.dinner, guest)}
    </span>
  </button>
}

fn wearing(dinner: Dinner, body: Guest) -> Text {
  if dinner.whereabouts(body) == :gone { return "has gone" }

  head = dinner.seating.head_on(body)
  match (head == body, dinner.memory.tune(head).is_empty()) {
    (true, true) => "has no tune yet"
    (true, false) => "has {body.possessive} own tune"
    (false, true) => "has {head.title}’s head"
    (false, false) => "has {head.title}’s tune"
  }
}

// A rhythm, drawn as the holes in a barrel organ's strip. Its width is measured in steps.
view PunchedStrip(rhythm: Rhythm, lit: Int?) {
  live steps = rhythm.round_steps()

  <svg viewBox="0 0 {@steps} 10" preserveAspectRatio="none" aria-hidden="true">
    for beat in 0..@steps / steps_per_beat {
      <rect class="beat" x={beat * steps_per_beat} width="3.8" height="10"/>
    }
    for i, hit in rhythm.hits key i {
      stroke = rhythm.stroke_at(hit.onset) else continue
      <rect
        class="hit"
        class.lit={lit == i}
        x={hit.onset}
        width={F64(stroke.length) - breath_steps}
        height="10"
      />
    }
  </svg>
}
