// The buttons and keys that hush a place or the band, and toast a head.
import icons { Icon }
import ../poster/tableware { Accordion, Napkin, WineGlass }
import ../rules/cast { Guest }
import ../rules/dinner { Act }
import ../session

// These are the rows above and below the keys that play.
const hush_letters = ["Q", "W", "E", "R", "T"]
const band_letter = "Y"
const toast_letters = ["Z", "X", "C", "V", "B"]

live asked = session.dinner.hushing.asked
live in_force = session.dinner.hushing.in_force

pub fn key_down(event: KeyEvent) {
  if not event.repeat and act_for(event) is some(act) and is_offered(act) { session.perform(act) }
}

fn act_for(event: KeyEvent) -> Act? {
  for place in Guest.all {
    if event.code == "Key{hush_letters[Int(place)]}" { return :hush(place) }
    if event.code == "Key{toast_letters[Int(place)]}" { return :toast(place) }
  }

  if event.code == "Key{band_letter}" { :hush_band } else { none }
}

fn is_offered(act: Act) -> Bool {
  session.can_host and if act is :toast(place) { session.dinner.can_toast(place) } else { true }
}

pub view PlaceButtons(place: Guest) {
  live head = session.dinner.seating.head_on(place)

  <div class="pair">
    <Toggle
      act={:hush(place)}
      label="Hush {place.title}’s place"
      letter={hush_letters[Int(place)]}
      is_asked={@asked.is_hushed(place)}
      is_in_force={@in_force.is_hushed(place)}
    >
      <svg class="inked" viewBox="-48 -16 96 76" aria-hidden="true"><Napkin/></svg>"Hush"
    </Toggle>
    <Toggle
      act={:toast(place)}
      label="Toast {@head.title}’s head"
      letter={toast_letters[Int(place)]}
      is_asked={@asked.toasted == @head}
      is_in_force={@in_force.toasted == @head}
    >
      <svg class="inked" viewBox="-20 -53 40 57" aria-hidden="true"><WineGlass/></svg>"Toast"
    </Toggle>
  </div>
}

pub view BandButton() {
  <div class="band">
    <Toggle
      act={:hush_band}
      label="Hush the band"
      letter={band_letter}
      is_asked={@asked.is_band_hushed}
      is_in_force={@in_force.is_band_hushed}
    >
      <svg class="inked" viewBox="-48 -16 96 76" aria-hidden="true">
        <Accordion/>
        if @asked.is_band_hushed { <Napkin/> }
      </svg>
      "Hush the band"
    </Toggle>
  </div>
}

// It's pressed as soon as it has been asked for, and wears an hourglass until its beat.
view Toggle(
  act: Act,
  label: Str,
  letter: Str,
  is_asked: Bool,
  is_in_force: Bool,
  children: view(),
) {
  live is_waiting = is_asked != is_in_force

  <button
    class="plain toggle"
    class.waiting={@is_waiting}
    aria-label={label}
    aria-pressed={is_asked}
    aria-description={if @is_waiting { some("Waiting for the next beat") } else { none }}
    aria-keyshortcuts={letter}
    disabled={not is_offered(act)}
    on.click={session.perform(act)}
  >
    <span class="hourglass"><Icon name={icons.hourglass}/></span>
    children()
    <kbd>{letter}</kbd>
  </button>
}
