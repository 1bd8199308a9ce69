// Picking a guest by pressing on them, and carrying a head to another neck.
import ./places
import ../poster/layout { Point }
import ../poster/poses
import ../rules/cast { Guest }
import ../session

// A press that moves less than this many pixels is a click.
const click_slop = 8.0

// The keyboard carries a head this far above the necks.
const lift_height = 70.0

// `from` is where the pointer went down, in the window's pixels.
type Hand = pointer(id: Int, from: Point) | keyboard

// `at` is where the head is on the poster, once it has been pulled off.
data Grip { head: Guest, hand: Hand, at: Point? = none }

var grip: Grip? = none

// Whether Tab or an arrow key has been used since a head was last pressed on. The browser's own
// :focus-visible won't do, since it also counts the keys that play.
var is_steering = false

live is_lifted = @grip?.hand == :keyboard

// The neck that the head would go to, if it were let go now.
pub live target = if @grip?.at is some(at) { some(nearest_body(at)) } else { none }

pub fn carried_at(head: Guest) -> Point? {
  if @grip is some(grip) and grip.head == head { grip.at } else { none }
}

pub fn notice_key(event: KeyEvent) {
  if event.key == "Tab" or event.key.starts_with("Arrow") { @is_steering = true }
}

fn nearest_body(at: Point) -> Guest {
  Guest.all.min_by(body => (layout.neck(body).x - at.x).abs()) else panic("the table has guests")
}

fn is_held_by(event: PointerEvent) -> Bool {
  @grip?.hand is some(:pointer(id, _)) and id == event.id
}

fn grab(body: Guest, event: PointerEvent) {
  @is_steering = false
  if event.button != 0 or @grip?.hand is some(:pointer(_, _)) { return }

  from = Point { x: event.client_x, y: event.client_y }
  @grip = Grip { head: session.dinner.seating.head_on(body), hand: :pointer(event.id, from) }
}

// This has to be given the scene's event, since that has the scene's width.
pub fn pull(event: PointerEvent) {
  if edit @grip is some(grip) and grip.hand is :pointer(id, from) and id == event.id {
    (dx, dy) = (event.client_x - from.x, event.client_y - from.y)
    if grip.at is none and dx.abs() + dy.abs() < click_slop { return }

    scale = layout.width / event.width
    rest = poses.perch(session.dinner.seating.body_under(grip.head))
    grip.at = Point {
      x: (rest.x + dx * scale).clamp(50.0, layout.width - 50.0),
      y: (rest.y + dy * scale).clamp(60.0, layout.height - 50.0),
    }
  }
}

// Drops the head that's being carried. If none has left its neck, this was a click on the place.
fn let_go(body: Guest) {
  some(Grip { head, hand, at: some(point) }) = @grip.take() else return places.pick(body)

  to = nearest_body(point)
  session.send_head(head, to, point)
  if hand == :keyboard { Window.focus("head-on-{to.name}") }
}

fn lift(head: Guest, above: Guest) {
  perch = poses.perch(above)
  @grip = Grip { head, hand: :keyboard, at: Point { ..perch, y: perch.y - lift_height } }
}

// A head that has been lifted stays in the air. Any other lands on the next neck.
fn nudge(body: Guest, direction: Int) {
  head = session.dinner.seating.head_on(body)
  from = if @is_lifted and @target is some(below) { below } else { body }
  neighbor = Guest.all.get(Int(from) + direction) else return
  if not session.can_lift(head) { return }
  if @is_lifted { return lift(head, neighbor) }

  session.send_head(head, neighbor, poses.perch(body))
  Window.focus("head-on-{neighbor.name}")
}

fn put_back() {
  if @is_lifted { @grip = none }
}

// A head that can't be lifted can still be clicked.
fn can_hold(grip: Grip) -> Bool {
  if grip.at is none { session.can_host } else { session.can_lift(grip.head) }
}

// The bell can call a head away while it's being carried.
task lose_grip {
  run while @grip is some(grip) and not can_hold(grip)

  @grip = none
}

// These are invisible, and stay in place while the drawings move and change their order.
pub view Handles(body: Guest) {
  live head = session.dinner.seating.head_on(body)
  live at = poses.perch(body)

  // A finger gets no grip while another has one, or is panning. Its tap comes as a click instead.
  var had_grip = false

  <rect
    class="torso"
    role="presentation"
    x={@at.x - 90.0}
    y={@at.y + 46.0}
    width="180"
    height="150"
    on.click={places.pick(body)}
  />
  <rect
    class="grip"
    class.steered={@is_steering}
    id="head-on-{body.name}"
    x={@at.x - 70.0}
    y={@at.y - 84.0}
    width="140"
    height="134"
    rx="50"
    role="button"
    tabindex="0"
    aria-label="{@head.title}’s head"
    aria-description="Left and Right move it to the next neck. To go further, Up lifts it and Down drops it."
    on.pointerdown={grab(body, event)}
    // Having this handler makes the grip follow the pointer even outside its edges, so it hears the
    // head being let go. The moves themselves bubble up to the scene, which calls `pull`.
    on.pointermove={}
    on.pointerup={
      @had_grip = is_held_by(event)
      if @had_grip { let_go(body) }
    }
    on.touchstart={@had_grip = false}
    on.click={if event.touch and not @had_grip { places.pick(body) }}
    on.pointercancel={if is_held_by(event) { @grip = none }}
    on.keydown.left.prevent={nudge(body, -1)}
    on.keydown.right.prevent={nudge(body, 1)}
    on.keydown.up.prevent={if @grip is none { lift(@head, body) }}
    on.keydown.down.prevent={if @is_lifted { let_go(body) }}
    on.keydown.enter={let_go(body)}
    on.keydown.space.prevent={let_go(body)}
    on.keydown.escape={put_back()}
    on.blur={put_back()}
  />
  <text class="hint" x={@at.x} y={@at.y + 90.0} aria-hidden="true">
    if @is_lifted { "← → carry, ↓ drop" } else { "← → trade, ↑ lift" }
  </text>
}
