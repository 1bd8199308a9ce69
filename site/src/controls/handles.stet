// Picking a guest by pressing on them, and carrying a head to another neck.
import ./places
import ../poster/layout { Point }
import ../poster/poses
import ../rules/cast { Guest }
import ../session

// A press that moves less than this many pixels is a click.
const click_slop = 8.0

// `from` is where the pointer went down, in the window's pixels, and `at` is where the head is on
// the poster, once it has been pulled off.
data Grip { head: Guest, pointer: Int, from: Point, at: Point? = none }

var grip: Grip? = none

// The neck that the head would go to, if it were let go now.
pub live target = if @grip?.at is some(at) { some(nearest_body(at)) } else { none }

pub fn carried_at(head: Guest) -> Point? {
  if @grip is some(grip) and grip.head == head { grip.at } else { none }
}

fn nearest_body(at: Point) -> Guest {
  Guest.all.min_by(body => (layout.neck(body).x - at.x).abs()) else panic("the table has guests")
}

fn grab(body: Guest, event: PointerEvent) {
  head = session.dinner.seating.head_on(body)
  if event.button != 0 or @grip is not none { return }

  @grip = Grip { head, pointer: event.id, from: Point { x: event.client_x, y: event.client_y } }
}

// This has to be given the scene's event, since that has the scene's width.
pub fn pull(event: PointerEvent) {
  if edit @grip is some(grip) and grip.pointer == event.id {
    (dx, dy) = (event.client_x - grip.from.x, event.client_y - grip.from.y)
    if grip.at is none and dx.abs() + dy.abs() < click_slop { return }

    scale = layout.width / event.width
    rest = poses.perch(session.dinner.seating.body_under(grip.head))
    grip.at = Point {
      x: (rest.x + dx * scale).clamp(50.0, layout.width - 50.0),
      y: (rest.y + dy * scale).clamp(60.0, layout.height - 50.0),
    }
  }
}

fn let_go(body: Guest, event: PointerEvent) {
  if @grip?.pointer != event.id { return }

  Grip { head, at, .. } = @grip.take() else return
  match at {
    some(point) => session.send_head(head, nearest_body(point), point)
    none => places.pick(body)
  }
}

fn nudge(body: Guest, direction: Int) {
  head = session.dinner.seating.head_on(body)
  neighbor = Guest.all.get(Int(body) + direction) else return
  if not session.can_lift(head) { return }

  session.send_head(head, neighbor, poses.perch(body))
  Window.focus("head-on-{neighbor.name}")
}

// A head that can't be lifted can still be clicked.
fn can_hold(grip: Grip) -> Bool {
  if grip.at is none { session.can_host } else { session.can_lift(grip.head) }
}

// The bell can call a head away while it's being carried.
task lose_grip {
  run while @grip is some(grip) and not can_hold(grip)

  @grip = none
}

// These are invisible, and stay in place while the drawings move and change their order.
pub view Handles(body: Guest) {
  live head = session.dinner.seating.head_on(body)
  live at = poses.perch(body)

  <rect
    class="torso"
    role="presentation"
    x={@at.x - 90.0}
    y={@at.y + 46.0}
    width="180"
    height="150"
    on.click={places.pick(body)}
  />
  <rect
    class="grip"
    id="head-on-{body.name}"
    x={@at.x - 70.0}
    y={@at.y - 84.0}
    width="140"
    height="134"
    rx="50"
    role="button"
    tabindex="0"
    aria-label="{@head.title}’s head"
    aria-description="The left and right arrow keys move it to the next neck."
    on.pointerdown={grab(body, event)}
    on.pointermove={}
    on.pointerup={let_go(body, event)}
    on.pointercancel={if @grip?.pointer == event.id { @grip = none }}
    on.keydown.left.prevent={nudge(body, -1)}
    on.keydown.right.prevent={nudge(body, 1)}
    on.keydown.enter={places.pick(body)}
    on.keydown.space.prevent={places.pick(body)}
  />
}
