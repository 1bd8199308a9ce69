// A browser makes a click only of a finger that has had the screen to itself. This makes one for
// any other tap, so a button needs nothing but its `on.click`.
//
// It listens to touches, since a browser cancels every finger's pointer once any of them pans.
import browser

// Whatever a click can press.
const pressable = "button, .torso, .grip"

// A finger that stays within this many pixels hasn't moved.
const slop = 10.0

// A finger that went down on a button, and hasn't slid off it.
data Press { button: Element, from: (F64, F64), has_moved: Bool = false, has_company: Bool = false }

var presses = Map<Int, Press>()

// While this is true, a new finger has touch events but no pointer events.
pub var is_panning = false

pub fn listen() {
  document.on_touchstart(event => put_down(event), passive: true)
  document.on_touchmove(event => follow(event), passive: true)
  document.on_touchend(event => lift(event))
  document.on_pointercancel(_ => @is_panning = true)
  document.on_pointerdown(_ => @is_panning = false)
}

fn put_down(event: TouchEvent) {
  // Nothing is heard of a touch that's canceled, or whose button has gone.
  @presses.retain((id, _) => event.touches.any(touch => touch.identifier == id))
  for touch in event.changed_touches {
    @presses.swap_remove(touch.identifier)
    button = touch.target.as<Element>()?.closest(pressable) else continue
    @presses[touch.identifier] = Press { button, from: (touch.screen_x, touch.screen_y) }
  }

  if event.touches.size > 1 {
    for _, edit press in @presses { press.has_company = true }
  }
}

fn follow(event: TouchEvent) {
  for touch in event.changed_touches {
    Press { button, from, .. } = @presses.get(touch.identifier) else continue
    if (touch.screen_x - from.0).hypot(touch.screen_y - from.1) <= slop { continue }

    @presses[touch.identifier].has_moved = true
    if not is_over(button, touch) { @presses.swap_remove(touch.identifier) }
  }
}

fn is_over(button: Element, touch: Touch) -> Bool {
  box = button.get_bounding_client_rect()
  box.left <= touch.client_x <= box.right and box.top <= touch.client_y <= box.bottom
}

fn lift(event: TouchEvent) {
  follow(event)
  if event.touches.is_empty() { @is_panning = false }
  for touch in event.changed_touches {
    press = @presses.swap_remove(touch.identifier) else continue

    // A button moves with a finger that scrolls the page, but that touch can't be canceled.
    is_scrolling = press.has_moved and not event.cancelable
    if not press.has_company or is_scrolling { continue }

    // This makes sure that no browser adds a click of its own.
    if event.cancelable { event.prevent_default() }
    click(press.button)
  }
}

// It's counted as a finger's click, which the keys ignore, since they've sounded already.
action click(button: Element) {
  overlap if running

  if button.matches(":disabled") { return }
  event = browser.PointerEvent("click", bubbles: true, detail: 1, pointer_type: "touch")
  _ = await button.dispatch_event(event)
}
