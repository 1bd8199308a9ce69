// The keys, which can be played by the computer's keyboard, a mouse or several fingers.
import ./taps
import ../rules/notes { Key, key_count }
import ../session

const letters = ["A", "S", "D", "F", "G", "H", "J", "K", "L"]
const syllables = ["so", "la", "do", "re", "mi", "so", "la", "do", "re"]

// `button` is a key's own button, pressed by Enter or a screen reader. `touch` is a finger that has
// no pointer, since another is panning the page.
type Finger = typing(Key) | pointer(id: Int) | button(Key) | touch(Key)

var fingers = Map<Finger, Key>()

// Keys go by their position, so they're the home row in any layout.
pub fn key_down(event: KeyEvent) {
  key = key_for(event) else return
  event.prevent_default()
  if not event.repeat { put_down(:typing(key), key) }
}

pub fn key_up(event: KeyEvent) {
  // A Mac doesn't report keys that come up while Command is down.
  if event.key == "Meta" { lift_all() }
  if key_for(event) is some(key) { lift(:typing(key)) }
}

fn key_for(event: KeyEvent) -> Key? {
  Key.of(try letters.find_where(letter => event.code == "Key{letter}"))
}

fn key_under(event: PointerEvent) -> Key {
  Key((event.x / event.width * F64(key_count)).floor().to_int_clamped(0, key_count - 1))
}

fn put_down(finger: Finger, key: Key) {
  if @fingers.get(finger) == key { return }

  lift(finger)
  @fingers[finger] = key
  session.perform(:press(key))
}

fn lift(finger: Finger) {
  key = @fingers.swap_remove(finger) else return
  if not @fingers.values().has(key) { session.perform(:release(key)) }
}

fn lift_all() {
  for finger in @fingers.keys() { lift(finger) }
}

action tap(key: Key) {
  skip if running for key

  put_down(:button(key), key)
  await sleep(120ms)
  lift(:button(key))
}

// A key that's let go in another window is never reported.
task lift_on_leaving {
  loop {
    await Window.wait_for(["blur"])
    lift_all()
  }
}

pub view Keys() {
  <div
    class="keys"
    role="group"
    aria-label="Keys"
    style.color={if session.dinner.listener() is some(head) { head.color } else { "#8f7b66" }}
    on.pointerdown={if event.button == 0 { put_down(:pointer(event.id), key_under(event)) }}
    on.pointermove={
      if @fingers.has(:pointer(event.id)) { put_down(:pointer(event.id), key_under(event)) }
    }
    on.pointerup={lift(:pointer(event.id))}
    on.pointercancel={lift(:pointer(event.id))}
    on.contextmenu={event.prevent_default()}
  >
    for i in 0..key_count {
      key = Key(i)
      <button
        class="plain"
        class.down={
          @fingers.values().has(key) or (session.is_running and session.dinner.held_keys.has(key))
        }
        aria-label="Key {letters[key]}, {syllables[key]}"
        on.click={if event.click_count == 0 { tap(key) }}
        on.touchstart={if taps.is_panning { put_down(:touch(key), key) }}
        on.touchend={lift(:touch(key))}
        on.touchcancel={lift(:touch(key))}
      >
        <b>{letters[key]}</b>
        <i>{syllables[key]}</i>
      </button>
    }
  </div>
}
