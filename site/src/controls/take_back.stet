// The button and the key that take back a lesson.
import icons { Icon }
import ../session

live is_offered = session.can_host and session.dinner.can_take_back()

pub fn key_down(event: KeyEvent) {
  if event.key == "Backspace" and not event.repeat and @is_offered { session.perform(:take_back) }
}

pub view TakeBack() {
  <button
    class="plain"
    aria-keyshortcuts="Backspace"
    disabled={not @is_offered}
    on.click={session.perform(:take_back)}
  >
    <Icon name={icons.delete}/>"Take it back"
  </button>
}
