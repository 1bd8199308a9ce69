// The buttons in the poster's corners, which stop, start, save and replay an evening.
import icons { Icon }
import widgets/dialog
import ./shelf { Shelf }
import ../rules/last_night
import ../session

pub view Tickets() {
  var is_shelf_open = false

  <div class="tickets">
    <div>
      if session.can_resume {
        <button on.click={if session.is_running { session.pause() } else { session.resume() }}>
          if session.is_running {
            <Icon name={icons.pause}/>"Pause"
          } else {
            <Icon name={icons.play}/>"Carry on"
          }
        </button>
      }
      if session.replay is not none {
        <button on.click={session.leave_replay()}>
          <Icon name={icons.arrow_left}/>"Back to my table"
        </button>
      } else if session.has_begun {
        <button on.click={await start_over()}><Icon name={icons.rotate_ccw}/>"New evening"</button>
      } else {
        <button on.click={session.start_replay(last_night.evening())}>
          <Icon name={icons.play}/>"Hear last night’s dinner"
        </button>
      }
    </div>
    <div>
      <button
        disabled={not session.has_begun or session.replay is not none}
        on.click={shelf.save()}
      >
        <Icon name={icons.bookmark}/>"Save this evening"
      </button>
      <button on.click={@is_shelf_open = true}><Icon name={icons.library}/>"Saved evenings"</button>
    </div>
  </div>
  if @is_shelf_open { <Shelf on.close={@is_shelf_open = false}/> }
}

fn start_over() {
  if not session.has_notes
      or await dialog.confirm(
        "Clear the table?",
        detail: "The guests will forget this evening’s tunes.",
        accept: "Clear it",
        is_destructive: true,
      ) {
    session.start_over()
  }
}
