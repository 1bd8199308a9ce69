// Keeps the evening on the device as it's played, and brings it back when the page opens.
//
// All tabs share one file. It's named for the time of its evening's latest move, so that a tab can
// give way to a later one without reading it. It's empty if the next table is to be a fresh one.
import browser
import time
import ./controls/shelf
import ./rules/kept
import ./session

const file_key = "table"
const interval = 2s

// This changes whenever the file would.
data Version { moved_at: Moment?, step: Int, move_count: Int, is_done_with: Bool }

live version = Version {
  moved_at: session.moved_at,
  step: session.recording.dinner.step,
  move_count: session.evening.cues.size + session.waiting_moves.size,
  is_done_with: not session.has_begun or shelf.is_saved_to_its_end,
}

// This is none until the page has looked for an evening to bring back.
var kept_version: Version? = none

// The text of one evening's first cues. A Blob can be added to, and stored, without the page
// copying it.
data Written { tables_cleared: Int, cue_count: Size, text: Blob }

var written = Written { tables_cleared: 0, cue_count: 0, text: Blob() }

task keep_up {
  await bring_back()
  loop {
    keep()
    await sleep(interval)
  }
}

// The page may be opened again straight after a table has been cleared or saved.
task keep_at_once {
  restart on @version.is_done_with

  keep()
}

// A phone stops a hidden tab's timers, and may discard it much later.
task keep_on_leaving {
  loop {
    await Window.wait_for(["visibilitychange", "pagehide"])
    keep()
  }
}

fn bring_back() {
  if await kept_file() is some(file)
      and await Files.read_text(file) is some(text)
      and kept.from_file(text) is some(earlier) {
    session.bring_back(earlier)
    write_new_cues()  // The table is paused, so this holds nothing up.
  }

  @kept_version = @version
}

// If the device is full, the next call tries again.
action keep() {
  queue if running

  if @kept_version is none or session.moved_at is none { return }

  kept_at = if await kept_file() is some(found) { time.parse(Files.name(found)) } else { none }
  current = @version
  moved_at = current.moved_at else return
  if kept_at == moved_at and @kept_version == current { return }

  // A time that's still to come was written before the clock was put back.
  if kept_at is some(other) and moved_at < other <= Clock.now() { return }

  file = if current.is_done_with { File([], "{moved_at}") } else { evening_file(moved_at) }
  if await Storage.set_file(file_key, file) {
    @kept_version = current
  } else if current.is_done_with {
    _ = await Storage.set_file(file_key, none)
  }
}

fn kept_file() -> File? {
  if await Storage.get_file(file_key) is :found(file) { file } else { none }
}

fn evening_file(moved_at: Moment) -> File {
  write_new_cues()
  (before, after) = kept.frame(session.recording, moved_at, session.waiting_moves)
  File([before, @written.text, after], "{moved_at}")
}

fn write_new_cues() {
  if @written.tables_cleared != session.tables_cleared {
    @written = Written { tables_cleared: session.tables_cleared, cue_count: 0, text: Blob() }
  }

  if @written.cue_count == session.evening.cues.size { return }

  @written.text = Blob([@written.text, kept.cues_from(session.evening, @written.cue_count)])
  @written.cue_count = session.evening.cues.size
}
