// The evenings that have been saved in this browser, and the dialog that lists them.
import icons { Icon }
import locale
import page
import router
import storage
import uploads
import widgets/dialog
import widgets/toasts
import ../rules/evening { Evening }
import ../rules/last_night
import ../rules/saved { Saved, from_file }
import ../session

live shelf = storage.records<Saved>("evenings")
var being_saved: Text? = none

live newest_first =
  @shelf.all.map((id, saved) => (id, saved)).sorted_by(((_, saved)) => saved.saved_at).reversed()

pub fn save() {
  evening = session.evening

  // Saving again, with nothing done in between, only makes the same evening longer.
  same = @newest_first.find_where(
    ((_, saved)) => saved.evening.is_played_like(evening) and saved.evening.tail <= evening.tail
  )
  id = if same is some(i) { @newest_first[i].0 } else { page.uuid() }
  @shelf.set(id, Saved { edition: evening.edition, saved_at: Clock.now(), evening })
  @being_saved = id
}

// The device takes a moment to store an evening, and may turn out to be full.
task confirm_save {
  run while @being_saved is not none and @shelf.is_saved

  if @being_saved.take() is some(id) and @shelf.all.has(id) and not @shelf.is_unavailable {
    toasts.show("Saved. You’ll find it under Saved evenings.", kind: :success)
  }
}

// Time that has passed since a save is no loss, unless it took in the end of the evening.
live is_evening_saved = not @shelf.is_unavailable and @shelf.all.any((_, saved) => {
  saved.evening.is_played_like(session.evening)
    and (not session.has_ended or saved.evening.tail == session.evening.tail)
})

pub live is_saved_to_its_end = session.has_ended and @is_evening_saved and @shelf.is_saved

task ask_before_losing {
  run while session.has_notes and not @is_evening_saved

  await router.ask_before_leaving("Leave without saving this evening?")
}

action delete(id: Text, saved: Saved) {
  overlap if running

  @shelf.remove(id)
  if await toasts.show_with_button("Evening deleted", "Undo") { @shelf.set(id, saved) }
}

fn download(saved: Saved) {
  Files.download(Files.from_bytes("who-has-my-tune.json", "application/json", saved.to_file()))
}

pub view Shelf(on.close) {
  fn replay(evening: Evening) {
    session.start_replay(evening)
    on.close()
  }

  <dialog.Dialog aria-label="Saved evenings" on.close={on.close()}>
    <h2>"Saved evenings"</h2>
    <ul class="list" tabindex="-1">
      for (id, saved) in @newest_first key id {
        <li>
          <div>{locale.date_time(saved.saved_at)}<small>{summary(saved.evening)}</small></div>
          <button on.click={replay(saved.evening)}>"Replay"</button>
          <button class="ghost icon" aria-label="Download" on.click={download(saved)}>
            <Icon name={icons.download}/>
          </button>
          <button class="ghost icon" aria-label="Delete" on.click={delete(id, saved)}>
            <Icon name={icons.trash}/>
          </button>
        </li>
      }
      <li>
        <div>"Last night’s dinner"<small>"The troupe’s own tunes"</small></div>
        <button on.click={replay(last_night.evening())}>"Hear it"</button>
      </li>
    </ul>
    if @newest_first.is_empty() {
      <p class="muted">"You haven’t saved an evening of your own yet."</p>
    }
    <footer class="row">
      <uploads.FileButton accept=".json" on.files={for file in value { add_file(file) }}>
        "Add from a file"
      </uploads.FileButton>
      <button class="primary" on.click={on.close()}>"Close"</button>
    </footer>
  </dialog.Dialog>
}

action add_file(file: File) {
  queue if running

  saved = from_file(await Files.read_text(file) else "")
    else return toasts.show("That file isn’t an evening that this page can replay.", kind: :error)

  if @shelf.all.values().has(saved) { return toasts.show("That evening is here already.") }
  @shelf.set(page.uuid(), saved)
}

fn summary(evening: Evening) -> Text {
  "{evening.note_count().with_noun("note", "notes")}, as far as the {evening.last_course().name}"
}
