// README.md's first evening, step by step.
import test_tabs { becomes_true, css, wait }
import ./audio/speakers { Speakers }
import ./listening { SilentSpeakers, gaps, play, ring_until_farewell, sung_by, times_of }
import ./rules/cast { Guest }
import ./screens { open_table }

with test_tabs, Speakers = SilentSpeakers {}

// These are D S A S in Osgood's voice, and H J K J in Pim's.
const osgoods_tune: List<Int> = [48, 45, 43, 45]
const pims_tune: List<Int> = [79, 81, 84, 81]

fn pitches_from(body: Guest, time: F64) -> List<Int> {
  sung_by(body).filter(note => note.at >= time).map(note => note.pitch)
}

fn spacing_from(body: Guest, time: F64) -> List<Int> {
  gaps(sung_by(body).map(note => note.at).filter(at => at >= time)[..4])
}

// A cork is heard as heads are sent off in a trade, and as they land for a course.
fn latest_cork() -> F64 { times_of(:cork).last() else panic("a head has moved") }

test "the first evening goes as README.md says" {
  set_time_limit(120s)
  tab = open_table()
  play(tab, "dsas", each_for: 652ms)
  wait(5217ms)
  expect pitches_from(:strongman, 0.0)[..4] == osgoods_tune
  expect tab.is_visible("Now play Pim a phrase, or drag a head to another neck.")

  play(tab, "hjkj")
  wait(3s)
  expect pitches_from(:juggler, 0.0) == pims_tune

  tab.point_at(css(".scene"), 160.0, 300.0)
  tab.pointer_down()
  tab.point_at(css(".scene"), 380.0, 300.0)
  tab.pointer_up()
  wait(7s)
  landing = times_of(:spoon).first_where(at => at > latest_cork() + 300.0) else panic("they land")
  expect pitches_from(:strongman, landing)[..8] == pims_tune + [79, 81, 84, 48]
  expect pitches_from(:juggler, landing)[..8] == osgoods_tune + [48, 45, 43, 79]
  expect spacing_from(:strongman, landing) == [652, 652, 652]
  expect spacing_from(:juggler, landing) == [326, 326, 326]

  ring_until_farewell(tab)
  expect becomes_true(30s, () => tab.is_visible("Vesper sets off down the road."))
  expect pitches_from(:strongman, latest_cork())[..8] == osgoods_tune + [48, 45, 43, 79]
  expect pitches_from(:juggler, latest_cork())[..8] == pims_tune + [79, 81, 84, 48]
  wait(35s)
  expect Speakers.play.calls.last()?.args.sound.instrument == :glass

  sung = pitches_from(:strongman, 0.0)
  for button in ["Save this evening", "Saved evenings", "Replay"] { tab.click(button) }
  wait(2m)
  expect pitches_from(:strongman, 0.0) == sung + sung
}
