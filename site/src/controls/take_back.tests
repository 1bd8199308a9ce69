import test_tabs { open_tab, wait }
import ../audio/speakers { Speakers }
import ../listening { SilentSpeakers, banner_colors, play, sung_by }

with test_tabs, Speakers = SilentSpeakers {}

const quarter = 652ms

test "Backspace brings back a tune that a stray key replaced, even after another's first lesson" {
  tab = open_tab("/")
  tab.set_frame_rate(1)
  play(tab, "dsas", each_for: quarter)
  play(tab, "1l")
  wait(3s)
  expect sung_by(:strongman).last()?.pitch == 62
  play(tab, "hj")
  sung_before = sung_by(:strongman).size
  tab.press("backspace")
  wait(3s)

  // These are the four beats of the fourth bar.
  began = Speakers.hold.calls[0].args.at
  expect sung_by(:strongman)[sung_before..].map(note => (note.pitch, (note.at - began).round()))
    == [(48, 7826.0), (45, 8478.0), (43, 9130.0), (45, 9783.0)]
  expect sung_by(:juggler).map(note => note.pitch) == [79, 81]

  play(tab, "g")
  expect Speakers.hold.calls.last()?.args.sound.instrument == :glass
  expect tab.is_disabled("Take it back")
  tab.press("backspace")
  expect banner_colors(tab, :strongman).size == 4 and banner_colors(tab, :juggler).size == 2
}
