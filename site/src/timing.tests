// Notes and keys that span a change of course.
import test_tabs { BrowserTab, wait }
import ./audio/speakers { Speakers }
import ./listening { Heard, SilentSpeakers, holes_of, onsets_of, play, sung_by, times_of, whole_ms }
import ./rules/cast { Guest }
import ./screens { open_table }

with test_tabs, Speakers = SilentSpeakers {}

// How long a body's notes have lasted, given all that the speakers were told of them.
fn durations(body: Guest) -> List<Int> {
  var heard = List<Int>()
  for note in Speakers.play.calls {
    if note.args.sound.instrument is not :voice(_, singing) or singing != body { continue }

    var ends = note.args.at + note.args.length
    for change in Speakers.change_speed.calls {
      at = change.args.at
      if note.args.at < at < ends { ends = min(ends, at + (ends - at) * change.args.stretch) }
    }

    heard.push(whole_ms(ends - note.args.at))
  }

  heard
}

test "a note that's held into the fish is over by its step, hushed or not" {
  tab = open_table()
  tab.press("2")
  wait(1957ms)
  play(tab, "j", each_for: 2609ms)
  wait(3400ms)
  tab.click("Ring for the fish")

  // The fish comes at 10,435 ms, and this is in its third beat.
  wait(3800ms)
  play(tab, each("", "qwert"), each_for: 1ms)

  // It has a beat of the soup and three of the fish, which make 2,383 ms, less a breath.
  expect durations(:juggler) == [2560, 2340]
}

test "a note that's held into dessert keeps its length, and the next has dessert's" {
  tab = open_table()
  tab.press("2")
  wait(1957ms)
  play(tab, "j", each_for: 2609ms)
  wait(652ms)
  for (course, bar) in [("fish", 2609ms), ("roast", 2308ms), ("cheese", 2069ms)] {
    tab.click("Ring for the {course}")
    wait(bar)
  }

  // This is the cheese's first beat, and the note begins on its last.
  earlier = durations(:juggler).size
  has_dessert = each(false, true)
  if has_dessert { tab.click("Ring for the dessert") }
  wait(4500ms)
  expect durations(:juggler)[earlier..][..2] == [1784, if has_dessert { 2944 } else { 1784 }]
  last_beat = times_of(:spoon)[23]
  expect sung_by(:juggler)[earlier] == Heard { pitch: 81, at: last_beat }
}

// It's the first beat of a bar of the cheese, and Osgood's place is listening.
fn cheese_for_osgood() -> BrowserTab {
  tab = open_table()
  for (course, bar) in [("fish", 2609ms), ("roast", 2308ms), ("cheese", 2069ms)] {
    tab.click("Ring for the {course}")
    wait(bar)
  }

  tab.press("1")
  tab
}

test "a key that's just before dessert is timed by the cheese's beat" {
  tab = cheese_for_osgood()
  if each(false, true) { tab.click("Ring for the dessert") }
  wait(908ms)
  play(tab, "d", each_for: 829ms)
  play(tab, "s")
  expect onsets_of(tab, :strongman) == "0 7"
}

test "a key that comes up just before dessert is timed by the cheese's beat" {
  tab = cheese_for_osgood()
  if each(false, true) { tab.click("Ring for the dessert") }
  wait(908ms)
  play(tab, "d", each_for: 829ms)
  expect holes_of(tab, :strongman) == "6.7"
}
