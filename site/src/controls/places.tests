import test_tabs { css, open_tab, wait }
import ../audio/speakers { Speakers }
import ../listening {
  SilentSpeakers, banner_colors, keys_let_go, lengths_sung_by, play, sung_by, whole_ms,
}

with test_tabs, Speakers = SilentSpeakers {}

test "a place card shows the rhythm, and the prompt moves on to the next guest" {
  tab = open_tab("/")
  expect tab.is_visible("Play Osgood a short phrase on the keys, from A to L.")
  play(tab, "d", each_for: 652ms)
  wait(326ms)
  play(tab, "g")
  expect tab.is_visible("Osgood is listening. Stop for a moment to hear it back.")
  wait(2s)
  expect tab.count(css("[data-body=strongman] .hit")) == 2
  expect tab.attribute(css(".hit:last-child"), "x") == "6"
  expect tab.attribute(css(".hit:last-child"), "width") == "1.7"
  expect tab.texts(css(".wearing"))[..2] == ["has his own tune", "has no tune yet"]
  expect tab.is_visible("Now play Pim a phrase, or drag a head to another neck.")
}

test "picking another guest, even with a key down, leaves the first one singing" {
  tab = open_tab("/")
  tab.click("Teach Vesper")
  tab.key_down("d")
  tab.press("5")
  expect tab.attribute("Teach Ottoline", "aria-pressed") == "true"
  play(tab, "hj")
  tab.key_up("d")
  wait(3s)
  expect sung_by(:seer).map(note => note.pitch) == [60]
  expect sung_by(:wire_walker).map(note => note.pitch) == [79, 81]
}

test "a note that's still down when the next guest is picked is learned as if it had come up" {
  tab = open_tab("/")
  tab.key_down("d")
  wait(300ms)
  tab.press("2")
  wait(26ms)
  tab.key_up("d")
  wait(8s)
  expect lengths_sung_by(:strongman) == [277, 277, 277] and banner_colors(tab, :juggler).is_empty()
}

test "choosing the glasses ends a note that's being learned, but its key sounds until it's let go" {
  tab = open_tab("/")
  tab.key_down("d")
  wait(652ms)
  tab.click("Play the glasses")
  wait(652ms)
  expect keys_let_go().is_empty()
  tab.key_up("d")
  wait(4s)
  expect whole_ms(Speakers.let_go.calls[0].args.at - Speakers.hold.calls[0].args.at) == 1304
  expect lengths_sung_by(:strongman) == [603, 603]
}

test "the glasses ring without teaching anyone" {
  tab = open_tab("/")
  tab.click("Play the glasses")
  play(tab, "d")
  expect Speakers.hold.calls[0].args.sound.instrument == :glass
  expect banner_colors(tab, :strongman).is_empty()
}

test "a seventeenth note sounds, and the page says that it isn't remembered" {
  tab = open_tab("/")
  play(tab, "asdfghjklkjhgfdsa", each_for: 50ms)
  expect Speakers.hold.calls.size == 17 and banner_colors(tab, :strongman).size == 16
  expect tab.is_visible("Osgood can’t hold any more. Stop for a moment to hear it back.")
}
