import test_tabs { becomes_true, css, wait }
import ../audio/speakers { Speakers }
import ../listening { SilentSpeakers, banner_colors, play, ring_until_farewell }
import ../screens { open_table }

test "after dessert the guests walk off one at a time, with each other's notes"
    with test_tabs, Speakers = SilentSpeakers {} {
  tab = open_table(frame_rate: 2)
  play(tab, "dg4k")
  ring_until_farewell(tab)
  expect tab.is_visible("The heads are going home.") and tab.is_disabled("Teach Pim")
  wait(6s)
  expect tab.is_visible("Every head is home. Listen for the notes that they’ve kept.")
  for gone, name in ["Vesper", "Osgood", "Ottoline", "Pim", "Hélas"] {
    expect becomes_true(20s, () => tab.is_visible("{name} sets off down the road."))
    expect tab.count(css(".walker")) == 1 and tab.count(css(".head")) == 5 - gone
  }

  wait(7s)
  expect tab.is_visible("Good night! Save this evening if you’d like to hear it again.")
    and tab.count(css(".head")) == 0
  expect tab.texts(css(".wearing"))[0] == "has gone"
  expect banner_colors(tab, :strongman) == ["Osgood", "Osgood", "Hélas"]
  expect banner_colors(tab, :juggler) == ["Osgood", "Hélas"]

  played = Speakers.play.calls.size
  wait(10s)
  expect Speakers.play.calls.size == played
}
