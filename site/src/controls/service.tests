import test_tabs { css, open_tab, wait }
import ../audio/speakers { Speakers }
import ../listening { SilentSpeakers, banner_colors, head_at, play, sung_by }

with test_tabs, Speakers = SilentSpeakers {}

test "the bell sends each head along, and they land on the bar line in the new tempo" {
  tab = open_tab("/")
  play(tab, "dg")
  wait(2300ms)
  tab.click("Ring for the fish")
  expect tab.is_visible("Heads up! Here comes the fish.")
  wait(1100ms)
  (x, y) = head_at(tab, :strongman)
  expect 200.0 < x < 340.0 and y < 270.0
  wait(1800ms)

  // Two bars at 92 beats a minute take 5217 ms, and then a beat at 104 takes 577 ms.
  began = Speakers.hold.calls[0].args.at
  expect sung_by(:juggler).map(note => (note.pitch, (note.at - began).round()))
    == [(48, 5217.0), (52, 5794.0)]
  expect head_at(tab, :strongman).0 == 380.0 and head_at(tab, :wire_walker).0 == 160.0
  expect tab.texts(css(".wearing"))[..2] == ["has Ottoline’s head", "has Osgood’s tune"]
  expect banner_colors(tab, :wire_walker) == ["Osgood"]
  expect tab.attribute(css(".head[data-head=wire_walker] .earring"), "fill") == "#c4503a"
  expect tab.texts(css("[aria-current=true]")) == ["Fish a ripple in F"]
}

test "ringing twice doesn't skip a course" {
  tab = open_tab("/")
  tab.press_in("Ring for the fish", "enter")
  tab.press("enter")
  wait(10s)
  expect tab.is_visible("Ring for the roast")
}

test "ringing twice while a trade is in the air doesn't skip a course" {
  tab = open_tab("/")
  tab.press_in("Osgood’s head", "right")
  tab.press_in("Ring for the fish", "enter")
  tab.press("enter")
  wait(10s)
  expect tab.is_visible("Ring for the roast")
}
