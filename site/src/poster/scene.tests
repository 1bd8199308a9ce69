import test_tabs { BrowserTab, css, open_tab, wait }
import ../audio/speakers { Speakers }
import ../listening { SilentSpeakers, banner_colors, play }

with test_tabs, Speakers = SilentSpeakers {}

test "a tune is written on its head's banner, by pitch and in its singer's color" {
  tab = open_tab("/")
  expect tab.texts(css(".banner")) == ["Play me a tune…"]
  play(tab, "alg")
  expect tab.attribute(css(".banner polyline"), "points") == "-22.0 20.0 0.0 -20.0 22.0 0.0"
  expect banner_colors(tab, :strongman) == ["Osgood", "Osgood", "Osgood"]
}

test "a mouth is open, and a note is lit, just while it sounds" {
  tab = open_tab("/")
  tab.key_down("d")
  wait(300ms)
  expect tab.count(css("[data-head=strongman] .mouth")) == 1 and tab.count(css(".mouth")) == 1
  expect tab.attribute(css(".floating-note"), "fill") == "#c4503a"
  tab.key_up("d")
  wait(2200ms)
  expect tab.count(css(".mouth, .note.lit, .floating-note")) == 0

  // He comes in a bar after the key, which is 2609 ms.
  wait(250ms)
  expect tab.count(css(".mouth, .note.lit, .floating-note")) == 3
}

test "on a borrowed body, a keepsake is shown in its lender's color and the rhythm stays put" {
  tab = open_tab("/")
  play(tab, "dg")
  wait(2100ms)
  tab.press_in("Osgood’s head", "right")

  // The heads land on beat 5, at 3261 ms. This is during Osgood's second hit after that.
  wait(1s)
  expect tab.count(css("[data-body=strongman] .hit")) == 2 and tab.count(css(".hit")) == 2
  expect tab.attribute(css(".hit.lit"), "x") == "2"
  expect tab.attribute(css("[data-head=juggler] .note.lit"), "fill") == "#c4503a"
  expect tab.count(css(".floating-note")) == tab.count(css(".floating-note[fill='#c4503a']"))
  expect tab.attribute(css("[data-body=strongman] .dot"), "style")
    == "background-color: rgb(217, 152, 43);"
}
