import test_tabs { BrowserTab, css, open_tab, wait }
import ../audio/speakers { Speakers }
import ../listening {
  SilentSpeakers, banner_colors, keys_let_go, letters_of, onsets_of, play, sung_by,
}
import ../screens { expect_in_sight, expect_to_cover_nothing, open_table }

with test_tabs, Speakers = SilentSpeakers {}

const quarter = 652ms

fn osgood_taught() -> BrowserTab {
  tab = open_table()
  play(tab, "dsas", each_for: quarter)
  tab
}

test "Backspace brings back a tune that a stray key replaced, even after another's first lesson" {
  tab = osgood_taught()
  play(tab, "1l")
  wait(3s)
  expect sung_by(:strongman).last()?.pitch == 62
  play(tab, "hj")
  sung_before = sung_by(:strongman).size
  tab.press("backspace")
  wait(3s)

  // These are the four beats of the fourth bar.
  began = Speakers.hold.calls[0].args.at
  expect sung_by(:strongman)[sung_before..].map(note => (note.pitch, (note.at - began).round()))
    == [(48, 7826.0), (45, 8478.0), (43, 9130.0), (45, 9783.0)]
  expect sung_by(:juggler).map(note => note.pitch) == [79, 81]

  play(tab, "g")
  expect Speakers.hold.calls.last()?.args.sound.instrument == :glass
  expect tab.is_disabled("Take it back")
  tab.press("backspace")
  expect letters_of(tab, :strongman) == "DSAS" and letters_of(tab, :juggler) == "HJ"
}

test "a head that has sailed off gets its tune back, and a replay has the slip and its mending" {
  tab = osgood_taught()
  tab.press("2")
  play(tab, "hjkj", each_for: quarter)
  tab.click("Ring for the fish")
  wait(2300ms)
  tab.press("2")
  play(tab, "f")
  play(tab, "fgg", each_for: 288ms)  // The heads have landed, and the fish is quicker.
  tab.click("Take it back")
  expect letters_of(tab, :juggler) == "HJKJ" and onsets_of(tab, :juggler) == "0 4 8 12"
  expect tab.texts(css(".wearing"))[2] == "has Pim’s tune" and tab.is_visible("Ring for the roast")
  expect letters_of(tab, :strongman) == "DSASF" and banner_colors(tab, :strongman)[4] == "Pim"

  for button in ["Save this evening", "Saved evenings", "Replay"] { tab.click(button) }

  // The last G is down.
  wait(8600ms)
  expect tab.is_disabled("Take it back")
  tab.press("backspace")
  expect letters_of(tab, :juggler) == "FFGG" and onsets_of(tab, :juggler) == "0 2 4 6"
  wait(1s)
  expect letters_of(tab, :juggler) == "HJKJ" and onsets_of(tab, :juggler) == "0 4 8 12"
}

test "a head that had no tune keeps the new one, and a key that's still down changes nothing" {
  tab = osgood_taught()
  expect tab.is_disabled("Take it back")
  tab.press_in("Osgood’s head", "right")
  wait(3s)
  play(tab, "1g")
  tab.key_down("h")
  tab.click("Take it back")
  wait(quarter)
  tab.key_up("h")
  expect keys_let_go().last() == 5 and onsets_of(tab, :strongman) == "0 4 8 12"

  // The D is his keepsake.
  expect letters_of(tab, :juggler) == "GHD"
}

test "nothing can be taken back once the last bell has rung" {
  tab = osgood_taught()
  for course in ["fish", "roast", "cheese", "dessert"] {
    tab.click("Ring for the {course}")
    wait(5s)
  }

  play(tab, "5kl")
  expect tab.is_enabled("Take it back")
  tab.click("Ring for the road home")
  expect tab.is_disabled("Take it back")
  tab.press("backspace")
  wait(6s)
  expect tab.texts(css(".wearing"))[0] == "has his own tune" and letters_of(tab, :strongman) == "KL"
}

test "with nothing to take back, Backspace doesn't even strike up the band" {
  tab = open_tab("/")
  tab.press("backspace")
  wait(1s)
  expect Speakers.play.calls.is_empty() and tab.is_disabled("Save this evening")
}

test "only the latest of two slips is taken back, and there's no redo" {
  tab = osgood_taught()
  play(tab, "1k1l")
  for _ in 0..2 {
    tab.press("backspace")
    expect letters_of(tab, :strongman) == "K"
  }
}

test "the button is in sight and covers nothing, and the keys still play once it's been used" {
  set_time_limit(120s)
  (width, height) = each((1366, 650), (360, 640), (320, 568), (844, 390))
  tab = open_tab("/")
  tab.resize(width, height)
  play(tab, "d1l", each_for: 10ms)
  button = "[aria-keyshortcuts=Backspace]"
  expect_in_sight(tab, button, width, height)
  others = ".picture, .cloth, .prompt, .keys, ol[aria-label=Menu], .service, .tickets button"
  expect_to_cover_nothing(tab, button, others: others)

  // The button has the focus as it's disabled.
  tab.click("Take it back")
  tab.press("g")
  expect Speakers.hold.calls.last()?.args.sound.instrument == :glass
}
