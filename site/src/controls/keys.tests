import test_tabs { css, open_tab, wait }
import ../audio/speakers { Speakers }
import ../listening { SilentSpeakers, keys_let_go, play, sung_by, times_of, whole_ms }

with test_tabs, Speakers = SilentSpeakers {}

fn pitches_pressed() -> List<Int> { Speakers.hold.calls.map(call => call.args.sound.pitch) }

test "a key sounds when it's pressed, and doesn't wait for a step" {
  tab = open_tab("/")
  tab.key_down("d")
  expect pitches_pressed() == [48] and tab.texts(css(".down b")) == ["D"]
  wait(37ms)
  tab.key_down("l")
  expect pitches_pressed() == [48, 62]
  expect (Speakers.hold.calls[1].args.at - Speakers.hold.calls[0].args.at).round() == 37.0
}

test "a guest sings a phrase back in its rhythm, over and over" {
  tab = open_tab("/")
  play(tab, "d", each_for: 670ms)
  play(tab, "gh", each_for: 150ms)
  wait(4300ms)
  heard = sung_by(:strongman)
  began = Speakers.hold.calls[0].args.at
  expect heard.map(note => note.pitch) == [48, 52, 55, 48]

  // At 92 beats a minute, these are steps 16, 20, 21 and 32.
  expect heard.map(note => (note.at - began).round()) == [2609.0, 3261.0, 3424.0, 5217.0]
}

test "a key that repeats, or is part of a shortcut, plays nothing more" {
  tab = open_tab("/")
  tab.key_down("a")
  tab.key_repeat("a")
  tab.press("ctrl+s")
  expect pitches_pressed() == [43]
}

test "Enter plays the key that has the focus" {
  tab = open_tab("/")
  tab.press_in("Key G, mi", "enter")
  wait(1s)
  expect pitches_pressed() == [52] and Speakers.let_go.calls.size == 1
}

test "a finger slides across the keys, and lets go if it's interrupted" {
  tab = open_tab("/")
  width = tab.bounding_box(css(".keys")).width / 9.0
  tab.tap("Key L, re")
  tab.finger_down(css(".keys"), width * 0.5, 40.0)
  tab.finger_move(css(".keys"), width * 2.5, 40.0)
  expect pitches_pressed() == [62, 43, 45, 48] and tab.texts(css(".down b")) == ["D"]
  tab.cancel_touch()
  expect tab.count(css(".down")) == 0
}

test "a key stops when it comes up, and doesn't wait for a step" {
  tab = open_tab("/")
  play(tab, "g", each_for: 211ms)
  expect keys_let_go() == [4]
  expect (Speakers.let_go.calls[0].args.at - Speakers.hold.calls[0].args.at).round() == 211.0
}

test "held keys are let go each time that the window loses the focus" {
  tab = open_tab("/")
  tab.key_down("d")
  tab.key_down("g")
  tab.hide()
  expect keys_let_go() == [2, 4]
  tab.show()
  expect tab.count(css(".down")) == 0

  // The lesson can end, though the page never heard those keys come up.
  wait(3s)
  expect sung_by(:strongman).map(note => note.pitch) == [48, 52]

  tab.key_down("l")
  tab.hide()
  expect keys_let_go() == [2, 4, 8]
}

test "held keys are let go when Command comes up" {
  tab = open_tab("/")
  tab.key_down("d")
  tab.key_down("meta")
  expect keys_let_go().is_empty()
  tab.key_up("meta")
  expect keys_let_go() == [2]
}

test "a key is let go even if a dialog has opened meanwhile" {
  tab = open_tab("/")
  tab.key_down("d")
  tab.click(each("Saved evenings", "New evening"))
  tab.key_up("d")
  expect keys_let_go() == [2]
}

test "a key under two fingers sounds until both have lifted, wherever the pointer has gone" {
  tab = open_tab("/")
  tab.key_down("a")
  tab.point_at(css(".keys"), 10.0, 40.0)
  tab.pointer_down()
  tab.key_up("a")
  tab.point_at(css(".scene"), 10.0, 200.0)
  expect keys_let_go().is_empty()
  tab.pointer_up()
  expect keys_let_go() == [0]
}

test "a phrase comes back on the eighth note that's nearest to where it began in the bar" {
  (begins, comes_back) = each((2720ms, 5217), (2830ms, 5543))
  tab = open_tab("/")
  tab.press("1")
  wait(begins)
  play(tab, "d")
  wait(3s)
  expect whole_ms(sung_by(:strongman)[0].at - times_of(:spoon)[0]) == comes_back
}
