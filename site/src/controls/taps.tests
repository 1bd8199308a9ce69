import test_tabs { BrowserTab, open_blank_tab, wait }
import ../audio/speakers { Speakers }
import ../listening { SilentSpeakers, keys_let_go, letters_of, shown_pace, times_of }

with test_tabs, Speakers = SilentSpeakers {}

fn open_phone(width: Int = 844, height: Int = 390) -> BrowserTab {
  tab = open_blank_tab()
  tab.add_touch_screen()
  tab.resize(width, height)
  tab.visit("/")
  tab.set_frame_rate(1)
  tab
}

fn touch(tab: BrowserTab, target: Str, finger: Int) {
  box = tab.bounding_box(target)
  tab.finger_down(target, box.width / 2.0, box.height / 2.0, finger: finger)
}

fn tap_with(tab: BrowserTab, target: Str, finger: Int) {
  touch(tab, target, finger)
  tab.finger_up(finger: finger)
}

fn is_on(tab: BrowserTab, button: Str) -> Bool { tab.attribute(button, "aria-pressed") == "true" }

test "buttons act once each while a key is held, or together, but not for a finger that slides off" {
  set_time_limit(120s)
  tab = open_phone()
  for button in ["Key D, do", "Play the glasses"] { tab.tap(button) }
  touch(tab, "Key G, mi", 1)
  for button in ["Hush Osgood’s place", "Toast Osgood’s head", "Hush the band", "Slow"] {
    tap_with(tab, button, 2)
    expect is_on(tab, button)
  }

  tap_with(tab, "Ring for the fish", 2)
  expect times_of(:bell).size == 1
  expect Speakers.hold.calls.size == 2 and keys_let_go() == [2]
  tab.finger_up(finger: 1)

  touch(tab, "Hush Pim’s place", 1)
  touch(tab, "Hush Vesper’s place", 2)
  for finger in [1, 2] { tab.finger_up(finger: finger) }
  expect is_on(tab, "Hush Pim’s place") and is_on(tab, "Hush Vesper’s place")

  touch(tab, "Brisk", 1)
  tab.finger_move("Brisk", -60.0, -60.0)
  tab.finger_up()
  expect shown_pace(tab) == "Slow"
}

test "a card that's touched before the last key is up gets the next phrase" {
  set_time_limit(120s)
  tab = open_phone()
  for key in ["Key D, do", "Key S, la", "Key A, so"] { tab.tap(key) }
  touch(tab, "Key S, la", 1)
  touch(tab, "Teach Pim", 2)
  for finger in [1, 2] {
    wait(40ms)
    tab.finger_up(finger: finger)
  }

  for key in ["Key H, so", "Key J, la", "Key K, do", "Key J, la"] { tab.tap(key) }
  expect letters_of(tab, :strongman) == "DSAS" and letters_of(tab, :juggler) == "HJKJ"
}
