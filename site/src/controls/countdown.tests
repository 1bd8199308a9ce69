import test_tabs { BrowserTab, css, open_tab, wait }
import ../audio/speakers { Speakers }
import ../listening { SilentSpeakers, play, sung_by, wait_steps }

with test_tabs, Speakers = SilentSpeakers {}

fn is_near(tab: BrowserTab, percent: Int) -> Bool {
  shown = tab.attribute(css(".countdown"), "aria-valuenow")?.to_int() else return false
  (shown - percent).abs() <= 2
}

test "the wait runs out evenly from the last key to the singing back, whether it's short or long" {
  (held, left) = each((4, 12), (12, 20))
  tab = open_tab("/")
  play(tab, "d", each_for: 163ms * held)
  for percent in [100, 75, 50, 25] {
    expect is_near(tab, percent) and sung_by(:strongman).is_empty()
    wait_steps(left / 4)
  }

  expect tab.count(css(".countdown")) == 0 and sung_by(:strongman).size == 1
}

test "the wait isn't shown while a key is down, begins again after it, and stops for a pause" {
  tab = open_tab("/")
  tab.press("d")
  wait_steps(4)
  expect is_near(tab, 75)
  tab.key_down("g")
  wait_steps(2)
  expect tab.count(css(".countdown")) == 0
  tab.key_up("g")
  expect is_near(tab, 100)
  wait_steps(5)
  tab.click("Pause")
  wait(10s)
  expect is_near(tab, 50)
}

test "the ribbon is drawn at its length, and doesn't get in the way of a finger" {
  tab = open_tab("/")
  tab.press("d")
  wait_steps(8)
  share = tab.bounding_box(css(".countdown > div")).width / tab.bounding_box(css(".keys")).width
  expect 0.47 < share < 0.53
  tab.finger_down(css(".keys"), 10.0, 8.0)
  expect tab.texts(css(".down b")) == ["A"]
}
