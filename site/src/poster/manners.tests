import test_tabs { BrowserTab, css, wait }
import ../audio/speakers { Speakers }
import ../listening { SilentSpeakers, head_at, play, soup_for_two, wait_steps }

with test_tabs, Speakers = SilentSpeakers {}

fn shows(tab: BrowserTab, selector: Str) -> Bool { tab.count(css(selector)) == 1 }

test "a napkin shows at once, settles on the beat, and stays at its place when the head leaves" {
  tab = soup_for_two()
  tab.press("q")
  expect shows(tab, ".napkin") and shows(tab, ".napkin.coming[data-place=strongman]")
  wait_steps(4)
  expect shows(tab, ".napkin.here:not(.lowered)")
  tab.press_in("Osgood’s head", "right")
  expect shows(tab, ".napkin.lowered")
  wait_steps(16)
  expect shows(tab, ".napkin.here[data-place=strongman]:not(.lowered)")
  tab.press("q")
  expect shows(tab, ".napkin.going")
  wait_steps(4)
  expect tab.count(css(".napkin")) == 0
}

test "glasses are raised to a toasted head, uncover its mouth, and go where it goes" {
  tab = soup_for_two()
  play(tab, "qz", each_for: 1ms)
  expect shows(tab, ".raised-glasses.coming[data-to=strongman]") and shows(tab, ".sunburst")
  wait_steps(4)
  expect shows(tab, ".raised-glasses.here") and shows(tab, ".napkin.lowered")
  tab.press_in("Osgood’s head", "right")
  wait_steps(16)
  expect tab.attribute(css(".raised-glasses"), "transform") == "translate(380.0 322.0)"
  tab.press("z")
  expect shows(tab, ".raised-glasses.going[data-to=strongman]")
  expect shows(tab, ".raised-glasses.coming[data-to=juggler]")
}

test "a silent guest's mouth stays shut and no note floats up, but their body and card keep time" {
  tab = soup_for_two()
  is_silent = each(false, true)
  if is_silent { tab.press(each("q", "x")) }
  wait_steps(18)
  tab.set_frame_rate(20)
  wait_steps(7)

  // This is a step into Osgood's third hit.
  expect shows(tab, "[data-head=strongman] .mouth") == not is_silent
  expect shows(tab, "[data-head=strongman] .note.lit") == not is_silent
  expect (tab.count(css(".floating-note[fill='#c4503a']")) == 0) == is_silent
  expect tab.attribute(css("[data-body=strongman] .hit.lit"), "x") == "8"
  expect head_at(tab, :strongman).1 < 290.0
}

test "a mouth shuts when its note is stopped, but opens for the player's own key" {
  tab = soup_for_two()
  tab.press("3")
  play(tab, "g", each_for: 163ms * 16)
  wait_steps(10)
  tab.set_frame_rate(20)
  wait_steps(8)
  play(tab, "e", each_for: 163ms)
  expect shows(tab, "[data-head=seer] .mouth")
  wait_steps(2)
  expect not shows(tab, "[data-head=seer] .mouth") and shows(tab, "[data-body=seer] .hit.lit")

  tab.press("3")
  tab.key_down("g")
  wait(1s)
  expect shows(tab, "[data-head=seer] .mouth") and shows(tab, ".napkin.lowered")
}
