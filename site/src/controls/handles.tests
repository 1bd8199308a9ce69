import test_tabs { BrowserTab, css, open_tab, wait }
import ../audio/speakers { Speakers }
import ../listening { SilentSpeakers, banner_colors, head_at, play, sung_by }
import ../screens { open_table }

with test_tabs, Speakers = SilentSpeakers {}

fn carry(tab: BrowserTab, from: F64, to: F64) {
  tab.point_at(css(".scene"), from, 300.0)
  tab.pointer_down()
  tab.point_at(css(".scene"), to, 250.0)
}

// How far along the table each head is, in the order of the cast.
fn heads(tab: BrowserTab) -> List<Int> {
  Guest.all.map(head => head_at(tab, head).0.round().to_int_clamped(0, 1200))
}

test "a head that's dropped on another neck trades places, on the beat" {
  tab = open_tab("/")
  play(tab, "d")
  wait(3s)
  carry(tab, 160.0, 790.0)
  expect (heads(tab)[0] - 790).abs() <= 1 and tab.attribute(css(".target"), "cx") == "820"
  tab.pointer_up()
  wait(1s)
  expect heads(tab) == [820, 380, 600, 160, 1040]

  // It was dropped just after beat 5, and beat 6 is at 3913 ms.
  expect (sung_by(:clown)[0].at - Speakers.hold.calls[0].args.at).round() == 3913.0
}

test "a click on a head or a body picks it, and a head that's put back changes nothing" {
  tab = open_tab("/")
  tab.click(css(".torso:has(+ #head-on-clown)"))
  expect tab.attribute("Teach Hélas", "aria-pressed") == "true"
  tab.click("Vesper’s head")
  carry(tab, 380.0, 420.0)
  tab.pointer_up()
  expect heads(tab) == [160, 380, 600, 820, 1040]
  expect tab.attribute("Teach Vesper", "aria-pressed") == "true"
}

test "a second trade waits for the first to land" {
  tab = open_tab("/")
  tab.press_in("Osgood’s head", "right")
  carry(tab, 1040.0, 380.0)
  tab.pointer_up()
  wait(2s)
  expect heads(tab) == [1040, 160, 600, 820, 380]
}

test "the bell waits for a trade, and takes a head out of the hand" {
  tab = open_tab("/")
  tab.press_in("Pim’s head", "left")
  carry(tab, 600.0, 100.0)
  tab.press_in("Ring for the fish", "enter")
  tab.pointer_up()
  wait(3s)
  expect heads(tab) == [600, 380, 820, 1040, 160]
}

test "a touch that's interrupted puts the head back, and no head goes off the end" {
  tab = open_tab("/")
  tab.finger_down(css(".scene"), 160.0, 300.0)
  tab.finger_move(css(".scene"), 600.0, 200.0)
  expect heads(tab)[0] > 590
  tab.cancel_touch()
  tab.press_in("Osgood’s head", "left")
  wait(1s)
  expect heads(tab) == [160, 380, 600, 820, 1040]
}

test "a click on a head picks it while a ring is waiting" {
  tab = open_tab("/")
  tab.press_in("Osgood’s head", "right")
  tab.click("Ring for the fish")
  tab.click("Hélas’s head")
  expect tab.attribute("Teach Hélas", "aria-pressed") == "true"
}

test "every way of picking a place works, whichever heads are moving or waiting to" {
  set_time_limit(180s)
  tab = open_tab("/")
  if each(false, true) { tab.press_in("Osgood’s head", "right") }
  if each(false, true) { tab.press_in("Ring for the fish", "enter") }
  for way in ["[data-body=BODY]", ".torso:has(+ #head-on-BODY)", "#head-on-BODY"] {
    for body in reverse Guest.all {
      tab.click(css(way.replace("BODY", body.name)))
      expect tab.attribute("Teach {body.title}", "aria-pressed") == "true"
    }
  }
}

test "pulling at a head that's in the air neither moves it nor picks it" {
  tab = open_tab("/")
  tab.press_in("Osgood’s head", "right")
  carry(tab, 380.0, 1040.0)
  tab.pointer_up()
  wait(2s)
  expect heads(tab) == [380, 160, 600, 820, 1040]
  expect tab.attribute("Teach Osgood", "aria-pressed") == "true"
}

test "the keyboard carries a head past a neck without borrowing it" {
  tab = open_tab("/")
  play(tab, "a2s3d", each_for: 50ms)
  tab.focus("Osgood’s head")
  for key in ["up", "right", "right", "down"] { tab.press(key) }
  wait(2s)
  expect heads(tab) == [600, 380, 160, 820, 1040]
  expect banner_colors(tab, :strongman) == ["Osgood", "Vesper"]
}

test "the keyboard can trade any two heads, and leaves the others alone" {
  (from, to) = (each(Guest.all), each(Guest.all))
  tab = open_table(frame_rate: 2)
  tab.press_in("{from.title}’s head", "up")
  distance = Int(to) - Int(from)
  for _ in 0..distance.abs() {
    tab.press(if distance < 0 { "left" } else { "right" })
  }

  tab.press("down")
  wait(2s)

  var expected: List<Int> = [160, 380, 600, 820, 1040]
  expected.swap(Int(from), Int(to))
  expect heads(tab) == expected and tab.is_focused("{from.title}’s head")
}

test "a lifted head goes back on Escape or when the focus leaves, and Enter drops it" {
  (key, lands_at) = each(("escape", 160), ("tab", 160), ("enter", 380))
  tab = open_tab("/")
  tab.press_in("Osgood’s head", "up")
  tab.press("right")
  expect tab.attribute(css(".target"), "cx") == "380"
  tab.press(key)
  wait(1s)
  expect tab.count(css(".target")) == 0 and heads(tab)[0] == lands_at
}

// How many heads have the dashed ring, and how many the hint.
fn rings_and_hints(tab: BrowserTab) -> (Int, Int) {
  hints = Guest.all.count(body => tab.is_visible(css("#head-on-{body.name} + .hint")))
  (tab.count(css(".grip.steered:focus")), hints)
}

test "the ring and the hint wait for Tab or an arrow key, and go when the mouse is used again" {
  set_time_limit(120s)
  tab = open_table(frame_rate: 4)
  carry(tab, 380.0, 160.0)
  tab.pointer_up()
  wait(1s)
  play(tab, "g")
  expect tab.is_focused("Osgood’s head") and rings_and_hints(tab) == (0, 0)

  tab.press("tab")
  play(tab, "g")
  expect tab.is_focused("Vesper’s head") and rings_and_hints(tab) == (1, 1)
  tab.press("right")
  wait(1s)
  expect heads(tab) == [380, 160, 820, 600, 1040] and rings_and_hints(tab) == (1, 1)

  tab.click("Ottoline’s head")
  play(tab, "g")
  expect rings_and_hints(tab) == (0, 0)
  tab.key_down("right")
  expect rings_and_hints(tab) == (1, 1)
}
