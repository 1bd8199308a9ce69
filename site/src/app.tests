import test_tabs { BrowserTab, css, open_tab, wait }
import ./listening { head_at, heads_in_the_air, shown_pace }
import ./screens {
  every_part, expect_in_sight, expect_to_cover_nothing, expect_to_fit_a_finger, open_table,
  open_touch_screen,
}

with test_tabs

test "the poster has its title" {
  tab = open_tab("/")
  expect tab.name_of(css("h1")) == "Who Has My Tune"
}

test "the guests and the keys are in view together, on a laptop or a phone" {
  (width, height) = each((1366, 650), (360, 640), (844, 390))
  tab = open_tab("/")
  tab.resize(width, height)
  keyboard = tab.bounding_box(css(".keys"))
  expect keyboard.y + keyboard.height <= F64(height) and not tab.overflows_horizontally(css("html"))
}

// Each part has to be in sight, but for the menu and the tickets of a phone under 640 px wide.
fn expect_to_fit(tab: BrowserTab, width: Int, height: Int) {
  tab.resize(width, height)
  expect_to_fit_a_finger(tab, every_part)
  expect_to_cover_nothing(tab, every_part)
  for part in tab.bounding_boxes(css(every_part)) {
    expect part.x >= 0.0 and part.x + part.width <= F64(width)
  }

  needed = if width >= 640 { every_part } else { ".picture, .cloth button, .console button" }
  expect_in_sight(tab, needed, width, height)
  expect tab.bounding_boxes(css(".keys button")).count(key => key.width >= 44.0) == 9
  expect not tab.overflows_horizontally(css("html, button, .prompt, ol[aria-label=Menu] li"))
}

// The widths include those on each side of a change of layout.
fn expect_every_phone_to_fit(tab: BrowserTab) {
  for width in [568, 600, 639] { expect_to_fit(tab, width, 320) }
  for width in [640, 667, 700, 701, 740, 844, 932] {
    for height in [360, 375, 390, 430, 560] { expect_to_fit(tab, width, height) }
  }
}

test "a phone that's held sideways has everything in sight and apart, and large enough to touch" {
  set_time_limit(180s)
  tab = open_touch_screen(844, 390, frame_rate: 4)
  expect_every_phone_to_fit(tab)
  tab.tap("Key D, do")
  expect_every_phone_to_fit(tab)

  // The prompt and the bell now have their longest words.
  for course in ["fish", "roast", "cheese", "dessert"] {
    tab.tap("Ring for the {course}")
    wait(5s)
  }

  tab.tap("Teach Ottoline")
  expect tab.is_visible("Play a phrase. Osgood will learn its notes, and Ottoline its rhythm.")
  expect_every_phone_to_fit(tab)
}

test "a small phone that's held sideways can teach, drag, hush, slow, ring and save, unscrolled" {
  set_time_limit(120s)
  (width, height) = each((667, 375), (640, 360))
  tab = open_touch_screen(width, height, frame_rate: 4)
  tab.tap("Key D, do")
  tab.finger_down(css(".scene"), 160.0, 300.0)
  tab.finger_move(css(".scene"), 380.0, 300.0)
  tab.finger_up()
  for button in ["Hush Vesper’s place", "Slow", "Ring for the fish", "Save this evening"] {
    tab.tap(button)
    expect tab.bounding_box(css("main")).y == 0.0
  }

  wait(3s)
  notice = tab.bounding_box(css(".toast"))
  expect not tab.bounding_boxes(css(".cloth button, .console button, .tickets button, .grip"))
    .any(part => part.overlaps(notice))
  expect head_at(tab, :strongman).0 == 600.0 and shown_pace(tab) == "Slow"
  expect tab.attribute("Hush Vesper’s place", "aria-pressed") == "true"
  tab.tap("Saved evenings")
  expect tab.is_visible("1 note, as far as the soup")
}

test "the smallest phone has the guests, their buttons, the keys and the bell in sight together" {
  set_time_limit(120s)
  tab = open_touch_screen(568, 320, frame_rate: 4)
  expect_in_sight(tab, ".picture, .cloth button, .keys button, .bell", 568, 320)
}

test "a phone that's held sideways can hush, toast, play and ring, and comes back in mid-air" {
  set_time_limit(120s)
  lost = open_touch_screen(844, 390, frame_rate: 4)
  for button in [
    "Key D, do",
    "Hush Pim’s place",
    "Toast Osgood’s head",
    "Hush the band",
    "Ring for the fish",
  ] {
    lost.tap(button)
  }

  wait(1s)
  lost.tap("Pause")
  wait(5s)
  lost.close()

  tab = open_touch_screen(844, 390, frame_rate: 4)
  expect heads_in_the_air(tab) == 5 and tab.count(css(".napkin, .raised-glasses")) == 2
  tab.tap("Carry on")
  wait(2s)
  expect heads_in_the_air(tab) == 0 and head_at(tab, :strongman).0 == 380.0
  expect tab.attribute("Toast Osgood’s head", "aria-pressed") == "true"
  expect tab.bounding_box(css("main")).y == 0.0
}

test "the page survives being used at random, with its real speakers" {
  set_time_limit(180s)
  tab = open_table(frame_rate: 4)
  tab.run_random_steps(60)
}
