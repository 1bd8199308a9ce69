import test_tabs { BrowserTab, css, open_blank_tab, open_tab, wait }
import ./listening { head_at, heads_in_the_air, shown_pace }

with test_tabs

test "the poster has its title" {
  tab = open_tab("/")
  expect tab.name_of(css("h1")) == "Who Has My Tune"
}

test "the guests and the keys are in view together, on a laptop or a phone" {
  (width, height) = each((1366, 650), (360, 640), (844, 390))
  tab = open_tab("/")
  tab.resize(width, height)
  keyboard = tab.bounding_box(css(".keys"))
  expect keyboard.y + keyboard.height <= F64(height) and not tab.overflows_horizontally(css("html"))
}

fn open_sideways(width: Int, height: Int) -> BrowserTab {
  tab = open_blank_tab()
  tab.add_touch_screen()
  tab.resize(width, height)
  tab.visit("/")
  tab.set_frame_rate(4)
  tab
}

// Each part has to be in sight, but for the menu and the tickets of a phone under 640 px wide.
fn expect_to_fit(tab: BrowserTab, width: Int, height: Int) {
  tab.resize(width, height)
  all = "button, .picture, .prompt, ol[aria-label=Menu]"
  parts = tab.bounding_boxes(css(all))
  for part in parts {
    expect part.x >= 0.0 and part.x + part.width <= F64(width)
    expect part.width >= 32.0 and part.height >= 32.0
    expect parts.count(other => other.overlaps(part)) == 1
  }

  needed = if width >= 640 { all } else { ".picture, .cloth button, .console button" }
  for part in tab.bounding_boxes(css(needed)) {
    expect part.y >= 0.0 and part.y + part.height <= F64(height)
  }

  expect tab.bounding_boxes(css(".keys button")).count(key => key.width >= 44.0) == 9
  expect not tab.overflows_horizontally(css("html, button, .prompt, ol[aria-label=Menu] li"))
}

// The widths include those on each side of a change of layout.
fn expect_every_phone_to_fit(tab: BrowserTab) {
  for width in [568, 600, 639] { expect_to_fit(tab, width, 320) }
  for width in [640, 667, 700, 701, 740, 844, 932] {
    for height in [360, 375, 390, 430, 560] { expect_to_fit(tab, width, height) }
  }
}

test "a phone that's held sideways has everything in sight and apart, and large enough to touch" {
  set_time_limit(180s)
  tab = open_sideways(844, 390)
  expect_every_phone_to_fit(tab)
  tab.tap("Key D, do")
  expect_every_phone_to_fit(tab)

  // The prompt and the bell now have their longest words.
  for course in ["fish", "roast", "cheese", "dessert"] {
    tab.tap("Ring for the {course}")
    wait(5s)
  }

  tab.tap("Teach Ottoline")
  expect tab.is_visible("Play a phrase. Osgood will learn its notes, and Ottoline its rhythm.")
  expect_every_phone_to_fit(tab)
}

test "a small phone that's held sideways can teach, drag, hush, slow, ring and save, unscrolled" {
  set_time_limit(120s)
  (width, height) = each((667, 375), (640, 360))
  tab = open_sideways(width, height)
  tab.tap("Key D, do")
  tab.finger_down(css(".scene"), 160.0, 300.0)
  tab.finger_move(css(".scene"), 380.0, 300.0)
  tab.finger_up()
  for button in ["Hush Vesper’s place", "Slow", "Ring for the fish", "Save this evening"] {
    tab.tap(button)
    expect tab.bounding_box(css("main")).y == 0.0
  }

  wait(3s)
  notice = tab.bounding_box(css(".toast"))
  expect not tab.bounding_boxes(css(".cloth button, .console button, .tickets button, .grip"))
    .any(part => part.overlaps(notice))
  expect head_at(tab, :strongman).0 == 600.0 and shown_pace(tab) == "Slow"
  expect tab.attribute("Hush Vesper’s place", "aria-pressed") == "true"
  tab.tap("Saved evenings")
  expect tab.is_visible("1 note, as far as the soup")
}

test "the smallest phone has the guests, their buttons, the keys and the bell in sight together" {
  set_time_limit(120s)
  tab = open_sideways(568, 320)
  for part in tab.bounding_boxes(css(".picture, .cloth button, .keys button, .bell")) {
    expect part.x >= 0.0 and part.x + part.width <= 568.0
    expect part.y >= 0.0 and part.y + part.height <= 320.0
  }
}

test "a phone that's held sideways can hush, toast, play and ring, and comes back in mid-air" {
  set_time_limit(120s)
  lost = open_sideways(844, 390)
  for button in [
    "Key D, do",
    "Hush Pim’s place",
    "Toast Osgood’s head",
    "Hush the band",
    "Ring for the fish",
  ] {
    lost.tap(button)
  }

  wait(1s)
  lost.tap("Pause")
  wait(5s)
  lost.close()

  tab = open_sideways(844, 390)
  expect heads_in_the_air(tab) == 5 and tab.count(css(".napkin, .raised-glasses")) == 2
  tab.tap("Carry on")
  wait(2s)
  expect heads_in_the_air(tab) == 0 and head_at(tab, :strongman).0 == 380.0
  expect tab.attribute("Toast Osgood’s head", "aria-pressed") == "true"
  expect tab.bounding_box(css("main")).y == 0.0
}

test "the page survives being used at random, with its real speakers" {
  set_time_limit(180s)
  tab = open_tab("/")
  tab.set_frame_rate(4)
  tab.run_random_steps(60)
}
