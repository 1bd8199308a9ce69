// Helpers for page tests, which open the page on a screen and check how it fits there.
import test_tabs { BrowserTab, css, open_blank_tab, open_tab }

// A wait has to draw every frame, so a test that doesn't watch the drawing asks for few.
pub fn open_table(frame_rate: Int = 1, browser: Str = "tab") -> BrowserTab {
  tab = open_tab("/", browser: browser)
  tab.set_frame_rate(frame_rate)
  tab
}

pub fn open_touch_screen(width: Int, height: Int, frame_rate: Int = 1) -> BrowserTab {
  tab = open_blank_tab()
  tab.add_touch_screen()
  tab.resize(width, height)
  tab.visit("/")
  tab.set_frame_rate(frame_rate)
  tab
}

// This is a CSS selector, as are the `parts` and `others` below.
pub const every_part = "button, .picture, .prompt, ol[aria-label=Menu]"

pub fn expect_in_sight(tab: BrowserTab, parts: Str, width: Int, height: Int) {
  for part in tab.bounding_boxes(css(parts)) {
    expect part.x >= 0.0 and part.x + part.width <= F64(width)
    expect part.y >= 0.0 and part.y + part.height <= F64(height)
  }
}

// None of the parts overlaps another of them, or any of the others.
pub fn expect_to_cover_nothing(tab: BrowserTab, parts: Str, others: Str = every_part) {
  boxes = tab.bounding_boxes(css("{parts}, {others}"))
  for part in tab.bounding_boxes(css(parts)) {
    expect boxes.count(other => other.overlaps(part)) == 1
  }
}

pub fn expect_to_fit_a_finger(tab: BrowserTab, parts: Str) {
  for part in tab.bounding_boxes(css(parts)) { expect part.width >= 32.0 and part.height >= 32.0 }
}
