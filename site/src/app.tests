import test_tabs { css, open_tab }

with test_tabs

test "the poster has its title" {
  tab = open_tab("/")
  expect tab.name_of(css("h1")) == "Who Has My Tune"
}

test "the guests and the keys are in view together, on a laptop or a phone" {
  (width, height) = each((1366, 650), (360, 640), (844, 390))
  tab = open_tab("/")
  tab.resize(width, height)
  keyboard = tab.bounding_box(css(".keys"))
  expect keyboard.y + keyboard.height <= F64(height) and not tab.overflows_horizontally(css("html"))
}

test "the page survives being used at random, with its real speakers" {
  set_time_limit(180s)
  tab = open_tab("/")
  tab.set_frame_rate(4)
  tab.run_random_steps(60)
}
