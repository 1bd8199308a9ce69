import test_tabs { BrowserTab, css, open_tab, wait }
import ./audio/speakers { Speakers }
import ./listening { SilentSpeakers, banner_colors, letters_of, onsets_of, play }
import ./rules/cast { Guest }

with test_tabs, Speakers = SilentSpeakers {}

fn open_table() -> BrowserTab {
  tab = open_tab("/")
  tab.set_frame_rate(1)
  tab
}

fn reopen(tab: BrowserTab) -> BrowserTab {
  tab.close()
  open_table()
}

// The seating and the course, and then each guest's notes and rhythm.
fn table_of(tab: BrowserTab) -> List<Text> {
  tab.texts(css(".wearing, .bell")) + Guest.all.map(guest => {
    "{letters_of(tab, guest)} by {banner_colors(tab, guest).join(" ")} on {onsets_of(tab, guest)}"
  })
}

test "an evening comes back paused, and can be carried on to its end and saved whole" {
  set_time_limit(120s)
  lost = open_table()
  play(lost, "dsas2hj")
  lost.click("Ring for the fish")
  wait(5s)
  play(lost, "2l")
  lost.click("Play the glasses")
  lost.key_down("g")
  before = table_of(lost)
  wait(5s)

  tab = reopen(lost)
  expect table_of(tab) == before and tab.is_visible("The table is paused.")
  tab.click("Take it back")
  expect letters_of(tab, :strongman) == "DSASH" and tab.count(css(".down")) == 0
  for course in ["roast", "cheese", "dessert", "road home"] {
    tab.click("Ring for the {course}")
    wait(5s)
  }

  wait(1m)
  presses = Speakers.hold.calls.map(call => call.args.sound)
  for button in ["Save this evening", "Saved evenings", "Replay"] { tab.click(button) }
  wait(20s)
  expect Speakers.hold.calls.map(call => call.args.sound) == presses + presses
  expect letters_of(tab, :strongman).starts_with("DSASH") and tab.count(css(".down")) == 0
  expect is_fresh(reopen(tab))
}

fn is_fresh(tab: BrowserTab) -> Bool { tab.is_visible("Hear last night’s dinner") }
