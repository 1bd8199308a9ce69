import test_tabs { BrowserTab, css, open_tab, wait }
import ./audio/speakers { Speakers }
import ./listening { SilentSpeakers, banner_colors, letters_of, onsets_of, play }
import ./rules/cast { Guest }

with test_tabs, Speakers = SilentSpeakers {}

fn open_table() -> BrowserTab {
  tab = open_tab("/")
  tab.set_frame_rate(1)
  tab
}

fn reopen(tab: BrowserTab) -> BrowserTab {
  tab.close()
  open_table()
}

// The seating and the course, and then each guest's notes and rhythm.
fn table_of(tab: BrowserTab) -> List<Text> {
  tab.texts(css(".wearing, .bell")) + Guest.all.map(guest => {
    "{letters_of(tab, guest)} by {banner_colors(tab, guest).join(" ")} on {onsets_of(tab, guest)}"
  })
}

test "an evening comes back paused, and can be carried on to its end and saved whole" {
  set_time_limit(120s)
  lost = open_table()
  play(lost, "dsas2hj")
  lost.click("Ring for the fish")
  wait(5s)
  play(lost, "2l")
  lost.click("Play the glasses")
  lost.key_down("g")
  before = table_of(lost)
  wait(5s)

  tab = reopen(lost)
  expect table_of(tab) == before and tab.is_visible("The table is paused.")
  tab.click("Take it back")
  expect letters_of(tab, :strongman) == "DSASH" and tab.count(css(".down")) == 0
  for course in ["roast", "cheese", "dessert", "road home"] {
    tab.click("Ring for the {course}")
    wait(5s)
  }

  wait(1m)
  presses = Speakers.hold.calls.map(call => call.args.sound)
  for button in ["Save this evening", "Saved evenings", "Replay"] { tab.click(button) }
  wait(20s)
  expect Speakers.hold.calls.map(call => call.args.sound) == presses + presses
  expect letters_of(tab, :strongman).starts_with("DSASH") and tab.count(css(".down")) == 0
  expect is_fresh(reopen(tab))
}

fn is_fresh(tab: BrowserTab) -> Bool { tab.is_visible("Hear last night’s dinner") }

type Deed = teach(Guest) | take_back | nudge(Guest) | ring | pause | clear | hear_last_night
type Deeds = List<Deed> where it.size <= 4

test "whatever was done, the table comes back as it was five seconds before" (deeds: Deeds) {
  set_time_limit(180s)
  lost = open_table()
  play(lost, "ds")
  for deed in deeds {
    match deed {
      :teach(guest) => play(lost, "{Int(guest) + 1}kg", each_for: 200ms)
      :take_back => lost.press("backspace")
      :nudge(head) => lost.press_in("{head.title}’s head", "right")
      :ring => lost.click(css(".bell"))
      :pause => click_any(lost, ["Pause"])
      :clear => click_any(lost, ["New evening", "Clear it"])
      :hear_last_night => click_any(lost, ["Saved evenings", "Hear it", "Back to my table"])
    }

    if deed is :nudge(_) | :ring { wait(4200ms) }  // The heads land.
  }

  before = (table_of(lost), is_fresh(lost), lost.is_enabled("Take it back"))
  wait(5s)

  // The first tab is left open, so it has had no warning.
  tab = open_table()
  expect (table_of(tab), is_fresh(tab), tab.is_enabled("Take it back")) == before
}

fn click_any(tab: BrowserTab, buttons: [Str]) {
  for button in buttons {
    if tab.is_visible(button) { tab.click(button) }
  }
}
