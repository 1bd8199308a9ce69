import test_tabs { BrowserTab, css, open_tab, wait }
import ./audio/speakers { Speakers }
import ./listening {
  SilentSpeakers, banner_colors, beats, head_at, heads_in_the_air, letters_of, onsets_of, play,
  ring_until_farewell, shown_pace,
}
import ./rules/cast { Guest }
import ./rules/score { Sound }
import ./screens { open_table }

with test_tabs, Speakers = SilentSpeakers {}

fn reopen(tab: BrowserTab) -> BrowserTab {
  tab.close()
  open_table()
}

// The seating and the course, and then each guest's notes and rhythm.
fn table_of(tab: BrowserTab) -> List<Text> {
  tab.texts(css(".wearing, .bell")) + Guest.all.map(guest => {
    "{letters_of(tab, guest)} by {banner_colors(tab, guest).join(" ")} on {onsets_of(tab, guest)}"
  })
}

test "an evening comes back paused, and can be carried on to its end and saved whole" {
  set_time_limit(120s)
  lost = open_table()
  play(lost, "dsas2hj")
  lost.click("Ring for the fish")
  wait(5s)
  play(lost, "2l")
  lost.click("Play the glasses")
  lost.key_down("g")
  before = table_of(lost)
  wait(5s)

  tab = reopen(lost)
  expect table_of(tab) == before and tab.is_visible("The table is paused.")
  tab.click("Take it back")
  expect letters_of(tab, :strongman) == "DSASH" and tab.count(css(".down")) == 0
  for course in ["roast", "cheese", "dessert", "road home"] {
    tab.click("Ring for the {course}")
    wait(5s)
  }

  wait(1m)
  presses = Speakers.hold.calls.map(call => call.args.sound)
  for button in ["Save this evening", "Saved evenings", "Replay"] { tab.click(button) }
  wait(20s)
  expect Speakers.hold.calls.map(call => call.args.sound) == presses + presses
  expect letters_of(tab, :strongman).starts_with("DSASH") and tab.count(css(".down")) == 0
  expect is_fresh(reopen(tab))
}

fn is_fresh(tab: BrowserTab) -> Bool { tab.is_visible("Hear last night’s dinner") }

test "a replay doesn't replace the kept evening, nothing is shelved, and clearing forgets it" {
  lost = open_table()
  play(lost, "dg")
  for button in ["Saved evenings", "Hear it"] { lost.click(button) }
  wait(10s)

  tab = reopen(lost)
  expect letters_of(tab, :strongman) == "DG" and letters_of(tab, :juggler) == ""
  tab.click("Saved evenings")
  expect tab.is_visible("You haven’t saved an evening of your own yet.")
  for button in ["Close", "New evening", "Clear it"] { tab.click(button) }
  expect is_fresh(reopen(tab))
}

test "an evening that's over comes back, and the browser asks, unless it was saved to its end" {
  lost = open_table()
  lost.key_down("d")
  ring_until_farewell(lost)
  lost.click("Save this evening")
  wait(70s)
  if each(false, true) {
    lost.set_storage_full(true)
    lost.click("Save this evening")
    wait(5s)
    lost.set_storage_full(false)
  }

  tab = reopen(lost)
  tab.reload()
  expect tab.browser_messages().last() == "Leave site?" and tab.count(css(".souvenir")) == 5
  tab.click("Save this evening")
  expect is_fresh(reopen(tab))
}

test "a ring that was waiting is still answered, and time that passes with no move is kept" {
  lost = open_table()
  lost.press_in("Osgood’s head", "right")
  for button in ["Ring for the fish", "Pause"] { lost.click(button) }
  wait(5s)

  tab = reopen(lost)
  tab.click("Carry on")
  wait(10s)
  expect reopen(tab).is_visible("Ring for the roast")
}

test "a table comes back at its pace, with a choice that was made in a pause still waiting" {
  lost = open_table()
  play(lost, "-d")
  for button in ["Pause", "Brisk"] { lost.click(button) }
  wait(5s)

  tab = reopen(lost)
  expect shown_pace(tab) == "Brisk" and tab.texts(css(".pace .waiting")) == ["Brisk"]
  tab.click("Carry on")
  wait(4s)
  expect beats()[1..] == [870, 870, 870, 522]
}

// The table comes back, from a crash or from a replay.
fn leave_and_return(tab: BrowserTab) -> BrowserTab {
  tab.click("Pause")
  wait(5s)
  if each(false, true) { return reopen(tab) }

  click_any(tab, ["Saved evenings", "Hear it", "Back to my table"])
  tab
}

test "heads that were in the air are drawn there, and sail on to their necks" {
  lost = open_tab("/")
  lost.click("Ring for the fish")
  wait(1304ms)
  before = Guest.all.map(head => head_at(lost, head))

  tab = leave_and_return(lost)
  expect heads_in_the_air(tab) == 5
  for i, head in Guest.all {
    (x, y) = head_at(tab, head)
    expect (x - before[i].0).abs() < 10.0 and (y - before[i].1).abs() < 10.0
  }

  tab.set_frame_rate(20)
  tab.click("Carry on")
  wait(650ms)
  expect 320.0 < head_at(tab, :strongman).0 < 370.0
  wait(1s)
  expect heads_in_the_air(tab) == 0 and head_at(tab, :strongman) == (380.0, 322.0)
}

test "heads that had only just taken off come back in the air, as does one whose trade was waiting" {
  lost = open_table()
  lost.press_in("Osgood’s head", "right")
  lost.press_in("Hélas’s head", "right")
  expect heads_in_the_air(lost) == 3

  tab = leave_and_return(lost)
  expect heads_in_the_air(tab) == 3 and head_at(tab, :strongman).1 < 280.0
  tab.click("Carry on")
  wait(3s)
  expect heads_in_the_air(tab) == 0 and head_at(tab, :clown).0 == 1040.0
}

test "a tab keeps its evening as soon as it's hidden" {
  hidden = open_table()
  play(hidden, "dg", each_for: 50ms)
  hidden.hide()
  expect kept_tune() == "DG"
}

// Osgood's tune, in a tab that's opened now.
fn kept_tune() -> Text {
  tab = open_table()
  letters = letters_of(tab, :strongman)
  tab.close()
  letters
}

test "of several tabs that play at once, the one with the latest move is kept" {
  set_time_limit(120s)
  tabs = [open_table(), open_table()]
  for letter in ["A", "S", "D"] {
    later = each(0, 1)
    play(tabs[1 - later], "1l", each_for: 10ms)
    play(tabs[later], "1{letter.lower_ascii()}", each_for: 10ms)
    wait(5s)
    expect kept_tune() == letter
  }
}

test "a tab that plays on, or is cleared, doesn't replace a later move in one that has gone" {
  earlier = open_table()
  play(earlier, "d")
  wait(5s)
  later = open_table()
  play(later, "1g")
  wait(5s)
  later.close()
  if each(false, true) { click_any(earlier, ["New evening", "Clear it"]) }
  wait(5s)
  expect kept_tune() == "G"
}

test "a full device plays on, and keeps the evening once there's room" {
  tab = open_table()
  tab.set_storage_full(true)
  play(tab, "dg")
  wait(5s)
  expect letters_of(tab, :strongman) == "DG" and tab.stored_file(file_key) is none
  tab.click("Pause")
  tab.set_storage_full(false)
  wait(5s)
  expect kept_tune() == "DG"

  tab.set_storage_full(true)
  click_any(tab, ["New evening", "Clear it"])
  expect is_fresh(reopen(tab))
}

test "what can't be read gives a fresh table, which is then kept in its place" {
  damaged = open_table()
  damaged.store_file(file_key, each(concat([`{"evening":{"cues":[`]), concat([[u8(255)]])))
  tab = reopen(damaged)
  expect is_fresh(tab)
  play(tab, "dg")
  wait(5s)
  expect kept_tune() == "DG"
}

type Deed = teach(Guest) | take_back | nudge(Guest) | ring | pause | clear | hear_last_night
type Deeds = List<Deed> where it.size <= 4

test "whatever was done, the table comes back as it was five seconds before" (deeds: Deeds) {
  set_time_limit(180s)
  lost = open_table()
  play(lost, "ds")
  for deed in deeds {
    match deed {
      :teach(guest) => play(lost, "{Int(guest) + 1}kg", each_for: 200ms)
      :take_back => lost.press("backspace")
      :nudge(head) => lost.press_in("{head.title}’s head", "right")
      :ring => lost.click(css(".bell"))
      :pause => click_any(lost, ["Pause"])
      :clear => click_any(lost, ["New evening", "Clear it"])
      :hear_last_night => click_any(lost, ["Saved evenings", "Hear it", "Back to my table"])
    }

    if deed is :nudge(_) | :ring { wait(4200ms) }  // The heads land.
  }

  before = (table_of(lost), is_fresh(lost), lost.is_enabled("Take it back"))
  wait(5s)

  // The first tab is left open, so it has had no warning.
  tab = open_table()
  expect (table_of(tab), is_fresh(tab), tab.is_enabled("Take it back")) == before
}

fn click_any(tab: BrowserTab, buttons: [Str]) {
  for button in buttons {
    if tab.is_visible(button) { tab.click(button) }
  }
}

test "a phrase stays open through a pause, and through a reload" {
  tab = open_table()
  for (letter, rest) in [("d", 1m), ("s", 5s)] {
    play(tab, letter)
    tab.click("Pause")
    wait(rest)
  }

  tab.reload()
  expect tab.is_visible("The table is paused.")
  play(tab, "a")
  expect letters_of(tab, :strongman) == "DSA" and letters_of(tab, :juggler) == ""
}

test "a key after the end rings a glass, and leaves a saved evening done with" {
  tab = open_table()
  play(tab, "d")
  ring_until_farewell(tab)
  wait(1m)
  expect tab.count(css(".souvenir")) == 5
  tab.click("Save this evening")
  (played, held) = (Speakers.play.calls.size, Speakers.hold.calls.size)
  tab.press("g")
  wait(3s)
  rung = Speakers.play.calls[played..].map(call => call.args.sound)
  expect rung == [Sound { instrument: :glass, pitch: 76 }] and Speakers.hold.calls.size == held
  tab.reload()
  expect tab.browser_messages().is_empty() and is_fresh(tab)
}
