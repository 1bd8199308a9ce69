import test_tabs { css, open_tab, wait }
import ./listening {
  SilentSpeakers, banner_colors, keys_let_go, play, ring_until_farewell, sung_by,
}
import ./screens { open_table }

with test_tabs, Speakers = SilentSpeakers {}

test "a pause silences the table, even with a key down, until it's told to carry on" {
  tab = open_tab("/")
  tab.key_down("d")
  wait(300ms)
  tab.click("Pause")
  tab.key_up("d")
  played = Speakers.play.calls.size
  wait(1m)
  expect Speakers.stop_all.calls.size == 1 and Speakers.play.calls.size == played
  tab.click("Carry on")
  wait(3s)
  expect sung_by(:strongman).size == 1
}

test "a new evening asks before it forgets a tune" {
  tab = open_tab("/")
  play(tab, "dg")
  tab.click("New evening")
  tab.click("Cancel")
  expect banner_colors(tab, :strongman).size == 2
  tab.click("New evening")
  tab.click("Clear it")
  wait(5s)
  expect banner_colors(tab, :strongman).is_empty() and sung_by(:strongman).is_empty()
}

test "last night's dinner plays to its end, and playing along doesn't change it" {
  tab = open_table()
  tab.click("Hear last night’s dinner")
  wait(500ms)
  expect tab.texts(css(".down b")) == ["D"] and tab.is_disabled("Ring for the fish")
  play(tab, "l3l")
  expect Speakers.play.calls.count(call => call.args.sound.instrument == :glass) == 2
  wait(3m)
  expect tab.is_visible("That’s the end of the replay.")
  expect banner_colors(tab, :strongman)[4..] == ["Osgood", "Pim", "Vesper", "Hélas", "Ottoline"]
  tab.click("Back to my table")
  expect tab.texts(css(".banner")) == ["Play me a tune…"]
}

test "a key that's held until the last guest has gone doesn't drone on" {
  tab = open_table()
  tab.key_down("d")
  ring_until_farewell(tab)
  wait(50s)
  expect keys_let_go().is_empty()
  wait(10s)
  tab.key_up("d")
  expect keys_let_go() == [2]
}

test "a ring that was waiting doesn't carry over to a new evening" {
  tab = open_tab("/")
  tab.press_in("Osgood’s head", "right")
  tab.click("Ring for the fish")
  tab.click("New evening")
  play(tab, "d")
  wait(6s)
  expect tab.is_visible("Ring for the fish")
}

test "a ring that was waiting is still answered after a replay" {
  tab = open_tab("/")
  tab.press_in("Osgood’s head", "right")
  for button in [
    "Ring for the fish", "Pause", "Saved evenings", "Hear it", "Back to my table", "Carry on",
  ] {
    tab.click(button)
  }

  wait(6s)
  expect tab.is_visible("Ring for the roast")
}

type Move = nudge_osgood | nudge_helas | ring

// What the place cards and the bell say, once the moves have played out.
fn table_after(moves: [Move], interruption: [Str]) -> List<Text> {
  tab = open_table(browser: "interrupted{interruption.size}")  // Each has a fresh table.
  for move in moves {
    match move {
      :nudge_osgood => tab.press_in("Osgood’s head", "right")
      :nudge_helas => tab.press_in("Hélas’s head", "right")
      :ring => tab.press_in(css(".bell"), "enter")
    }
  }

  for button in interruption { tab.press_in(button, "enter") }
  wait(8s)
  cards = tab.texts(css(".wearing, .bell"))
  tab.close()
  cards
}

test "moves come to the same, whether or not a pause or a replay interrupts them" {
  set_time_limit(180s)
  moves = [each(Move.all), each(Move.all), each(Move.all)]
  undisturbed = table_after(moves, [])
  expect table_after(moves, ["Pause", "Carry on"]) == undisturbed
  expect table_after(moves, ["Saved evenings", "Hear it", "Back to my table", "Carry on"])
    == undisturbed
}
