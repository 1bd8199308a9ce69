import test_tabs { BrowserTab, css, open_tab, wait }
import ../audio/speakers { Speakers }
import ../listening { SilentSpeakers, banner_colors, play }

with test_tabs, Speakers = SilentSpeakers {}

fn summaries(tab: BrowserTab) -> List<Text> { tab.texts(css("li:not(:last-child) small")) }

test "saving twice keeps one evening, and deleting it can be undone" {
  tab = open_tab("/")
  expect tab.is_disabled("Save this evening")
  play(tab, "d")
  tab.double_click("Save this evening")
  tab.click("Saved evenings")
  tab.click("Delete")
  expect tab.is_visible("You haven’t saved an evening of your own yet.")
  tab.click("Undo")
  expect summaries(tab) == ["1 note, as far as the soup"]
}

test "a friend can replay a downloaded evening, and still has their own afterward" {
  set_time_limit(120s)
  tab = open_tab("/")
  play(tab, "3dg", each_for: 50ms)
  tab.click("Save this evening")
  tab.click("Saved evenings")
  tab.click("Download")
  file = tab.downloads()[0]
  tab.close()

  friend = open_tab("/", browser: "friend")
  play(friend, "l")
  friend.click("Saved evenings")
  friend.add_file(file.name, "application/json", file.body)
  friend.type(css("input[type=file]"), file.name)
  friend.click("Replay")
  wait(1s)
  expect banner_colors(friend, :seer).size == 2 and banner_colors(friend, :strongman).is_empty()
  friend.click("Back to my table")
  expect banner_colors(friend, :seer).is_empty() and banner_colors(friend, :strongman).size == 1
}

test "a file that isn't an evening is turned away" {
  tab = open_tab("/")
  tab.click("Saved evenings")
  tab.add_file("list.json", "application/json", "[1, 2]")
  tab.type(css("input[type=file]"), "list.json")
  expect tab.is_visible("That file isn’t an evening that this page can replay.")
}

test "saving another evening keeps the first" {
  tab = open_tab("/")
  play(tab, "d")
  tab.click("Save this evening")
  tab.click("New evening")
  tab.click("Clear it")
  play(tab, "gh")
  wait(1s)
  tab.click("Save this evening")
  tab.click("Saved evenings")
  expect summaries(tab) == ["2 notes, as far as the soup", "1 note, as far as the soup"]
}

test "the page says that an evening is saved only once it is" {
  saved = "Saved. You’ll find it under Saved evenings."
  tab = open_tab("/")
  play(tab, "d")
  tab.set_storage_full(true)
  tab.click("Save this evening")
  wait(1s)
  expect tab.has_text(css("body"), "couldn't be saved") and not tab.is_visible(saved)

  tab.set_storage_full(false)
  tab.click("Save this evening")
  expect tab.is_visible(saved)
  tab.reload()
  tab.click("Saved evenings")
  expect summaries(tab) == ["1 note, as far as the soup"]
}

test "the browser asks before a reload loses a tune" {
  tab = open_tab("/")
  play(tab, "dg")
  tab.reload()
  expect tab.browser_messages() == ["Leave site?"]
}
