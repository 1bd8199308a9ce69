import test_tabs { BrowserTab, css, open_tab, wait }
import ../audio/speakers { Speakers }
import ../listening { SilentSpeakers, banner_colors, play, ring_until_farewell }
import ../screens { open_table }

with test_tabs, Speakers = SilentSpeakers {}

fn summaries(tab: BrowserTab) -> List<Text> { tab.texts(css("li:not(:last-child) small")) }

test "saving twice keeps one evening, and deleting it can be undone" {
  tab = open_tab("/")
  expect tab.is_disabled("Save this evening")
  play(tab, "d")
  tab.double_click("Save this evening")
  tab.click("Saved evenings")
  tab.click("Delete")
  expect tab.is_visible("You haven’t saved an evening of your own yet.")
  tab.click("Undo")
  expect summaries(tab) == ["1 note, as far as the soup"]
}

test "a friend can replay a downloaded evening, and still has their own afterward" {
  set_time_limit(120s)
  tab = open_tab("/")
  play(tab, "3dg", each_for: 50ms)
  tab.click("Save this evening")
  tab.click("Saved evenings")
  tab.click("Download")
  file = tab.downloads()[0]
  tab.close()

  friend = open_tab("/", browser: "friend")
  play(friend, "l")
  friend.click("Saved evenings")
  friend.add_file(file.name, "application/json", file.body)
  friend.type(css("input[type=file]"), file.name)
  friend.click("Replay")
  wait(1s)
  expect banner_colors(friend, :seer).size == 2 and banner_colors(friend, :strongman).is_empty()
  friend.click("Back to my table")
  expect banner_colors(friend, :seer).is_empty() and banner_colors(friend, :strongman).size == 1
}

test "a file that isn't an evening is turned away" {
  tab = open_tab("/")
  tab.click("Saved evenings")
  tab.add_file("list.json", "application/json", "[1, 2]")
  tab.type(css("input[type=file]"), "list.json")
  expect tab.is_visible("That file isn’t an evening that this page can replay.")
}

test "a file that's added twice is listed once" {
  file = `{"edition":1,"saved_at":"2027-01-08T19:00:00Z",`
    + `"evening":{"cues":[{"wait":0,"offset":0,"act":{"press":8}}],"tail":3}}`
  tab = open_tab("/")
  tab.click("Saved evenings")
  tab.add_file("evening.json", "application/json", file)
  for is_repeat in [false, true] {
    tab.type(css("input[type=file]"), "evening.json")
    expect tab.is_visible("That evening is here already.") == is_repeat
    expect summaries(tab) == ["1 note, as far as the soup"]
  }
}

test "saving another evening keeps the first" {
  tab = open_tab("/")
  play(tab, "d")
  tab.click("Save this evening")
  tab.click("New evening")
  tab.click("Clear it")
  play(tab, "gh")
  wait(1s)
  tab.click("Save this evening")
  tab.click("Saved evenings")
  expect summaries(tab) == ["2 notes, as far as the soup", "1 note, as far as the soup"]
}

test "the page says that an evening is saved only once it is" {
  saved = "Saved. You’ll find it under Saved evenings."
  tab = open_tab("/")
  play(tab, "d")
  tab.set_storage_full(true)
  tab.click("Save this evening")
  wait(1s)
  expect tab.has_text(css("body"), "couldn't be saved") and not tab.is_visible(saved)

  tab.set_storage_full(false)
  tab.click("Save this evening")
  expect tab.is_visible(saved)
  tab.reload()
  tab.click("Saved evenings")
  expect summaries(tab) == ["1 note, as far as the soup"]
}

test "the browser asks before a reload loses a tune" {
  tab = open_tab("/")
  play(tab, "dg")
  tab.reload()
  expect tab.browser_messages() == ["Leave site?"]
}

type Deed = teach | pick | save | delete_newest | clear | hear_last_night
type Deeds = List<Deed> where it.size <= 6

test "the browser asks before leaving just when that would lose some playing" (deeds: Deeds) {
  set_time_limit(180s)
  tab = open_table()

  // Each act makes a new version of the evening. No key is used twice, so no two are alike.
  var version = 0, has_notes = false, saved_versions = List<Int>()
  for deed in [Deed.teach] + deeds {
    if tab.is_visible("Back to my table") { tab.press_in("Back to my table", "enter") }
    match deed {
      :teach | :pick => {
        tab.press(if deed == :teach { "asdfghj"[version..version + 1] } else { "3" })
        version += 1
        has_notes = has_notes or deed == :teach
      }
      :save if has_notes => {
        press_each(tab, ["Save this evening"])
        if not saved_versions.has(version) { saved_versions.push(version) }
      }
      :delete_newest if not saved_versions.is_empty() => {
        press_each(tab, ["Saved evenings", css("li:first-child [aria-label=Delete]"), "Close"])
        _ = saved_versions.pop()
      }
      :clear if has_notes => {
        press_each(tab, ["New evening", "Clear it"])
        has_notes = false
      }
      :hear_last_night => press_each(tab, ["Saved evenings", "Hear it"])
      :save | :delete_newest | :clear => {}
    }

    wait(100ms)
  }

  tab.reload()
  expect tab.browser_messages().has("Leave site?")
    == (has_notes and not saved_versions.has(version))
}

fn press_each(tab: BrowserTab, buttons: [Text]) {
  for button in buttons { tab.press_in(button, "enter") }
}

test "a farewell that was heard after the last save counts as unsaved" {
  tab = open_table()
  play(tab, "d")
  ring_until_farewell(tab)
  tab.click("Save this evening")
  wait(1m)
  saves_again = each(false, true)
  if saves_again { tab.click("Save this evening") }
  tab.reload()
  expect tab.browser_messages().is_empty() == saves_again
}

test "a saved evening waits for a long verse, unless it's of the first edition" {
  set_time_limit(120s)
  tab = open_table()
  play(tab, "a3", each_for: 10ms)
  play(tab, "dfgh", each_for: 2609ms)
  ring_until_farewell(tab)

  // This is between six and eight bars after the heads have landed.
  wait(25s)
  expect tab.count(css(".walker")) == 0
  press_each(tab, ["Save this evening", "Saved evenings", "Download"])
  is_old = each(false, true)
  if is_old {
    tab.click("Delete")
    file = tab.downloads()[0].text().replace(`"edition":4`, `"edition":1`)
    tab.add_file("old.json", "application/json", file)
    tab.type(css("input[type=file]"), "old.json")
  }

  tab.click("Replay")
  wait(70s)
  expect tab.is_visible("That’s the end of the replay.")
  expect tab.count(css(".walker")) == if is_old { 1 } else { 0 }
}
