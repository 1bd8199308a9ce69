import test_tabs { BrowserTab, css, open_tab, wait }
import ../audio/speakers { Speakers }
import ../listening { SilentSpeakers, banner_colors, play }
import ../rules/score { Sound }

with test_tabs, Speakers = SilentSpeakers {}

// Every sound from one press of a key onward, with its time since that press.
fn heard_since(press: Int) -> List<(Sound, F64)> {
  began = Speakers.hold.calls[press].args.at
  keys = Speakers.hold.calls.map(call => (call.args.sound, call.args.at - began))
  others = Speakers.play.calls.map(call => (call.args.sound, call.args.at - began))
  (keys + others).filter(((_, at)) => at >= 0.0)
}

fn summaries(tab: BrowserTab) -> List<Text> { tab.texts(css("li:not(:last-child) small")) }

test "after a reload, a saved evening makes the same sounds at the same times" {
  set_time_limit(120s)
  tab = open_tab("/")
  tab.set_frame_rate(2)
  play(tab, "dg2lkj", each_for: 211ms)
  tab.press_in("Osgood’s head", "right")
  tab.click("Ring for the fish")
  wait(5s)
  play(tab, "5as", each_for: 97ms)
  tab.click("Save this evening")
  tab.click("Pause")
  original = heard_since(0)

  wait(1s)
  tab.reload()
  tab.set_frame_rate(2)
  wait(1m)
  tab.click("Saved evenings")
  expect summaries(tab) == ["7 notes, as far as the fish"]
  tab.click("Replay")
  wait(9s)
  replayed = heard_since(7)
  expect original.size > 40 and replayed.size == original.size
  for i, (sound, at) in replayed {
    // An act is recorded to the nearest tick, which is within a millisecond.
    expect sound == original[i].0 and (at - original[i].1).abs() < 1.0
  }
}

test "saving twice keeps one evening, and deleting it can be undone" {
  tab = open_tab("/")
  expect tab.is_disabled("Save this evening")
  play(tab, "d")
  tab.double_click("Save this evening")
  tab.click("Saved evenings")
  tab.click("Delete")
  expect tab.is_visible("You haven’t saved an evening of your own yet.")
  tab.click("Undo")
  expect summaries(tab) == ["1 note, as far as the soup"]
}

test "a friend can replay a downloaded evening, and still has their own afterward" {
  set_time_limit(120s)
  tab = open_tab("/")
  play(tab, "3dg", each_for: 50ms)
  tab.click("Save this evening")
  tab.click("Saved evenings")
  tab.click("Download")
  file = tab.downloads()[0]
  tab.close()

  friend = open_tab("/", browser: "friend")
  play(friend, "l")
  friend.click("Saved evenings")
  friend.add_file(file.name, "application/json", file.body)
  friend.type(css("input[type=file]"), file.name)
  friend.click("Replay")
  wait(1s)
  expect banner_colors(friend, :seer).size == 2 and banner_colors(friend, :strongman).is_empty()
  friend.click("Back to my table")
  expect banner_colors(friend, :seer).is_empty() and banner_colors(friend, :strongman).size == 1
}

test "a file that isn't an evening is turned away" {
  tab = open_tab("/")
  tab.click("Saved evenings")
  tab.add_file("list.json", "application/json", "[1, 2]")
  tab.type(css("input[type=file]"), "list.json")
  expect tab.is_visible("That file isn’t an evening that this page can replay.")
}
