// Plays an evening on the page, replays it, and compares all that the speakers were told.
import test_tabs { BrowserTab, css, wait }
import ./audio/speakers { Speakers }
import ./listening {
  SilentSpeakers, beats, holes_of, keys_let_go, lengths_sung_by, play, pressed, shown_pace,
  soup_for_two, sung_by, times_of, whole_ms,
}
import ./rules/cast { Guest }
import ./rules/evening { Evening }
import ./rules/fingerprinting { Fingerprint }
import ./rules/last_night
import ./rules/notes { Key }
import ./rules/pace { Pace }
import ./rules/saved { Saved }
import ./rules/score { Sound }
import ./screens { open_table }

with test_tabs, Speakers = SilentSpeakers {}

type Signal =
  | hold(Key, Sound)
  | let_go(Key)
  | play(sound: Sound, length: F64)
  | cut_short(Sound)
  | change_speed(stretch: F64)

// Every signal from one press of a key onward, with its time since that press.
fn signals_since(press: Int) -> List<(Signal, F64)> {
  began = Speakers.hold.calls[press].args.at
  holds =
    Speakers.hold.calls.map(call => (Signal.hold(call.args.key, call.args.sound), call.args.at))
  ends = Speakers.let_go.calls.map(call => (Signal.let_go(call.args.key), call.args.at))
  notes =
    Speakers.play.calls.map(call => (Signal.play(call.args.sound, call.args.length), call.args.at))
  cuts = Speakers.cut_short.calls.map(call => (Signal.cut_short(call.args.sound), call.args.at))
  changes =
    Speakers.change_speed.calls.map(call => (Signal.change_speed(call.args.stretch), call.args.at))
  (holds + ends + notes + cuts + changes)
    .filter(((_, at)) => at >= began)
    .map(((signal, at)) => (signal, at - began))
}

fn expect_same(replayed: [(Signal, F64)], original: [(Signal, F64)], is_slow: Bool = false) {
  // An act is recorded to the nearest tick, which is within a millisecond. Slow ticks are longer.
  within = if is_slow { 4.0 / 3.0 } else { 1.0 }
  expect replayed.size == original.size
  for i, (signal, at) in replayed {
    expect signal == original[i].0 and (at - original[i].1).abs() < within
  }
}

fn save_and_pause(tab: BrowserTab) {
  tab.click("Save this evening")
  tab.click("Pause")
  wait(1s)
}

fn start_replay(tab: BrowserTab) {
  tab.click("Saved evenings")
  tab.click("Replay")
}

fn play_until_the_fish(tab: BrowserTab) {
  play(tab, "dg2lkj", each_for: 211ms)
  tab.press_in("Osgood’s head", "right")
  tab.click("Ring for the fish")
  wait(5s)
  play(tab, "5as", each_for: 97ms)
}

test "after a reload, a saved evening makes the same sounds at the same times" {
  set_time_limit(120s)
  tab = open_table()
  play_until_the_fish(tab)
  save_and_pause(tab)
  original = signals_since(0)

  tab.reload()
  tab.set_frame_rate(1)
  wait(1m)
  tab.click("Saved evenings")
  expect tab.texts(css("li:not(:last-child) small")) == ["7 notes, as far as the fish"]
  tab.click("Replay")
  wait(9s)
  expect original.size > 40
  expect_same(signals_since(7), original)
}

test "a whole evening replays, with keys in every course, to its last chord" {
  set_time_limit(120s)
  tab = open_table()
  play_until_the_fish(tab)
  for (course, letters) in [("roast", "3fh"), ("cheese", "4kd"), ("dessert", "1sl")] {
    tab.click("Ring for the {course}")
    wait(5s)
    play(tab, letters, each_for: 433ms)
    tab.press_in(css("#head-on-seer"), "left")
  }

  tab.key_down("j")
  tab.click("Ring for the road home")
  wait(30s)
  play(tab, "ad", each_for: 701ms)
  wait(30s)
  tab.key_up("j")
  tab.click("Save this evening")
  original = signals_since(0)
  last = original.last_where(((signal, _)) => signal is not :change_speed(_))
  expect last?.0 is some(:play(Sound { instrument: :glass, loudness: 30, .. }, _))
  expect keys_let_go().size == 16

  start_replay(tab)
  wait(2m)
  expect tab.is_visible("That’s the end of the replay.")
  expect_same(signals_since(16), original)
}

test "hushes and a toast come back after a crash, and replay with the same silences" {
  lost = soup_for_two()
  play(lost, "qx")
  wait(5s)

  // The first tab has had no warning when the second opens.
  tab = open_table()
  lost.close()
  expect pressed(tab) == "QX" and tab.is_visible("The table is paused.")
  before = sung_by(:strongman).size
  tab.click("Carry on")
  play(tab, "xy", each_for: 2s)
  expect pressed(tab) == "QY" and sung_by(:strongman).size == before
  save_and_pause(tab)

  // The replay has no gap where the tab was lost, so only what came before that is timed.
  original = signals_since(0).filter(((_, at)) => at < 8000.0)
  start_replay(tab)
  wait(7s)
  play(tab, "qzy", each_for: 1ms)
  expect pressed(tab) == "QX" and tab.is_disabled("Hush Osgood’s place")
  wait(15s)
  expect_same(signals_since(8).filter(((_, at)) => at < 8000.0), original)
  expect pressed(tab) == "QY" and sung_by(:strongman).size == 2 * before
}

// The page kept this before anyone could be hushed. Osgood has a D, and Pim an H.
const older_table = `{"moved_at":"2027-03-01T09:00:00.000252Z","waiting_moves":[],"steps":18,`
  + `"evening":{"edition":3,"cues":[{"wait":0,"offset":0,"act":{"press":2}},`
  + `{"wait":0,"offset":0,"act":{"release":2}},{"wait":0,"offset":0,"act":{"pick":"juggler"}},`
  + `{"wait":0,"offset":0,"act":{"press":5}},{"wait":0,"offset":0,"act":{"release":5}}],"tail":18}}`

test "a table that was kept before there were hushes can be hushed, saved and replayed" {
  earlier = open_table()
  earlier.store_file("table", older_table.bytes)
  earlier.close()
  tab = open_table()
  play(tab, "q", each_for: 3s)
  save_and_pause(tab)
  expect (sung_by(:strongman).size, sung_by(:juggler).size) == (0, 1)

  // Both sing once before the hush.
  start_replay(tab)
  wait(7s)
  expect (sung_by(:strongman).size, sung_by(:juggler).size) == (1, 3) and pressed(tab) == "Q"
}

// Plays D S A S in eighths, and picks Pim just before the last key comes up.
fn pick_too_soon(tab: BrowserTab) {
  play(tab, "dsa")
  tab.key_down("s")
  wait(300ms)
  tab.press("2")
  tab.key_up("s")
  wait(3s)
}

test "a last note that was down as its lesson ended has its own length, and replays with it" {
  tab = open_table()
  pick_too_soon(tab)
  save_and_pause(tab)
  original = signals_since(0)
  expect lengths_sung_by(:strongman) == [277, 277, 277, 277]
  expect holes_of(tab, :strongman) == "1.7 1.7 1.7 1.7"

  start_replay(tab)
  wait(6s)
  expect_same(signals_since(4), original)
}

// The page of the third edition saved this after `pick_too_soon`.
const stretched_evening = `{"edition":3,"cues":[{"wait":0,"offset":0,"act":{"press":2}},`
  + `{"wait":2,"offset":0,"act":{"release":2}},{"wait":0,"offset":0,"act":{"press":1}},`
  + `{"wait":2,"offset":0,"act":{"release":1}},{"wait":0,"offset":0,"act":{"press":0}},`
  + `{"wait":2,"offset":0,"act":{"release":0}},{"wait":0,"offset":0,"act":{"press":1}},`
  + `{"wait":2,"offset":-16,"act":{"pick":"juggler"}},`
  + `{"wait":0,"offset":-16,"act":{"release":1}}],"tail":18}`

fn replay_file(tab: BrowserTab, file: Str) {
  tab.click("Saved evenings")
  tab.add_file("old.json", "application/json", file)
  tab.type(css("input[type=file]"), "old.json")
  tab.click("Replay")
}

fn third_edition_file(evening: Str) -> Text {
  `{"edition":3,"saved_at":"2027-03-01T08:00:00Z","evening":` + evening + "}"
}

test "a last note that was stretched in an older evening replays stretched" {
  tab = open_table()
  replay_file(tab, third_edition_file(stretched_evening))
  wait(6s)
  expect lengths_sung_by(:strongman) == [277, 277, 277, 1582]
}

test "an older table comes back with its stretched note, and stretches no new one" {
  earlier = open_table()
  file = `{"moved_at":"2027-03-01T08:00:00Z","waiting_moves":[],"steps":26,"evening":`
  earlier.store_file("table", (file + stretched_evening + "}").bytes)
  earlier.close()
  tab = open_table()
  pick_too_soon(tab)
  save_and_pause(tab)
  expect lengths_sung_by(:strongman)[..4] == [277, 277, 277, 1582]
  expect lengths_sung_by(:juggler) == [277, 277, 277, 277]
  original = signals_since(0)

  start_replay(tab)
  wait(10s)
  expect_same(signals_since(8), original)
}

test "keys that are just before each new course replay at their times" {
  set_time_limit(120s)
  tab = open_table()
  play(tab, "d", each_for: 1ms)
  for (course, bar) in [
    ("fish", 2608ms),
    ("roast", 2308ms),
    ("cheese", 2069ms),
    ("dessert", 1818ms),
  ] {
    tab.click("Ring for the {course}")
    wait(bar - 80ms)
    play(tab, "s", each_for: 80ms)
  }

  wait(1s)
  save_and_pause(tab)
  original = signals_since(0)
  expect original.count(((signal, _)) => signal is :change_speed(_)) == 4

  start_replay(tab)
  wait(11s)
  expect_same(signals_since(5), original)
}

// Pim's whole note is held into the fish, and there's a key half a step before the fish is heard.
test "an older evening's notes and keys are timed as they were where the course changes" {
  evening = `{"edition":3,"cues":[{"wait":0,"offset":0,"act":{"pick":"juggler"}},`
    + `{"wait":12,"offset":0,"act":{"press":6}},{"wait":16,"offset":0,"act":{"release":6}},`
    + `{"wait":21,"offset":0,"act":"ring"},{"wait":15,"offset":-50,"act":{"press":2}}],"tail":4}`
  tab = open_table()
  replay_file(tab, third_edition_file(evening))
  wait(12s)
  expect lengths_sung_by(:juggler) == [2560, 2560] and Speakers.change_speed.calls.is_empty()
  expect whole_ms(times_of(:cork)[0] - Speakers.hold.calls[1].args.at) == 72
}

test "notes that were cut short replay the same" {
  tab = open_table()
  play(tab, "g", each_for: 2600ms)
  wait(3s)
  play(tab, "qyqy", each_for: 700ms)
  save_and_pause(tab)
  original = signals_since(0)
  expect original.count(((signal, _)) => signal is :cut_short(_)) > 1

  start_replay(tab)
  wait(10s)
  expect_same(signals_since(1), original)
}

test "an evening replays at the paces that it was played at, whatever is chosen since" {
  set_time_limit(120s)
  tab = open_table()
  tab.click("Slow")
  play(tab, "dg==", each_for: 850ms)

  // This is 78 ms before the bar line where Brisk comes in.
  play(tab, "k", each_for: 900ms)
  for course in ["fish", "roast", "cheese"] {
    tab.click("Ring for the {course}")
    wait(4s)
  }

  play(tab, "2hjkl--as", each_for: 331ms)
  wait(3s)
  save_and_pause(tab)
  original = signals_since(0)
  expect Set.of(beats()) == Set.of([870, 522, 462, 414, 364, 606])

  tab.click("Steady")
  start_replay(tab)
  play(tab, "=", each_for: 1s)
  expect shown_pace(tab) == "Slow" and tab.is_disabled("Brisk")
  wait(25s)
  expect_same(signals_since(9), original, is_slow: true)
  tab.click("Back to my table")
  expect shown_pace(tab) == "Steady"
}

test "a pace that was chosen in a pause replays, and doesn't delay the next key" {
  tab = open_table()
  play(tab, "d")
  for button in ["Pause", "Brisk"] { tab.click(button) }
  wait(5s)
  play(tab, "g", each_for: 4s)
  save_and_pause(tab)
  original = beats()[1..]
  start_replay(tab)
  wait(6s)
  expect beats()[original.size + 3..] == original and original.last() == 522
  expect whole_ms(Speakers.hold.calls[3].args.at - Speakers.hold.calls[2].args.at) == 326
}

test "last night's dinner is steady at a slow table" {
  tab = open_table()
  for button in ["Slow", "Hear last night’s dinner"] { tab.click(button) }
  wait(3s)
  expect Set.of(beats()) == Set.of([652]) and shown_pace(tab) == "Steady"
  tab.click("Back to my table")
  expect shown_pace(tab) == "Slow"
}

type Gesture =
  | toggle(Key)
  | pick(Guest)
  | glasses
  | nudge(Guest)
  | ring
  | take_back
  | hush(Guest)
  | hush_band
  | toast(Guest)
  | pace(Pace)

type Delay = Int where 0 <= it <= 700
type Gestures = List<(Gesture, Delay)> where it.size <= 12

test "any playing replays the same, however its keys and trades overlap" (gestures: Gestures) {
  set_time_limit(180s)
  letters = ["a", "s", "d", "f", "g", "h", "j", "k", "l"]
  tab = open_table()
  play(tab, "d")
  var held = Set<Key>()
  for (gesture, delay) in gestures {
    match gesture {
      :toggle(key) if held.has(key) => {
        tab.key_up(letters[key])
        held.swap_remove(key)
      }
      :toggle(key) => {
        tab.key_down(letters[key])
        held.add(key)
      }
      :pick(guest) => tab.click("Teach {guest.title}")
      :glasses => tab.click("Play the glasses")
      :nudge(head) => tab.press_in("{head.title}’s head", "right")
      :ring => tab.click(css(".bell"))
      :take_back => tab.press("backspace")
      :hush(place) => tab.press("qwert"[Int(place)..Int(place) + 1])
      :hush_band => tab.press("y")
      :toast(place) => tab.press("zxcvb"[Int(place)..Int(place) + 1])
      :pace(pace) => tab.click(pace.title)
    }

    wait(Duration.from_ms(delay))
  }

  for key in held { tab.key_up(letters[key]) }
  save_and_pause(tab)
  original = signals_since(0)
  presses = Speakers.hold.calls.size
  expect keys_let_go().size == presses

  start_replay(tab)
  wait(10s)
  is_slow = gestures.any(((gesture, _)) => gesture == :pace(:slow))
  expect_same(signals_since(presses), original, is_slow: is_slow)
}

test "an evening that was saved with a key down lets go of it as the replay ends" {
  tab = open_table()
  tab.key_down("d")
  wait(1s)
  save_and_pause(tab)
  tab.key_up("d")
  start_replay(tab)
  wait(900ms)
  expect keys_let_go() == [2]
  wait(1s)
  expect keys_let_go() == [2, 2]
}

test "a replay that's paused carries on with the same sounds" {
  tab = open_table()
  play_until_the_fish(tab)
  save_and_pause(tab)
  original = signals_since(0).map(((signal, _)) => signal)

  start_replay(tab)
  wait(each(300ms, 2s))
  tab.click("Pause")
  wait(10s)
  expect signals_since(7).size < original.size
  tab.click("Carry on")
  wait(9s)
  expect signals_since(7).map(((signal, _)) => signal) == original
}

test "a replay that interrupts another is the same as one that doesn't" {
  tab = open_table()
  play_until_the_fish(tab)
  save_and_pause(tab)
  original = signals_since(0)

  start_replay(tab)
  wait(each(250ms, 2s))
  presses = Speakers.hold.calls.size
  start_replay(tab)
  wait(9s)
  expect_same(signals_since(presses), original)
}

test "leaving a replay silences it, even with one of its keys down" {
  tab = open_table()
  tab.click("Hear last night’s dinner")
  wait(500ms)
  (stops, sent) = (Speakers.stop_all.calls.size, signals_since(0))
  tab.click("Back to my table")
  wait(10s)
  expect Speakers.stop_all.calls.size == stops + 1 and signals_since(0) == sent
}

// This is a fingerprint, like those in rules/last_night.tests. It adds the page's part: the bell
// and the cork, and when each sound begins and ends.
test "the page plays an evening of the first edition as it always has" {
  set_time_limit(120s)
  tab = open_table()
  evening = Evening { ..last_night.evening(), edition: 1 }
  replay_file(tab, Saved { edition: 1, saved_at: Clock.now(), evening }.to_file())
  wait(3m)
  var heard = Fingerprint {}
  for (signal, at) in signals_since(0) {
    heard.add([whole_ms(at)])
    match signal {
      :hold(_, sound) => heard.add_sound(sound)
      :let_go(key) => heard.add([key])
      :cut_short(_) => panic("nobody is hushed")
      :change_speed(_) => panic("it's steady, and this edition doesn't announce a course")
      :play(sound, length) => {
        heard.add_sound(sound)
        heard.add([whole_ms(length)])
      }
    }
  }

  expect heard.value == 620_227_652
}
