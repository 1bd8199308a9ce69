import random
import test_tabs { BrowserTab, css, wait }
import ../audio/speakers { Speakers }
import ../listening { SilentSpeakers, keys_let_go, letters_of, shown_pace, times_of }
import ../rules/cast { Guest }
import ../rules/pace { Pace }
import ../screens { open_touch_screen }

with test_tabs, Speakers = SilentSpeakers {}

fn touch(tab: BrowserTab, target: Str, finger: Int) {
  box = tab.bounding_box(target)
  tab.finger_down(target, box.width / 2.0, box.height / 2.0, finger: finger)
}

fn tap_with(tab: BrowserTab, target: Str, finger: Int) {
  touch(tab, target, finger)
  tab.finger_up(finger: finger)
}

fn is_on(tab: BrowserTab, button: Str) -> Bool { tab.attribute(button, "aria-pressed") == "true" }

test "buttons act once each while a key is held, or together, but not for a finger that slides off" {
  set_time_limit(120s)
  tab = open_touch_screen(844, 390)
  for button in ["Key D, do", "Play the glasses"] { tab.tap(button) }
  touch(tab, "Key G, mi", 1)
  for button in ["Hush Osgood’s place", "Toast Osgood’s head", "Hush the band", "Slow"] {
    tap_with(tab, button, 2)
    expect is_on(tab, button)
  }

  tap_with(tab, "Ring for the fish", 2)
  expect times_of(:bell).size == 1
  expect Speakers.hold.calls.size == 2 and keys_let_go() == [2]
  tab.finger_up(finger: 1)

  touch(tab, "Hush Pim’s place", 1)
  touch(tab, "Hush Vesper’s place", 2)
  for finger in [1, 2] { tab.finger_up(finger: finger) }
  expect is_on(tab, "Hush Pim’s place") and is_on(tab, "Hush Vesper’s place")

  touch(tab, "Brisk", 1)
  tab.finger_move("Brisk", -60.0, -60.0)
  tab.finger_up()
  expect shown_pace(tab) == "Slow"
}

test "a finger that slides off a button presses nothing, even if it comes back" {
  set_time_limit(120s)
  tab = open_touch_screen(844, 390)
  touch(tab, "Key G, mi", 1)
  touch(tab, "Brisk", 2)
  box = tab.bounding_box("Brisk")
  for rise in [80.0, 0.0] {
    tab.finger_move("Brisk", box.width / 2.0, box.height / 2.0 - rise, finger: 2)
  }

  tab.finger_up(finger: 2)
  expect shown_pace(tab) == "Steady"
  tap_with(tab, "Brisk", 2)
  expect shown_pace(tab) == "Brisk" and tab.texts(css(".down b")) == ["G"]
}

test "a card that's touched before the last key is up gets the next phrase" {
  set_time_limit(120s)
  tab = open_touch_screen(844, 390)
  for key in ["Key D, do", "Key S, la", "Key A, so"] { tab.tap(key) }
  touch(tab, "Key S, la", 1)
  touch(tab, "Teach Pim", 2)
  for finger in [1, 2] {
    wait(40ms)
    tab.finger_up(finger: finger)
  }

  for key in ["Key H, so", "Key J, la", "Key K, do", "Key J, la"] { tab.tap(key) }
  expect letters_of(tab, :strongman) == "DSAS" and letters_of(tab, :juggler) == "HJKJ"
}

test "the tickets, and the dialogs that they open, take taps while a key is held" {
  set_time_limit(120s)
  tab = open_touch_screen(844, 390)
  for button in ["Key D, do", "Teach Osgood"] { tab.tap(button) }
  touch(tab, "Key G, mi", 1)
  tap_with(tab, "Take it back", 2)
  expect letters_of(tab, :strongman) == "D"
  for button in ["Pause", "Carry on", "Save this evening", "Saved evenings"] {
    tap_with(tab, button, 2)
  }

  expect Speakers.stop_all.calls.size == 1 and tab.is_visible("Replay")
  for button in ["Close", "New evening", "Clear it"] { tap_with(tab, button, 2) }
  expect tab.is_visible("Hear last night’s dinner")
}

test "a key and a head take a tap while another finger pans, or holds another head" {
  set_time_limit(120s)
  tab = open_touch_screen(844, 390)
  held = each("Teach Osgood", "Osgood’s head")
  touch(tab, held, 1)
  tab.finger_move(held, 30.0, -30.0)
  for target in ["Pim’s head", "Key H, so"] { tap_with(tab, target, 2) }
  expect letters_of(tab, :juggler) == "H" and keys_let_go() == [5]
}

type Target =
  | hush(Guest)
  | hush_band
  | card(Guest)
  | head(Guest)
  | torso(Guest)
  | glasses
  | pace(Pace)
  | key(Int)

fn name_of(target: Target) -> Text {
  match target {
    :hush(place) => "Hush {place.title}’s place"
    :hush_band => "Hush the band"
    :card(guest) => "Teach {guest.title}"
    :head(guest) => "{guest.title}’s head"
    :torso(guest) => css(".torso:has(+ #head-on-{guest.name})")
    :glasses => "Play the glasses"
    :pace(pace) => pace.title
    :key(finger) => css(".keys button:nth-child({finger})")
  }
}

// What the taps so far should have done. No time passes, so no lesson ends by itself.
data Tally { hushed: Set<Text> = Set(), picked: Text = "Teach Osgood", pace: Pace = :steady }

fn Tally.count(edit self, target: Target) {
  match target {
    :hush(_) | :hush_band => {
      name = name_of(target)
      if @hushed.has(name) { @hushed.swap_remove(name) } else { @hushed.add(name) }
    }
    :card(guest) | :head(guest) | :torso(guest) => @picked = name_of(:card(guest))
    :glasses => @picked = name_of(target)
    :pace(pace) => @pace = pace
    :key(_) => {}
  }
}

test "whatever four fingers do, each tap acts once, and one that slides off does nothing" {
  set_time_limit(180s)
  tab = open_touch_screen(844, 390)
  var rng = random.new(each(1, 2)), tally = Tally {}, key_count = 0
  var down = Map<Int, (Target, Bool)>()
  for _ in 0..150 {
    finger = 1 + rng.below(4)
    match down.swap_remove(finger) {
      none => {
        // Only Osgood and Pim are taught, and they aren't hushed, since a lesson wakes its place.
        (pupil, place) = (Guest.all[rng.below(2)], Guest.all[2 + rng.below(3)])
        targets: List<Target> = [
          :hush(place), :hush(place), :hush_band, :card(pupil), :head(pupil), :torso(pupil),
          :glasses, :pace(Pace.all[rng.below(3)]), :key(finger), :key(finger),
        ]
        target = targets[rng.below(targets.size)]
        touch(tab, name_of(target), finger)
        if target is :key(_) { key_count += 1 }
        down[finger] = (target, false)
      }

      // A finger that slides from a key or a head is playing or dragging.
      some((target, false)) if target is not :key(_) | :head(_) and rng.below(4) == 0 => {
        tab.finger_move(css(".prompt"), 20.0, 20.0, finger: finger)
        down[finger] = (target, true)
      }
      some((target, has_slid_off)) => {
        tab.finger_up(finger: finger)
        if not has_slid_off { tally.count(target) }
      }
    }

    expect is_on(tab, tally.picked) and shown_pace(tab) == tally.pace.title
    expect tally.hushed.all(name => is_on(tab, name))
    expect tab.count(css("[aria-label^=Hush][aria-pressed=true]")) == tally.hushed.size
    expect Speakers.hold.calls.size == key_count
  }
}

test "a finger that scrolls the page presses nothing, alone or with another" {
  set_time_limit(120s)
  tab = open_touch_screen(360, 500)
  fingers = each(1, 2)
  for finger in 1..=fingers { touch(tab, "Teach {Guest.all[finger].title}", finger) }
  for _ in 0..3 {
    for finger in 1..=fingers {
      tab.finger_move("Teach {Guest.all[finger].title}", 35.0, 10.0, finger: finger)
    }
  }

  for finger in 1..=fingers { tab.finger_up(finger: finger) }
  expect tab.bounding_box(css("main")).y < 0.0 and is_on(tab, "Teach Osgood")
}
