import test_tabs { BrowserTab, css, open_tab, role, wait }
import ../audio/speakers { Speakers }
import ../listening {
  SilentSpeakers, beats, gaps, onsets_of, play, ring_until_farewell, shown_pace, sung_by, times_of,
}
import ../rules/score { Sound }
import ../screens {
  expect_in_sight, expect_to_cover_nothing, expect_to_fit_a_finger, open_table, open_touch_screen,
}

with test_tabs, Speakers = SilentSpeakers {}

// Osgood has D S A S in quarter notes, and has just come in, on the ninth beat of the evening.
fn osgood_singing() -> BrowserTab {
  tab = open_table()
  play(tab, "dsas", each_for: 652ms)
  wait(2610ms)
  tab
}

// This is a bar later, just as Slow comes into force.
fn osgood_slowed() -> BrowserTab {
  tab = osgood_singing()
  tab.click("Slow")
  wait(2609ms)
  tab
}

test "Slow shows at once, and everyone slows down together on the bar line" {
  tab = osgood_singing()
  expect shown_pace(tab) == "Steady"
  wait(978ms)
  tab.click("Slow")
  expect shown_pace(tab) == "Slow" and tab.texts(css(".pace .waiting")) == ["Slow"]
  expect tab.attribute("Slow", "aria-description") == "Waiting for the next bar"
  wait(5200ms)
  expect shown_pace(tab) == "Slow" and tab.count(css(".pace .waiting")) == 0
  expect tab.attribute("Slow", "aria-description") is none and tab.is_visible(role(:group, "Pace"))
  expect beats()[8..] == [652, 652, 652, 652, 870, 870, 870, 870]

  sung = sung_by(:strongman)
  expect sung.map(note => note.pitch) == [48, 45, 43, 45, 48, 45, 43, 45, 48]
  expect sung.map(note => note.at) == times_of(:spoon)[8..]
  expect gaps(times_of(:jug))[4..] == [1304, 1304, 1739, 1739]
  expect Speakers.change_speed.calls.map(call => (call.args.at, call.args.stretch))
    == [(sung[4].at, 4.0 / 3.0)]
}

test "equals stops at Brisk, and minus and equals in one bar leave the pace as it was" {
  tab = osgood_singing()
  wait(978ms)
  tab.press("=")
  wait(2s)
  tab.press("=")
  expect shown_pace(tab) == "Brisk"
  wait(2400ms)
  tab.press("-")
  expect shown_pace(tab) == "Steady"
  tab.press("=")
  wait(3500ms)
  expect beats()[8..] == List.filled(4, 652) + List.filled(12, 522)
}

test "minus goes one choice slower for each press, and stops at Slow" {
  tab = osgood_singing()
  tab.click("Brisk")
  tab.key_down("-")
  tab.key_repeat("-")
  tab.key_up("-")
  tab.press("control+-")
  expect shown_pace(tab) == "Steady"
  play(tab, "--", each_for: 1ms)
  expect shown_pace(tab) == "Slow"
}

test "a choice that's a little over a tenth of a second before the bar line is in time for it" {
  tab = osgood_singing()
  wait(2505ms)
  tab.click("Slow")
  wait(1s)
  expect beats()[11..] == [652, 870]
}

test "every course is slow" {
  tab = osgood_slowed()
  for (course, beat) in [("fish", 769), ("roast", 690), ("cheese", 606), ("dessert", 1000)] {
    tab.click("Ring for the {course}")
    wait(7s)
    expect beats().last() == beat
  }
}

// The first hundred sounds of the cheese, and the length of its beat.
fn cheese_at(pace: Str) -> (List<Sound>, Int?) {
  tab = osgood_singing()
  tab.click(pace)
  for (course, next) in [("fish", "roast"), ("roast", "cheese"), ("cheese", "dessert")] {
    tab.click("Ring for the {course}")
    while not tab.is_visible("Ring for the {next}") { wait(100ms) }
  }

  wait(8s)
  for button in ["Steady", "New evening", "Clear it"] { tab.click(button) }
  tab.close()
  sounds = Speakers.play.calls.map(call => call.args.sound)
  cheese =
    sounds[(sounds.find_last_where(it => it.instrument == :cork) else panic("it's served"))..]
  (cheese[..100], beats().last())
}

test "a brisk cheese has the notes of a steady one" {
  (brisk, steady) = (cheese_at("Brisk"), cheese_at("Steady"))
  expect brisk.1 == 364 and steady.1 == 455
  expect brisk.0 == steady.0 and brisk.0.count(sound => sound.head is not none) > 15
}

test "a phrase that's taught slowly comes back as it was played, and can then be hurried" {
  tab = osgood_slowed()
  tab.press("2")
  for letter in ["h", "j", "k", "j"] {
    play(tab, letter, each_for: 400ms)
    wait(35ms)
  }

  keys = Speakers.hold.calls[4..].map(call => call.args.at)
  expect gaps(keys) == [435, 435, 435] and (keys[0] - times_of(:spoon)[12]).abs() < 2.0
  wait(3100ms)
  expect gaps(sung_by(:juggler).map(note => note.at)) == [435, 435, 435]
  tab.click("Brisk")
  wait(3s)

  hurried = sung_by(:juggler).filter(note => note.at >= times_of(:spoon)[20])[..4]
  expect hurried.map(note => note.pitch) == [79, 81, 84, 81]
  expect gaps(hurried.map(note => note.at)) == [261, 261, 261]
  expect hurried[0].at == times_of(:spoon)[20]
}

// 80 ms is nearer to the bar line than to the last slow step, but is over half of a brisk one.
test "a key that's just before a change of pace is timed against the beat that's being heard" {
  tab = osgood_slowed()
  for button in ["Teach Pim", "Brisk"] { tab.click(button) }
  play(tab, "h", each_for: 3398ms)
  play(tab, "j", each_for: 341ms)
  play(tab, "k")
  expect onsets_of(tab, :juggler) == "0 16 18"
}

test "a hush lands on the slow beat, and choosing a pace doesn't end a pause" {
  tab = osgood_slowed()
  wait(435ms)
  play(tab, "q", each_for: 870ms)
  expect sung_by(:strongman)[4..].map(note => note.pitch) == [48]
  tab.press("q")
  tab.click("Pause")
  played = Speakers.play.calls.size
  tab.click("Brisk")
  wait(10s)
  expect tab.is_visible("The table is paused.") and Speakers.play.calls.size == played
  expect shown_pace(tab) == "Brisk"
  tab.click("Carry on")
  wait(3300ms)
  expect beats()[14..] == [870, 870, 522, 522]
  expect sung_by(:strongman)[5..].map(note => note.pitch) == [43, 45, 48, 45, 43]
}

test "a choice before the first key leaves the table silent, and sets the very first beat" {
  tab = open_table()
  tab.click("Brisk")
  wait(5s)
  expect shown_pace(tab) == "Brisk" and tab.count(css(".pace .waiting")) == 0
  expect Speakers.play.calls.is_empty() and tab.is_disabled("Save this evening")
  play(tab, "d", each_for: 1100ms)
  expect beats() == [522, 522]
    and (times_of(:spoon)[0] - Speakers.hold.calls[0].args.at).abs() < 1.0
}

test "the device remembers the pace, and each new evening begins at it" {
  earlier = osgood_singing()
  for button in ["Slow", "New evening", "Clear it"] { earlier.click(button) }
  expect shown_pace(earlier) == "Slow"
  earlier.close()

  played = Speakers.play.calls.size
  tab = open_table()
  expect shown_pace(tab) == "Slow" and shown_pace(open_tab("/", browser: "another")) == "Steady"
  hurries = each(false, true)
  if hurries { tab.click("Brisk") }
  wait(5s)
  expect Speakers.play.calls.size == played
  play(tab, "d", each_for: 900ms)
  expect beats().last() == if hurries { 522 } else { 870 }
}

test "a full device still takes a pace" {
  tab = open_table()
  tab.set_storage_full(true)
  tab.click("Slow")
  wait(5s)
  expect shown_pace(tab) == "Slow"
  play(tab, "d", each_for: 900ms)
  expect beats() == [870]
}

test "another tab's choice sets the next evening's pace, and leaves this evening alone" {
  (playing, other) = (open_table(), open_table())
  play(playing, "d")
  other.click("Slow")
  wait(5s)
  expect shown_pace(playing) == "Steady" and Set.of(beats()) == Set.of([652])
  playing.close()

  tab = open_table()
  expect tab.is_visible("The table is paused.") and shown_pace(tab) == "Steady"
  for button in ["New evening", "Clear it"] { tab.click(button) }
  expect shown_pace(tab) == "Slow"
}

test "a choice straight after the first key waits for the bar line" {
  tab = open_table()
  play(tab, "d-", each_for: 1ms)
  wait(3500ms)
  expect beats() == [652, 652, 652, 652, 870]
}

test "the drawing keeps the pace" {
  tab = open_tab("/")
  tab.click("Slow")
  tab.press("d")
  wait(1739ms)
  expect tab.attribute(css(".countdown"), "aria-valuenow")?.to_int() is some(49..=51)
}

test "the pace can be changed until the last guest has gone" {
  tab = open_table()
  play(tab, "d")
  ring_until_farewell(tab)
  while tab.count(css(".walker")) == 0 { wait(100ms) }

  // One bar of the road is steady, and takes 3.2 s. The other nine take 22.7 s.
  tab.click("Brisk")
  wait(25500ms)
  expect tab.is_enabled("Slow") and tab.count(css(".souvenir")) == 0
  wait(500ms)
  tab.press("-")
  expect tab.is_disabled("Slow") and tab.count(css(".souvenir")) == 5 and shown_pace(tab) == "Brisk"
}

test "the control is in sight and covers nothing, and each pace can be chosen by touch" {
  set_time_limit(120s)
  (width, height) = each((844, 390), (390, 800), (1366, 650))
  tab = open_touch_screen(width, height)
  tab.tap("Key D, do")
  for pace in ["Slow", "Brisk", "Steady"] {
    tab.tap(pace)
    expect shown_pace(tab) == pace
    if width <= 1000 { expect_to_fit_a_finger(tab, ".pace button") }
  }

  expect tab.bounding_box(css("main")).y >= 0.0
  parts = ".cloth button, .console button, .picture, .prompt, .console ol"
  expect_in_sight(tab, parts, width, height)
  expect_to_cover_nothing(tab, parts, others: parts)
}
