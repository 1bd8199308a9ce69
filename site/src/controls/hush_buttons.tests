import test_tabs { css, open_tab, wait }
import ../audio/speakers { Speakers }
import ../listening {
  SilentSpeakers, buttons_that_are, play, pressed, soup_for_two, step_at, sung_by, wait_steps,
}
import ../rules/score { Instrument, Sound }
import ../screens { expect_to_cover_nothing, expect_to_fit_a_finger, open_table }

with test_tabs, Speakers = SilentSpeakers {}

// The steps and pitches of a place's notes, from this step on.
fn heard(place: Guest, from: Int) -> List<(Int, Int)> {
  sung_by(place).map(note => (step_at(note.at), note.pitch)).filter(((step, _)) => step >= from)
}

// All that's played while the time passes.
fn sounds_during(time: Duration) -> List<Sound> {
  before = Speakers.play.calls.size
  wait(time)
  Speakers.play.calls[before..].map(call => call.args.sound)
}

fn voices(sounds: [Sound]) -> Set<Instrument> {
  Set.of(sounds.map(sound => sound.instrument).filter(instrument => instrument is :voice(_, _)))
}

test "Q silences Osgood from the next beat, and he comes back in his place" {
  tab = soup_for_two()
  wait_steps(2)
  tab.key_down("q")
  tab.key_repeat("q")
  tab.key_up("q")
  expect pressed(tab) == "Q" and buttons_that_are(tab, ".waiting") == "Q"
  expect tab.attribute("Hush Osgood’s place", "aria-description") == "Waiting for the next beat"
  wait_steps(2)
  expect pressed(tab) == "Q" and buttons_that_are(tab, ":is(.waiting, [aria-description])") == ""
  wait_steps(34)
  tab.click("Hush Osgood’s place")
  expect pressed(tab) == "" and buttons_that_are(tab, ".waiting") == "Q"
  wait_steps(10)
  tab.double_click("Hush Osgood’s place")
  wait_steps(5)
  expect heard(:strongman, 32) == [(32, 48), (72, 43), (76, 45), (80, 48), (84, 45)]
  expect heard(:juggler, 32).size == 15
  expect Speakers.play.calls.count(call => call.args.sound.instrument == :jug) == 11
}

test "a press lands on the beat that's a little over a tenth of a second away" {
  tab = soup_for_two()
  wait(550ms)
  tab.press("q")
  wait(2s)
  expect heard(:strongman, 32) == [(32, 48)]
}

test "Vesper's whole note stops on the beat, and she's next heard in the next bar" {
  tab = soup_for_two()
  tab.press("3")
  play(tab, "g", each_for: 163ms * 16)
  wait_steps(18)
  play(tab, "ee", each_for: 163ms * 4)
  wait_steps(8)
  expect heard(:seer, 0) == [(64, 64), (80, 64)]
  expect Speakers.cut_short.calls.map(call => (call.args.sound.pitch, step_at(call.args.at)))
    == [(64, 68)]
}

test "each button has its key, and a head that knows no notes can't be toasted" {
  tab = open_table()
  tab.press("z")
  expect buttons_that_are(tab, ":disabled") == "ZXCVB" and tab.is_disabled("Save this evening")
  play(tab, "a2s3d4f5g1", each_for: 1ms)
  for letter in "QZWXECRVTBY".chars {
    tab.press("{letter}".lower_ascii())
    expect pressed(tab) == "{letter}"
    tab.click(css("[aria-keyshortcuts={letter}]"))
    expect pressed(tab) == ""
  }
}

test "a toast follows its head to a hushed place, and the hush applies when it ends" {
  tab = soup_for_two()
  expect tab.is_disabled("Toast Vesper’s head")
  play(tab, "cwz")
  expect pressed(tab) == "ZW"
  expect voices(sounds_during(3s)) == Set.of([Instrument.voice(:strongman, :strongman)])
  tab.click("Ring for the fish")
  wait(4s)
  expect pressed(tab) == "WX" and tab.attribute("Toast Osgood’s head", "aria-pressed") == "true"
  alone = sounds_during(5s)
  expect alone.all(sound => sound.head is none or sound.head == :strongman)
  expect voices(alone).has(:voice(:strongman, :juggler))
    and alone.any(sound => sound.instrument == :harp)

  play(tab, "x", each_for: 700ms)
  after = sounds_during(3s)
  expect voices(after)
    == Set.of([Instrument.voice(:juggler, :seer), :voice(:strongman, :strongman)])
  expect after.all(sound => sound.head != :wire_walker or sound.pitch == 45)
}

test "keys sound on a hushed place, which wakes for its phrase, and taking it back restores nothing" {
  tab = soup_for_two()
  play(tab, "wz2")
  play(tab, "fg")
  expect Speakers.hold.calls[8..].map(call => (step_at(call.args.at), call.args.sound.pitch))
    == [(38, 74), (40, 76)]
  expect pressed(tab) == "ZW"
  wait_steps(16)
  expect heard(:juggler, 36) == [(54, 74), (56, 76)] and pressed(tab) == ""
  tab.press("backspace")
  wait_steps(14)
  expect heard(:juggler, 58) == [(64, 79), (66, 81), (68, 84), (70, 81)] and pressed(tab) == ""
}

// Hushes what the letters name during dessert, and returns all that's heard at home.
fn homecoming_after(hushes: Str) -> List<Sound> {
  tab = soup_for_two()
  for course in ["fish", "roast", "cheese", "dessert"] {
    tab.click("Ring for the {course}")
    wait(5s)
  }

  for letter in hushes.chars { tab.press("{letter}") }
  wait(1s)
  left = Set.of(sounds_during(3s).map(sound => sound.instrument))
  expect (left == Set.of([Instrument.spoon])) == not hushes.is_empty()
  tab.click("Play the glasses")
  tab.press("g")
  expect Speakers.hold.calls.last()?.args.sound.instrument == :glass

  tab.click("Ring for the road home")
  expect Speakers.play.calls.last()?.args.sound.instrument == :bell
  play(tab, "qyz", each_for: 1ms)
  expect buttons_that_are(tab, ":enabled") == "" and pressed(tab) == hushes.upper_ascii()
  sounds = sounds_during(70s)
  expect pressed(tab) == "" and tab.count(css(".souvenir")) == 5
  for button in ["New evening", "Clear it"] { tab.click(button) }
  tab.close()
  sounds[(sounds.find_where(sound => sound.instrument == :cork) else panic("they land"))..]
}

test "with everyone hushed only the spoon is left, and the homecoming is as it would have been" {
  set_time_limit(120s)
  hushed = homecoming_after("qwerty")
  expect hushed == homecoming_after("") and voices(hushed).size > 5
}

test "the buttons are large enough on a phone, and cover nothing" {
  set_time_limit(120s)
  (width, height) = each((390, 844), (360, 640), (320, 568))
  tab = open_tab("/")
  tab.resize(width, height)
  play(tab, "dqz", each_for: 1ms)
  buttons = "button[aria-keyshortcuts][aria-pressed]"
  expect tab.bounding_boxes(css(buttons)).size == 11 and not tab.overflows_horizontally(css("html"))
  expect_to_fit_a_finger(tab, buttons)
  expect_to_cover_nothing(tab, buttons)
}
