// Helpers for page tests, which play the keys and listen to the speakers.
import test_tabs { BrowserTab, css, wait }
import ./audio/speakers { Speakers }
import ./rules/cast { Guest }
import ./rules/courses { Course }
import ./rules/notes { Key }
import ./rules/score { Instrument, Sound }
import ./screens { open_table }

pub data SilentSpeakers {}

pub SilentSpeakers is Speakers {
  fn warm_up(self) {}
  fn play(self, _sound: Sound, _at: F64, _length: F64, _step_ms: F64) {}
  fn change_speed(self, _at: F64, _stretch: F64) {}
  fn cut_short(self, _sound: Sound, _at: F64) {}
  fn hold(self, _key: Key, _sound: Sound, _at: F64) {}
  fn let_go(self, _key: Key, _at: F64) {}
  fn stop_all(self) {}
}

// Holds each letter's key in turn. The default is an eighth note during the soup.
pub fn play(tab: BrowserTab, letters: Str, each_for: Duration = 326ms) {
  for letter in letters.chars {
    tab.key_down("{letter}")
    wait(each_for)
    tab.key_up("{letter}")
  }
}

pub fn keys_let_go() -> List<Int> { Speakers.let_go.calls.map(call => Int(call.args.key)) }

pub data Heard { pitch: Int, at: F64 }

// What a body has sung so far.
pub fn sung_by(body: Guest) -> List<Heard> {
  var heard = List<Heard>()
  for call in Speakers.play.calls {
    if call.args.sound.instrument is :voice(_, singing) and singing == body {
      heard.push(Heard { pitch: call.args.sound.pitch, at: call.args.at })
    }
  }

  heard
}

// Osgood has D S A S in quarter notes, and Pim H J K J in eighths. It's step 32, and they've just
// come in together.
pub fn soup_for_two() -> BrowserTab {
  tab = open_table()
  play(tab, "dsas", each_for: 652ms)
  tab.press("2")
  play(tab, "hjkj")
  wait_steps(8)
  tab
}

pub fn wait_steps(steps: Int) { wait(163ms * steps) }

// The step of the soup at which a sound is heard.
pub fn step_at(time: F64) -> Int {
  steps = (time - Speakers.hold.calls[0].args.at) / Course.soup.step_ms(:steady)
  steps.round().to_int() else panic("a time is finite")
}

// The keys of the Hush and Toast buttons that match.
pub fn buttons_that_are(tab: BrowserTab, state: Str) -> Text {
  tab.texts(css("button{state} kbd")).join("")
}

pub fn pressed(tab: BrowserTab) -> Text { buttons_that_are(tab, "[aria-pressed=true]") }

// Whose color each note on a head's banner wears.
pub fn banner_colors(tab: BrowserTab, head: Guest) -> List<Text> {
  attributes(tab, ".scene .banner[data-head={head.name}] .note", "fill").map(fill => {
    "{Guest.all.first_where(guest => fill == "{guest.color}")?.title else "nobody"}"
  })
}

// The keys of the notes on a head's banner, which are read from how high they're drawn.
pub fn letters_of(tab: BrowserTab, head: Guest) -> Text {
  var letters = ""
  for transform in attributes(tab, ".scene .banner[data-head={head.name}] .note", "transform") {
    key = ((20.0 - translation(transform).1) / 5.0).to_int() else panic("a height is finite")
    letters.add("ASDFGHJKL"[key..key + 1])
  }

  letters
}

// How long a body has held each of its notes.
pub fn lengths_sung_by(body: Guest) -> List<Int> {
  Speakers.play.calls
    .filter(call => call.args.sound.instrument is :voice(_, singing) and singing == body)
    .map(call => whole_ms(call.args.length))
}

// The steps on which a body's place card has its holes.
pub fn onsets_of(tab: BrowserTab, body: Guest) -> Text {
  attributes(tab, "[data-body={body.name}] .hit", "x").join(" ")
}

// A hole is 0.3 steps shorter than its note.
pub fn holes_of(tab: BrowserTab, body: Guest) -> Text {
  attributes(tab, "[data-body={body.name}] .hit", "width").join(" ")
}

// The matches have to be the last children of one parent.
fn attributes(tab: BrowserTab, selector: Str, name: Str) -> List<Text> {
  count = tab.count(css(selector))
  List.filled_by(count, i => {
    tab.attribute(css("{selector}:nth-last-child({count - i})"), name) else panic("no attribute")
  })
}

// Where a head is drawn.
pub fn head_at(tab: BrowserTab, head: Guest) -> (F64, F64) {
  transform =
    tab.attribute(css(".head[data-head={head.name}]"), "transform") else panic("no transform")
  translation(transform)
}

// A head that's in the air has two wings, which come before its face.
pub fn heads_in_the_air(tab: BrowserTab) -> Int { tab.count(css(".head > path")) / 2 }

// The transform begins "translate(X Y)".
fn translation(transform: Str) -> (F64, F64) {
  numbers = transform.replace("translate(", "")
    .cut(')').0
    .words()
    .list()
    .filter_map(word => word.to_float())
  (numbers[0], numbers[1])
}

pub fn ring_until_farewell(tab: BrowserTab) {
  for course in ["fish", "roast", "cheese", "dessert"] {
    tab.click("Ring for the {course}")
    wait(5s)
  }

  tab.click("Ring for the road home")
}

pub fn shown_pace(tab: BrowserTab) -> Text { tab.texts(css(".pace [aria-pressed=true]")).join(" ") }

pub fn times_of(instrument: Instrument) -> List<F64> {
  Speakers.play.calls
    .filter(call => call.args.sound.instrument == instrument)
    .map(call => call.args.at)
}

// The time from each to the next.
pub fn gaps(times: [F64]) -> List<Int> {
  List.filled_by(max(times.size - 1, 0), i => whole_ms(times[i + 1] - times[i]))
}

// How long each of the spoon's beats has lasted.
pub fn beats() -> List<Int> { gaps(times_of(:spoon)) }

pub fn whole_ms(time: F64) -> Int { time.round().to_int() else panic("a time is finite") }
