// These are fingerprints, and weren't worked out by hand. If a change to the rules alters one, then
// people's saved evenings have changed too. See edition.stet.
import ./dinner { Act, Offset }
import ./edition { Edition }
import ./evening { Cue }
import ./fingerprinting { Fingerprint }
import ./pace { Pace }
import ./replay { Replay }
import ./score

fn fingerprint_of(script: Evening) -> Int {
  var replay = Replay(script), heard = Fingerprint {}
  while not replay.is_finished() {
    act = replay.due_cue()?.act
    replay.advance()
    dinner = replay.so_far.dinner
    heard.add([dinner.step, dinner.course.tempo])
    if act is some(:press(key)) { heard.add_sound(score.for_key(dinner, key)) }
    for sound in score.at_step(dinner) { heard.add_sound(sound) }
  }

  heard.value
}

test "last night's dinner sounds as it always has, in each edition" {
  (edition, fingerprint) = each(
    (Edition(1), 467_970_629),
    (Edition(2), 467_970_629),
    (Edition(3), 802_913_012),
    (Edition(4), 802_913_012),
  )
  expect fingerprint_of(Evening { ..evening(), edition }) == fingerprint
}

// This has its own arithmetic, so that no change to a library can alter the evenings.
fn draw(edit seed: Int, below: Int) -> Int {
  seed = seed * 48_271 % 2_147_483_647
  seed % below
}

// Last night's dinner is tidy. This has what it lacks, such as keys between the steps, chords,
// overlong phrases, the glasses, and heads that leave in the middle of a lesson.
fn unruly_evening(edit seed: Int, edition: Edition) -> Evening {
  var cues = List<Cue>()
  while cues.size < 200 {
    (a, b) = (Guest.all[draw(edit seed, 5)], Guest.all[draw(edit seed, 5)])
    (key, other) = (Key(draw(edit seed, 9)), Key(draw(edit seed, 9)))
    acts: List<Act> = match draw(edit seed, 32) {
      0 | 1 => [:ring]
      2..=4 => [:trade(a, b)]
      5..=7 => [:pick(a)]
      8 => [:pick_nobody]
      9..=14 => [:press(key), :press(other), :release(key), :release(other)]
      15 | 16 if edition > 2 => [:take_back]  // Earlier pages had no such button.
      else => [:press(key), :release(key)]
    }

    for act in acts {
      longest = if draw(edit seed, 12) == 0 { 40 } else { 4 }
      wait = Size(draw(edit seed, longest))
      cues.push(Cue { wait, offset: Offset(draw(edit seed, 201) - 100), act })
    }
  }

  Evening { edition, cues, tail: 64 }
}

test "twenty unruly evenings of each edition sound as they always have" {
  (edition, fingerprint) = each(
    (Edition(1), 146_952_656),
    (Edition(2), 354_895_732),
    (Edition(3), 24_710_056),
    (Edition(4), 24_710_056),
  )
  var seed = 1, heard = Fingerprint {}
  for _ in 0..20 {
    heard.add([fingerprint_of(unruly_evening(edit seed, edition))])
  }

  expect heard.value == fingerprint
}

// The unruly evenings let every key up before the next move. Here a key is down through a move that
// may end its lesson, which is where the fourth edition parts from the third.
fn hasty_evening(edit seed: Int, edition: Edition) -> Evening {
  var cues = List<Cue>()
  while cues.size < 200 {
    (guest, key) = (Guest.all[draw(edit seed, 5)], Key(draw(edit seed, 9)))
    interruption: Act = match draw(edit seed, 12) {
      0 | 1 => :ring
      2 => :pick_nobody
      3 | 4 => :take_back
      5 => :pace(Pace.all[draw(edit seed, 3)])
      else => :pick(Guest.all[draw(edit seed, 5)])
    }

    for act in [Act.pick(guest), :press(key), interruption, :release(key)] {
      wait = Size(draw(edit seed, 10))
      cues.push(Cue { wait, offset: Offset(draw(edit seed, 201) - 100), act })
    }
  }

  Evening { edition, cues, tail: 64 }
}

test "twenty hasty evenings, whose lessons end with a key down, sound as they always have" {
  (edition, fingerprint) = each(
    (Edition(1), 935_203_355),
    (Edition(2), 935_203_355),
    (Edition(3), 910_746_144),
    (Edition(4), 901_147_918),
  )
  var seed = 1, heard = Fingerprint {}
  for _ in 0..20 {
    heard.add([fingerprint_of(hasty_evening(edit seed, edition))])
  }

  expect heard.value == fingerprint
}

// The page times keys and held notes by these two speeds, which the score doesn't show.
fn fingerprint_of_speeds(script: Evening) -> Int {
  var replay = Replay(script), speeds = Fingerprint {}
  while not replay.is_finished() {
    replay.advance()
    speeds.add([replay.so_far.dinner.previous_speed(), replay.so_far.dinner.speed()])
  }

  speeds.value
}

test "twenty hasty evenings change speed as they always have, at a new course or a new pace" {
  (edition, fingerprint) = each(
    (Edition(1), 978_821_822),
    (Edition(2), 978_821_822),
    (Edition(3), 978_821_822),
    (Edition(4), 988_741_924),
  )
  var seed = 1, speeds = Fingerprint {}
  for _ in 0..20 {
    speeds.add([fingerprint_of_speeds(hasty_evening(edit seed, edition))])
  }

  expect speeds.value == fingerprint
}
