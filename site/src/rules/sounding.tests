import ./dinner { Act }
import ./hosting { pass, serve, teach }
import ./score { Instrument }

// Makes each move on its step of the coming bar, and gives what's stopped on which.
fn stopped_by(take dinner: Dinner, moves: [(Int, Act)]) -> List<(Int, Instrument)> {
  var sounding = Sounding(), stopped = List<(Int, Instrument)>()
  for step in 0..16 {
    for sound in sounding.follow_step(dinner) { stopped.push((step, sound.instrument)) }
    for (at, act) in moves {
      if at == step { dinner.apply(act, 0) }
    }

    dinner.advance()
  }

  stopped
}

// Osgood has a short note and Vesper one of a whole bar, and both are just beginning.
fn whole_note() -> Dinner {
  var dinner = Dinner()
  teach(edit dinner, :strongman, [2])
  teach(edit dinner, :seer, [4], gap: 16)
  dinner
}

const vesper = Instrument.voice(:seer, :seer)

test "a held note stops once, on the beat, when its place is hushed or another head is toasted" {
  act = each(Act.hush(:seer), Act.toast(:strongman))
  expect stopped_by(whole_note(), [(2, act), (6, act), (10, act)]) == [(4, vesper)]
}

test "a note isn't stopped if it's over, or toasted, or the presses cancel out" {
  expect stopped_by(whole_note(), [(2, :hush(:strongman))]).is_empty()
  expect stopped_by(whole_note(), [(1, :hush(:seer)), (2, :toast(:seer))]).is_empty()
  expect stopped_by(whole_note(), [(1, :hush(:seer)), (2, :hush(:seer))]).is_empty()
}

test "a held note stops as its head lands on a hushed place, unless it's toasted" {
  moves: List<(Int, Act)> = [(0, :hush(:clown)), (4, :trade(:seer, :clown))]
  expect stopped_by(whole_note(), moves) == [(8, vesper)]
  expect stopped_by(whole_note(), moves + [(1, Act.toast(:seer))]).is_empty()
}

test "a held note on a hushed place stops when a lesson ends its toast" {
  moves: List<(Int, Act)> = [
    (0, :hush(:seer)), (0, :toast(:seer)), (1, :press(0)), (5, :pick_nobody),
  ]
  expect stopped_by(whole_note(), moves) == [(6, vesper)]
}

test "hushing the band stops its chord, and what's still ringing" {
  var dinner = Dinner()
  serve(edit dinner, courses: 4)
  pass(edit dinner, 16)
  expect stopped_by(dinner, [(6, :hush_band)])
    == [(8, :jug), (8, :accordion), (8, :accordion), (8, :accordion), (8, :harp)]
}
