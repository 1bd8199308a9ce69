import ./hosting { pass, serve, teach }

test "no two courses share a tempo, a harmony or a figure" {
  a = each(Course.all)
  b = each(Course.all)
  expect figure(a).size == steps_per_bar
  expect a == b or (a.tempo != b.tempo and chords(a) != chords(b) and figure(a) != figure(b))
}

test "a note sounds at the pitch that was played, on every neck and in every course" {
  var dinner = Dinner(), bodies = Set<Guest>()
  expect for_key(dinner, 4).pitch == 52
  teach(edit dinner, :strongman, [4])
  for _ in 0..5 {
    serve(edit dinner)
    for sound in at_step(dinner) {
      :voice(singer, body) = sound.instrument else continue
      expect singer == :strongman and sound.pitch == 52
      bodies.add(body)
    }
  }

  expect bodies.size == 5
}

test "the evening ends on a C major chord from the glasses" {
  var dinner = Dinner()
  serve(edit dinner, courses: 5)
  pass(edit dinner, 256)
  expect at_step(dinner).map(sound => sound.pitch) == [60, 67, 72, 76]
}

type Steps = Int where 1 <= it <= 20
type Phrase = List<Key> where 1 <= it.size <= 3

test "at each step, every note that's sounding is as loud as its guest is near" (
  pupil: Guest,
  delay: Steps,
  phrase: Phrase,
  length: Steps,
) {
  var dinner = Dinner(), sounding = List<(Int, Sound)>()
  pass(edit dinner, delay)
  teach(edit dinner, pupil, phrase, gap: length)
  while not dinner.is_over() {
    dinner.apply(:ring, 0)
    dinner.advance()
    for sound in at_step(dinner) { sounding.push((dinner.step, sound)) }
    sounding.retain(((began, sound)) => dinner.step < began + sound.steps)
    for (began, sound) in sounding {
      :voice(_, body) = sound.instrument else continue
      expect sound.loudness_after(dinner.step - began) == dinner.whereabouts(body).loudness()
    }
  }
}
