import ./hosting { pass, serve, teach }
import ./replay { Replay }
import ./saved

test "no two courses share a tempo, a harmony or a figure" {
  a = each(Course.all)
  b = each(Course.all)
  expect figure(a).size == steps_per_bar
  expect a == b or (a.tempo != b.tempo and chords(a) != chords(b) and figure(a) != figure(b))
}

test "a note sounds at the pitch that was played, on every neck and in every course" {
  var dinner = Dinner(), bodies = Set<Guest>()
  expect for_key(dinner, 4).pitch == 52
  teach(edit dinner, :strongman, [4])
  for _ in 0..5 {
    serve(edit dinner)
    for sound in at_step(dinner) {
      :voice(singer, body) = sound.instrument else continue
      expect singer == :strongman and sound.pitch == 52
      bodies.add(body)
    }
  }

  expect bodies.size == 5
}

test "the evening ends on a C major chord from the glasses" {
  var dinner = Dinner()
  serve(edit dinner, courses: 5)
  pass(edit dinner, 256)
  expect at_step(dinner).map(sound => sound.pitch) == [60, 67, 72, 76]
}

// How loud Vesper is as she sets off, and after each quarter of the road.
fn vesper_by_quarters(take dinner: Dinner) -> List<Int> {
  var held = bell, began = 0, heard = List<Int>()
  while heard.size < 5 {
    if at_step(dinner).first_where(sound => sound.instrument is :voice(_, :seer)) is some(note) {
      (held, began) = (note, dinner.step)
    }

    age = dinner.step - began
    if dinner.whereabouts(:seer) != :seated and dinner.step % 8 == 0 {
      heard.push(if age < held.steps { held.loudness_after(age) } else { 0 })
    }

    dinner.advance()
  }

  heard
}

test "a note of a whole bar fades down the road, from the first beat or the fourth" {
  var dinner = Dinner()
  pass(edit dinner, each(0, 12))
  teach(edit dinner, :seer, [6], gap: 16)
  serve(edit dinner, courses: 5)
  expect vesper_by_quarters(dinner) == [100, 75, 50, 25, 0]
}

// The page of the second edition saved this.
const whole_note_file = `{"edition":2,"saved_at":"2027-03-01T09:01:27.609252Z","evening":`
  + `{"edition":2,"cues":[{"wait":0,"offset":0,"act":{"pick":"seer"}},`
  + `{"wait":0,"offset":0,"act":{"press":6}},{"wait":16,"offset":0,"act":{"release":6}},`
  + `{"wait":0,"offset":0,"act":"ring"},{"wait":33,"offset":-42,"act":"ring"},`
  + `{"wait":37,"offset":-53,"act":"ring"},{"wait":42,"offset":2,"act":"ring"},`
  + `{"wait":33,"offset":-2,"act":"ring"}],"tail":271}}`

test "a held note doesn't fade in an evening that was saved before they did" {
  var replay = Replay(saved.from_file(whole_note_file)?.evening else panic("it can be read"))
  while replay.so_far.dinner.course != :farewell { replay.advance() }
  expect vesper_by_quarters(replay.so_far.dinner) == [100, 100, 50, 50, 0]
}

type Steps = Int where 1 <= it <= 20
type Phrase = List<Key> where 1 <= it.size <= 3

test "at each step, every note that's sounding is as loud as its guest is near" (
  pupil: Guest,
  delay: Steps,
  phrase: Phrase,
  length: Steps,
) {
  var dinner = Dinner(), sounding = List<(Int, Sound)>()
  pass(edit dinner, delay)
  teach(edit dinner, pupil, phrase, gap: length)
  while not dinner.is_over() {
    dinner.apply(:ring, 0)
    dinner.advance()
    for sound in at_step(dinner) { sounding.push((dinner.step, sound)) }
    sounding.retain(((began, sound)) => dinner.step < began + sound.steps)
    for (began, sound) in sounding {
      :voice(_, body) = sound.instrument else continue
      expect sound.loudness_after(dinner.step - began) == dinner.whereabouts(body).loudness()
    }
  }
}
