import ./dinner { Act, Dinner }
import ./hosting { pass, serve, teach, wait_for_landing }
import ./notes { Key, Note, key_count }
import ./score { Sound }

// Osgood has D S A S in quarter notes, and Pim H J K J in eighths. It's the start of a bar.
fn soup() -> Dinner {
  var dinner = Dinner()
  teach(edit dinner, :strongman, [2, 1, 0, 1])
  teach(edit dinner, :juggler, [5, 6, 7, 6], gap: 2)
  dinner
}

// What's heard from a place over the next steps, as "step:letter".
fn listen(take dinner: Dinner, place: Guest, steps: Int) -> Text {
  var heard = List<Text>()
  for step in 0..steps {
    for sound in score.at_step(dinner) {
      if sound.instrument is :voice(first_singer, body) and body == place {
        for key in 0..key_count {
          note = Note { key: Key(key), first_singer }
          if note.pitch() == sound.pitch { heard.push("{step}:{"ASDFGHJKL"[key..key + 1]}") }
        }
      }
    }

    dinner.advance()
  }

  heard.join(" ")
}

fn perform(edit dinner: Dinner, acts: [Act]) {
  for act in acts { dinner.apply(act, 0) }
}

test "a hush lands on the next beat, and a guest who's woken comes back on their next hit" {
  var dinner = soup()
  dinner.apply(:hush(:strongman), 0)
  expect listen(dinner, :strongman, 32) == "0:D"
  expect listen(dinner, :juggler, 16) == "0:H 2:J 4:K 6:J"
  pass(edit dinner, 38)
  dinner.apply(:hush(:strongman), 0)
  expect listen(dinner, :strongman, 10) == "2:A 6:S"
}

test "two presses on one button before the beat cancel out, even if one moved the toast" {
  var dinner = soup()
  if each(false, true) { dinner.apply(:toast(:strongman), 0) }
  pass(edit dinner, each(0, 4))
  before = dinner.hushing.asked
  act = each(Act.hush(:juggler), Act.hush_band, Act.toast(:strongman), Act.toast(:juggler))
  perform(edit dinner, [act, act])
  pass(edit dinner, 4)
  expect dinner.hushing.in_force == before
}

test "a toast moves to another head, and ends if that one is toasted again on a later beat" {
  var dinner = soup()
  for (place, toasted) in [
    (Guest.strongman, some(Guest.strongman)),
    (:juggler, :juggler),
    (:juggler, none),
  ] {
    dinner.apply(:toast(place), 0)
    pass(edit dinner, 4)
    expect dinner.hushing.in_force.toasted == toasted
  }
}

test "a hush stays with its place, and the head that lands there takes its keepsake" {
  var dinner = soup()
  perform(edit dinner, [:hush(:strongman), :trade(:strongman, :juggler)])
  wait_for_landing(edit dinner)
  expect listen(dinner, :juggler, 32) == "0:D 2:S 4:A 6:S 16:D 18:S 20:A 22:H"
  expect listen(dinner, :strongman, 32) == ""
  expect dinner.memory.keepsakes(:juggler) == [Note { key: 2, first_singer: :strongman }]
}

test "a toast goes to the head that's leaving a neck, and follows it to a hushed one" {
  var dinner = soup()
  perform(edit dinner, [:ring, :hush(:juggler), :toast(:strongman), :toast(:seer)])
  wait_for_landing(edit dinner)
  expect Guest.all.map(place => listen(dinner, place, 4)) == ["", "0:D 2:S", "", "", ""]

  // Ottoline's head has no tune, but has a keepsake now.
  dinner.apply(:toast(:strongman), 0)
  pass(edit dinner, 16)
  expect Guest.all.map(place => listen(dinner, place, 4)) == ["0:S", "", "", "", ""]
}

test "however a lesson ends, its phrase is heard from the first note, even off the beat" {
  var dinner = soup()
  perform(edit dinner, [:hush(:juggler), :toast(:strongman), :pick(:juggler)])
  pass(edit dinner, 6)
  for key in [Key(3), 4] {
    dinner.apply(:press(key), 0)
    pass(edit dinner, 2)
    dinner.apply(:release(key), 0)
  }

  // The phrase is due on the next step, which isn't a beat.
  pass(edit dinner, 11)
  ending = each(none, some(Act.pick(:seer)), some(Act.pick_nobody), some(Act.take_back))
  if ending is some(act) { dinner.apply(act, 0) }
  expect listen(dinner, :juggler, 12) == if ending == :take_back { "11:H" } else { "1:F 3:G" }
  pass(edit dinner, 4)
  expect dinner.hushing.in_force == Quiet {}
}

test "a lesson leaves a toast to its own head, and other places' hushes" {
  var dinner = soup()
  perform(edit dinner, [:hush(:strongman), :hush_band, :toast(:juggler)])
  asked = dinner.hushing.asked
  teach(edit dinner, :juggler, [3])
  expect dinner.hushing.in_force == asked
}

test "after the last bell nothing can be hushed or woken, and all of it ends at the landing" {
  var dinner = soup()
  serve(edit dinner, courses: 4)
  perform(edit dinner, [:hush(:seer), :hush_band, :toast(:clown), :ring])
  asked = dinner.hushing.asked
  perform(edit dinner, [:hush(:seer), :hush_band, :toast(:clown)])
  pass(edit dinner, 15)
  expect dinner.hushing.in_force == asked and asked != Quiet {}
  dinner.advance()
  expect dinner.hushing == Hushing()
}

// The ticket's words, kept apart from the code.
data Model { hushed: Set<Guest> = Set(), is_band_hushed: Bool = false, toasted: Guest? = none }

fn Model.lets_through(self, dinner: Dinner, sound: Sound) -> Bool {
  if sound.instrument is :voice(_, place) {
    head = dinner.seating.head_on(place)
    return @toasted == head or (@toasted is none and not @hushed.has(place))
  }

  sound.instrument is :spoon | :cork | :bell or not @is_band_hushed
}

// This is shorter than a ShortWait, so that presses often come within one beat.
type HastyWait = Int where 0 <= it <= 9
type Move = play(Key) | act(Act)

test "hushes and toasts take notes out of an evening, as a plain model does, and change no other" (
  moves: List<(Move, HastyWait)>,
) {
  var dinner = soup(), plain = soup(), asked = Model {}, in_force = Model {}

  // The head that was last toasted in this beat, with the toast that it found.
  var latest: (Guest, Guest?)? = none
  for (move, steps) in moves + List.filled(30, (Move.act(:ring), HastyWait(9))) {
    acts: List<Act> = match move {
      :play(key) => [:press(key), :release(key)]
      :act(act) => [act]
    }

    for event in acts.map(act => some(act)) + List.filled(steps, none) {
      lesson = copy plain.lesson
      if event is some(act) { dinner.apply(act, 0) } else { dinner.advance() }
      match event {
        some(:hush(_) | :hush_band | :toast(_)) if plain.is_closing() => {}
        some(:hush(place)) => if asked.hushed.has(place) {
          asked.hushed.swap_remove(place)
        } else {
          asked.hushed.add(place)
        }
        some(:hush_band) => asked.is_band_hushed = not asked.is_band_hushed
        some(:toast(place)) => {
          head = plain.seating.head_on(place)
          if plain.memory.tune(head).size + plain.memory.keepsakes(head).size == 0 { continue }
          if latest.take() is some((last, found)) and last == head {
            asked.toasted = found
          } else {
            latest = (head, asked.toasted)
            asked.toasted = if asked.toasted == head { none } else { head }
          }
        }
        some(act) => plain.apply(act, 0)
        none => {
          plain.advance()
          if plain.course == :farewell { asked = Model {} }
          if plain.step % 4 == 0 { (in_force, latest) = (copy asked, none) }
        }
      }

      if lesson is some(ended) and plain.lesson is none {
        asked.hushed.swap_remove(ended.body)
        in_force.hushed.swap_remove(ended.body)
        if asked.toasted != ended.head { asked.toasted = none }
        if in_force.toasted != ended.head { in_force.toasted = none }
        latest = none
      }

      expect score.at_step(dinner)
        == score.at_step(plain).filter(sound => in_force.lets_through(plain, sound))
      expect dinner.memory == plain.memory and dinner.flight == plain.flight
    }
  }
}
