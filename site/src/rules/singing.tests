import ./hosting { pass, serve, teach, wait_for_landing }

// What a body sings over the next steps, as "step:key" and the initial of the note's first singer.
fn listen(edit dinner: Dinner, body: Guest, steps: Int) -> Text {
  var heard = List<Text>()
  for step in 0..steps {
    if sung_by(dinner, body) is some(sung) {
      heard.push("{step}:{sung.note.key}{sung.note.first_singer.title.first_bytes(1)}")
    }

    dinner.advance()
  }

  heard.join(" ")
}

fn trade(edit dinner: Dinner) {
  dinner.apply(:trade(:strongman, :juggler), 0)
  wait_for_landing(edit dinner)
}

fn slow_and_quick() -> Dinner {
  var dinner = Dinner()
  teach(edit dinner, :strongman, [0, 1], gap: 8)
  teach(edit dinner, :juggler, [5, 6, 7], gap: 1)
  dinner
}

test "a guest sings the phrase back, and carries on while the next is taught" {
  var dinner = Dinner()
  teach(edit dinner, :strongman, [2, 4, 3], gap: 3)
  dinner.apply(:press(8), 0)
  expect listen(edit dinner, :strongman, 20) == "0:2O 3:4O 6:3O 16:2O 19:4O"
  expect listen(edit dinner, :juggler, 20) == ""
}

test "the strongman's shoulders heave out the juggler's tune, with one of his own notes in it" {
  var dinner = slow_and_quick()
  trade(edit dinner)
  expect listen(edit dinner, :strongman, 49) == "0:5P 8:6P 16:7P 24:5P 32:6P 40:0O 48:5P"
}

test "a tune comes home whole, and then answers with its keepsake" {
  var dinner = slow_and_quick()
  trade(edit dinner)
  trade(edit dinner)
  expect listen(edit dinner, :juggler, 32) == "0:5P 1:6P 2:7P 16:5P 17:6P 18:0O"
}

test "an untaught body keeps plain time" {
  var dinner = Dinner()
  teach(edit dinner, :strongman, [2, 4, 3], gap: 1)
  trade(edit dinner)
  expect listen(edit dinner, :juggler, 17) == "0:2O 4:4O 8:3O 16:2O"
}

test "a voice fades on the road, while those at the table sing on" {
  var dinner = slow_and_quick()
  serve(edit dinner, courses: 5)
  pass(edit dinner, 128)
  for loudness in [100, 75, 50, 25] {
    expect sung_by(dinner, :strongman)?.loudness == loudness
    pass(edit dinner, 8)
  }

  expect sung_by(dinner, :juggler)?.loudness == 100
  expect listen(edit dinner, :strongman, 32) == ""
}

test "a phrase keeps its place in the bar when a course is served" {
  var dinner = Dinner()
  pass(edit dinner, 6)
  teach(edit dinner, :seer, [3])
  serve(edit dinner, courses: 5)
  expect listen(edit dinner, :seer, 16) == "6:3V"
}

test "a guest whose lesson is cut short on the bar line still starts from the first note" {
  var dinner = Dinner()
  dinner.apply(:press(2), 0)
  pass(edit dinner, 4)
  dinner.apply(:press(5), 0)
  pass(edit dinner, 12)
  dinner.apply(:pick(:clown), 0)
  dinner.advance()
  expect listen(edit dinner, :strongman, 20) == "15:2O 19:5O"
}

test "a phrase of four bars gets to its keepsake before its singer leaves" {
  var dinner = Dinner()
  teach(edit dinner, :strongman, [0])
  pass(edit dinner, 8)
  teach(edit dinner, :seer, [1, 2, 3, 4, 5, 6, 7, 8], gap: 8)
  serve(edit dinner, courses: 5)
  expect listen(edit dinner, :seer, 144).contains("128:0O")
  expect dinner.whereabouts(:seer) == :walking(0)
}

type NoteCount = Int where 1 <= it <= 16
type Gap = Int where 1 <= it <= 60
type Doing = lesson(Guest, NoteCount, Gap) | swap(Guest, Guest)
type Doings = List<Doing> where it.size <= 8

test "every head sings all its notes at home, before anyone leaves" (doings: Doings) {
  var dinner = Dinner()
  for doing in doings {
    match doing {
      :lesson(body, count, gap) =>
        teach(edit dinner, body, List.filled(count, notes.Key(3)), gap: gap)
      :swap(a, b) => dinner.apply(:trade(a, b), 0)
    }

    wait_for_landing(edit dinner)
  }

  serve(edit dinner, courses: 5)
  var heard = Set<(Guest, Int)>()
  while Guest.all.all(guest => dinner.whereabouts(guest) == :seated) {
    // The slowest verse has 32 notes, on a body that plays two in four bars and comes in late.
    expect dinner.step - dinner.served_at < 65 * 16
    for guest in Guest.all {
      if sung_by(dinner, guest) is some(sung) { heard.add((guest, sung.place)) }
    }

    dinner.advance()
  }

  for guest in Guest.all {
    known = dinner.memory.tune(guest) + dinner.memory.keepsakes(guest)
    for place in 0..known.size { expect heard.has((guest, place)) }
  }
}
