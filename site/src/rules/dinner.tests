import ./hosting { pass, serve, teach, wait_for_landing }

fn keys_of(dinner: Dinner, head: Guest) -> List<Int> {
  dinner.memory.tune(head).map(note => Int(note.key))
}

fn onsets_of(dinner: Dinner, body: Guest) -> List<Int> {
  dinner.body(body).rhythm.hits.map(hit => hit.onset)
}

test "the head learns the notes and the body learns the rhythm, even if they're strangers" {
  var dinner = Dinner()
  serve(edit dinner)
  teach(edit dinner, :juggler, [5, 1, 3], gap: 6)
  expect keys_of(dinner, :strongman) == [5, 1, 3] and keys_of(dinner, :juggler).is_empty()
  expect onsets_of(dinner, :juggler) == [0, 6, 12] and onsets_of(dinner, :strongman).is_empty()
}

test "after a lesson, the next untaught guest listens, and in the end nobody does" {
  var dinner = Dinner()
  teach(edit dinner, :strongman, [1])
  teach(edit dinner, :wire_walker, [1])
  expect dinner.picked == :juggler
  for body in [Guest.juggler, :seer, :clown] { teach(edit dinner, body, [1]) }
  expect dinner.picked is none
}

test "a lesson lasts for as long as a key is held" {
  var dinner = Dinner()
  dinner.apply(:press(3), 0)
  pass(edit dinner, 100)
  expect dinner.lesson is not none
}

test "a lesson stays with its head when the head is carried off" {
  var dinner = Dinner()
  dinner.apply(:press(3), 0)
  serve(edit dinner)
  dinner.apply(:press(4), 0)
  expect keys_of(dinner, :strongman) == [3, 4] and keys_of(dinner, :wire_walker).is_empty()
}

test "a tune that lands on the picked neck isn't overwritten" {
  var dinner = Dinner()
  teach(edit dinner, :strongman, [1, 2])
  serve(edit dinner)
  dinner.apply(:press(8), 0)
  expect keys_of(dinner, :strongman) == [1, 2]
}

test "a trade lands on a beat and a course on a bar line, and neither can be interrupted" {
  var dinner = Dinner()
  pass(edit dinner, 6)
  dinner.apply(:trade(:seer, :clown), 0)
  dinner.apply(:ring, 0)
  wait_for_landing(edit dinner)
  expect dinner.step == 12 and dinner.course == :soup
  serve(edit dinner)
  expect dinner.step == 32 and dinner.course == :fish
  expect dinner.seating.head_on(:wire_walker) == :seer
}

test "after dessert each head is home, with its own tune and a note from everyone else" {
  var dinner = Dinner()
  for guest in Guest.all { teach(edit dinner, guest, [Key(Int(guest)), 8]) }
  serve(edit dinner, courses: 5)
  for guest in Guest.all {
    expect keys_of(dinner, guest) == [Int(guest), 8]
    lenders = dinner.memory.keepsakes(guest).map(note => note.first_singer)
    expect lenders == Guest.all.filter(other => other != guest)
  }

  dinner.apply(:pick(:seer), 0)
  expect dinner.listener() is none
  pass(edit dinner, 255)
  expect not dinner.is_over()
  dinner.advance()
  expect dinner.is_over()
}
