import ./hosting { ShortWait, pass, serve, teach, wait_for_landing }

fn keys_of(dinner: Dinner, head: Guest) -> List<Int> {
  dinner.memory.tune(head).map(note => Int(note.key))
}

fn onsets_of(dinner: Dinner, body: Guest) -> List<Int> {
  dinner.body(body).rhythm.hits.map(hit => hit.onset)
}

test "the head learns the notes and the body learns the rhythm, even if they're strangers" {
  var dinner = Dinner()
  serve(edit dinner)
  teach(edit dinner, :juggler, [5, 1, 3], gap: 6)
  expect keys_of(dinner, :strongman) == [5, 1, 3] and keys_of(dinner, :juggler).is_empty()
  expect onsets_of(dinner, :juggler) == [0, 6, 12] and onsets_of(dinner, :strongman).is_empty()
}

test "after a lesson, the next untaught guest listens, and in the end nobody does" {
  var dinner = Dinner()
  teach(edit dinner, :strongman, [1])
  teach(edit dinner, :wire_walker, [1])
  expect dinner.picked == :juggler
  for body in [Guest.juggler, :seer, :clown] { teach(edit dinner, body, [1]) }
  expect dinner.picked is none
}

test "a lesson lasts for as long as a key is held" {
  var dinner = Dinner()
  dinner.apply(:press(3), 0)
  pass(edit dinner, 100)
  expect dinner.lesson is not none
}

test "however a lesson is ended, a note that's still down is as long as it has been held" {
  ending = each(Act.pick(:juggler), :pick(:clown), :pick_nobody, :take_back, :ring)
  (steps, offset, length) =
    each((0, Offset(10), 1), (3, Offset(-51), 2), (3, Offset(50), 4), (40, Offset(0), 16))

  // It's dessert, and Osgood's second lesson can be taken back.
  var dinner = Dinner()
  serve(edit dinner, courses: 4)
  for _ in 0..2 { teach(edit dinner, :strongman, [1]) }
  dinner.apply(:pick(:clown), 0)
  dinner.apply(:press(3), 0)
  pass(edit dinner, steps)
  dinner.apply(ending, offset)
  pass(edit dinner, 8)
  dinner.apply(:release(3), 0)
  expect dinner.body(:clown).rhythm.hits.map(hit => hit.length) == [length]
}

test "a lesson stays with its head when the head is carried off" {
  var dinner = Dinner()
  dinner.apply(:press(3), 0)
  serve(edit dinner)
  dinner.apply(:press(4), 0)
  expect keys_of(dinner, :strongman) == [3, 4] and keys_of(dinner, :wire_walker).is_empty()
}

test "a tune that lands on the picked neck isn't overwritten" {
  var dinner = Dinner()
  teach(edit dinner, :strongman, [1, 2])
  serve(edit dinner)
  dinner.apply(:press(8), 0)
  expect keys_of(dinner, :strongman) == [1, 2]
}

test "a trade lands on a beat and a course on a bar line, and neither can be interrupted" {
  var dinner = Dinner()
  pass(edit dinner, 6)
  dinner.apply(:trade(:seer, :clown), 0)
  dinner.apply(:ring, 0)
  wait_for_landing(edit dinner)
  expect dinner.step == 12 and dinner.course == :soup
  serve(edit dinner)
  expect dinner.step == 32 and dinner.course == :fish
  expect dinner.seating.head_on(:wire_walker) == :seer
}

test "after dessert each head is home, with its own tune and a note from everyone else" {
  var dinner = Dinner()
  for guest in Guest.all { teach(edit dinner, guest, [Key(Int(guest)), 8]) }
  serve(edit dinner, courses: 5)
  for guest in Guest.all {
    expect keys_of(dinner, guest) == [Int(guest), 8]
    lenders = dinner.memory.keepsakes(guest).map(note => note.first_singer)
    expect lenders == Guest.all.filter(other => other != guest)
  }

  dinner.apply(:pick(:seer), 0)
  expect dinner.listener() is none
  pass(edit dinner, 255)
  expect not dinner.is_over()
  dinner.advance()
  expect dinner.is_over()
}

// What each head and each body knows.
data Knowledge { tunes: List<List<Int>>, rhythms: List<Rhythm> }

fn knowledge_of(dinner: Dinner) -> Knowledge {
  Knowledge {
    tunes: Guest.all.map(head => keys_of(dinner, head)),
    rhythms: Guest.all.map(body => dinner.rhythm_so_far(body)),
  }
}

fn with_keys_up(take dinner: Dinner) -> Dinner {
  for key in copy dinner.held_keys { dinner.apply(:release(key), 0) }
  dinner
}

test "taking back undoes the latest lesson that replaced something, and nothing else" (
  moves: List<(Act, Key?, ShortWait)>,
) {
  var dinner = Dinner(), slip: (Int, Int, Knowledge)? = none
  teach(edit dinner, :strongman, [2, 1, 0, 1])
  for (move, key, steps) in moves + [(Act.take_back, none, 0)] {
    var expected = knowledge_of(dinner)
    if move == :take_back
        and slip.take() is some((head, body, before))
        and not dinner.is_closing() {
      expected = knowledge_of(with_keys_up(dinner))  // It ends any lesson.
      if not before.tunes[head].is_empty() { expected.tunes[head] = before.tunes[head] }
      if not before.rhythms[body].hits.is_empty() { expected.rhythms[body] = before.rhythms[body] }
    }

    loans = dinner.memory.loans
    for act in [some(move), key.map(it => Act.press(it))].filter_map(it => it) {
      if act is :press(_) and dinner.lesson is none and dinner.picked is some(place) {
        (head, body, known) = (Int(dinner.seating.head_on(place)), Int(place), knowledge_of(dinner))
        if known.tunes[head].size + known.rhythms[body].hits.size > 0 { slip = (head, body, known) }
      }

      dinner.apply(act, 0)
      if act == :take_back {
        expect knowledge_of(dinner) == expected and dinner.memory.loans == loans
      }
    }

    pass(edit dinner, steps)
  }
}
