fn lesson_at(now: Int) -> Lesson { Lesson(:clown, :clown, now) }

test "a loosely played phrase is rounded to steps, counting from its first note" {
  var lesson = lesson_at(1040)
  for (key, down, up) in [(Key(2), 1040, 1060), (Key(3), 1460, 1750), (Key(2), 1810, 2430)] {
    expect lesson.press(key, down)
    lesson.release(key, up)
  }

  expect lesson.rhythm.hits.map(hit => (hit.onset, hit.length)) == [(0, 1), (4, 3), (8, 6)]
}

test "a chord is spread out, and letting go of an earlier key doesn't end the latest note" {
  var lesson = lesson_at(0)
  expect lesson.press(0, 0) and lesson.press(2, 5) and lesson.press(4, 9)
  lesson.release(0, 300)
  lesson.release(4, 900)
  expect lesson.rhythm.hits.map(hit => hit.onset) == [0, 1, 2]
  expect lesson.rhythm.hits[2].length == 7
}

test "a phrase has room for sixteen notes" {
  var lesson = lesson_at(0)
  for i in 0..16 { expect lesson.press(1, i * 100) }
  expect not lesson.has_overflowed
  expect not lesson.press(1, 1600)
  expect lesson.has_overflowed
}

test "a phrase has room for four bars" {
  var lesson = lesson_at(0)
  expect lesson.press(1, 0) and lesson.press(1, 6300)
  expect not lesson.press(1, 6400)
}

test "a phrase ends where it began in the bar, once two beats have been silent" {
  var lesson = lesson_at(630)
  expect lesson.press(1, 630)
  lesson.release(1, 1400)
  expect not lesson.is_over(21) and lesson.is_over(22) and not lesson.is_over(23)
  expect lesson.ends_at() == 22
  lesson.release(1, 1401)
  expect not lesson.is_over(22) and lesson.is_over(38) and lesson.ends_at() == 38
}
