const limping = Rhythm {
  hits: [Hit { onset: 0, length: 9 }, Hit { onset: 6, length: 2 }, Hit { onset: 16, length: 20 }],
}

test "a rhythm comes round after whole bars, and goes on counting" {
  expect limping.round_steps() == 32
  expect limping.stroke_at(6) == Stroke { hit: 1, count: 1, length: 2 }
  expect limping.stroke_at(38) == Stroke { hit: 1, count: 4, length: 2 }
  expect limping.stroke_at(7) is none and limping.stroke_at(-32) is none
}

test "a long note stops for the next one, even if that's in the next round" {
  expect limping.stroke_at(0)?.length == 6
  expect limping.stroke_at(16)?.length == 16
}

expect Rhythm {}.stroke_at(0) is none
expect Rhythm.plain(3).hits.map(hit => hit.onset) == [0, 4, 8]
