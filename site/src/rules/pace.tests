import ./dinner { Act, Dinner, Offset }
import ./hosting { ShortWait, pass, serve, teach }
import ./score

fn previous_pace(dinner: Dinner) -> Pace { dinner.previous_step?.pace else dinner.pacing.in_force }

test "the latest choice comes into force on the next bar line" {
  var dinner = Dinner()
  pass(edit dinner, each(0, 5, 15))
  for pace in [Pace.brisk, :slow] { dinner.apply(:pace(pace), 0) }
  while dinner.step < 16 {
    expect dinner.pacing == Pacing { asked: :slow, in_force: :steady }
      and previous_pace(dinner) == :steady
    dinner.advance()
  }

  expect dinner.pacing == Pacing.at(:slow) and previous_pace(dinner) == :steady
  dinner.advance()
  expect dinner.pacing == Pacing.at(:slow) and previous_pace(dinner) == :slow
}

test "an evening begins at its pace without waiting, and can't begin again" {
  var dinner = Dinner()
  dinner.apply(:begin_at(:brisk), 0)
  dinner.advance()
  dinner.apply(:begin_at(:slow), 0)
  expect dinner.pacing == Pacing.at(:brisk) and previous_pace(dinner) == :brisk
}

test "the pace lasts through every course, and can still be changed on the road" {
  var dinner = Dinner()
  dinner.apply(:pace(:slow), 0)
  serve(edit dinner, courses: 5)
  pass(edit dinner, 100)
  expect dinner.pacing == Pacing.at(:slow) and previous_pace(dinner) == :slow
  expect dinner.whereabouts(:seer) == :walking(4)
  dinner.apply(:pace(:brisk), 0)
  pass(edit dinner, 12)
  expect dinner.pacing.in_force == :brisk
}

test "each step has the notes that it would have had at Steady" (
  moves: List<(Pace, Act, Offset, ShortWait)>,
) {
  var steady = Dinner()
  teach(edit steady, :strongman, [2, 1, 0, 1])
  var paced = copy steady
  for (pace, act, offset, steps) in moves {
    paced.apply(:pace(pace), offset)
    paced.apply(act, offset)
    if not act.is_pacing() { steady.apply(act, offset) }
    for _ in 0..steps {
      paced.advance()
      steady.advance()
      expect score.at_step(paced) == score.at_step(steady) and paced.memory == steady.memory
    }
  }

  expect steady.pacing == Pacing.at(:steady) and previous_pace(steady) == :steady
}
