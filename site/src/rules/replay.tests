import json
import ./cast { Guest }
import ./dinner { Act, Dinner, Offset }
import ./hosting { ShortWait }
import ./singing { Sung, sung_by }

fn chorus(dinner: Dinner) -> List<Sung> { Guest.all.filter_map(body => sung_by(dinner, body)) }

test "an evening that's written out and read back sings the same at every step" (
  moves: List<(Act, Offset, ShortWait)>,
) {
  var original = Recording(), heard = List<List<Sung>>()
  for (act, offset, steps) in moves {
    original.apply(act, offset)
    for _ in 0..steps {
      original.advance()
      heard.push(chorus(original.dinner))
    }
  }

  var replay = Replay(json.decode<Evening>(json.encode(original.evening)))
  var heard_again = List<List<Sung>>()
  while not replay.is_finished() {
    is_step = replay.due_cue() is none
    replay.advance()
    if is_step { heard_again.push(chorus(replay.so_far.dinner)) }
  }

  expect heard_again == heard
  expect replay.so_far.dinner == original.dinner
}
