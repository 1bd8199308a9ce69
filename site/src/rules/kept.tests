import ./dinner { Offset }
import ./evening { Cue }
import ./hosting { ShortWait }

const noon = Moment.from_seconds(1_799_409_600)

test "a file that's made in pieces has the whole evening, which reopens with no key down" (
  moves: List<(Act, Offset, ShortWait, Bool)>,
  waiting_moves: List<Act>,
) {
  var recording = Recording(), cues = "", cue_count: Size = 0
  for (act, offset, steps, is_kept) in moves {
    recording.apply(act, offset)
    for _ in 0..steps { recording.advance() }
    if not is_kept { continue }

    cues.add(cues_from(recording.evening, cue_count))
    cue_count = recording.evening.cues.size
    (before, after) = frame(recording, noon, waiting_moves)
    kept = from_file(before + cues + after) else panic("it can be read")
    expect kept.evening == recording.evening
    expect kept.moved_at == noon and kept.waiting_moves == waiting_moves

    reopened = kept.reopen()
    expect reopened.evening.cues[..cue_count] == recording.evening.cues
    expect reopened.evening.cues[cue_count..].all(cue => cue.act is :release(_))
    expect reopened.dinner.step == recording.dinner.step
    expect reopened.dinner.held_keys.is_empty() or reopened.dinner.is_over()
  }
}

const one_note = `{"moved_at":"2027-01-08T12:00:00.000Z","waiting_moves":["ring"],"steps":5,`
  + `"evening":{"edition":3,"cues":[{"wait":2,"offset":0,"act":{"press":8}}],"tail":3}}`

expect from_file(one_note)?.evening
  == Evening { edition: 3, cues: [Cue { wait: 2, offset: 0, act: :press(8) }], tail: 3 }

test "a damaged file isn't read, even if it's only a time that's wrong" {
  (good, bad) = each(
    (`"press":8`, `"press":9`),
    (`"wait":2`, `"wait":9000000000000000`),
    (`"tail":3`, `"tail":9000000000000000`),
    (`"edition":`, `"edition":9`),
    ("]", ""),
  )
  expect from_file(one_note.replace(good, bad)) is none
}
