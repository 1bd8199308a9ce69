import ./dinner { Act }
import ./evening { Cue }

const one_note = `{"edition":1,"saved_at":"2027-01-08T19:00:00Z","evening":{"cues":[{"wait":0,"offset":0,"act":{"press":8}}],"tail":3}}`

expect from_file(one_note)?.evening.note_count() == 1

test "a file from another edition, or with a key or a time that can't be, is refused" {
  (good, bad) =
    each((`"edition":1`, `"edition":2`), (`"press":8`, `"press":9`), (`"wait":0`, `"wait":-1`))
  expect from_file(one_note.replace(good, bad)) is none
}

test "a file of the first edition still names the same acts and guests" {
  (written, act) = each(
    (`{"pick":"strongman"}`, Act.pick(:strongman)),
    (`"pick_nobody"`, Act.pick_nobody),
    (`{"press":0}`, Act.press(0)),
    (`{"release":8}`, Act.release(8)),
    (`{"trade":["juggler","seer"]}`, Act.trade(:juggler, :seer)),
    (`{"trade":["wire_walker","clown"]}`, Act.trade(:wire_walker, :clown)),
    (`"ring"`, Act.ring),
  )
  file = one_note
    .replace(`{"press":8}`, written)
    .replace(`"wait":0,"offset":0`, `"wait":5,"offset":-100`)
  expect from_file(file)?.evening == Evening { cues: [Cue { wait: 5, offset: -100, act }], tail: 3 }
}

test "a file is read as the edition that it names, if this page knows it" {
  (named, read_as) = each((1, some(1)), (2, some(2)), (3, some(3)), (4, some(4)), (5, none))
  file = one_note
    .replace(`"edition":1`, `"edition":` + "{named}")
    .replace(`"tail":3`, `"tail":3,"edition":` + "{named}")
  expect from_file(file).map(saved => Int(saved.evening.edition)) == read_as
}

expect from_file(one_note)?.evening.edition == 1
