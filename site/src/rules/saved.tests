const one_note = `{"edition":1,"saved_at":"2027-01-08T19:00:00Z","evening":{"cues":[{"wait":0,"offset":0,"act":{"press":8}}],"tail":3}}`

expect from_file(one_note)?.evening.note_count() == 1

test "a file from another edition, or with a key or a time that can't be, is refused" {
  (good, bad) =
    each((`"edition":1`, `"edition":2`), (`"press":8`, `"press":9`), (`"wait":0`, `"wait":-1`))
  expect from_file(one_note.replace(good, bad)) is none
}
