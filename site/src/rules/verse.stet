// The order in which a head sings what it knows.

// A head sings its tune as it was taught. If it has keepsakes, it then sings an answer: the tune
// again, with the keepsakes standing in for evenly spaced notes. The answer is a whole number of
// tunes long, so a head that has come home still fits its own body's rhythm.
//
// The result has a place for each note of the verse, which is a position in `tune + keepsakes`.
pub fn places(tune_size: Size, keepsake_count: Size) -> List<Int> {
  claim result.is_empty() == (tune_size + keepsake_count == 0)
  claim every place in result { 0 <= place < tune_size + keepsake_count }

  // The whole tune comes first. After that it goes round in order, except where a keepsake stands
  // in.
  claim result.size >= tune_size and every i in 0..tune_size { result[i] == i }
  claim every i, place in result { place >= tune_size or place == i % tune_size }

  // No keepsake is left out.
  claim every kept in 0..keepsake_count { result.has(tune_size + kept) }

  if tune_size == 0 { return List.filled_by(keepsake_count, i => i) }

  answer_size = keepsake_count.ceil_div(tune_size) * tune_size
  var verse = List.filled_by(tune_size + answer_size, i => i % tune_size)
  for keepsake in 0..keepsake_count {
    verse[tune_size + (keepsake + 1) * answer_size / keepsake_count - 1] = tune_size + keepsake
  }

  verse
}
