expect places(0, 0).is_empty()
expect places(3, 0) == [0, 1, 2]
expect places(0, 2) == [0, 1]
expect places(4, 2) == [0, 1, 2, 3, 0, 4, 2, 5]
expect places(1, 3) == [0, 1, 2, 3]

test "a verse opens with the whole tune, and has each keepsake just once" {
  tune_size = each(0..=16)
  keepsake_count = each(0..=4)
  verse = places(tune_size, keepsake_count)
  for i in 0..tune_size { expect verse[i] == i }
  for i in 0..keepsake_count { expect verse.count(place => place == tune_size + i) == 1 }
  expect verse.all(place => 0 <= place < tune_size + keepsake_count)
  expect tune_size == 0 or verse.size % tune_size == 0
}
