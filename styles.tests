test "each built-in style takes a few hundred bytes at most" {
  for bytes in [pop_bytes, waltz_bytes, shuffle_bytes, bossa_bytes] { expect bytes.size <= 400 }
}

test "they load, in their documented order" {
  expect all().map(style => Int(style.tempo())) == [112, 144, 126, 132]
  expect all().map(style => Int(style.beats_per_bar())) == [4, 3, 4, 4]
}
