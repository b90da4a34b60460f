test "no two teeth in a reign share a name" (seed: u32) {
  names =
    Post.all.flat_map(post => List.filled_by(50, number => surname(seed, Tooth { post, number })))
  expect Set.of(names).size == names.size
}

test "a roll call reads as English" {
  teeth = Post.all.map(post => Tooth { post, number: 0 })
  expect roll_call(0, teeth[..1]) == "Molar"
  expect roll_call(0, teeth[..3]) == "Molar, Cuspid and Plaque"
}
