test "each run of thirty weeks has thirty different crises" (seed: u32) {
  start = each(1, 31)
  expect Set.of(List.filled_by(30, i => crisis(seed, start + i))).size == 30
}

test "orders go wrong about as often as their risk says" {
  gambles = List.filled_by(5000, week => gamble(7, week + 1, :bold))
  for risk in 4..=7 {
    alike = gambles.filter(it => it.risk == risk)
    percent = 100 * alike.count(it => it.roll < it.risk) / alike.size
    expect (percent - 10 * risk).abs() <= 4
  }
}

// Saves rely on this, and few reigns last long enough to show it.
test "the second deal of crises, and its luck, are as they have always been" {
  weeks = List.filled_by(6, i => 31 + 5 * i)
  expect weeks.map(week => "{crisis(1406, week).post.name} {crisis(1406, week).number}").join(", ")
    == "tides 5, surface 1, surface 3, treasury 4, surface 2, defense 3"
  expect weeks.map(week => gamble(1406, week, :bold)).map(it => "{it.roll}/{it.risk}").join(" ")
    == "7/6 2/6 6/5 6/4 7/4 2/7"
}
