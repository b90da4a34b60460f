test "each run of thirty weeks has thirty different crises" (seed: u32) {
  start = each(1, 31)
  expect Set.of(List.filled_by(30, i => crisis(seed, start + i))).size == 30
}

test "orders go wrong about as often as their risk says" {
  gambles = List.filled_by(5000, week => gamble(7, week + 1, :bold))
  for risk in 4..=7 {
    alike = gambles.filter(it => it.risk == risk)
    percent = 100 * alike.count(it => it.roll < it.risk) / alike.size
    expect (percent - 10 * risk).abs() <= 4
  }
}
