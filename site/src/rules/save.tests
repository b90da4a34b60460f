import ./playing

test "a move that's stale or out of turn isn't saved" {
  var save = Save {}
  save.add(:take_blame, Save {})
  save.add(:order(:bold, :surface), Save {})
  save.add(:take_blame, Save {})
  expect save.moves == [:order(:bold, :surface)]
}

test "only a finished reign can set the record" {
  var save = Save { seed: 5, moves: playing.random_moves(5) }
  weeks = save.reign().week
  var abandoned = Save { seed: 5, moves: save.moves[..save.moves.size - 1] }
  save.crown_successor(6, copy save)
  abandoned.crown_successor(6, copy abandoned)
  expect save == Save { seed: 6, longest: weeks } and abandoned.longest == 0
}

test "a move isn't saved from a stale screen, even if it would be allowed now" {
  var save = Save { moves: [:order(:bold, :surface)] }
  save.add(:take_blame, each(Save {}, Save { moves: [:order(:bold, :surface), :take_blame] }))
  expect save.moves.size == 1
}

test "a refused move in a save is skipped, and the reign can go on from there" {
  var save = Save { moves: [:order(:bold, :surface), :take_credit, :blame(:surface, :gild)] }
  save.add(:carry_on, copy save)
  expect save.reign()
    == Save { moves: [:order(:bold, :surface), :blame(:surface, :gild), :carry_on] }.reign()
}
