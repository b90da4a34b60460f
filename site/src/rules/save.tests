import ./playing

test "a move that's stale or out of turn isn't saved" {
  var save = Save {}
  save.add(:take_blame, Save {})
  save.add(:order(:bold, :surface), Save {})
  save.add(:take_blame, Save {})
  expect save.moves == [:order(:bold, :surface)]
}

test "only a finished reign can set the record" {
  var save = Save { seed: 5, moves: playing.random_moves(5) }
  weeks = save.reign().week
  var abandoned = Save { seed: 5, moves: save.moves[..save.moves.size - 1] }
  save.crown_successor(6, copy save)
  abandoned.crown_successor(6, copy abandoned)
  expect save == Save { seed: 6, longest: weeks } and abandoned.longest == 0
}

test "a move isn't saved from a stale screen, even if it would be allowed now" {
  var save = Save { moves: [:order(:bold, :surface)] }
  save.add(:take_blame, each(Save {}, Save { moves: [:order(:bold, :surface), :take_blame] }))
  expect save.moves.size == 1
}

test "a save ends at a refused move, and the next move takes the place of the rest" {
  damaged = Save { moves: [:order(:bold, :surface), :take_credit, :blame(:surface, :gild)] }
  var save = copy damaged
  save.add(:carry_on, damaged)
  expect save == damaged
  save.add(:take_blame, damaged)
  expect save.moves == [:order(:bold, :surface), :take_blame]
}

test "a fall that comes after a refused move doesn't set the record" {
  var save = Save { seed: 5, moves: playing.random_moves(5), longest: 1 }
  save.moves.insert(0, :carry_on)
  save.crown_successor(6, copy save)
  expect save == Save { seed: 6, longest: 1 }
}

test "whatever is saved can be read back" (save: Save) {
  expect read_save(json.encode(save)) == save
}
