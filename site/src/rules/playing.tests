// Whole reigns, played at random, for other tests to look at.
import random
import ./acts { Approach }
import ./jaw { Post }
import ./reign { Disposal, Move, Reign }
import ./save { Save }

// Returns where some moves lead, and fails the test if one of them is refused.
pub fn played(reign: Reign, moves: [Move]) -> Reign {
  var next = copy reign
  for move in moves { expect next.play(move) }

  next
}

// Only a save can have a flossing at the old price, so those are left out unless they're asked for.
pub fn allowed_moves(reign: Reign, has_old_floss: Bool = false) -> List<Move> {
  var moves: List<Move> = [:take_credit, :take_blame, :carry_on]
  for post in Post.all {
    moves.extend([:give_credit(post), :floss(post)])
    if has_old_floss { moves.push(:old_floss(post)) }
    for approach in Approach.all { moves.push(:order(approach, post)) }
    for disposal in Disposal.all { moves.push(:blame(post, disposal)) }
  }

  for tooth in reign.jaw.shed + reign.jaw.cabinet() { moves.push(:cap(tooth)) }
  for week in 0..=reign.week + 1 { moves.extend([:xray(week), :confess(week)]) }

  moves.filter(move => reign.allows(move))
}

fn moves_without_dentist(reign: Reign) -> List<Move> {
  if reign.stage == :aftermath { [:carry_on] } else { allowed_moves(reign) }
}

pub fn random_moves(seed: u32) -> List<Move> {
  var reign = Reign(seed), rng = random.new(seed), moves = List<Move>()
  while not reign.is_over() {
    move = rng.choice(moves_without_dentist(reign)) else panic("a reigning king has no move")
    _ = reign.play(move)
    moves.push(move)
  }

  moves
}

// Random reigns are short, and seldom see a second medal or a second cover-up. This king looks at
// three moves, and takes the one that leaves him best off, so he lasts longer. If he
// `sees_dentist`, he does as he pleases after each verdict.
pub fn careful_moves(
  seed: u32,
  sees_dentist: Bool = false,
  has_old_floss: Bool = false,
) -> List<Move> {
  var reign = Reign(seed), rng = random.new(seed), moves = List<Move>()
  while not reign.is_over() {
    is_whim = sees_dentist and reign.stage == :aftermath
    allowed = if is_whim {
      allowed_moves(reign, has_old_floss: has_old_floss)
    } else {
      moves_without_dentist(reign)
    }

    move = rng.sample(allowed, if is_whim { 1 } else { min(3, allowed.size) })
        .max_by(it => prospects(reign, it))
      else panic("a reigning king has no move")
    _ = reign.play(move)
    moves.push(move)
  }

  moves
}

fn prospects(reign: Reign, move: Move) -> Int {
  after = played(reign, [move])
  if after.is_over() { return -100 }
  if after.stage == :blame { after.majesty - after.scandal() } else { after.majesty }
}

// Returns each position of a careful king's reign, up to his last move.
pub fn careful_positions(seed: u32) -> List<Reign> {
  var reign = Reign(seed), all = List<Reign>()
  for move in careful_moves(seed, sees_dentist: each(false, true)) {
    all.push(reign)
    expect reign.play(move)
  }

  all
}

// Returns the first wanted position that a king reaches by playing at random.
pub fn first_where(is_wanted: fn(Reign) -> Bool) -> Save {
  for seed in 0..500 {
    whole = Save { seed: u32(seed), moves: random_moves(u32(seed)) }
    if stops(whole, is_wanted).first() is some(save) { return save }
  }

  panic("no reign reached that position")
}

// Returns any wanted position that a careful king reaches, who sees his dentist.
pub fn drawn_where(draw: u32, is_wanted: fn(Reign) -> Bool) -> Save {
  var rng = random.new(draw)
  loop {
    seed = u32(rng.below(Int(u32.max_value())))
    whole = Save { seed, moves: careful_moves(seed, sees_dentist: true) }
    if rng.choice(stops(whole, is_wanted)) is some(save) { return save }
  }
}

// Returns the save as it was after each move that led to a wanted position.
fn stops(whole: Save, is_wanted: fn(Reign) -> Bool) -> List<Save> {
  var reign = Reign(whole.seed), found = List<Save>()
  for turn, move in whole.moves {
    expect reign.play(move)
    if is_wanted(reign) { found.push(Save { ..whole, moves: whole.moves[..=turn] }) }
  }

  found
}
