// A reign is saved as its seed and its moves, so whatever is loaded has been through the rules.
import json { Json }
import ./reign { Move, Reign }

// Everyone's first reign opens with a disaster and then a triumph, which shows them both.
const first_seed: u32 = 1406

// `longest` is the most weeks that an earlier reign lasted.
pub data Save { seed: u32 = first_seed, moves: List<Move> = [], longest: Int = 0 }
pub Save is Json

// A move that the rules refuse is skipped. `add` never stores one, so it can only come from a save
// that was edited, or made under other rules.
pub fn Save.reign(self) -> Reign {
  var reign = Reign(@seed)
  for move in @moves { _ = reign.play(move) }
  reign
}

// `turn` is how many moves the player had seen, so a move chosen from a stale screen is dropped.
pub fn Save.add(edit self, move: Move, turn: Int) {
  spec is_taken = turn == old @moves.size and (old self).reign().allows(move)
  claim @moves == if is_taken { old @moves + [move] } else { old @moves }
  claim @seed == old @seed and @longest == old @longest

  if turn == @moves.size and @reign().allows(move) { @moves.push(move) }
}

pub fn Save.crown_successor(edit self, seed: u32) {
  claim @seed == seed and @moves.is_empty()

  // Only a reign that came to its end can set the record, and the record never falls.
  spec last = (old self).reign()
  claim @longest
    == if last.is_over() and last.week > old @longest { last.week } else { old @longest }

  reign = @reign()
  if reign.is_over() { @longest = max(@longest, reign.week) }
  @seed = seed
  @moves.clear()
}
