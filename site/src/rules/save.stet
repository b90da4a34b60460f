// A reign is saved as its seed and its moves, so whatever is loaded has been through the rules.
import json { Json }
import ./reign { Move, Reign }

// Everyone's first reign opens with a disaster and then a triumph, which shows them both.
const first_seed: u32 = 1406

// `longest` is the most weeks that an earlier reign lasted.
pub data Save { seed: u32 = first_seed, moves: List<Move> = [], longest: Int = 0 }
pub Save is Json

pub fn Save.reign(self) -> Reign {
  var reign = Reign(@seed)
  for move in @moves { _ = reign.play(move) }
  reign
}

// `turn` is how many moves the player had seen, so a move chosen from a stale screen is dropped.
pub fn Save.add(edit self, move: Move, turn: Int) {
  if turn == @moves.size and @reign().allows(move) { @moves.push(move) }
}

pub fn Save.crown_successor(edit self, seed: u32) {
  reign = @reign()
  if reign.is_over() { @longest = max(@longest, reign.week) }
  @seed = seed
  @moves.clear()
}
