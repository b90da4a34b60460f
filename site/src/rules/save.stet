// A reign is saved as its seed and its moves, so whatever is loaded has been through the rules.
import json { Json }
import ./reign { Move, Reign }

// Everyone's first reign opens with a disaster and then a triumph, which shows them both.
const first_seed: u32 = 1406

// `longest` is the most weeks that an earlier reign lasted.
pub data Save { seed: u32 = first_seed, moves: List<Move> = [], longest: Int = 0 }
pub Save is Json

// A move that the rules refuse is skipped. `add` never stores one, so it can only come from a save
// that was edited, or made under other rules.
pub fn Save.reign(self) -> Reign {
  var reign = Reign(@seed)
  for move in @moves { _ = reign.play(move) }
  reign
}

// Tabs share a save, so each change comes with the one that the player had `seen` when they decided
// on it. If that's no longer what's saved, they were deciding about something else.
pub fn Save.add(edit self, move: Move, seen: Save) {
  spec is_taken = old self == seen and seen.reign().allows(move)
  claim @moves == if is_taken { old @moves + [move] } else { old @moves }
  claim @seed == old @seed and @longest == old @longest

  if self == seen and @reign().allows(move) { @moves.push(move) }
}

pub fn Save.crown_successor(edit self, seed: u32, seen: Save) {
  // No reign is thrown away but the one that the player was looking at.
  claim if old self == seen { @seed == seed and @moves.is_empty() } else { self == old self }

  // Only a reign that came to its end can set the record, and the record never falls.
  spec last = (old self).reign()
  spec is_record = old self == seen and last.is_over() and last.week > old @longest
  claim @longest == if is_record { last.week } else { old @longest }

  if self != seen { return }
  reign = @reign()
  if reign.is_over() { @longest = max(@longest, reign.week) }
  @seed = seed
  @moves.clear()
}
