// A reign is saved as its seed and its moves, so whatever is loaded has been through the rules.
import json { Json }
import ./reign { Move, Reign }

// Everyone's first reign opens with a disaster and then a triumph, which shows them both.
const first_seed: u32 = 1406

// `longest` is the most weeks that an earlier reign lasted.
pub data Save { seed: u32 = first_seed, moves: List<Move> = [], longest: Int = 0 }
pub Save is Json

// Save's defaults are for a new player. In a stored text, they would pass off another reign as the
// one that was saved, so it has to give these fields itself.
data Essentials is Json { seed: u32, moves: List<Move> }

pub fn read_save(text: Str) -> Save? {
  _ = try json.try_decode<Essentials>(text)
  json.try_decode<Save>(text)
}

// A position, and how many of a save's moves it took to get there.
pub data Replay { reign: Reign, turn: Size }

// Returns where these moves lead when all of them are played in order, or none if one is refused.
// Only claims call it. It isn't a spec function, since those can't assume that `play` returns.
fn reached(seed: u32, moves: [Move]) -> Reign? {
  move = moves.last() else return Reign(seed)
  var reign = try reached(seed, moves[..moves.size - 1])
  if reign.play(move) { reign } else { none }
}

// Stops at the first move that the rules refuse, since the later ones were made in a position that
// can't be reached. `add` never stores such a move, so it can only come from a damaged save.
pub fn Save.replay(self) -> Replay {
  // The player got here by the save's first moves, in order and with none skipped.
  claim result.turn <= @moves.size and reached(@seed, @moves[..result.turn]) == result.reign

  // Nothing but a refused move cuts a replay short.
  claim result.turn == @moves.size or not result.reign.allows(@moves[result.turn])

  var reign = Reign(@seed)
  for turn, move in @moves {
    invariant reached(@seed, @moves[..turn]) == reign

    if not reign.play(move) { return Replay { reign, turn } }
  }

  Replay { reign, turn: @moves.size }
}

pub fn Save.reign(self) -> Reign { @replay().reign }

// Tabs share a save, so each change comes with the one that the player had `seen` when they decided
// on it. If that's no longer what's saved, they were deciding about something else.
pub fn Save.add(edit self, move: Move, seen: Save) {
  spec is_taken = old self == seen and seen.reign().allows(move)
  claim @moves == if is_taken { seen.moves[..seen.replay().turn] + [move] } else { old @moves }
  claim @seed == old @seed and @longest == old @longest

  // Once a move is saved, the whole save can be played, whatever state it was in before.
  claim if is_taken { reached(@seed, @moves) is not none }

  if self != seen { return }
  Replay { reign, turn } = @replay()
  if not reign.allows(move) { return }
  @moves.truncate(turn)
  @moves.push(move)
}

pub fn Save.crown_successor(edit self, seed: u32, seen: Save) {
  // No reign is thrown away but the one that the player was looking at.
  claim if old self == seen { @seed == seed and @moves.is_empty() } else { self == old self }

  // Only a reign that came to its end can set the record, and the record never falls.
  spec last = (old self).reign()
  spec is_record = old self == seen and last.is_over() and last.week > old @longest
  claim @longest == if is_record { last.week } else { old @longest }

  if self != seen { return }
  reign = @reign()
  if reign.is_over() { @longest = max(@longest, reign.week) }
  @seed = seed
  @moves.clear()
}
