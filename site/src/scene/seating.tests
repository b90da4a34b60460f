import ../rules/playing
import ../rules/save { Save }

test "each tooth is drawn once: in its seat, on the seabed or down the throat" (seed: u32) {
  reign = Save { seed, moves: playing.random_moves(seed) }.reign()
  all = places(reign)
  expect all.size == 20 + reign.jaw.shed.size and Set.of(all.map(it => it.tooth)).size == all.size

  for place in all {
    expect place.fate == reign.chronicle.departure(place.tooth)?.deed
    match place.fate {
      none => expect place.spot == seat(place.tooth.post, reign.jaw.depth(place.tooth))
      some(:swallowed) => expect place.spot == throat
      some(_) => expect place.spot.y > 700
    }
  }
}
