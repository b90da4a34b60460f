// All the luck in a reign. It follows from the seed, so reloading the page changes none of it.
import random
import ./acts { Approach }
import ./jaw { Post }

pub const crises_per_post = 6

pub data Crisis { post: Post, number: Int }

// Crises are dealt like cards, so none comes again until all of them have been seen.
pub fn crisis(seed: u32, week: Int) -> Crisis {
  var deck =
    Post.all.flat_map(post => List.filled_by(crises_per_post, number => Crisis { post, number }))

  // The deals use the negative streams, since the weeks' gambles have the others.
  var rng = random.stream(seed, -1 - (week - 1) / deck.size)
  rng.shuffle(edit deck)
  deck[(week - 1).floor_mod(deck.size)]
}

// An order goes wrong if its `roll`, from 0 to 9, is less than its risk.
pub data Gamble { risk: Int, roll: Int }

pub fn gamble(seed: u32, week: Int, approach: Approach) -> Gamble {
  var rng = random.stream(seed, week * Approach.all.size + Int(approach))
  Gamble { risk: approach.risk + rng.between(-2, 1), roll: rng.below(10) }
}
