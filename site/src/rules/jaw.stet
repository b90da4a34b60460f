// The rows of teeth: who holds each post, who waits behind them, and who has gone.

// A row is one minister and three deputies.
pub const row_depth = 4

pub table Post | title: Str {
  treasury     | "Treasury"
  defense      | "Defense"
  tides        | "Tides"
  food         | "Food"
  surface      | "Surface"
}

// The teeth of each row are numbered from 0, in the order in which they grow.
pub data Tooth { post: Post, number: Int }

pub fn Tooth.next_in_row(self) -> Tooth { Tooth { post: @post, number: @number + 1 } }

// A jaw only records who has been shed, since everyone else's place follows from that.
pub type Jaw { pub readonly shed: List<Tooth> }
  // Whoever has been shed is past the front of their row, and so has no seat in it.
  claim every tooth in @shed {
    tooth.number < @shed.count(other => other.post == tooth.post)
  }

pub fn Jaw.new() -> Jaw { Jaw { shed: [] } }

pub fn Jaw.minister(self, post: Post) -> Tooth {
  claim not @shed.has(result)

  Tooth { post, number: @shed.count(other => other.post == post) }
}

// This is 0 for a minister, 1 for the first deputy, and negative for someone who has been shed.
pub fn Jaw.depth(self, tooth: Tooth) -> Int { tooth.number - @minister(tooth.post).number }

pub fn Jaw.seats(self, tooth: Tooth) -> Bool {
  claim if @shed.has(tooth) { not result }

  front = @minister(tooth.post).number
  front <= tooth.number < front + row_depth
}

// The minister comes first, and then the deputies in the order in which they'll succeed.
pub fn Jaw.row(self, post: Post) -> List<Tooth> {
  claim every tooth: Tooth { result.has(tooth) == (tooth.post == post and @seats(tooth)) }
  claim result.size == row_depth and result[0] == @minister(post)

  front = @minister(post).number
  List.filled_by(row_depth, depth => Tooth { post, number: front + depth })
}

pub fn Jaw.cabinet(self) -> List<Tooth> {
  claim every tooth: Tooth { result.has(tooth) == (tooth == @minister(tooth.post)) }

  Post.all.map(post => @minister(post))
}

// The row moves forward, and a new tooth grows at the back of it.
pub fn Jaw.dismiss(edit self, post: Post) {
  claim @shed == old @shed + [old @minister(post)]
  claim @minister(post) == (old @minister(post)).next_in_row()
  claim @row(post)[..row_depth - 1] == (old self).row(post)[1..]
  claim every other: Post {
    other == post or @minister(other) == (old self).minister(other)
  }

  @shed.push(@minister(post))
}
