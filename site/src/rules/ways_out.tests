import ./playing

test "the ways out that the king is told of are the ones that he really has" (seed: u32) {
  set_time_limit(120s)
  for reign in playing.careful_positions(seed).filter(it => it.stage == :blame) {
    survived =
      playing.allowed_moves(reign).filter(move => not playing.played(reign, [move]).is_over())

    posts =
      Post.all.filter(post => survived.any(move => move is :blame(blamed, _) and blamed == post))

    for picked in Post.all {
      is_cornered = not survived.has(:take_blame) and not posts.has(picked)
      expect ways_out(reign.as_told(), picked)
        == if is_cornered { posts.map(post => reign.jaw.minister(post)) } else { [] }
    }
  }
}
