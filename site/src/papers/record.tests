import ../rules/playing

test "the record calls a buried disaster a triumph until it's found or the king falls" (seed: u32) {
  set_time_limit(120s)
  var reign = Reign(seed)
  for move in playing.careful_moves(seed, sees_dentist: each(false, true)) {
    expect reign.play(move)
    told = reign.as_told()
    for index, act in reign.acts {
      expect entry(told, index).outcome == match act.outcome {
        :triumph => "Triumph"
        :disaster => "Disaster"
        :exposed => "Cover-up"
        :confessed => "Confessed"
        :found => "Buried"
        :buried => if reign.is_over() { "Buried" } else { "Triumph" }
      }
    }
  }
}
