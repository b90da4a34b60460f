// Which verdicts on a blame screen the king would survive.
import ./forecast { forecast }
import ./jaw { Post, Tooth }
import ./reign { Disposal, Move, Reign }
import ./rulebook

// Returns the ministers whose blame could save the king, if he would fall by taking it himself and
// by every way of blaming the one who's `picked`. Otherwise it returns nobody.
pub fn ways_out(reign: Reign, picked: Post) -> List<Tooth> {
  spec is_cornered = not is_survived(reign, :take_blame) and not could_save(reign, picked)
  claim every tooth: Tooth {
    is_minister = tooth == reign.jaw.minister(tooth.post)
    result.has(tooth) == (is_cornered and is_minister and could_save(reign, tooth.post))
  }

  // The king is never sent after a minister to whom the blame wouldn't stick.
  claim every tooth in result { not rulebook.is_protected(reign, tooth.post) }

  if is_safe(reign, :take_blame) or can_safely_blame(reign, picked) { return [] }
  reign.jaw.cabinet().filter(minister => can_safely_blame(reign, minister.post))
}

internal fn has_safe_verdict(reign: Reign) -> Bool {
  claim if reign.stage == :blame { result == can_go_on(reign) }

  is_safe(reign, :take_blame) or Post.all.any(post => can_safely_blame(reign, post))
}

fn can_safely_blame(reign: Reign, post: Post) -> Bool {
  claim result == could_save(reign, post)

  Disposal.all.any(disposal => is_safe(reign, :blame(post, disposal)))
}

// A verdict that the king can't afford has no forecast, and so isn't safe.
internal fn is_safe(reign: Reign, move: Move) -> Bool {
  claim if move is :take_blame | :blame(_, _) { result == is_survived(reign, move) }

  forecast(reign, move) is some(expected) and expected.warning is none
}

internal spec fn is_survived(reign: Reign, move: Move) -> Bool {
  reign.allows(move) and not reign.after(move).is_over()
}

spec fn could_save(reign: Reign, post: Post) -> Bool {
  any disposal: Disposal { is_survived(reign, :blame(post, disposal)) }
}

// This ranges over every move, so that it can't share a slip in the list of verdicts above.
internal spec fn can_go_on(reign: Reign) -> Bool {
  any move: Move { is_survived(reign, move) }
}
