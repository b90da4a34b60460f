// The three rules in SPEC.md, each proved of every move in every reign. The brief also says when a
// reign ends, which is the claim on `Reign.is_over` in fall.stet.
import ./chronicle { Event, Precaution }
import ./jaw { Jaw, Post, Tooth }
import ./reign { Move, Reign }
import ./rulebook

// "A vacant post goes to the next deputy in its row, and dismissed ministers never return." The
// second half is claimed of every method, below `Reign`.
pub proof fn posts_go_to_the_next_deputy(before: Reign, move: Move) {
  spec after = before.after(move)

  // A post changes hands only by a dismissal, and then it goes to the next deputy in its row.
  claim every post: Post {
    was = before.jaw.minister(post)
    after.jaw.minister(post) == if after.jaw.shed.has(was) { was.next_in_row() } else { was }
  }
}

// "Deputies adopt precautions only in response to events that they witnessed."
pub proof fn precautions_come_from_witnessing(before: Reign, move: Move) {
  spec after = before.after(move)

  // A move changes someone's precautions only by an event with that lesson, which they witnessed
  // from a seat in the row where it happened, or from the front bench if it was loud.
  claim every tooth: Tooth {
    every precaution: Precaution {
      if after.chronicle.has_adopted(tooth, precaution)
          != before.chronicle.has_adopted(tooth, precaution) {
        event = after.chronicle.events[before.chronicle.events.size]
        event.deed.lesson == precaution and could_see(before.jaw, tooth, event)
      }
    }
  }
}

spec fn could_see(jaw: Jaw, tooth: Tooth, event: Event) -> Bool {
  is_in_row = tooth.post == event.minister.post and jaw.seats(tooth)
  is_in_row or (event.deed.is_loud and tooth == jaw.minister(tooth.post))
}

// "Blame fails to stick to anyone who holds your written order for the act."
pub proof fn written_orders_turn_blame_away(before: Reign, move: Move) {
  spec after = before.after(move)

  // Nobody who holds the king's written order for an act is dismissed over it.
  claim every post: Post {
    if after.jaw.minister(post) != before.jaw.minister(post) {
      move is :blame(blamed, _) and blamed == post and not rulebook.is_protected(before, post)
    }
  }

  // Blame does stick to anybody else.
  claim if before.allows(move)
      and move is :blame(blamed, _)
      and not rulebook.is_protected(before, blamed) {
    after.jaw.shed.has(before.jaw.minister(blamed))
  }
}
