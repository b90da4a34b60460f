import ./chronicle { Deed }
import ./jaw { Post }

fn first(post: Post) -> Tooth { Tooth { post, number: 0 } }

// Food carried this out, while the Treasury, Defense and Tides kept copies.
fn act(is_written: Bool, outcome: Outcome = :disaster) -> Act {
  copiers = [Post.treasury, Post.defense, Post.tides].map(first)
  Act { week: 1, approach: :bold, handler: first(:food), is_written, copiers, outcome }
}

fn event(deed: Deed, post: Post) -> Event {
  Event { week: 1, act_week: 1, deed, minister: first(post), witnesses: [] }
}

test "a written order is held by its handler and by everyone who copied it" {
  holders = Post.all.filter(post => act(true).order_is_held_by(first(post)))
  expect holders == [:treasury, :defense, :tides, :food]
  expect not act(true).order_is_held_by(first(:food).next_in_row())
  expect Post.all.all(post => not act(false).order_is_held_by(first(post)))
}

test "it takes two sets of minutes to prove a spoken order, but one copy of a signed one" {
  events = [event(each(Deed.framed, Deed.scapegoated), :treasury), event(:gilded, :defense)]
  expect not act(false).is_proved_by_papers(events[..1]) and act(false).is_proved_by_papers(events)
  expect not act(true).is_proved_by_papers([]) and act(true).is_proved_by_papers(events[..1])
}

test "the swallowed, the serving and those with no copies prove nothing" {
  events = [event(:swallowed, :treasury), event(:shielded, :defense), event(:framed, :food)]
  expect act(true).evidence(events) == 0
}

test "a boast counts only against the act that it was about, once that's exposed" {
  events = [event(:robbed, :food), event(:framed, :treasury)]
  expect act(false, outcome: :exposed).is_proved_by_papers(events)
  expect not Act { ..act(false, outcome: :exposed), week: 2 }.is_proved_by_papers(events)
  expect not act(false, outcome: :buried).is_proved_by_papers(events)
  expect not act(false, outcome: :triumph).is_proved_by_papers(events)
}
