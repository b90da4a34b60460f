import ./jaw { Post }

fn tooth(post: Post, number: Int) -> Tooth { Tooth { post, number } }

fn done_to_treasurer(deed: Deed) -> Event {
  minister = tooth(:treasury, 0)
  Event { week: 1, act_week: 1, deed, minister, witnesses: witnesses(Jaw(), minister, deed) }
}

test "a quiet dismissal is seen by the three deputies behind it" {
  expect done_to_treasurer(:framed).witnesses == [1, 2, 3].map(n => tooth(:treasury, n))
}

test "a minister who keeps the post witnesses what was done to them" {
  expect done_to_treasurer(:robbed).witnesses == [0, 1, 2, 3].map(n => tooth(:treasury, n))
}

test "a loud dismissal is seen by the other ministers too, but not by their deputies" {
  seen_by = done_to_treasurer(each(Deed.swallowed, Deed.scapegoated)).witnesses
  expect seen_by.size == 7 and seen_by.has(tooth(:food, 0)) and not seen_by.has(tooth(:food, 1))
}

test "the nervous learn at once, the steady the second time, and the dim the third" {
  // With this seed, the Treasury's row is nervous, steady, dim and steady.
  var chronicle = Chronicle(0)
  expected: List<List<Int>> = [[0], [1, 3], [2], []]
  for numbers in expected {
    chronicle.record(done_to_treasurer(:robbed))
    expect chronicle.converts().map(convert => convert.number) == numbers
  }

  expect chronicle.precautions(tooth(:treasury, 2)) == [:copies]
  expect chronicle.precautions(tooth(:treasury, 4)) == []
  expect chronicle.precautions(tooth(:defense, 1)) == []
}

test "a kindness teaches nothing" {
  var chronicle = Chronicle(0)
  chronicle.record(done_to_treasurer(each(Deed.decorated, Deed.spared, Deed.gilded)))
  expect Jaw().row(:treasury).all(it => chronicle.precautions(it).is_empty())
}

test "the last straw is the sighting that a tooth acted on" {
  var chronicle = Chronicle(0)
  for week in 1..=4 {
    chronicle.record(Event { ..done_to_treasurer(:robbed), week })
  }

  weeks = [0, 1, 2, 3].map(n => chronicle.last_straw(tooth(:treasury, n), :copies)?.week else 0)
  expect weeks == [1, 2, 3, 2] and chronicle.last_straw(tooth(:treasury, 0), :hiding) is none
}

test "temperaments repeat along a row, however many have gone" (seed: u32, post: Post, number: u8) {
  expect temperament(seed, tooth(post, Int(number) + 4)) == temperament(seed, tooth(post, number))
}
