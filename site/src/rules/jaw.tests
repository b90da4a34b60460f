fn numbers(jaw: Jaw, post: Post) -> List<Int> { jaw.row(post).map(tooth => tooth.number) }

test "a dismissal moves one row forward, and grows a tooth at the back" {
  var jaw = Jaw()
  jaw.dismiss(:tides)
  expect numbers(jaw, :tides) == [1, 2, 3, 4]
  expect numbers(jaw, :food) == [0, 1, 2, 3]
  expect jaw.cabinet().map(tooth => tooth.number) == [0, 0, 1, 0, 0]
  expect jaw.shed == [Tooth { post: :tides, number: 0 }]
}

test "the first deputy succeeds, and nobody who was shed is in a row" (posts: List<Post>) {
  var jaw = Jaw()
  for post in posts {
    heir = jaw.row(post)[1]
    jaw.dismiss(post)
    expect jaw.minister(post) == heir
  }

  expect jaw.shed.all(tooth => not jaw.row(tooth.post).has(tooth))
}
