import ../rules/fortune

test "every crisis that can be dealt has a story of its own, with a plan for each approach" {
  stories = List.filled_by(30, i => story_of(fortune.crisis(1, i + 1)))
  expect Set.of(stories.map(it => it.title)).size == 30
  expect stories.all(it => it.plans.size == Approach.all.size)
}
