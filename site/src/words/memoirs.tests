import ../rules/jaw { Post }
import ../rules/playing
import ../rules/save { Save }
import ../samples

test "everyone who held office writes one book, and no two share a title" (seed: u32) {
  set_time_limit(120s)
  reign = Save { seed, moves: playing.random_moves(seed) }.reign()
  books = library(reign)
  expect books.size == reign.jaw.shed.size + 6
  expect Set.of(books.map(book => book.author)).size == books.size
  expect Set.of(books.map(book => book.title)).size == books.size
  if reign.majesty > 0 { expect books[0].author == reign.accusers()[0] }
}

test "a memoir tells what happened to its author" {
  reign = Save { moves: [:order(:timid, :surface), :blame(:surface, :spit)] }.reign()
  fluoride = Tooth { post: :surface, number: 0 }
  expect career(reign, fluoride)
    == "During the Surfer Misunderstanding, his exact words were “Return the leg with a card.” Readers may recall the headline, “Wrong Leg.”"
  expect fall(reign, fluoride) == "In week 1 I was spat out over the Surfer Misunderstanding."
  expect rise(reign, fluoride.next_in_row()).contains("as the King spat out Fluoride")
  expect education(reign, Tooth { post: :tides, number: 0 })
    == "After what happened to Fluoride in week 1, I would not pass the salt without a written order."
  expect education(reign, Tooth { post: :tides, number: 1 }).starts_with("I took no precautions.")
}

fn ended(stored: Str) -> Reign { samples.decoded(stored).reign() }

test "each former minister says how they went, and over what" {
  reign = ended(samples.inquiry)
  expect reign.jaw.shed[3..6].map(author => fall(reign, author)) == [
    "In week 10 I was swallowed over the Surfer Misunderstanding.",
    "In week 12 I was dipped in gold over the School Dinner Mix-Up.",
    "In week 13 I was spat out over the Whirlpool Bypass. I left with my files on 1 disaster.",
  ]
}

test "the king owns up to the cover-ups that came out, and to no others" {
  // Three disasters were reported, eight came out later, and two are still buried.
  expect royal_memoir(ended(samples.inquiry)).paragraphs[0]
    == "I reigned for 19 weeks. In that time I achieved 7 triumphs, while 11 disasters occurred."
}

test "the king forgets the disaster that was proved, which needn't be the one in the news" {
  expect royal_memoir(ended(samples.signed_copy)).paragraphs[2]
    .starts_with("I have no recollection of the Pufferfish Overrun.")
}

test "two lessons from one week are told in the order in which they were learned" {
  // In week 8, Gingiva is swallowed over a cover-up, and then his heir Novocaine is spat out.
  reign = Save {
    seed: 179,
    moves: [
      :order(:sharkish, :treasury), :blame(:tides, :swallow), :carry_on, :order(:timid, :tides),
      :take_blame, :carry_on, :order(:timid, :tides), :take_credit, :carry_on, :order(:bold, :food),
      :give_credit(:tides), :carry_on, :order(:sharkish, :food), :give_credit(:defense), :carry_on,
      :order(:timid, :food), :give_credit(:tides), :carry_on, :blame(:surface, :gild), :carry_on,
      :order(:timid, :treasury), :take_blame, :carry_on, :blame(:defense, :swallow), :carry_on,
      :order(:sharkish, :defense), :blame(:defense, :spit),
    ],
  }.reign()

  expect education(reign, Tooth { post: :defense, number: 2 })
    == "After what happened to Gingiva in week 8, I resolved that the King would never hear bad news from me. After what happened to Novocaine in week 8, I would not pass the salt without a written order."
}

test "a memoir has each of its author's precautions, in the order of taking them up" (seed: u32) {
  set_time_limit(120s)
  var reign = Reign(seed), adoptions = List<(Tooth, Precaution)>()
  for move in playing.careful_moves(seed, sees_dentist: each(false, true)) {
    expect reign.play(move)
    for tooth in Post.all.flat_map(post => reign.jaw.row(post)) {
      for precaution in reign.chronicle.precautions(tooth) {
        if not adoptions.has((tooth, precaution)) { adoptions.push((tooth, precaution)) }
      }
    }
  }

  for book in library(reign) {
    author = book.author else continue
    places =
      Precaution.all.filter_map(it => (try book.paragraphs[1].find_bytes(habit_learned(it)), it))
    expect places.sorted_by(((place, _)) => place).map(((_, told)) => (author, told))
      == adoptions.filter(((tooth, _)) => tooth == author)
  }
}

test "each book reveals just the disasters that its author has buried, oldest first" (seed: u32) {
  set_time_limit(120s)
  reign = Save { seed, moves: playing.careful_moves(seed, sees_dentist: each(false, true)) }.reign()
  buried = reign.acts.filter(act => act.outcome is :buried | :found)
  books = library(reign)
  expect buried.all(act => books.any(book => book.author == act.handler))

  for book in books {
    secrets = buried.filter(act => act.handler == book.author).sorted_by(act => act.week)
    pieces = book.paragraphs.join(" ").split_text("should have been ").list()
    expect pieces.size == secrets.size + 1
    for i, act in secrets {
      expect pieces[i].contains(crises.title(reign, act))
      expect pieces[i + 1].starts_with("“{crises.plan_of(reign, act).disaster}.”")
    }
  }
}

test "just those who left with papers on the fatal disaster name it, and say which" (seed: u32) {
  set_time_limit(120s)
  reign = Save { seed, moves: playing.careful_moves(seed, sees_dentist: each(false, true)) }.reign()
  fatal = reign.downfall() else panic("the king hasn't fallen")
  paper = if fatal.is_written { "a copy of the signed order" } else { "minutes of it" }
  charge = "the {crises.title(reign, fatal)}, in week {fatal.week}, and I have {paper}."

  for book in library(reign) {
    author = book.author else continue
    is_at_large = reign.chronicle.departure(author) is some(event) and event.deed != :swallowed
    text = book.paragraphs.join(" ")
    if is_at_large and fatal.copiers.has(author) {
      expect text.contains(charge)
    } else {
      expect not text.contains(", and I have ")
    }
  }
}

test "just the flossed and the capped mention it, and the capped accuse nobody" (seed: u32) {
  set_time_limit(120s)
  var reign = Reign(seed), flossed = List<Tooth>(), capped = List<Tooth>(), confessions = 0
  for move in playing.careful_moves(seed, sees_dentist: true) {
    if move is :floss(post) { flossed.push(reign.jaw.minister(post)) }
    if move is :cap(tooth) { capped.push(tooth) }
    if move is :confess(_) { confessions += 1 }
    expect reign.play(move)
  }

  for book in library(reign) {
    author = book.author else continue
    text = book.paragraphs.join(" ")
    expect text.contains("I had been flossed in week") == flossed.has(author)
    expect text.contains("I was capped") == capped.has(author)
    if capped.has(author) { expect not text.contains(", and I have ") }
  }

  disasters = confessions + reign.acts.count(act => act.outcome is :disaster | :exposed)
  expect royal_memoir(reign).paragraphs[0].contains("while {disasters} disaster")
}
