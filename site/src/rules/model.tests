// Compares whole reigns with a plain model, in which each tooth stands in a real queue and carries
// its own memories and papers.
import ./chronicle { Precaution, temperament }
import ./jaw { Post, Tooth }
import ./playing
import ./reign { Disposal, Move, Reign }

data Person { tooth: Tooth, lessons: List<Precaution> = [], copied: List<Int> = [] }
data Order { handler: Tooth, holders: List<Tooth>, evidence: Int = 0 }
data Model { seed: u32, rows: List<List<Person>>, orders: List<Order> = [] }

fn Model.takes(self, person: Person, precaution: Precaution) -> Bool {
  person.lessons.count(it => it == precaution) >= temperament(@seed, person.tooth).sightings_needed
}

fn Model.teach(edit self, post: Post, lesson: Precaution, is_loud: Bool) {
  for column in 0..5 {
    for depth in 0..4 {
      if column == Int(post) or (is_loud and depth == 0) {
        @rows[column][depth].lessons.push(lesson)
      }
    }
  }
}

fn Model.order(edit self, post: Post) {
  handler = @rows[Int(post)][0].tooth
  is_written = @takes(@rows[Int(post)][0], :written_orders)
  var holders: List<Tooth> = [handler]
  for column in 0..5 {
    if not @takes(@rows[column][0], :copies) { continue }
    @rows[column][0].copied.push(@orders.size)
    holders.push(@rows[column][0].tooth)
  }

  @orders.push(Order { handler, holders: if is_written { holders } else { [] } })
}

fn Model.blame(edit self, matter: Int, post: Post, disposal: Disposal) {
  victim = copy @rows[Int(post)][0]
  if @orders[matter].holders.has(victim.tooth) { return @teach(post, :written_orders, true) }

  match disposal {
    :swallow => @teach(post, :hiding, true)
    :spit if victim.tooth == @orders[matter].handler => @teach(post, :written_orders, true)
    :spit => @teach(post, :copies, false)
    :gild => {}
  }

  _ = @rows[Int(post)].remove(0)
  @rows[Int(post)].push(Person { tooth: Tooth { post, number: victim.tooth.number + 4 } })
  if disposal == :swallow { return }
  for index in victim.copied {
    @orders[index].evidence += if @orders[index].holders.is_empty() { 1 } else { 2 }
  }
}

fn Model.play(edit self, move: Move, matter: Int) {
  match move {
    :order(_, post) => @order(post)
    :blame(post, disposal) => @blame(matter, post, disposal)
    :take_credit => {
      @teach(@orders[matter].handler.post, :copies, false)
      @orders[matter].evidence += 1
    }
    :give_credit(post) if post != @orders[matter].handler.post =>
      @teach(@orders[matter].handler.post, :copies, false)
    else => {}
  }
}

fn expect_same(reign: Reign, model: Model) {
  for post in Post.all {
    row = model.rows[Int(post)]
    expect reign.jaw.row(post) == row.map(person => person.tooth)
    for person in row {
      expect reign.chronicle.precautions(person.tooth)
        == Precaution.all.filter(it => model.takes(person, it))
    }
  }

  var is_provable = false
  for index, act in reign.acts {
    evidence = model.orders[index].evidence
    expect act.week == index + 1 and act.evidence(index, reign.chronicle.events) == evidence
    if evidence >= 2 and act.outcome is :disaster | :exposed { is_provable = true }
  }

  expect reign.is_over() == (is_provable or reign.majesty == 0)
}

test "a reign matches the model after every move" (seed: u32) {
  set_time_limit(120s)
  rows = Post.all.map(post => List.filled_by(4, number => Person { tooth: Tooth { post, number } }))
  var reign = Reign(seed), model = Model { seed, rows }
  for move in playing.random_moves(seed) {
    model.play(move, reign.matter)
    expect reign.play(move)
    expect_same(reign, model)
  }
}
