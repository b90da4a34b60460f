// Compares whole reigns with a plain model, in which each tooth stands in a real queue and carries
// its own memories, medals and papers. The model takes only the luck and the temperaments from the
// game, and its numbers are written out, so that a slip in the game's isn't shared.
import ./acts { Approach, Outcome }
import ./chronicle { Precaution, temperament }
import ./forecast { Warning }
import ./fortune
import ./jaw { Post, Tooth }
import ./playing
import ./reign { Disposal, Ending, Move, Reign, Stage }
import ./saving_caps { Rescue, rescue_ruled_out }
import ./threats { Threat, has_harmless_papers, threats }
import ./warnings { Confession, Omen, confession, omen }

data Person {
  tooth: Tooth,
  lessons: List<Precaution> = [],
  copied: List<Int> = [],
  medals: Int = 0,
}

data Order {
  approach: Approach,
  handler: Tooth,
  holders: List<Tooth>,
  outcome: Outcome,
  floats_up_in: Int,
  is_in_doubt: Bool,
  evidence: Int = 0,
  has_boast: Bool = false,
}

data Model {
  seed: u32,
  rows: List<List<Person>>,
  seabed: List<Person> = [],
  orders: List<Order> = [],
  matter: Int = 0,
  week: Int = 1,
  stage: Stage = :briefing,
  has_faced_crisis: Bool = false,
  majesty: Int = 60,
  crowns: Int = 3,
  digesting: Int = 0,
  has_seen_dentist: Bool = false,
}

fn Model.new(seed: u32) -> Model {
  rows = Post.all.map(post => List.filled_by(4, number => Person { tooth: Tooth { post, number } }))
  Model { seed, rows }
}

fn Model.takes(self, person: Person, precaution: Precaution) -> Bool {
  person.lessons.count(it => it == precaution) >= temperament(@seed, person.tooth).sightings_needed
}

fn Model.teach(edit self, post: Post, lesson: Precaution, is_loud: Bool) {
  for column in 0..5 {
    for depth in 0..4 {
      if column == Int(post) or (is_loud and depth == 0) {
        @rows[column][depth].lessons.push(lesson)
      }
    }
  }
}

fn Model.order(edit self, approach: Approach, post: Post) {
  handler = copy @rows[Int(post)][0]
  var holders: List<Tooth> = [handler.tooth]
  for column in 0..5 {
    if not @takes(@rows[column][0], :copies) { continue }
    @rows[column][0].copied.push(@orders.size)
    holders.push(@rows[column][0].tooth)
  }

  if not @takes(handler, :written_orders) { holders.clear() }

  gamble = fortune.gamble(@seed, @week, approach)
  is_own_crisis = fortune.crisis(@seed, @week).post == post
  var outcome = Outcome.triumph
  if gamble.roll < gamble.risk + if is_own_crisis { 0 } else { 2 } {
    outcome = if @takes(handler, :hiding) { :buried } else { :disaster }
  }

  @matter = @orders.size
  @orders.push(Order {
    approach,
    handler: handler.tooth,
    holders,
    outcome,
    floats_up_in: @week + 3,
    is_in_doubt: @takes(handler, :hiding),
  })

  @has_faced_crisis = true
  @stage = if outcome == :disaster { :blame } else { :credit }
}

// The king keeps the credit if there's no `favorite`.
fn Model.credit(edit self, favorite: Post?) {
  order = copy @orders[@matter]
  credit = [4, 10, 20][Int(order.approach)]
  if favorite is some(post) {
    @rows[Int(post)][0].medals += 1
    @settle(credit / 2)
  } else {
    @orders[@matter].evidence += 1
    @orders[@matter].has_boast = true
    @settle(credit)
  }

  if favorite != order.handler.post { @teach(order.handler.post, :copies, false) }
}

fn Model.scandal(self) -> Int {
  order = @orders[@matter]
  [14, 20, 26][Int(order.approach)] + @week + if order.outcome == :exposed { 6 } else { 0 }
}

fn Model.blame(edit self, post: Post, disposal: Disposal) {
  victim = copy @rows[Int(post)][0]
  if @orders[@matter].holders.has(victim.tooth) {
    @settle(-@scandal() - 6)
    return @teach(post, :written_orders, true)
  }

  is_guilty = victim.tooth == @orders[@matter].handler
  match disposal {
    :swallow => {
      @teach(post, :hiding, true)
      @digesting = 6
    }
    :spit if is_guilty => @teach(post, :written_orders, true)
    :spit => @teach(post, :copies, false)
    :gild => @crowns -= 1
  }

  _ = @rows[Int(post)].remove(0)
  @rows[Int(post)].push(Person { tooth: Tooth { post, number: victim.tooth.number + 4 } })
  if disposal == :swallow { return @settle(0) }

  soaked_up = 8 * victim.medals + if is_guilty { 18 } else { 12 }
  @settle(min(0, soaked_up - @scandal()))
  @seabed.push(victim)
  for index in victim.copied { @orders[index].evidence += @weight_of_copy(index) }
}

fn Model.weight_of_copy(self, index: Int) -> Int {
  if @orders[index].holders.is_empty() { 1 } else { 2 }
}

fn Model.settle(edit self, gain: Int) {
  @majesty = max(0, min(100, @majesty + gain))
  @stage = :aftermath
}

fn Model.carry_on(edit self) {
  @stage = :briefing
  if not @has_faced_crisis { return }

  @week += 1
  @has_faced_crisis = false
  @has_seen_dentist = false
  if @digesting > 0 { @digesting -= 1 }
  for index in 0..@orders.size {
    if @orders[index].floats_up_in != @week { continue }
    @orders[index].is_in_doubt = false
    if @orders[index].outcome is :buried | :found {
      @orders[index].outcome = :exposed
      @matter = index
      @stage = :blame
    }
  }
}

fn Model.xray(edit self, week: Int) {
  @has_seen_dentist = true
  @majesty -= 3
  @orders[week - 1].is_in_doubt = false
  if @orders[week - 1].outcome == :buried { @orders[week - 1].outcome = :found }
}

fn Model.floss(edit self, post: Post, price: Int) {
  @has_seen_dentist = true
  @majesty -= price
  patient = copy @rows[Int(post)][0]
  for index in patient.copied {
    if @orders[index].handler != patient.tooth {
      @orders[index].holders.retain(it => it != patient.tooth)
    }
  }

  @rows[Int(post)][0].copied.clear()
  @teach(post, :hiding, false)
}

fn Model.cap(edit self, tooth: Tooth) {
  @has_seen_dentist = true
  @crowns -= 1
  patient = @seabed.remove(@seabed.find_where(it => it.tooth == tooth) else panic("nobody to cap"))
  for index in patient.copied { @orders[index].evidence -= @weight_of_copy(index) }
}

fn Model.confess(edit self, week: Int) {
  @matter = week - 1
  @stage = :blame
  @orders[@matter].outcome = :confessed
  if @orders[@matter].has_boast { @orders[@matter].evidence -= 1 }
}

fn Model.play(edit self, move: Move) {
  match move {
    :order(approach, post) => @order(approach, post)
    :take_credit => @credit(none)
    :give_credit(post) => @credit(post)
    :take_blame => @settle(-@scandal())
    :blame(post, disposal) => @blame(post, disposal)
    :carry_on => @carry_on()
    :xray(week) => @xray(week)
    :floss(post) => @floss(post, 1)
    :old_floss(post) => @floss(post, 4)
    :cap(tooth) => @cap(tooth)
    :confess(week) => @confess(week)
  }
}

// Returns the positions of the disasters that somebody can prove were the king's.
fn Model.provable(self) -> List<Int> {
  List.filled_by(@orders.size, index => index).filter(index => {
    order = @orders[index]
    has_proof = order.evidence >= 2 or (@majesty == 0 and index == @matter)
    has_proof and order.outcome is :disaster | :exposed | :confessed
  })
}

fn Model.ending(self) -> Ending? {
  oldest = try @provable().first()
  if @orders[oldest].evidence >= 2 { :papers } else { :inquiry }
}

fn Model.threats(self) -> List<Threat> {
  @orders.filter(order => order.is_in_doubt or order.outcome == :found).map(order => Threat {
    week: order.floats_up_in - 3,
    due: order.floats_up_in,
    is_found: not order.is_in_doubt,
    has_proof_out: order.evidence >= 2,
  })
}

fn Model.choices(self) -> List<Move> {
  if @majesty == 0 or not @provable().is_empty() { return [] }

  var disposals: List<Disposal> = [:spit]
  if @crowns > 0 { disposals.push(:gild) }
  if @digesting == 0 { disposals.push(:swallow) }
  match @stage {
    :briefing => Post.all.flat_map(post => Approach.all.map(it => Move.order(it, post)))
    :credit => [Move.take_credit] + Post.all.map(post => Move.give_credit(post))
    :blame =>
      [Move.take_blame] + Post.all.flat_map(post => disposals.map(it => Move.blame(post, it)))
    :aftermath => [Move.carry_on]
      + @treatments()
      + @threats().filter(it => it.is_found).map(it => Move.confess(it.week))
  }
}

fn Model.treatments(self) -> List<Move> {
  var moves = List<Move>()
  if @has_seen_dentist { return moves }
  for index, order in @orders {
    if order.is_in_doubt and @majesty > 3 { moves.push(:xray(index + 1)) }
  }

  for post in Post.all {
    if @rows[Int(post)][0].copied.is_empty() { continue }
    if @majesty > 1 { moves.push(:floss(post)) }
    if @majesty > 4 { moves.push(:old_floss(post)) }
  }

  for person in @seabed {
    if not person.copied.is_empty() and @crowns > 0 { moves.push(:cap(person.tooth)) }
  }

  moves
}

fn Model.after(self, move: Move) -> Model {
  var next = copy self
  next.play(move)
  next
}

// Returns what the king should have been warned of, before a move that led to this blame screen. A
// king who has no choices has fallen.
fn Model.peril(self) -> Warning? {
  verdicts = @choices()
  if verdicts.is_empty() {
    return :fall(@ending() else panic("he has fallen for no reason"))
  }

  if verdicts.all(it => @after(it).choices().is_empty()) { :dead_end } else { none }
}

fn Model.confession(self, week: Int) -> Confession? {
  if not @choices().has(:confess(week)) { return none }
  confessed = @after(:confess(week))
  Confession { scandal: confessed.scandal(), warning: confessed.peril() }
}

// Carrying on warns if, supposing that the order that's due is a disaster, the king would fall as
// it floats up or by whatever verdict followed.
fn Model.omen(self) -> Omen? {
  if not @has_faced_crisis { return none }
  threat = try @threats().first_where(it => it.due == @week + 1)
  var floated = copy self
  floated.orders[threat.week - 1].outcome = :buried
  floated.carry_on()
  Omen { threat, warning: try floated.peril() }
}

// Returns the week of the order that may float up next week, if its proof is out.
fn Model.proof_due(self) -> Int? {
  @threats().first_where(it => it.due == @week + 1 and it.has_proof_out)?.week
}

fn Model.rescue_ruled_out(self, treatment: Move) -> Rescue? {
  week = try @proof_due()
  patients = @seabed
    .map(person => person.tooth)
    .filter(it => @choices().has(:cap(it)) and @after(:cap(it)).proof_due() is none)
  if patients.is_empty() or (treatment is :cap(tooth) and patients.has(tooth)) { return none }
  Rescue { week, patients }
}

fn expect_same(reign: Reign, model: Model) {
  expect (reign.week, reign.stage, reign.matter_week) == (model.week, model.stage, model.matter + 1)
  expect reign.majesty == model.majesty
  expect reign.crowns_left() == model.crowns and reign.weeks_until_hungry() == model.digesting

  for post in Post.all {
    row = model.rows[Int(post)]
    expect reign.jaw.row(post) == row.map(person => person.tooth)
    expect reign.holds_order(post) == model.orders[model.matter].holders.has(row[0].tooth)
    for person in row {
      expect reign.acts.filter(act => act.copiers.has(person.tooth)).map(act => act.week - 1)
        == person.copied
      expect Precaution.all.map(it => reign.chronicle.sightings(person.tooth, it))
        == Precaution.all.map(it => person.lessons.count(lesson => lesson == it))
      expect reign.medals(person.tooth) == person.medals
      expect reign.chronicle.precautions(person.tooth)
        == Precaution.all.filter(it => model.takes(person, it))
    }
  }

  expect reign.acts.size == model.orders.size
  for index, act in reign.acts {
    order = model.orders[index]
    expect act.week == index + 1 and act.evidence(reign.chronicle.events) == order.evidence
    expect (act.approach, act.handler, act.outcome)
      == (order.approach, order.handler, order.outcome)
  }

  expect reign.is_over() == (not model.provable().is_empty() or model.majesty == 0)
  expect reign.downfall() == model.provable().first().map(index => reign.acts[index])
  expect reign.ending() == model.ending()
  told = reign.as_told()
  expect threats(told) == model.threats()
  for threat in model.threats() {
    expect confession(told, threat.week) == model.confession(threat.week)
  }

  for person in model.seabed + model.rows.map(row => row[0]) {
    expect has_harmless_papers(told, person.tooth) == person.copied.all(
      index => model.orders[index].outcome == :triumph and not model.orders[index].is_in_doubt
    )
  }

  if model.choices().has(:carry_on) { expect omen(told) == model.omen() }
  for treatment in model.treatments().filter(it => model.choices().has(it)) {
    expect rescue_ruled_out(told, treatment) == model.rescue_ruled_out(treatment)
  }

  expect Set.of(playing.allowed_moves(reign, has_old_floss: true)) == Set.of(model.choices())
}

fn expect_same_throughout(seed: u32, moves: [Move]) {
  var reign = Reign(seed), model = Model(seed)
  for move in moves {
    model.play(move)
    expect reign.play(move)
    expect_same(reign, model)
  }
}

test "a reign matches the model after every move" (seed: u32) {
  set_time_limit(120s)
  expect_same_throughout(seed, playing.random_moves(seed))
}

test "so does a careful king's, which is longer" (seed: u32) {
  set_time_limit(120s)
  expect_same_throughout(seed, playing.careful_moves(seed))
}

test "and so does that of a king who sees his dentist" (seed: u32) {
  set_time_limit(120s)
  expect_same_throughout(seed, playing.careful_moves(seed, sees_dentist: true))
}

test "and one whose flossings are at both the old price and the new" (seed: u32) {
  set_time_limit(120s)
  expect_same_throughout(seed, playing.careful_moves(seed, sees_dentist: true, has_old_floss: true))
}
