// What each person may do now. These ask the same checks that `act` does.
part of market

pub type Move =
  | edit_listing(GarmentId)  // Reprice, revise or delist it.
  | relist(GarmentId)
  | offer(List<GarmentId>, PriceRange)
  | buy(List<GarmentId>, Price)
  | accept(OfferId)
  | counter(OfferId, PriceRange)
  | decline(OfferId)
  | withdraw(OfferId)
  | reschedule(OfferId, earliest: Moment)
  | pay(OfferId)
  | ask_to_cancel(OfferId)
  | agree_to_cancel(OfferId)
  | keep(OfferId)
  | back_out(OfferId)

pub Move is Shown {
  fn text(self) -> Text {
    match self {
      :edit_listing(garment) => "reprice, revise or delist {garment}"
      :relist(garment) => "relist {garment}"
      :offer(garments, range) => "offer {range_text(range)} for {goods_text(garments)}"
      :buy(garments, price) => "buy {goods_text(garments)} for {price}"
      :accept(id) => "accept {id}"
      :counter(id, range) => "counter {id} with {range_text(range)}"
      :decline(id) => "decline {id}"
      :withdraw(id) => "withdraw {id}"
      :reschedule(id, _) => "reschedule {id}"
      :pay(id) => "pay for {id}"
      :ask_to_cancel(id) => "ask to cancel {id}"
      :agree_to_cancel(id) => "agree to cancel {id}"
      :keep(id) => "keep {id}"
      :back_out(id) => "back out of {id}"
    }
  }
}

fn range_text(range: PriceRange) -> Text {
  if range.low == range.high { "{range.low}" } else { "{range.low} to {range.high}" }
}

// Everyone who has listed a garment or made an offer, in the order that they first did.
pub fn Market.people(self) -> List<Person> { @dealings.people() }

// A person's moves on their own listings, and on all the goods that they've haggled over. Anyone
// may also list a garment, or start on other goods, for which there's `moves_on_goods`.
pub fn Market.moves(self, person: Person) -> List<Move> {
  claim never panics
  claim every move in result { @is_legal_move(person, move) }
  claim every action: Action {
    if @is_legal(person, action) and @is_under_way(person, action) { shows(result, action) }
  } by {
    index_leads_to(self, person, action)
  }

  garments = @dealings.garments_of(person)
  topics = @dealings.haggling_of(person)
  var moves = List<Move>()
  for index, garment in garments {
    invariant every move in moves { @is_legal_move(person, move) }
    invariant every done in garments[..index] { @shows_listing(moves, done) }

    prove @dealings.has_garment(person, garment)
    match @book.listings[garment].availability {
      :for_sale => moves.push(:edit_listing(garment))
      :paused => moves.append([:edit_listing(garment), :relist(garment)])
      :reserved(_) | :sold(_) | :delisted => {}
    }
  }

  for index, haggling in topics {
    invariant every move in moves { @is_legal_move(person, move) }
    invariant every garment in garments { @shows_listing(moves, garment) }

    invariant every done in topics[..index] {
      every action: Action {
        if @is_on_topic(action, done.topic) and @is_legal(person, action) { shows(moves, action) }
      }
    }

    moves.append(@moves_on_offer(person, haggling.latest))
    moves.append(@moves_on_goods(person, haggling.topic.garments))
  }

  moves
}

// The ways that a person may answer or withdraw one offer, or reschedule, pay for or call off its
// deal.
pub fn Market.moves_on_offer(self, person: Person, id: OfferId) -> List<Move> {
  claim never panics
  claim every move in result { @is_legal_move(person, move) }
  claim every action: Action {
    if offer_in(action) == id and @is_legal(person, action) { shows(result, action) }
  }

  var moves = List<Move>()
  if passes(() => @check_may_answer(person, id)) {
    moves.push(:accept(id))
    if allowed(() => @counter_range(@book.offers[id].terms)) is some(range) {
      moves.push(:counter(id, range))
    }

    moves.push(:decline(id))
  }

  if passes(() => @check_may_withdraw(person, id)) { moves.push(:withdraw(id)) }
  if allowed(() => @earliest_due(person, id)) is some(earliest) {
    moves.push(:reschedule(id, earliest))
  }

  if passes(() => @check_may_pay(person, id)) { moves.push(:pay(id)) }
  if passes(() => @check_may_cancel(person, id)) {
    moves.push(if @book.has_request(id) { :agree_to_cancel(id) } else { :ask_to_cancel(id) })
  }

  if passes(() => @check_may_keep(person, id)) { moves.push(:keep(id)) }
  if passes(() => @check_may_back_out(person, id)) { moves.push(:back_out(id)) }
  moves
}

// The ways that a person may bid on or buy a garment, or any bundle.
pub fn Market.moves_on_goods(self, person: Person, garments: [GarmentId]) -> List<Move> {
  claim never panics
  claim every move in result { @is_legal_move(person, move) }
  claim every action: Action {
    if is_on_goods(action, garments) and @is_legal(person, action) { shows(result, action) }
  }

  // The order in which a buyer names the garments doesn't matter.
  prove every named: List<GarmentId> {
    if is_permutation(garments, named) { @sees_same_goods(person, garments, named) }
  }

  topic = allowed(() => @topic_for(person, garments)) else return []
  proof index_finds_haggling(self, topic, garments)
  var moves = List<Move>()
  if allowed(() => @opening_range(topic)) is some(range) {
    prove @is_legal_move(person, :offer(topic.garments, range))
    moves.push(:offer(topic.garments, range))
  }

  if allowed(() => @asking_price(topic)) is some(price)
      and passes(() => @check_none_unpaid(topic)) {
    prove @is_legal_move(person, :buy(topic.garments, price))
    moves.push(:buy(topic.garments, price))
  }

  moves
}

fn allowed<T: Owned>(ask: fn() -> T fails Refusal) -> T? {
  ask() catch _ { return none }
}

fn passes(rule: fn() fails Refusal) -> Bool {
  rule() catch _ { return false }
  true
}
