// The rules on who may do what, and at which prices. They change nothing, so both `act` and the
// lists of moves can ask them.
part of market

const cent: Price = 0.01

fn Market.expiry(self, side: Side) -> Moment { @book.now + @policy.lifetime(side) }
fn Market.payment_due(self) -> Moment { @book.now + @policy.payment_window }

fn Market.check_may_edit(self, person: Person, garment: GarmentId) fails Refusal {
  listing = @book.listings.get(garment) else fail :unknown_garment(garment)
  if listing.seller != person { fail :not_the_seller(garment) }
  if listing.availability is not :for_sale | :paused { fail :not_for_sale(garment) }
}

fn Market.check_may_relist(self, person: Person, garment: GarmentId) fails Refusal {
  listing = @book.listings.get(garment) else fail :unknown_garment(garment)
  if listing.seller != person { fail :not_the_seller(garment) }
  if listing.availability is not :paused { fail :not_paused(garment) }
}

fn Market.check_may_answer(self, person: Person, id: OfferId) fails Refusal {
  offer = @book.offers.get(id) else fail :unknown_offer(id)
  if offer.terms.recipient() != person { fail :not_yours(id) }
  if offer.status is not :live { fail :not_live(id, offer.status) }
}

fn Market.check_may_withdraw(self, person: Person, id: OfferId) fails Refusal {
  offer = @book.offers.get(id) else fail :unknown_offer(id)
  if offer.terms.maker() != person { fail :not_yours(id) }
  if offer.status is not :live { fail :not_live(id, offer.status) }
}

// The earliest that a seller may make their deal due, which is its deadline and so later than now.
// With an earlier one, they could make the deal lapse and get its garments back on sale.
fn Market.earliest_due(self, person: Person, id: OfferId) -> Moment fails Refusal {
  deal = @book.offers.get(id) else fail :unknown_offer(id)
  if deal.terms.topic.seller != person { fail :not_yours(id) }
  :accepted(due) = deal.status else fail :nothing_to_pay(id, deal.status)
  due
}

fn Market.check_may_pay(self, person: Person, id: OfferId) fails Refusal {
  deal = @book.offers.get(id) else fail :unknown_offer(id)
  if deal.terms.topic.buyer != person { fail :not_yours(id) }
  if deal.status is not :accepted(_) { fail :nothing_to_pay(id, deal.status) }
}

fn Market.side_in(self, person: Person, id: OfferId) -> Side fails Refusal {
  offer = @book.offers.get(id) else fail :unknown_offer(id)
  if person == offer.terms.topic.buyer { return :buyer }
  if person == offer.terms.topic.seller { return :seller }
  fail :not_yours(id)
}

// Returns the side that would be asking to cancel, or agreeing to.
fn Market.check_may_cancel(self, person: Person, id: OfferId) -> ignorable Side fails Refusal {
  side = @side_in(person, id)
  deal = @book.offers[id]
  if deal.status is not :accepted(_) | :paid { fail :nothing_to_cancel(id, deal.status) }
  if deal.request?.side == side { fail :already_asked(id) }
  if deal.request is none and is_final(@policy, @book.now, deal) { fail :deal_is_final(id) }
  side
}

// Whether a deal has been paid for, and the time for asking to cancel it is over.
fn is_final(policy: Policy, now: Moment, deal: Offer) -> Bool {
  paid_at = deal.paid_at else return false
  window = policy.cancel_window else return true
  now >= paid_at + window
}

fn Market.check_may_keep(self, person: Person, id: OfferId) fails Refusal {
  _ = @side_in(person, id)
  if not @book.has_request(id) { fail :no_request(id) }
}

// Returns the side that would be backing out.
fn Market.check_may_back_out(self, person: Person, id: OfferId) -> ignorable Side fails Refusal {
  side = @side_in(person, id)
  status = @book.offers[id].status
  if status is not :accepted(_) { fail :nothing_to_pay(id, status) }
  side
}

fn Market.terms_of_bid(self, buyer: Person, bid: Bid) -> Terms fails Refusal {
  claim succeeds == @is_legal(buyer, :offer(bid))
  claim if succeeds {
    @book.can_hold(result) and is_asked_for(@book, buyer, :offer(bid), bid.id, result)
  }

  claim if succeeds { result.expires == @book.now + lifetime_of(@policy, result) }
  claim if succeeds { @is_only_offer(result) and @is_ready(bid.id, result) }

  if @book.offers.has(bid.id) { fail :offer_id_taken(bid.id) }
  topic = @topic_for(buyer, bid.garments)
  proof index_finds_haggling(self, topic, bid.garments)
  @check_price(topic, bid.price, @opening_range(topic), :buyer)
  @check_seen(topic, bid.seen)
  Terms { topic, side: :buyer, price: bid.price, expires: @expiry(:buyer) }
}

fn Market.terms_of_counter(self, person: Person, counter: Counter) -> Terms fails Refusal {
  claim succeeds == @is_legal(person, :counter(counter))
  claim if succeeds {
    @book.can_hold(result) and is_asked_for(@book, person, :counter(counter), counter.id, result)
  }

  claim if succeeds { result.expires == @book.now + lifetime_of(@policy, result) }
  claim if succeeds { @is_only_offer(result) and @is_ready(counter.id, result) }

  if @book.offers.has(counter.id) { fail :offer_id_taken(counter.id) }
  @check_may_answer(person, counter.offer)
  answered = @book.offers[counter.offer].terms
  side = answered.side.other()
  @check_price(answered.topic, counter.price, @counter_range(answered), side)
  Terms {
    topic: answered.topic,
    side,
    price: counter.price,
    expires: @expiry(side),
    answers: counter.offer,
  }
}

// The asking price is the seller's standing offer to everyone, and buying outright accepts it.
fn Market.terms_of_purchase(self, buyer: Person, bid: Bid) -> Terms fails Refusal {
  claim succeeds == @is_legal(buyer, :buy(bid))
  claim if succeeds {
    @book.can_hold(result) and is_asked_for(@book, buyer, :buy(bid), bid.id, result)
  }

  claim if succeeds { result.expires == @book.now + lifetime_of(@policy, result) }
  claim if succeeds { not @has_left_any_unpaid(buyer, result.topic.garments) }

  if @book.offers.has(bid.id) { fail :offer_id_taken(bid.id) }
  topic = @topic_for(buyer, bid.garments)
  asking = @asking_price(topic)
  if bid.price != asking { fail :not_the_asking_price(asking) }
  @check_none_unpaid(topic)
  @check_seen(topic, bid.seen)
  Terms { topic, side: :seller, price: asking, expires: @expiry(:seller) }
}

// A purchase needs no answer from the seller, so a buyer who never pays could otherwise keep the
// goods off sale by buying them again at each lapse.
fn Market.check_none_unpaid(self, topic: Topic) fails Refusal {
  claim fails == @has_left_any_unpaid(topic.buyer, topic.garments)

  if @book.first_unpaid(topic) is some(garment) { fail :left_unpaid(garment) }
}

// A revision voids the offers that came before it. This stops one that was already on its way.
fn Market.check_seen(self, topic: Topic, seen: [Seen]) fails Refusal {
  proved require @has_listings(topic)
  claim never panics
  claim succeeds == @is_as_seen(topic.garments, seen)

  if seen.is_empty() { return }
  goods = Set.of(topic.garments)
  for entry in seen {
    if not goods.has(entry.garment) { fail :not_among_goods(entry.garment) }
    listed = @book.listings[entry.garment].description
    if entry.size != listed.size or entry.condition != listed.condition {
      fail :not_as_seen(entry.garment, listed)
    }
  }
}

// Checks that these garments are ones that this person could buy together.
fn Market.topic_for(self, buyer: Person, named: [GarmentId]) -> Topic fails Refusal {
  claim succeeds == @may_shop(buyer, named)
  claim if succeeds { @is_topic_of(result, buyer, named) }

  garments = named.sorted()
  proof permutation_distinct(garments, named, garment => garment)
  proof permutation_has_same_items(garments, named)
  proof book.order_keeps_asking_price(@book.listings, garments, named)
  first = garments.first() else fail :no_garments
  seller = @book.listings.get(first)?.seller else fail :unknown_garment(first)
  for index, garment in garments {
    if index > 0 and garments[index - 1] == garment { fail :repeated_garment(garment) }
    listing = @book.listings.get(garment) else fail :unknown_garment(garment)
    if listing.availability is not :for_sale { fail :not_for_sale(garment) }
    if listing.seller != seller { fail :several_sellers }
  }

  prove garments.strictly_sorted((a, b) => a < b)
  prove garments.all_distinct(garment => garment)
  prove every garment in garments { @has_for_sale(seller, garment) }
  prove every garment in named { @has_for_sale(seller, garment) }
  prove @seller_of(named) == seller
  if seller == buyer { fail :own_garments }
  if @payment_due() == @book.now { fail :out_of_time }  // Sums of times stop at the last Moment.
  Topic { buyer, seller, garments }
}

fn Market.asking_price(self, topic: Topic) -> Price fails Refusal {
  proved require @has_listings(topic)

  book.asking_price(@book.listings, topic.garments) else fail :total_too_large
}

// The prices that a buyer may open with. While an offer is live they have to answer or withdraw it,
// or they could bid again and still hold the seller to a counteroffer.
fn Market.opening_range(self, topic: Topic) -> PriceRange fails Refusal {
  proved require topic.is_tidy() and @has_listings(topic)
  spec asking_cents = book.asking_cents(@book.listings, topic.garments)
  claim if succeeds { result.low <= result.high }
  claim every price: Price {
    (succeeds and result.low <= price <= result.high)
      == (not @has_live_offer(topic)
        and @may_name(topic.buyer, topic.seller, :buyer, asking_cents, price))
  }

  if @dealings.latest.get(topic) is some(id) and @book.is_live(id) { fail :already_haggling(id) }
  asking = @asking_price(topic)
  range_of(@least_bid(topic, asking), asking)
}

// A seller counters with a higher price, and a buyer with a lower one.
fn Market.counter_range(self, answered: Terms) -> PriceRange fails Refusal {
  proved require answered.topic.is_tidy() and @has_listings(answered.topic)
  proved require not book.is_too_high(@book.listings, answered)
  claim if succeeds { result.low <= result.high }
  claim every price: Price {
    (succeeds and result.low <= price <= result.high) == @may_counter(answered, price)
  }

  asking = @asking_price(answered.topic)
  match answered.side {
    :buyer => {
      if answered.price >= asking { fail :no_room_to_haggle }
      range_of(max(@policy.floor(asking), answered.price + cent), asking)
    }
    :seller => range_of(@least_bid(answered.topic, asking), answered.price - cent)
  }
}

// The floor, or for a buyer who has used up their lowballs, the least price that isn't one.
fn Market.least_bid(self, topic: Topic, asking: Price) -> Price {
  claim every price: Price {
    (result <= price <= asking) == @may_name(topic.buyer, topic.seller, :buyer, asking.units, price)
  }

  floor = @policy.floor(asking)
  if @lowballs.has_room(topic.buyer, topic.seller, @book.now) { return floor }
  max(floor, @policy.lowballs.threshold(asking))
}

fn range_of(low: Price, high: Money) -> PriceRange fails Refusal {
  if low > high { fail :no_room_to_haggle }
  PriceRange { low, high }
}

fn Market.check_price(self, topic: Topic, price: Price, range: PriceRange, side: Side)
    fails Refusal {
  proved require @has_listings(topic)

  if range.has(price) { return }
  is_only_a_lowball = side is :buyer and @policy.floor(@asking_price(topic)) <= price < range.low
  fail if is_only_a_lowball { :too_many_lowballs(range) } else { :out_of_range(range) }
}
