// The rules on who may do what, and at which prices. They change nothing, so both `act` and the
// lists of moves can ask them.
part of market

const cent: Price = 0.01

fn Market.expiry(self, side: Side) -> Moment { @book.now + @policy.lifetime(side) }
fn Market.payment_due(self) -> Moment { @book.now + @policy.payment_window }

fn Market.check_may_edit(self, person: Person, garment: GarmentId) fails Refusal {
  listing = @book.listings.get(garment) else fail :unknown_garment(garment)
  if listing.seller != person { fail :not_the_seller(garment) }
  if listing.availability is not :for_sale { fail :not_for_sale(garment) }
}

fn Market.check_may_answer(self, person: Person, id: OfferId) fails Refusal {
  offer = @book.offers.get(id) else fail :unknown_offer(id)
  if offer.terms.recipient() != person { fail :not_yours(id) }
  if offer.status is not :live { fail :not_live(id, offer.status) }
}

fn Market.check_may_withdraw(self, person: Person, id: OfferId) fails Refusal {
  offer = @book.offers.get(id) else fail :unknown_offer(id)
  if offer.terms.maker() != person { fail :not_yours(id) }
  if offer.status is not :live { fail :not_live(id, offer.status) }
}

fn Market.check_may_pay(self, person: Person, id: OfferId) fails Refusal {
  deal = @book.offers.get(id) else fail :unknown_offer(id)
  if deal.terms.topic.buyer != person { fail :not_yours(id) }
  if deal.status is not :accepted(_) { fail :nothing_to_pay(id, deal.status) }
}

fn Market.terms_of_bid(self, buyer: Person, bid: Bid) -> Terms fails Refusal {
  claim if succeeds {
    @book.can_hold(result) and is_asked_for(@book, buyer, :offer(bid), bid.id, result)
  }

  claim if succeeds { result.expires == @book.now + lifetime_of(@policy, result) }
  claim if succeeds { @is_only_offer(result) }

  if @book.offers.has(bid.id) { fail :offer_id_taken(bid.id) }
  topic = @topic_for(buyer, bid.garments)
  @check_price(topic, bid.price, @opening_range(topic), :buyer)
  Terms { topic, side: :buyer, price: bid.price, expires: @expiry(:buyer) }
}

fn Market.terms_of_counter(self, person: Person, counter: Counter) -> Terms fails Refusal {
  claim if succeeds {
    @book.can_hold(result) and is_asked_for(@book, person, :counter(counter), counter.id, result)
  }

  claim if succeeds { result.expires == @book.now + lifetime_of(@policy, result) }
  claim if succeeds { @is_only_offer(result) }

  if @book.offers.has(counter.id) { fail :offer_id_taken(counter.id) }
  @check_may_answer(person, counter.offer)
  answered = @book.offers[counter.offer].terms
  side = answered.side.other()
  @check_price(answered.topic, counter.price, @counter_range(answered), side)
  Terms {
    topic: answered.topic,
    side,
    price: counter.price,
    expires: @expiry(side),
    answers: counter.offer,
  }
}

// The asking price is the seller's standing offer to everyone, and buying outright accepts it.
fn Market.terms_of_purchase(self, buyer: Person, bid: Bid) -> Terms fails Refusal {
  claim if succeeds {
    @book.can_hold(result) and is_asked_for(@book, buyer, :buy(bid), bid.id, result)
  }

  claim if succeeds { result.expires == @book.now + lifetime_of(@policy, result) }

  if @book.offers.has(bid.id) { fail :offer_id_taken(bid.id) }
  topic = @topic_for(buyer, bid.garments)
  asking = @asking_price(topic)
  if bid.price != asking { fail :not_the_asking_price(asking) }
  Terms { topic, side: :seller, price: asking, expires: @expiry(:seller) }
}

// Checks that these garments are ones that this person could buy together.
fn Market.topic_for(self, buyer: Person, named: [GarmentId]) -> Topic fails Refusal {
  claim if succeeds { result.is_tidy() }

  garments = named.sorted()
  first = garments.first() else fail :no_garments
  seller = @book.listings.get(first)?.seller else fail :unknown_garment(first)
  for index, garment in garments {
    if index > 0 and garments[index - 1] == garment { fail :repeated_garment(garment) }
    listing = @book.listings.get(garment) else fail :unknown_garment(garment)
    if listing.availability is not :for_sale { fail :not_for_sale(garment) }
    if listing.seller != seller { fail :several_sellers }
  }

  if seller == buyer { fail :own_garments }
  Topic { buyer, seller, garments }
}

fn Market.asking_price(self, topic: Topic) -> Price fails Refusal {
  book.asking_price(@book.listings, topic.garments) else fail :total_too_large
}

// The prices that a buyer may open with. While an offer is live they have to answer or withdraw it,
// or they could bid again and still hold the seller to a counteroffer.
fn Market.opening_range(self, topic: Topic) -> PriceRange fails Refusal {
  if @dealings.latest.get(topic) is some(id) and @book.is_live(id) { fail :already_haggling(id) }
  asking = @asking_price(topic)
  range_of(@least_bid(topic, asking), asking)
}

// A seller counters with a higher price, and a buyer with a lower one.
fn Market.counter_range(self, answered: Terms) -> PriceRange fails Refusal {
  asking = @asking_price(answered.topic)
  match answered.side {
    :buyer => {
      if answered.price >= asking { fail :no_room_to_haggle }
      range_of(max(@policy.floor(asking), answered.price + cent), asking)
    }
    :seller => range_of(@least_bid(answered.topic, asking), answered.price - cent)
  }
}

// The floor, or for a buyer who has used up their lowballs, the least price that isn't one.
fn Market.least_bid(self, topic: Topic, asking: Price) -> Price {
  floor = @policy.floor(asking)
  if @lowballs.has_room(topic.buyer, topic.seller, @book.now) { return floor }
  max(floor, @policy.lowballs.threshold(asking))
}

fn range_of(low: Price, high: Money) -> PriceRange fails Refusal {
  if low > high { fail :no_room_to_haggle }
  PriceRange { low, high }
}

fn Market.check_price(self, topic: Topic, price: Price, range: PriceRange, side: Side)
    fails Refusal {
  if range.has(price) { return }
  is_only_a_lowball = side is :buyer and @policy.floor(@asking_price(topic)) <= price < range.low
  fail if is_only_a_lowball { :too_many_lowballs(range) } else { :out_of_range(range) }
}
