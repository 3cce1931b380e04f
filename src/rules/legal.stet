// Which actions are legal, as the claims on `act` and the lists of moves mean it. This is written
// from README.md and NOTES.md, and mustn't call the checks that it judges or read their
// index.
part of market

pub spec fn Market.is_legal(self, person: Person, action: Action) -> Bool {
  match action {
    :list(item) => not @book.listings.has(item.garment)
    :reprice(change) => @may_edit(person, change.garment)
    :revise(change) => @may_edit(person, change.garment)
    :delist(removal) => @may_edit(person, removal.garment)
    :relist(item) => @has_paused(person, item.garment)
    :offer(bid) => not @book.offers.has(bid.id)
      and @may_bid(person, bid.garments, bid.price)
      and @is_as_seen(bid.garments, bid.seen)
    :counter(counter) => not @book.offers.has(counter.id)
      and @may_answer(person, counter.offer)
      and @book.offers.get(counter.offer) is some(answered)
      and @may_counter(answered.terms, counter.price)
    :accept(reply) | :decline(reply) => @may_answer(person, reply.offer)
    :withdraw(reply) => @book.offers.get(reply.offer) is some(offer)
      and offer.status is :live
      and offer.terms.maker() == person
    :buy(bid) => not @book.offers.has(bid.id)
      and @may_shop(person, bid.garments)
      and bid.price.units == book.asking_cents(@book.listings, bid.garments)
      and not @has_left_any_unpaid(person, bid.garments)
      and @is_as_seen(bid.garments, bid.seen)
    :reschedule(change) => @book.offers.get(change.offer) is some(deal)
      and deal.status is :accepted(due)
      and deal.terms.topic.seller == person
      and change.due > @book.now
      and change.due >= due
    :pay(reply) => @book.offers.get(reply.offer) is some(deal)
      and deal.status is :accepted(_)
      and deal.terms.topic.buyer == person
    :cancel(reply) => @book.offers.get(reply.offer) is some(deal)
      and is_party(deal.terms.topic, person)
      and match deal.request {
        some(request) => person != deal.terms.topic.person(request.side)
        none => deal.status is :accepted(_) or @was_just_paid(deal)
      }
    :keep(reply) => @book.offers.get(reply.offer) is some(deal)
      and is_party(deal.terms.topic, person)
      and deal.request is not none
    :back_out(reply) => @book.offers.get(reply.offer) is some(deal)
      and deal.status is :accepted(_)
      and is_party(deal.terms.topic, person)
  }
}

spec fn is_party(topic: Topic, person: Person) -> Bool {
  person == topic.buyer or person == topic.seller
}

spec fn Market.was_just_paid(self, deal: Offer) -> Bool {
  deal.status is :paid
    and deal.paid_at is some(paid_at)
    and @policy.cancel_window is some(window)
    and @book.now < paid_at + window
}

spec fn Market.may_edit(self, person: Person, garment: GarmentId) -> Bool {
  @has_for_sale(person, garment) or @has_paused(person, garment)
}

spec fn Market.has_paused(self, person: Person, garment: GarmentId) -> Bool {
  @book.listings.get(garment) is some(listing)
    and listing.seller == person
    and listing.availability is :paused
}

spec fn Market.has_for_sale(self, person: Person, garment: GarmentId) -> Bool {
  @book.listings.get(garment) is some(listing)
    and listing.seller == person
    and listing.availability is :for_sale
}

spec fn Market.may_answer(self, person: Person, id: OfferId) -> Bool {
  @book.offers.get(id) is some(offer)
    and offer.status is :live
    and offer.terms.recipient() == person
}

// Who listed the first of these garments.
spec fn Market.seller_of(self, garments: [GarmentId]) -> Person? {
  if garments.size > 0 and @book.listings.get(garments[0]) is some(listing) {
    listing.seller
  } else {
    none
  }
}

// These are different garments, which one other person has for sale, and the clock has room for a
// deadline.
spec fn Market.may_shop(self, buyer: Person, garments: [GarmentId]) -> Bool {
  @book.now < @book.now + 1us
    and @seller_of(garments) is some(seller)
    and seller != buyer
    and garments.all_distinct(garment => garment)
    and every garment in garments { @has_for_sale(seller, garment) }
}

spec fn Market.has_left_any_unpaid(self, buyer: Person, garments: [GarmentId]) -> Bool {
  any garment in garments { book.has_left_unpaid(@book.offers, buyer, garment) }
}

// Each entry is for one of these garments, and has the size and condition that it's listed with.
spec fn Market.is_as_seen(self, garments: [GarmentId], seen: [Seen]) -> Bool {
  every entry in seen {
    garments.has(entry.garment)
      and @book.listings.get(entry.garment)?.description
        == Description { size: entry.size, condition: entry.condition }
  }
}

spec fn Market.may_bid(self, buyer: Person, garments: [GarmentId], price: Price) -> Bool {
  @may_shop(buyer, garments)
    and not @is_haggling(buyer, garments)
    and @seller_of(garments) is some(seller)
    and @may_name(buyer, seller, :buyer, book.asking_cents(@book.listings, garments), price)
}

spec fn Market.is_haggling(self, buyer: Person, garments: [GarmentId]) -> Bool {
  any _, offer in @book.offers {
    offer.status is :live
      and offer.terms.topic.buyer == buyer
      and is_permutation(offer.terms.topic.garments, garments)
  }
}

spec fn Market.may_counter(self, answered: Terms, price: Price) -> Bool {
  topic = answered.topic
  asking = book.asking_cents(@book.listings, topic.garments)
  match answered.side {
    :buyer =>
      price > answered.price and @may_name(topic.buyer, topic.seller, :seller, asking, price)
    :seller =>
      price < answered.price and @may_name(topic.buyer, topic.seller, :buyer, asking, price)
  }
}

// Whether one side may name this price, for goods whose asking price is `asking` cents.
spec fn Market.may_name(
  self,
  buyer: Person,
  seller: Person,
  side: Side,
  asking: Int,
  price: Price,
) -> Bool {
  limit = @policy.lowballs
  is_lowball = side is :buyer and price.units * 100 < asking * limit.below_percent
  @policy.floor_price.units <= price.units <= asking <= Int.max_value()
    and price.units * 100 >= asking * @policy.floor_percent
    and not (is_lowball and @lowballs.recent((buyer, seller), @book.now) >= limit.max_bids)
}
