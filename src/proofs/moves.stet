// Helpers for the proofs of moves.stet. No rule is stated here.
part of market

spec fn Market.sees_same_goods(
  self,
  buyer: Person,
  garments: [GarmentId],
  named: [GarmentId],
) -> Bool {
  @may_shop(buyer, garments) == @may_shop(buyer, named)
    and (if @may_shop(buyer, garments) { @seller_of(garments) == @seller_of(named) })
    and @is_haggling(buyer, garments) == @is_haggling(buyer, named)
    and @has_left_any_unpaid(buyer, garments) == @has_left_any_unpaid(buyer, named)
    and book.asking_cents(@book.listings, garments) == book.asking_cents(@book.listings, named)
}

spec fn Market.shows_listing(self, moves: [Move], garment: GarmentId) -> Bool {
  (if @book.is_for_sale(garment) or @book.is_paused(garment) { moves.has(:edit_listing(garment)) })
    and (if @book.is_paused(garment) { moves.has(:relist(garment)) })
}

spec fn Market.is_on_topic(self, action: Action, topic: Topic) -> Bool {
  is_on_goods(action, topic.garments)
    or (offer_in(action) is some(id) and @dealings.latest.get(topic) == id)
}

// Whatever a person may do next is on a garment or a topic that the index has for them.
proof fn index_leads_to(market: Market, person: Person, action: Action) {
  require market.is_legal(person, action), market.is_under_way(person, action)
  claim if garment_in(action) is some(garment) {
    market.dealings.has_garment(person, garment)
  } else {
    any topic, _ in market.dealings.latest {
      market.dealings.has_topic(person, topic) and market.is_on_topic(action, topic)
    }
  }

  prove every _, offer in market.book.offers {
    if person == offer.terms.topic.buyer { market.dealings.has_topic(person, offer.terms.topic) }
  }
}
