// Helpers for the proofs of checks.stet, and of what `act` does once an offer has passed those
// checks. No rule is stated here.
part of market

spec fn Market.has_listings(self, topic: Topic) -> Bool {
  every garment in topic.garments { @book.listings.has(garment) }
}

spec fn Market.is_topic_of(self, topic: Topic, buyer: Person, named: [GarmentId]) -> Bool {
  topic.is_tidy()
    and topic.buyer == buyer
    and topic.seller == @seller_of(named)
    and is_permutation(topic.garments, named)
    and book.asking_cents(@book.listings, topic.garments)
      == book.asking_cents(@book.listings, named)
    and every garment in topic.garments { @has_for_sale(topic.seller, garment) }
}

spec fn Market.has_live_offer(self, topic: Topic) -> Bool {
  @dealings.latest.get(topic) is some(id) and @book.is_live(id)
}

// Looking up a topic finds any live offer on the same goods, whatever order they were named in.
proof fn index_finds_haggling(market: Market, topic: Topic, named: [GarmentId]) {
  require market.is_topic_of(topic, topic.buyer, named)
  claim market.has_live_offer(topic) == market.is_haggling(topic.buyer, named)

  prove every _, offer in market.book.offers {
    if offer.terms.topic.buyer == topic.buyer
        and is_permutation(offer.terms.topic.garments, named) {
      offer.terms.topic == topic
    }
  } by {
    permutation_sorted(offer.terms.topic.garments, topic.garments, (a, b) => a < b)
    prove market.book.listings.get(topic.garments[0])?.seller == topic.seller
  }
}

// Whether the only live offer on this topic, if there is one, is the one that these terms answer.
spec fn Market.is_only_offer(self, terms: Terms) -> Bool {
  every id, offer in @book.offers {
    if offer.status is :live and offer.terms.topic == terms.topic { id == terms.answers }
  }
}

// What opening an offer would otherwise panic for.
spec fn Market.is_ready(self, id: OfferId, terms: Terms) -> Bool {
  asking = book.asking_cents(@book.listings, terms.topic.garments)
  not @book.offers.has(id)
    and terms.expires > @book.now
    and (if terms.answers is some(answered) { @book.is_live(answered) })
    and @may_name(terms.topic.buyer, terms.topic.seller, terms.side, asking, terms.price)
}
