// What `act` claims about offers and counteroffers, and a law that follows for every market.
part of market

// A live offer is binding, so its recipient can always accept it. A refusal changes nothing, and so
// would leave it no deal.
spec fn live_offers_bind(before: Book, after: Book, person: Person, action: Action) -> Bool {
  if action is :accept(reply) and before.offers.get(reply.offer) is some(offer) {
    if offer.status is :live and offer.terms.recipient() == person { after.is_deal(reply.offer) }
  }
}

// An offer is only ever made by the person who acts, at the price that they named.
spec fn offers_start_as_asked(before: Book, after: Book, person: Person, action: Action) -> Bool {
  every id, offer in after.offers {
    if not before.offers.has(id) { is_asked_for(before, person, action, id, offer.terms) }
  }
}

// Whether a new offer is the one that this person's action calls for. In an outright purchase,
// that's the seller's own asking price.
spec fn is_asked_for(
  before: Book,
  person: Person,
  action: Action,
  id: OfferId,
  terms: Terms,
) -> Bool {
  match action {
    :offer(bid) => id == bid.id
      and terms.side is :buyer
      and terms.answers is none
      and terms.maker() == person
      and terms.price == bid.price
      and is_permutation(terms.topic.garments, bid.garments)
    :counter(counter) => id == counter.id
      and terms.maker() == person
      and terms.price == counter.price
      and terms.answers == counter.offer
      and before.offers.get(counter.offer) is some(answered)
      and terms.topic == answered.terms.topic
      and terms.recipient() == answered.terms.maker()
    :buy(bid) => id == bid.id
      and terms.side is :seller
      and terms.answers is none
      and terms.topic.buyer == person
      and terms.price == bid.price
      and is_permutation(terms.topic.garments, bid.garments)
      and terms.price.units == book.asking_cents(before.listings, terms.topic.garments)
    else => false
  }
}

// An offer only ends, and a deal is only rescheduled, paid or called off, for the cause that its
// new status gives.
spec fn offers_change_for_cause(before: Book, after: Book, person: Person, action: Action) -> Bool {
  every id, was in before.offers {
    after.offers.get(id) is some(offer)
      and (offer == Offer { ..was, request: offer.request }
        or is_caused(before, after, person, action, id, offer))
  }
}

// Whether this person's action is a reason for an offer to have taken on its status.
spec fn is_caused(
  before: Book,
  after: Book,
  person: Person,
  action: Action,
  id: OfferId,
  offer: Offer,
) -> Bool {
  terms = offer.terms
  match offer.status {
    :countered(answer) => person == terms.recipient()
      and action is :counter(counter)
      and counter.offer == id
      and counter.id == answer
    :declined => person == terms.recipient() and action == :decline(Reply { offer: id })
    :withdrawn => person == terms.maker() and action == :withdraw(Reply { offer: id })
    :accepted(due) => if before.is_deal(id) {
      person == terms.topic.seller and action == :reschedule(NewDeadline { offer: id, due })
    } else {
      person == terms.recipient() and action == :accept(Reply { offer: id })
    }
    :paid => person == terms.topic.buyer
      and action == :pay(Reply { offer: id })
      and before.offers.get(id)?.status is some(:accepted(_))
    :cancelled(_) => action == :cancel(Reply { offer: id })
      and before.offers.get(id)?.request is some(request)
      and person == terms.topic.person(request.side.other())
    :backed_out(side) => person == terms.topic.person(side)
      and action == :back_out(Reply { offer: id })
      and before.offers.get(id)?.status is some(:accepted(_))
    :voided(garment, cause) => is_void_for(before, after, id, terms, garment, cause)
    :live | :expired | :unpaid => false
  }
}

spec fn is_void_for(
  before: Book,
  after: Book,
  id: OfferId,
  terms: Terms,
  garment: GarmentId,
  cause: Cause,
) -> Bool {
  terms.topic.garments.has(garment)
    and before.listings.get(garment) is some(was)
    and after.listings.get(garment) is some(listing)
    and match cause {
      :changed => listing.description != was.description
      :delisted => listing.availability is :delisted
      :undercut => listing.price != was.price and book.is_too_high(after.listings, terms)
      :taken => listing.availability is :reserved(deal) and deal != id
    }
}

// A counteroffer ends the offer it answers.
spec fn counteroffer_ends_offer(after: Book, action: Action) -> Bool {
  if action is :counter(counter) {
    after.offers.get(counter.offer)?.status == :countered(counter.id)
      and after.offers.get(counter.id)?.status == :live
  }
}

// No offer is made below the floor.
spec fn keeps_to_floor(policy: Policy, before: Book, after: Book, action: Action) -> Bool {
  if new_offer(action) is some(id) {
    after.offers.get(id) is some(offer) and meets_floor(policy, before, offer.terms)
  }
}

spec fn new_offer(action: Action) -> OfferId? {
  match action {
    :offer(bid) => bid.id
    :counter(counter) => counter.id
    else => none
  }
}

spec fn meets_floor(policy: Policy, before: Book, terms: Terms) -> Bool {
  terms.price >= policy.floor_price and not is_below(policy.floor_percent, before, terms)
}

spec fn is_below(percent: Int, before: Book, terms: Terms) -> Bool {
  terms.price.units * 100 < book.asking_cents(before.listings, terms.topic.garments) * percent
}

// Every lowball is counted, and nothing else is.
spec fn only_lowballs_count(before: Market, after: Market, action: Action) -> Bool {
  if new_offer(action) is some(id) {
    after.book.offers.get(id) is some(offer)
      and counts_just_lowballs(before.lowballs, after.lowballs, before.book, offer.terms)
  } else {
    identical(after.lowballs, before.lowballs)
  }
}

spec fn counts_just_lowballs(was: Lowballs, after: Lowballs, before: Book, terms: Terms) -> Bool {
  is_lowball = terms.side is :buyer and is_below(was.limit.below_percent, before, terms)
  every pair: (Person, Person) {
    if is_lowball and pair == (terms.topic.buyer, terms.topic.seller) {
      after.times(pair) == was.times(pair) + [before.now]
    } else {
      after.times(pair) == was.times(pair)
    }
  }
}

// A buyer has one live offer at most on the same set of garments, counting the seller's
// counteroffer, whatever order the garments were named in.
pub proof fn one_live_offer_on_goods(market: Market, id: OfferId, other_id: OfferId) {
  require market.book.is_live(id), market.book.is_live(other_id)

  spec topic = market.book.offers[id].terms.topic
  spec other = market.book.offers[other_id].terms.topic

  require topic.buyer == other.buyer
  require every garment in topic.garments { other.garments.has(garment) }
  require every garment in other.garments { topic.garments.has(garment) }

  claim id == other_id

  same_members_sorted(topic.garments, other.garments, (a, b) => a < b)
  prove market.book.listings.get(topic.garments[0])?.seller == topic.seller
  prove topic == other
}
