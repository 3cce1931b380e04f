// What an action may do, as the claims on `act` mean it. Like legal.stet, this mustn't call the
// code that it judges.
part of market

spec fn is_listed_as_asked(action: Action, garment: GarmentId, listing: Listing) -> Bool {
  action is :list(item)
    and item.garment == garment
    and listing.price == item.price
    and listing.description == Description { size: item.size, condition: item.condition }
    and listing.availability is :for_sale
}

spec fn is_unedited(was: Listing, listing: Listing) -> Bool {
  listing.has_terms_of(was)
    and (listing.availability is :delisted) == (was.availability is :delisted)
}

spec fn is_dropped_by_seller(
  person: Person,
  action: Action,
  was: Listing,
  listing: Listing,
) -> Bool {
  person == was.seller
    and action is :back_out(reply)
    and was.availability == :reserved(reply.offer)
    and listing == Listing { ..was, availability: :delisted }
}

spec fn is_edited_as_asked(
  action: Action,
  garment: GarmentId,
  was: Listing,
  listing: Listing,
) -> Bool {
  was.availability is :for_sale | :paused and match action {
    :reprice(change) => change.garment == garment
      and listing == Listing { ..was, price: change.price }
    :revise(change) => change.garment == garment
      and listing == Listing { ..was, description: listing.description }
      and listing.description.size == (change.size else was.description.size)
      and listing.description.condition == (change.condition else was.description.condition)
    :delist(removal) => removal.garment == garment
      and listing == Listing { ..was, availability: :delisted }
    else => false
  }
}

// Whether a new offer is the one that this person's action calls for. In an outright purchase,
// that's the seller's own asking price.
spec fn is_asked_for(
  before: Book,
  person: Person,
  action: Action,
  id: OfferId,
  terms: Terms,
) -> Bool {
  match action {
    :offer(bid) => id == bid.id
      and terms.side is :buyer
      and terms.answers is none
      and terms.maker() == person
      and terms.price == bid.price
      and is_permutation(terms.topic.garments, bid.garments)
    :counter(counter) => id == counter.id
      and terms.maker() == person
      and terms.price == counter.price
      and terms.answers == counter.offer
      and before.offers.get(counter.offer) is some(answered)
      and terms.topic == answered.terms.topic
      and terms.recipient() == answered.terms.maker()
    :buy(bid) => id == bid.id
      and terms.side is :seller
      and terms.answers is none
      and terms.topic.buyer == person
      and terms.price == bid.price
      and is_permutation(terms.topic.garments, bid.garments)
      and terms.price.units == book.asking_cents(before.listings, terms.topic.garments)
    else => false
  }
}

// Whether this person's action is a reason for an offer to have taken on its status.
spec fn is_caused(
  before: Book,
  after: Book,
  person: Person,
  action: Action,
  id: OfferId,
  offer: Offer,
) -> Bool {
  terms = offer.terms
  match offer.status {
    :countered(answer) => person == terms.recipient()
      and action is :counter(counter)
      and counter.offer == id
      and counter.id == answer
    :declined => person == terms.recipient() and action == :decline(Reply { offer: id })
    :withdrawn => person == terms.maker() and action == :withdraw(Reply { offer: id })
    :accepted(due) => if before.is_deal(id) {
      person == terms.topic.seller and action == :reschedule(NewDeadline { offer: id, due })
    } else {
      person == terms.recipient() and action == :accept(Reply { offer: id })
    }
    :paid => person == terms.topic.buyer
      and action == :pay(Reply { offer: id })
      and before.offers.get(id)?.status is some(:accepted(_))
    :cancelled(_) => action == :cancel(Reply { offer: id })
      and before.offers.get(id)?.request is some(request)
      and person == terms.topic.person(request.side.other())
    :backed_out(side) => person == terms.topic.person(side)
      and action == :back_out(Reply { offer: id })
      and before.offers.get(id)?.status is some(:accepted(_))
    :voided(garment, cause) => is_void_for(before, after, id, terms, garment, cause)
    :live | :expired | :unpaid => false
  }
}

spec fn is_void_for(
  before: Book,
  after: Book,
  id: OfferId,
  terms: Terms,
  garment: GarmentId,
  cause: Cause,
) -> Bool {
  terms.topic.garments.has(garment)
    and before.listings.get(garment) is some(was)
    and after.listings.get(garment) is some(listing)
    and match cause {
      :changed => listing.description != was.description
      :delisted => listing.availability is :delisted
      :undercut => listing.price != was.price and book.is_too_high(after.listings, terms)
      :taken => listing.availability is :reserved(deal) and deal != id
    }
}

spec fn is_done(before: Book, after: Book, person: Person, action: Action) -> Bool {
  match action {
    :list(item) => after.is_for_sale(item.garment)
    :reprice(change) => after.listings.get(change.garment)?.price == change.price
    :revise(change) => after.listings.get(change.garment) is some(listing)
      and (change.size is none or change.size == listing.description.size)
      and (change.condition is none or change.condition == listing.description.condition)
    :delist(removal) => after.listings.get(removal.garment)?.availability == :delisted
    :relist(item) => after.is_for_sale(item.garment)
    :offer(bid) => after.offers.get(bid.id)?.status == :live
    :counter(counter) => after.offers.get(counter.id)?.status == :live
    :accept(reply) => after.offers.get(reply.offer)?.status is some(:accepted(_))
    :decline(reply) => after.offers.get(reply.offer)?.status == :declined
    :withdraw(reply) => after.offers.get(reply.offer)?.status == :withdrawn
    :buy(bid) => after.offers.get(bid.id)?.status is some(:accepted(_))
    :reschedule(change) => after.offers.get(change.offer)?.status == :accepted(change.due)
    :pay(reply) => after.offers.get(reply.offer) is some(deal)
      and deal.status is :paid
      and deal.paid_at == before.now
      and deal.request is none
    :cancel(reply) => before.offers.get(reply.offer) is some(was)
      and after.offers.get(reply.offer) is some(deal)
      and if was.request is none {
        deal.status == was.status and deal.request is not none
      } else {
        deal.status is :cancelled(_)
      }
    :keep(reply) => before.offers.get(reply.offer) is some(was)
      and after.offers.get(reply.offer) == Offer { ..was, request: none }
    :back_out(reply) => after.offers.get(reply.offer) is some(deal)
      and deal.status is :backed_out(side)
      and person == deal.terms.topic.person(side)
      and are_all(after, deal.terms.topic, if side is :buyer { :for_sale } else { :delisted })
  }
}

spec fn lifetime_of(policy: Policy, terms: Terms) -> Duration { lifetime_for(policy, terms.side) }

spec fn lifetime_for(policy: Policy, side: Side) -> Duration {
  if side is :buyer { policy.buyer_offer_lifetime } else { policy.seller_offer_lifetime }
}

spec fn new_offer(action: Action) -> OfferId? {
  match action {
    :offer(bid) => bid.id
    :counter(counter) => counter.id
    else => none
  }
}

spec fn meets_floor(policy: Policy, before: Book, terms: Terms) -> Bool {
  terms.price >= policy.floor_price and not is_below(policy.floor_percent, before, terms)
}

spec fn is_below(percent: Int, before: Book, terms: Terms) -> Bool {
  terms.price.units * 100 < book.asking_cents(before.listings, terms.topic.garments) * percent
}

spec fn counts_just_lowballs(was: Lowballs, after: Lowballs, before: Book, terms: Terms) -> Bool {
  is_lowball = terms.side is :buyer and is_below(was.limit.below_percent, before, terms)
  every pair: (Person, Person) {
    if is_lowball and pair == (terms.topic.buyer, terms.topic.seller) {
      after.times(pair) == was.times(pair) + [before.now]
    } else {
      after.times(pair) == was.times(pair)
    }
  }
}
