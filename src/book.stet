// The record of listings, offers and deals. It keeps them consistent, and leaves it to the market
// to say who may do what.
part rules/book, proofs/book

import sorted { SortedMap }
import ./terms {
  Availability, Cause, Description, GarmentId, Listing, Money, Notice, Offer, OfferId, Person,
  Price, Request, Side, Status, Terms, Topic,
}

pub type Book {
  pub readonly now: Moment,
  pub readonly listings: Map<GarmentId, Listing> = Map(),
  // Every offer that was ever made, oldest first.
  pub readonly offers: Map<OfferId, Offer> = Map(),
  // The offers that contain each garment. Those that have ended are dropped when it's next changed.
  offers_on: Map<GarmentId, List<OfferId>> = Map(),
  // Each deadline that hasn't passed. One that no longer applies is skipped when its time comes.
  deadlines: SortedMap<(Moment, OfferId), ()> = SortedMap.new(),
  // The garments of each buyer's deals that have lapsed, or that they backed out of.
  unpaid_by: Map<Person, Set<GarmentId>> = Map(),
}
  // A garment is never part of two accepted deals at once.
  claim every id, deal in @offers {
    every other_id, other in @offers {
      if id != other_id and deal.status.is_deal() and other.status.is_deal() {
        every garment in deal.terms.topic.garments { not other.terms.topic.garments.has(garment) }
      }
    }
  }
  // A live offer's garments are for sale, and a deal's are set aside for it.
  claim every id, offer in @offers {
    every garment in offer.terms.topic.garments {
      @listings.get(garment) is some(listing) and suits(listing.availability, id, offer.status)
    }
  }
  // A garment is only reserved while its deal is waiting for payment.
  claim every garment, listing in @listings {
    if listing.availability is :reserved(id) {
      @offers.get(id) is some(deal)
        and deal.status is :accepted(_)
        and deal.terms.topic.garments.has(garment)
    }
  }
  // A garment is only sold once its deal has been paid for.
  claim every garment, listing in @listings {
    if listing.availability is :sold(id) {
      @offers.get(id) is some(deal)
        and deal.status is :paid
        and deal.terms.topic.garments.has(garment)
    }
  }
  // No offer is live, and no deal is waiting for payment, once its time is up.
  claim every _, offer in @offers {
    (if offer.status is :live { @now < offer.terms.expires })
      and (if offer.status is :accepted(due) { @now < due })
  }
  // Only a deal has a request to cancel, and none outlives its time.
  claim every _, offer in @offers {
    if offer.request is some(request) { offer.status.is_deal() and @now < request.expires }
  }
  // A deal has a time of payment just if it's paid, or has been refunded.
  claim every _, offer in @offers {
    (offer.paid_at is not none) == (offer.status is :paid | :cancelled(some(_)))
  }
  claim every _, offer in @offers { is_between_owner_and_other(@listings, offer.terms.topic) }
  // No offer is for nothing, and none charges for a garment twice.
  claim every _, offer in @offers { offer.terms.topic.is_tidy() }
  // No live offer is above what its garments would cost outright.
  claim every _, offer in @offers {
    if offer.status is :live { not is_too_high(@listings, offer.terms) }
  }
  // An offer that has been answered is over.
  claim every id, offer in @offers {
    if offer.terms.answers is some(answered) { @offers.get(answered)?.status == :countered(id) }
  }
  // An offer's terms never change, and one that has ended never comes back.
  claim every method { only_moves_on(old @offers, @offers) }
  // A listing keeps its seller, and can only be altered while it's for sale or paused. Delisting it
  // is final, and one that's sold can only become paused.
  claim every method { keeps_listings(old @listings, @listings) }
  // The indexes leave nothing out.
  claim every id, offer in @offers {
    if offer.status is :live {
      every garment in offer.terms.topic.garments { is_indexed(@offers_on, garment, id) }
    }
  }
  claim every garment: GarmentId {
    every id: OfferId {
      if is_indexed(@offers_on, garment, id) {
        @offers.get(id) is some(offer) and offer.terms.topic.garments.has(garment)
      }
    }
  }
  claim every garment, _ in @listings { @offers_on.has(garment) }
  claim @deadlines.is_valid()
  claim every key: (Moment, OfferId) {
    if @deadlines.has(key) { @offers.has(key.1) }
  }
  claim every id, offer in @offers {
    if offer.deadline() is some(at) { @deadlines.has((at, id)) }
  }
  claim every id, offer in @offers {
    if offer.request is some(request) { @deadlines.has((request.expires, id)) }
  }
  // A garment is held against a buyer just when they've left a deal for it unpaid.
  claim every _, deal in @offers {
    if deal.status.is_left_unpaid() {
      every garment in deal.terms.topic.garments {
        is_held_against(@unpaid_by, deal.terms.topic.buyer, garment)
      }
    }
  }
  claim every buyer: Person {
    every garment: GarmentId {
      if is_held_against(@unpaid_by, buyer, garment) { has_left_unpaid(@offers, buyer, garment) }
    }
  }

internal fn Book.new(now: Moment) -> Book { Book { now } }

pub fn Book.is_for_sale(self, garment: GarmentId) -> Bool {
  @listings.get(garment) is some(listing) and listing.availability is :for_sale
}

pub fn Book.is_paused(self, garment: GarmentId) -> Bool {
  @listings.get(garment) is some(listing) and listing.availability is :paused
}

pub fn Book.is_live(self, id: OfferId) -> Bool {
  @offers.get(id) is some(offer) and offer.status is :live
}

pub fn Book.has_request(self, id: OfferId) -> Bool {
  @offers.get(id) is some(deal) and deal.request is not none
}

// The first of a topic's garments that its buyer has ever left unpaid.
internal fn Book.first_unpaid(self, topic: Topic) -> GarmentId? {
  claim (result is not none)
    == any garment in topic.garments { has_left_unpaid(@offers, topic.buyer, garment) }

  unpaid = try @unpaid_by.get(topic.buyer)
  try topic.garments.first_where(garment => unpaid.has(garment))
}

internal fn Book.list(
  edit self,
  garment: GarmentId,
  seller: Person,
  price: Price,
  description: Description,
) {
  require not @listings.has(garment)
  claim @now == old @now and identical(@offers, old @offers)
  claim sets_only(old @listings, @listings, garment, Listing { seller, price, description })

  @listings[garment] = Listing { seller, price, description }
  @offers_on[garment] = []
}

// Offers that are now above the asking price are voided, and the rest stand.
internal fn Book.reprice(edit self, garment: GarmentId, price: Price, edit notices: List<Notice>) {
  require @is_for_sale(garment) or @is_paused(garment)
  claim never panics
  claim adds_no_cancellation(old notices, notices)
  claim @now == old @now
  claim sets_only(old @listings, @listings, garment, Listing { ..old @listings[garment], price })
  claim every id: OfferId {
    if (old @offers).get(id) is some(was)
        and was.is_live_on(garment)
        and is_too_high(@listings, was.terms) {
      @offers.get(id) == Offer { ..was, status: :voided(garment, :undercut) }
    } else {
      @offers.get(id) == (old @offers).get(id)
    }
  }

  @listings[garment].price = price
  ids = @offers_on[garment]
  for index, id in ids {
    invariant adds_no_cancellation(old notices, notices)
    invariant every other: OfferId {
      if (old @offers).get(other) is some(was)
          and was.status is :live
          and ids[..index].has(other)
          and is_too_high(@listings, was.terms) {
        @offers.get(other) == Offer { ..was, status: :voided(garment, :undercut) }
      } else {
        @offers.get(other) == (old @offers).get(other)
      }
    }

    edit offer = @offers[id]
    if offer.status is :live and is_above_asking(@listings, offer.terms) {
      offer.status = :voided(garment, :undercut)
      notices.push(Notice { at: @now, offer: id, status: offer.status })
    }
  }

  spec index_before = @offers_on
  @offers_on[garment].retain(id => @offers[id].status is :live)

  // This makes the proof that the index leaves nothing out much quicker.
  prove every id, offer in @offers {
    every other: GarmentId {
      if offer.status is :live and is_indexed(index_before, other, id) {
        is_indexed(@offers_on, other, id)
      }
    }
  }
}

internal fn Book.revise(
  edit self,
  garment: GarmentId,
  description: Description,
  edit notices: List<Notice>,
) {
  require @is_for_sale(garment) or @is_paused(garment)
  spec was = old @listings[garment]
  claim adds_no_cancellation(old notices, notices)
  claim @now == old @now
  claim sets_only(old @listings, @listings, garment, Listing { ..was, description })
  claim if description == was.description {
    identical(@offers, old @offers)
  } else {
    voids_only(old @offers, @offers, garment, :changed, none)
  }

  if description == @listings[garment].description { return }
  @void_offers_on(garment, :changed, edit notices)
  @listings[garment].description = description
}

internal fn Book.delist(edit self, garment: GarmentId, edit notices: List<Notice>) {
  require @is_for_sale(garment) or @is_paused(garment)
  spec was = old @listings[garment]
  claim adds_no_cancellation(old notices, notices)
  claim @now == old @now and voids_only(old @offers, @offers, garment, :delisted, none)
  claim sets_only(old @listings, @listings, garment, Listing { ..was, availability: :delisted })

  @void_offers_on(garment, :delisted, edit notices)
  @listings[garment].availability = :delisted
}

internal fn Book.relist(edit self, garment: GarmentId) {
  require @is_paused(garment)
  spec was = old @listings[garment]
  claim @now == old @now and identical(@offers, old @offers)
  claim sets_only(old @listings, @listings, garment, Listing { ..was, availability: :for_sale })

  @listings[garment].availability = :for_sale
}

// Makes an offer, and ends the one that it answers.
internal fn Book.open(edit self, id: OfferId, terms: Terms, edit notices: List<Notice>) {
  require not @offers.has(id), terms.expires > @now
  proved require @can_hold(terms) and if terms.answers is some(answered) { @is_live(answered) }
  claim never panics except [sorted.SortedMap.count_one_more]
  claim adds_no_cancellation(old notices, notices)
  claim @now == old @now and identical(@listings, old @listings)
  claim adds_only(old @offers, @offers, id, terms)

  if terms.answers is some(answered) { @end(answered, :countered(id), edit notices) }
  @offers[id] = Offer { terms, status: :live }
  add_to_index(edit @offers_on, terms.topic.garments, id)
  _ = @deadlines.put((terms.expires, id), ())
  notices.push(Notice { at: @now, offer: id, status: :live })
}

// Ends a live offer without a deal.
internal fn Book.end(edit self, id: OfferId, status: Status, edit notices: List<Notice>) {
  require @is_live(id), status is :countered(_) | :declined | :withdrawn | :voided(_, _)
  claim adds_no_cancellation(old notices, notices)
  claim @now == old @now and identical(@listings, old @listings)
  claim sets_only(old @offers, @offers, id, Offer { ..old @offers[id], status })

  @offers[id].status = status
  notices.push(Notice { at: @now, offer: id, status })
}

// Turns a live offer into a deal, which reserves its garments and voids every other offer on them.
internal fn Book.accept(edit self, id: OfferId, due: Moment, edit notices: List<Notice>) {
  require @is_live(id), due > @now
  claim never panics except [sorted.SortedMap.count_one_more]
  claim adds_no_cancellation(old notices, notices)
  claim @now == old @now and strikes_only(old self, self, id, old @offers[id].terms, due)

  notices.push(Notice { at: @now, offer: id, status: :accepted(due) })
  garments = @offers[id].terms.topic.garments
  for index, garment in garments {
    invariant adds_no_cancellation(old notices, notices)
    invariant @now == old @now and identical(@listings, old @listings)
    invariant @offers.get(id) == (old @offers).get(id)
    invariant every other: OfferId {
      is_kept_or_taken((old @offers).get(other), @offers.get(other), garments)
    }

    invariant every other, offer in @offers {
      every done in garments[..index] { other == id or not offer.is_live_on(done) }
    }

    @void_offers_on(garment, :taken, edit notices, spared: id)
  }

  set_availability(edit @listings, garments, :reserved(id))
  @offers[id].status = :accepted(due)
  _ = @deadlines.put((due, id), ())
}

// Makes an offer and accepts it at once, so nobody is told that it was live.
internal fn Book.buy(
  edit self,
  id: OfferId,
  terms: Terms,
  due: Moment,
  edit notices: List<Notice>,
) {
  proved require @can_hold(terms) and terms.answers is none
  proved require not @offers.has(id) and terms.expires > @now and due > @now
  claim never panics except [sorted.SortedMap.count_one_more]
  claim adds_no_cancellation(old notices, notices)
  claim @now == old @now and strikes_only(old self, self, id, terms, due)

  var unsent = List<Notice>()
  @open(id, terms, edit unsent)
  @accept(id, due, edit notices)
}

// The old deadline stays in `deadlines`, since a request to cancel may end at the same time.
internal fn Book.reschedule(edit self, id: OfferId, due: Moment, edit notices: List<Notice>) {
  require @offers.get(id) is some(deal) and deal.status is :accepted(current) and due >= current
  claim never panics except [sorted.SortedMap.count_one_more]
  claim notices == old notices + [Notice { at: @now, offer: id, status: :accepted(due) }]
  claim @now == old @now and identical(@listings, old @listings)
  claim sets_only(old @offers, @offers, id, Offer { ..old @offers[id], status: :accepted(due) })

  @offers[id].status = :accepted(due)
  _ = @deadlines.put((due, id), ())
  notices.push(Notice { at: @now, offer: id, status: :accepted(due) })
}

internal fn Book.pay(edit self, id: OfferId, edit notices: List<Notice>) {
  require @offers.get(id) is some(deal) and deal.status is :accepted(_)
  spec was = old @offers[id]
  claim adds_no_cancellation(old notices, notices)
  claim @now == old @now
  claim sets_only(old @offers, @offers, id, Offer {
    ..was,
    status: :paid,
    request: none,
    paid_at: @now,
  })

  claim marks_only(old @listings, @listings, was.terms.topic.garments, :sold(id))

  set_availability(edit @listings, @offers[id].terms.topic.garments, :sold(id))
  edit offer = @offers[id]
  offer.status = :paid
  offer.request = none
  offer.paid_at = @now
  notices.push(Notice { at: @now, offer: id, status: :paid })
}

internal fn Book.ask_to_cancel(
  edit self,
  id: OfferId,
  request: Request,
  edit notices: List<Notice>,
) {
  require @offers.get(id) is some(deal) and deal.status is :accepted(_) | :paid,
    request.expires > @now
  claim never panics except [sorted.SortedMap.count_one_more]
  claim adds_no_cancellation(old notices, notices)
  claim @now == old @now and identical(@listings, old @listings)
  claim sets_only(old @offers, @offers, id, Offer { ..old @offers[id], request })

  @offers[id].request = request
  _ = @deadlines.put((request.expires, id), ())
  notices.push(Notice { at: @now, offer: id, status: @offers[id].status, request: :made(request) })
}

// Ends a request to cancel, and leaves the deal standing.
internal fn Book.keep(edit self, id: OfferId, edit notices: List<Notice>) {
  require @has_request(id)
  claim adds_no_cancellation(old notices, notices)
  claim @now == old @now and identical(@listings, old @listings)
  claim sets_only(old @offers, @offers, id, Offer { ..old @offers[id], request: none })

  @offers[id].request = none
  notices.push(Notice { at: @now, offer: id, status: @offers[id].status, request: :dropped })
}

// Grants a request to cancel. The garments are paused, since they may be flawed or in the post.
internal fn Book.cancel(edit self, id: OfferId, edit notices: List<Notice>) {
  require @has_request(id)
  spec was = old @offers[id]
  spec refund = if was.status is :paid { some(was.terms.price) } else { none }
  claim notices == old notices + [Notice { at: @now, offer: id, status: :cancelled(refund) }]
  claim @now == old @now
  claim sets_only(old @offers, @offers, id, Offer {
    ..was,
    status: :cancelled(refund),
    request: none,
  })

  claim marks_only(old @listings, @listings, was.terms.topic.garments, :paused)
  claim releases_only(old @listings, @listings, id, :paused)

  edit offer = @offers[id]
  offer.status = :cancelled(if offer.status is :paid { offer.terms.price } else { none })
  offer.request = none
  set_availability(edit @listings, offer.terms.topic.garments, :paused)
  notices.push(Notice { at: @now, offer: id, status: offer.status })
}

// Ends a deal that's waiting for payment. A seller's garments are delisted, so that dropping a
// buyer for a better price doesn't pay.
internal fn Book.back_out(edit self, id: OfferId, side: Side, edit notices: List<Notice>) {
  require @offers.get(id) is some(deal) and deal.status is :accepted(_)
  spec was = old @offers[id]
  spec availability = if side is :buyer { Availability.for_sale } else { Availability.delisted }
  claim adds_no_cancellation(old notices, notices)
  claim @now == old @now
  claim sets_only(old @offers, @offers, id, Offer {
    ..was,
    status: :backed_out(side),
    request: none,
  })

  claim marks_only(old @listings, @listings, was.terms.topic.garments, availability)
  claim releases_only(old @listings, @listings, id, availability)

  edit offer = @offers[id]
  offer.status = :backed_out(side)
  offer.request = none
  match side {
    :buyer => reopen_unpaid(edit @listings, edit @unpaid_by, offer.terms.topic)
    :seller => set_availability(edit @listings, offer.terms.topic.garments, :delisted)
  }

  notices.push(Notice { at: @now, offer: id, status: offer.status })
}

// Moves the clock on. Each offer or request that runs out on the way ends, and each deal that does
// so puts its garments back on sale.
internal fn Book.advance(edit self, to: Moment, edit notices: List<Notice>) {
  require to >= @now
  claim adds_no_cancellation(old notices, notices)
  claim @now == to and has_run_down(old self, self)
  claim only_reopens(old @listings, @listings)
  claim every id: OfferId { @offers.has(id) == (old @offers).has(id) }

  while @deadlines.first() is some(next) and next.key.0 <= to {
    invariant every id, was in old @offers {
      @offers.get(id) is some(offer) and has_only_aged(was, offer, @listings, to)
    }

    (at, id) = copy next.key
    @pass_first_deadline(at, id, edit notices)
  }

  prove every _, offer in @offers {
    if offer.deadline() is some(at) { to < at }
  }

  prove every _, offer in @offers {
    if offer.request is some(request) { to < request.expires }
  }

  @now = to
}

fn Book.pass_first_deadline(edit self, at: Moment, id: OfferId, edit notices: List<Notice>) {
  proved require @deadlines.first() is some(next) and next.key == (at, id)
  claim adds_no_cancellation(old notices, notices)
  claim @now == old @now and only_reopens(old @listings, @listings)
  claim every other: OfferId {
    other == id or @offers.get(other) == (old @offers).get(other)
  }

  claim (old @offers).get(id) is some(was)
    and @offers.get(id) is some(offer)
    and has_only_aged(was, offer, @listings, at)

  _ = @deadlines.pop_first()
  edit offer = @offers[id]

  // A request that runs out along with its deal has no notice of its own.
  if offer.deadline() == at {
    if offer.status is :live {
      offer.status = :expired
    } else {
      offer.status = :unpaid
      offer.request = none
      reopen_unpaid(edit @listings, edit @unpaid_by, offer.terms.topic)
    }

    notices.push(Notice { at, offer: id, status: offer.status })
  } else if offer.request?.expires == at {
    offer.request = none
    notices.push(Notice { at, offer: id, status: offer.status, request: :dropped })
  }
}

fn Book.void_offers_on(
  edit self,
  garment: GarmentId,
  cause: Cause,
  edit notices: List<Notice>,
  spared: OfferId? = none,
) {
  proved require @listings.has(garment)
  claim never panics
  claim adds_no_cancellation(old notices, notices)
  claim @now == old @now and identical(@listings, old @listings)
  claim voids_only(old @offers, @offers, garment, cause, spared)

  ids = copy @offers_on[garment]
  for index, id in ids {
    invariant adds_no_cancellation(old notices, notices)
    invariant @now == old @now and identical(@listings, old @listings)
    invariant identical(@offers_on, old @offers_on)
    invariant every other: OfferId {
      if (old @offers).get(other) is some(was)
          and was.status is :live
          and other != spared
          and ids[..index].has(other) {
        @offers.get(other) == Offer { ..was, status: :voided(garment, cause) }
      } else {
        @offers.get(other) == (old @offers).get(other)
      }
    }

    if id != spared and @is_live(id) { @end(id, :voided(garment, cause), edit notices) }
  }

  @offers_on[garment].retain(id => id == spared)
}

fn add_to_index(edit offers_on: Map<GarmentId, List<OfferId>>, garments: [GarmentId], id: OfferId) {
  proved require every garment in garments { offers_on.has(garment) }
  claim never panics
  claim every garment: GarmentId { offers_on.has(garment) == (old offers_on).has(garment) }
  claim every garment: GarmentId {
    every other: OfferId {
      is_indexed(offers_on, garment, other)
        == (is_indexed(old offers_on, garment, other) or (other == id and garments.has(garment)))
    }
  }

  for index, garment in garments {
    invariant every any_garment: GarmentId {
      every other: OfferId {
        is_indexed(offers_on, any_garment, other)
          == (is_indexed(old offers_on, any_garment, other)
            or (other == id and garments[..index].has(any_garment)))
      }
    }

    offers_on[garment].push(id)
  }
}

// Puts a deal's garments back on sale, and holds them against its buyer.
fn reopen_unpaid(
  edit listings: Map<GarmentId, Listing>,
  edit unpaid_by: Map<Person, Set<GarmentId>>,
  topic: Topic,
) {
  proved require every garment in topic.garments { listings.has(garment) }

  set_availability(edit listings, topic.garments, :for_sale)
  unpaid_by.get_or_insert(topic.buyer, Set()).extend(topic.garments)
}

fn set_availability(
  edit listings: Map<GarmentId, Listing>,
  garments: [GarmentId],
  availability: Availability,
) {
  proved require every garment in garments { listings.has(garment) }
  claim never panics
  claim marks_only(old listings, listings, garments, availability)

  for garment in garments { listings[garment].availability = availability }
}

// What these listed garments cost together, or none if that's more than a price can hold.
pub fn asking_price(listings: Map<GarmentId, Listing>, garments: [GarmentId]) -> Price? {
  proved require every garment in garments { listings.has(garment) }
  claim never panics
  claim if result is some(asking) { asking.units == asking_cents(listings, garments) }
  claim if result is none {
    garments.is_empty() or asking_cents(listings, garments) > Int.max_value()
  }

  var total: Money = 0
  for index, garment in garments {
    invariant total.units == asking_cents(listings, garments[..index]) and total.units >= index

    total = try total.checked_add(listings[garment].price)
  }

  if total > 0 { total } else { none }
}

fn is_above_asking(listings: Map<GarmentId, Listing>, terms: Terms) -> Bool {
  proved require every garment in terms.topic.garments { listings.has(garment) }
  claim if not terms.topic.garments.is_empty() { result == is_too_high(listings, terms) }

  asking_price(listings, terms.topic.garments) is some(asking) and terms.price > asking
}
