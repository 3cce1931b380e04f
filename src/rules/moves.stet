// What it means for an action to be carried out, and for a list of moves to show just the legal
// ones.
part of market

// An action that isn't refused has the effect that was asked for.
spec fn is_done(before: Book, after: Book, person: Person, action: Action) -> Bool {
  match action {
    :list(item) => after.is_for_sale(item.garment)
    :reprice(change) => after.listings.get(change.garment)?.price == change.price
    :revise(change) => after.listings.get(change.garment) is some(listing)
      and (change.size is none or change.size == listing.description.size)
      and (change.condition is none or change.condition == listing.description.condition)
    :delist(removal) => after.listings.get(removal.garment)?.availability == :delisted
    :relist(item) => after.is_for_sale(item.garment)
    :offer(bid) => after.offers.get(bid.id)?.status == :live
    :counter(counter) => after.offers.get(counter.id)?.status == :live
    :accept(reply) => after.offers.get(reply.offer)?.status is some(:accepted(_))
    :decline(reply) => after.offers.get(reply.offer)?.status == :declined
    :withdraw(reply) => after.offers.get(reply.offer)?.status == :withdrawn
    :buy(bid) => after.offers.get(bid.id)?.status is some(:accepted(_))
    :reschedule(change) => after.offers.get(change.offer)?.status == :accepted(change.due)
    :pay(reply) => after.offers.get(reply.offer) is some(deal)
      and deal.status is :paid
      and deal.paid_at == before.now
      and deal.request is none
    :cancel(reply) => before.offers.get(reply.offer) is some(was)
      and after.offers.get(reply.offer) is some(deal)
      and if was.request is none {
        deal.status == was.status and deal.request is not none
      } else {
        deal.status is :cancelled(_)
      }
    :keep(reply) => before.offers.get(reply.offer) is some(was)
      and after.offers.get(reply.offer) == Offer { ..was, request: none }
    :back_out(reply) => after.offers.get(reply.offer) is some(deal)
      and deal.status is :backed_out(side)
      and person == deal.terms.topic.person(side)
      and are_all(after, deal.terms.topic, if side is :buyer { :for_sale } else { :delisted })
  }
}

// Whether taking this action is a way to make the move.
pub spec fn Move.covers(self, action: Action) -> Bool {
  match action {
    :list(_) => false
    :reprice(change) => self == :edit_listing(change.garment)
    :revise(change) => self == :edit_listing(change.garment)
    :delist(removal) => self == :edit_listing(removal.garment)
    :relist(item) => self == :relist(item.garment)
    :offer(bid) => self is :offer(garments, range)
      and is_permutation(garments, bid.garments)
      and range.low <= bid.price <= range.high
    :counter(counter) => self is :counter(id, range)
      and id == counter.offer
      and range.low <= counter.price <= range.high
    :accept(reply) => self == :accept(reply.offer)
    :decline(reply) => self == :decline(reply.offer)
    :withdraw(reply) => self == :withdraw(reply.offer)
    :buy(bid) => self is :buy(garments, price)
      and is_permutation(garments, bid.garments)
      and price == bid.price
    :reschedule(change) =>
      self is :reschedule(id, earliest) and id == change.offer and change.due >= earliest
    :pay(reply) => self == :pay(reply.offer)
    :cancel(reply) => self == :ask_to_cancel(reply.offer) or self == :agree_to_cancel(reply.offer)
    :keep(reply) => self == :keep(reply.offer)
    :back_out(reply) => self == :back_out(reply.offer)
  }
}

// The move can be made, and every way of making it is legal, given an id that hasn't been used and
// a `seen` that's right or absent. A `cancel` is shown as agreeing just if it would be.
pub spec fn Market.is_legal_move(self, person: Person, move: Move) -> Bool {
  opaque
  (if move is :offer(_, range) | :counter(_, range) { range.low <= range.high })
    and (if move is :ask_to_cancel(id) { not @book.has_request(id) })
    and (if move is :agree_to_cancel(id) { @book.has_request(id) })
    and every action: Action {
      if move.covers(action) and not @reuses_id(action) and not @has_wrong_seen(action) {
        @is_legal(person, action)
      }
    }
}

spec fn Market.reuses_id(self, action: Action) -> Bool {
  match action {
    :offer(bid) | :buy(bid) => @book.offers.has(bid.id)
    :counter(counter) => @book.offers.has(counter.id)
    else => false
  }
}

spec fn Market.has_wrong_seen(self, action: Action) -> Bool {
  action is :offer(bid) | :buy(bid) and not @is_as_seen(bid.garments, bid.seen)
}

pub spec fn shows(moves: [Move], action: Action) -> Bool {
  any move in moves { move.covers(action) }
}

// The offer that an action answers or withdraws, or the deal that it's about.
pub spec fn offer_in(action: Action) -> OfferId? {
  match action {
    :counter(counter) => counter.offer
    :accept(reply) | :decline(reply) | :withdraw(reply) => reply.offer
    :reschedule(change) => change.offer
    :pay(reply) | :cancel(reply) | :keep(reply) | :back_out(reply) => reply.offer
    :list(_) | :reprice(_) | :revise(_) | :delist(_) | :relist(_) | :offer(_) | :buy(_) => none
  }
}

// Whether an action bids on or buys just these garments.
pub spec fn is_on_goods(action: Action, garments: [GarmentId]) -> Bool {
  action is :offer(bid) | :buy(bid) and is_permutation(garments, bid.garments)
}

// Whether `moves` has to show an action that's legal. It leaves out listing a garment, and starting
// on goods that this buyer has never haggled over or bought.
pub spec fn Market.is_under_way(self, person: Person, action: Action) -> Bool {
  match action {
    :list(_) => false
    :offer(bid) | :buy(bid) => any _, offer in @book.offers {
      offer.terms.topic.buyer == person and is_permutation(offer.terms.topic.garments, bid.garments)
    }
    else => true
  }
}

pub spec fn garment_in(action: Action) -> GarmentId? {
  match action {
    :reprice(change) => change.garment
    :revise(change) => change.garment
    :delist(removal) => removal.garment
    :relist(item) => item.garment
    else => none
  }
}
