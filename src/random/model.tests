// A slow and obvious market, written from SPEC.md, README.md and NOTES.md, which the real one is
// compared with. It has no indexes and no timers, works everything out from its list of offers, and
// shares only types with the library. Prices are in cents.
import ../actions { Action, Bid }
import ../policy { Policy }
import ../terms { GarmentId, OfferId, Person }

pub data Item {
  id: GarmentId,
  seller: Person,
  cents: Int,
  size: Text,
  condition: Text,
  is_listed: Bool,
  is_paused: Bool = false,
}

pub type Fate =
  | unanswered
  | ended
  | agreed(due: Moment)
  | paid(Moment)
  | cancelled(refund_cents: Int)
  | dropped_by(Person)

pub data Plea { from: Person, until: Moment }

pub data Proposal {
  id: OfferId,
  from: Person,
  to: Person,
  buyer: Person,
  garments: Set<GarmentId>,
  cents: Int,
  made: Moment,
  is_lowball: Bool,
  fate: Fate,
  plea: Plea? = none,  // The last request to cancel, unless someone has ended it.
}

pub data Model { policy: Policy, now: Moment, items: List<Item> = [], offers: List<Proposal> = [] }

pub fn Model.is_open(self, offer: Proposal) -> Bool {
  is_bid = offer.from == offer.buyer
  lifetime = if is_bid { @policy.buyer_offer_lifetime } else { @policy.seller_offer_lifetime }
  offer.fate is :unanswered and @now - offer.made < lifetime
}

pub fn Model.is_owed(self, offer: Proposal) -> Bool { offer.fate is :agreed(due) and @now < due }

// When an offer that nobody answers, or a deal that nobody pays for, runs out.
pub fn Model.deadline(self, id: OfferId) -> Moment? {
  offer = @offer(id)
  match offer.fate {
    :unanswered if offer.from == offer.buyer => offer.made + @policy.buyer_offer_lifetime
    :unanswered => offer.made + @policy.seller_offer_lifetime
    :agreed(due) => due
    :ended | :paid(_) | :cancelled(_) | :dropped_by(_) => none
  }
}

pub fn Model.live_plea(self, offer: Proposal) -> Plea? {
  plea = try offer.plea
  if @now < plea.until and (@is_owed(offer) or offer.fate is :paid(_)) { plea } else { none }
}

pub fn Model.is_on_sale(self, garment: GarmentId) -> Bool {
  @items.any(item => item.id == garment and item.is_listed and not item.is_paused)
    and not @offers.any(
      offer => offer.garments.has(garment) and (offer.fate is :paid(_) or @is_owed(offer))
    )
}

pub fn Model.is_paused(self, garment: GarmentId) -> Bool {
  @items.any(item => item.id == garment and item.is_listed and item.is_paused)
}

fn Model.asking(self, garments: Set<GarmentId>) -> Int {
  @items.filter(item => garments.has(item.id)).sum(item => item.cents)
}

fn Model.seller_of(self, garment: GarmentId) -> Person? {
  (try @items.first_where(item => item.id == garment)).seller
}

fn Model.may_edit(self, person: Person, garment: GarmentId) -> Bool {
  @seller_of(garment) == person and (@is_on_sale(garment) or @is_paused(garment))
}

fn Model.may_shop(self, buyer: Person, garments: [GarmentId]) -> Bool {
  garments.size > 0
    and Set.of(garments).size == garments.size
    and garments.all(each => @is_on_sale(each) and @seller_of(each) == @seller_of(garments[0]))
    and @seller_of(garments[0]) != buyer
}

fn Model.has_left_unpaid(self, buyer: Person, garment: GarmentId) -> Bool {
  @offers.any(
    offer => offer.buyer == buyer
      and offer.garments.has(garment)
      and (offer.fate == :dropped_by(buyer) or (offer.fate is :agreed(_) and not @is_owed(offer)))
  )
}

fn Model.saw_rightly(self, bid: Bid) -> Bool {
  goods = @items.filter(item => bid.garments.has(item.id))
  looks = goods.map(item => (item.id, item.size, item.condition))
  bid.seen.all(entry => looks.has((entry.garment, entry.size, entry.condition)))
}

fn Model.own_offer(self, person: Person, id: OfferId) -> Proposal? {
  try @offers.first_where(offer => offer.id == id and (offer.from == person or offer.to == person))
}

fn Model.is_new(self, id: OfferId) -> Bool { not @offers.any(offer => offer.id == id) }

fn Model.is_low(self, garments: Set<GarmentId>, cents: Int) -> Bool {
  cents * 100 < @asking(garments) * @policy.lowballs.below_percent
}

fn Model.may_name(
  self,
  from: Person,
  to: Person,
  is_bid: Bool,
  garments: Set<GarmentId>,
  cents: Int,
) -> Bool {
  limit = @policy.lowballs
  recent = @offers.count(
    offer => offer.is_lowball
      and offer.from == from
      and offer.to == to
      and @now - offer.made < limit.window
  )
  @policy.floor_price.units <= cents <= @asking(garments)
    and cents * 100 >= @asking(garments) * @policy.floor_percent
    and not (is_bid and @is_low(garments, cents) and recent >= limit.max_bids)
}

pub fn Model.allows(self, person: Person, action: Action) -> Bool {
  match action {
    :list(item) => @seller_of(item.garment) is none
    :reprice(change) => @may_edit(person, change.garment)
    :revise(change) => @may_edit(person, change.garment)
    :delist(change) => @may_edit(person, change.garment)
    :relist(item) => @seller_of(item.garment) == person and @is_paused(item.garment)
    :offer(bid) => {
      if not @is_new(bid.id) or not @may_shop(person, bid.garments) { return false }
      if not @saw_rightly(bid) { return false }
      seller = @seller_of(bid.garments[0]) else panic("it's on sale")
      garments = Set.of(bid.garments)
      not @offers.any(
        offer => @is_open(offer) and offer.buyer == person and offer.garments == garments
      ) and @may_name(person, seller, true, garments, bid.price.units)
    }
    :counter(counter) => {
      offer = @offers.first_where(each => each.id == counter.offer) else return false
      is_bid = person == offer.buyer
      cents = counter.price.units
      @is_new(counter.id)
        and @is_open(offer)
        and offer.to == person
        and (if is_bid { cents < offer.cents } else { cents > offer.cents })
        and @may_name(person, offer.from, is_bid, offer.garments, cents)
    }
    :accept(reply) | :decline(reply) =>
      @offers.any(offer => offer.id == reply.offer and @is_open(offer) and offer.to == person)
    :withdraw(reply) =>
      @offers.any(offer => offer.id == reply.offer and @is_open(offer) and offer.from == person)
    :buy(bid) => @is_new(bid.id)
      and @may_shop(person, bid.garments)
      and bid.price.units == @asking(Set.of(bid.garments))
      and not bid.garments.any(garment => @has_left_unpaid(person, garment))
      and @saw_rightly(bid)
    :reschedule(change) => {
      deal = @own_offer(person, change.offer) else return false
      cuts_time_short = deal.fate is :agreed(due) and change.due < due
      person != deal.buyer and @is_owed(deal) and change.due > @now and not cuts_time_short
    }
    :pay(reply) =>
      @offers.any(offer => offer.id == reply.offer and @is_owed(offer) and offer.buyer == person)
    :cancel(reply) => {
      deal = @own_offer(person, reply.offer) else return false
      if @live_plea(deal) is some(plea) { return plea.from != person }
      window = @policy.cancel_window else return @is_owed(deal)
      @is_owed(deal) or (deal.fate is :paid(when) and @now - when < window)
    }
    :keep(reply) => @own_offer(person, reply.offer) is some(deal) and @live_plea(deal) is not none
    :back_out(reply) => @own_offer(person, reply.offer) is some(deal) and @is_owed(deal)
  }
}

// The action has to be one that the model allows.
pub fn Model.apply(edit self, person: Person, action: Action) {
  match action {
    :list(new) => @items.push(Item {
      id: new.garment,
      seller: person,
      cents: new.price.units,
      size: new.size,
      condition: new.condition,
      is_listed: true,
    })
    :reprice(change) => {
      @item(change.garment).cents = change.price.units
      for offer in copy @offers {
        if @is_open(offer) and offer.cents > @asking(offer.garments) {
          @offer(offer.id).fate = :ended
        }
      }
    }
    :revise(change) => {
      was = copy @item(change.garment)
      if change.size is some(size) { @item(was.id).size = size }
      if change.condition is some(condition) { @item(was.id).condition = condition }
      if @item(was.id) != was { @end_offers_with(was.id) }
    }
    :delist(change) => {
      @item(change.garment).is_listed = false
      @end_offers_with(change.garment)
    }
    :relist(item) => @item(item.garment).is_paused = false
    :offer(bid) => {
      seller = @seller_of(bid.garments[0]) else panic("it's on sale")
      @propose(bid.id, person, seller, person, Set.of(bid.garments), bid.price.units)
    }
    :counter(counter) => {
      answered = copy @offer(counter.offer)
      @offer(answered.id).fate = :ended
      @propose(
        counter.id, person, answered.from, answered.buyer, answered.garments, counter.price.units,
      )
    }
    :accept(reply) => @agree(reply.offer)
    :decline(reply) | :withdraw(reply) => @offer(reply.offer).fate = :ended
    :buy(bid) => {
      seller = @seller_of(bid.garments[0]) else panic("it's on sale")
      @propose(bid.id, seller, person, person, Set.of(bid.garments), bid.price.units)
      @agree(bid.id)
    }
    :reschedule(change) => @offer(change.offer).fate = :agreed(change.due)
    :pay(reply) => {
      @offer(reply.offer).fate = :paid(@now)
      @offer(reply.offer).plea = none
    }
    :cancel(reply) => {
      deal = copy @offer(reply.offer)
      if @live_plea(deal) is not none {
        @offer(deal.id).fate = :cancelled(if deal.fate is :paid(_) { deal.cents } else { 0 })
        for garment in deal.garments { @item(garment).is_paused = true }
      } else if person == deal.buyer {
        @offer(deal.id).plea = Plea { from: person, until: @now + @policy.buyer_offer_lifetime }
      } else {
        @offer(deal.id).plea = Plea { from: person, until: @now + @policy.seller_offer_lifetime }
      }
    }
    :keep(reply) => @offer(reply.offer).plea = none
    :back_out(reply) => {
      deal = copy @offer(reply.offer)
      @offer(deal.id).fate = :dropped_by(person)
      if person != deal.buyer {
        for garment in deal.garments { @item(garment).is_listed = false }
      }
    }
  }
}

fn Model.item(self, id: GarmentId) -> edit Item {
  @items.first_where(item => item.id == id) else panic("it was listed")
}

fn Model.offer(self, id: OfferId) -> edit Proposal {
  @offers.first_where(offer => offer.id == id) else panic("it was made")
}

fn Model.propose(
  edit self,
  id: OfferId,
  from: Person,
  to: Person,
  buyer: Person,
  garments: Set<GarmentId>,
  cents: Int,
) {
  is_lowball = from == buyer and @is_low(garments, cents)
  @offers.push(Proposal {
    id,
    from,
    to,
    buyer,
    garments,
    cents,
    made: @now,
    is_lowball,
    fate: :unanswered,
  })
}

fn Model.agree(edit self, id: OfferId) {
  @offer(id).fate = :agreed(@now + @policy.payment_window)
  for garment in copy @offer(id).garments { @end_offers_with(garment) }
}

fn Model.end_offers_with(edit self, garment: GarmentId) {
  for edit offer in @offers {
    if offer.fate is :unanswered and offer.garments.has(garment) { offer.fate = :ended }
  }
}
