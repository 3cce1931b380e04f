// The record of listings, offers and deals. It keeps them consistent, and leaves it to the market
// to say who may do what.
import sorted { SortedMap }
import ./terms {
  Cause, Description, GarmentId, Listing, Money, Notice, Offer, OfferId, Person, Price, Status,
  Terms,
}

pub type Book {
  pub readonly now: Moment,
  pub readonly listings: Map<GarmentId, Listing> = Map(),
  // Every offer that was ever made, oldest first.
  pub readonly offers: Map<OfferId, Offer> = Map(),
  // The offers that contain each garment. Those that have ended are dropped when it's next changed.
  offers_on: Map<GarmentId, List<OfferId>> = Map(),
  // Each deadline that hasn't passed. One that no longer applies is skipped when its time comes.
  deadlines: SortedMap<(Moment, OfferId), ()> = SortedMap.new(),
}

pub fn Book.new(now: Moment) -> Book { Book { now } }

pub fn Book.is_for_sale(self, garment: GarmentId) -> Bool {
  @listings.get(garment) is some(listing) and listing.availability is :for_sale
}

pub fn Book.is_live(self, id: OfferId) -> Bool {
  @offers.get(id) is some(offer) and offer.status is :live
}

pub fn Book.list(
  edit self,
  garment: GarmentId,
  seller: Person,
  price: Price,
  description: Description,
) {
  require not @listings.has(garment)

  @listings[garment] = Listing { seller, price, description }
  @offers_on[garment] = []
}

// Offers that are now above the asking price are voided, and the rest stand.
pub fn Book.reprice(edit self, garment: GarmentId, price: Price, edit notices: List<Notice>) {
  require @is_for_sale(garment)

  @listings[garment].price = price
  var standing = List<OfferId>()
  for id in @offers_on[garment] {
    offer = @offers[id]
    if offer.status is not :live { continue }
    if is_above_asking(@listings, offer.terms) {
      @offers[id].status = :voided(garment, :undercut)
      notices.push(Notice { at: @now, offer: id, status: :voided(garment, :undercut) })
    } else {
      standing.push(id)
    }
  }

  @offers_on[garment] = standing
}

pub fn Book.revise(
  edit self,
  garment: GarmentId,
  description: Description,
  edit notices: List<Notice>,
) {
  require @is_for_sale(garment)

  if description == @listings[garment].description { return }
  @void_offers_on(garment, :changed, edit notices)
  @listings[garment].description = description
}

pub fn Book.delist(edit self, garment: GarmentId, edit notices: List<Notice>) {
  require @is_for_sale(garment)

  @void_offers_on(garment, :delisted, edit notices)
  @listings[garment].availability = :delisted
}

// Makes an offer, and ends the one that it answers.
pub fn Book.open(edit self, id: OfferId, terms: Terms, edit notices: List<Notice>) {
  require not @offers.has(id), terms.expires > @now

  if terms.answers is some(answered) { @end(answered, :countered(id), edit notices) }
  @offers[id] = Offer { terms, status: :live }
  for garment in terms.topic.garments { @offers_on[garment].push(id) }
  _ = @deadlines.put((terms.expires, id), ())
  notices.push(Notice { at: @now, offer: id, status: :live })
}

// Ends a live offer without a deal.
pub fn Book.end(edit self, id: OfferId, status: Status, edit notices: List<Notice>) {
  require @is_live(id)

  @offers[id].status = status
  notices.push(Notice { at: @now, offer: id, status })
}

// Turns a live offer into a deal, which reserves its garments and voids every other offer on them.
pub fn Book.accept(edit self, id: OfferId, due: Moment, edit notices: List<Notice>) {
  require @is_live(id), due > @now

  notices.push(Notice { at: @now, offer: id, status: :accepted(due) })
  garments = @offers[id].terms.topic.garments
  for garment in garments { @void_offers_on(garment, :taken, edit notices, spared: id) }
  for garment in garments { @listings[garment].availability = :reserved(id) }
  @offers[id].status = :accepted(due)
  _ = @deadlines.put((due, id), ())
}

pub fn Book.pay(edit self, id: OfferId, edit notices: List<Notice>) {
  require @offers.get(id) is some(deal) and deal.status is :accepted(_)

  for garment in @offers[id].terms.topic.garments { @listings[garment].availability = :sold(id) }
  @offers[id].status = :paid
  notices.push(Notice { at: @now, offer: id, status: :paid })
}

// Moves the clock on. Each offer that runs out on the way expires, and each deal that does so puts
// its garments back on sale.
pub fn Book.advance(edit self, to: Moment, edit notices: List<Notice>) {
  require to >= @now

  while @deadlines.first() is some(next) and next.key.0 <= to {
    (at, id) = copy next.key
    _ = @deadlines.pop_first()
    edit offer = @offers[id]
    if offer.deadline() != at { continue }
    if offer.status is :live {
      offer.status = :expired
    } else {
      offer.status = :unpaid
      for garment in offer.terms.topic.garments { @listings[garment].availability = :for_sale }
    }

    notices.push(Notice { at, offer: id, status: offer.status })
  }

  @now = to
}

fn Book.void_offers_on(
  edit self,
  garment: GarmentId,
  cause: Cause,
  edit notices: List<Notice>,
  spared: OfferId? = none,
) {
  for id in copy @offers_on[garment] {
    if id != spared and @is_live(id) { @end(id, :voided(garment, cause), edit notices) }
  }

  @offers_on[garment].retain(id => id == spared)
}

// What these listed garments cost together, or none if that's more than a price can hold.
pub fn asking_price(listings: Map<GarmentId, Listing>, garments: [GarmentId]) -> Price? {
  var total: Money = 0
  for garment in garments { total = try total.checked_add(listings[garment].price) }
  if total > 0 { total } else { none }
}

fn is_above_asking(listings: Map<GarmentId, Listing>, terms: Terms) -> Bool {
  asking_price(listings, terms.topic.garments) is some(asking) and terms.price > asking
}
