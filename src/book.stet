// The record of listings and offers. It keeps them consistent, and leaves it to the market to say
// who may do what.
import ./terms {
  Description, GarmentId, Listing, Money, Notice, Offer, OfferId, Person, Price, Status, Terms,
}

pub type Book {
  pub readonly listings: Map<GarmentId, Listing> = Map(),
  // Every offer that was ever made, oldest first.
  pub readonly offers: Map<OfferId, Offer> = Map(),
}

pub fn Book.new() -> Book { Book {} }

pub fn Book.is_for_sale(self, garment: GarmentId) -> Bool {
  @listings.get(garment) is some(listing) and listing.availability is :for_sale
}

pub fn Book.is_live(self, id: OfferId) -> Bool {
  @offers.get(id) is some(offer) and offer.status is :live
}

// What these listed garments cost together, or none if that's more than a price can hold.
pub fn Book.asking_price(self, garments: [GarmentId]) -> Price? {
  var total: Money = 0
  for garment in garments { total = try total.checked_add(@listings[garment].price) }
  if total > 0 { total } else { none }
}

pub fn Book.list(
  edit self,
  garment: GarmentId,
  seller: Person,
  price: Price,
  description: Description,
) {
  require not @listings.has(garment)

  @listings[garment] = Listing { seller, price, description }
}

pub fn Book.reprice(edit self, garment: GarmentId, price: Price) {
  require @is_for_sale(garment)

  @listings[garment].price = price
}

pub fn Book.revise(edit self, garment: GarmentId, description: Description) {
  require @is_for_sale(garment)

  @listings[garment].description = description
}

pub fn Book.delist(edit self, garment: GarmentId) {
  require @is_for_sale(garment)

  @listings[garment].availability = :delisted
}

// Makes an offer, and ends the one that it answers.
pub fn Book.open(edit self, id: OfferId, terms: Terms, edit notices: List<Notice>) {
  require not @offers.has(id)

  if terms.answers is some(answered) { @end(answered, :countered(id), edit notices) }
  @offers[id] = Offer { terms, status: :live }
  notices.push(Notice { offer: id, status: :live })
}

// Ends a live offer without a deal.
pub fn Book.end(edit self, id: OfferId, status: Status, edit notices: List<Notice>) {
  require @is_live(id)

  @offers[id].status = status
  notices.push(Notice { offer: id, status })
}
