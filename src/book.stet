// The record of listings. It keeps them consistent, and leaves it to the market to say who may do
// what.
import ./terms { Description, GarmentId, Listing, Person, Price }

pub type Book { pub readonly listings: Map<GarmentId, Listing> = Map() }

pub fn Book.new() -> Book { Book {} }

pub fn Book.is_for_sale(self, garment: GarmentId) -> Bool {
  @listings.get(garment) is some(listing) and listing.availability is :for_sale
}

pub fn Book.list(
  edit self,
  garment: GarmentId,
  seller: Person,
  price: Price,
  description: Description,
) {
  require not @listings.has(garment)

  @listings[garment] = Listing { seller, price, description }
}

pub fn Book.reprice(edit self, garment: GarmentId, price: Price) {
  require @is_for_sale(garment)

  @listings[garment].price = price
}

pub fn Book.revise(edit self, garment: GarmentId, description: Description) {
  require @is_for_sale(garment)

  @listings[garment].description = description
}

pub fn Book.delist(edit self, garment: GarmentId) {
  require @is_for_sale(garment)

  @listings[garment].availability = :delisted
}
