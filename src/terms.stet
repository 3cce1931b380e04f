// The names and amounts that the rest of the library is written in.

pub type Person = distinct Text where not Str(it).is_empty(), "can't be empty"
pub type GarmentId = distinct Text where not Str(it).is_empty(), "can't be empty"

pub type Money = Decimal(2)
pub type Price = Money where it > 0, "must be more than 0"

// The operator chooses the words, which are compared exactly as they're written.
pub data Description { size: Text, condition: Text }

pub type Availability = for_sale | delisted

pub data Listing {
  seller: Person,
  price: Price,
  description: Description,
  availability: Availability = :for_sale,
}
