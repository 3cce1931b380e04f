// What people ask the market to do, and why it may refuse.
import ./terms { GarmentId, Price }

pub type Action = list(NewListing) | reprice(NewPrice) | revise(Revision) | delist(Removal)

pub data NewListing { garment: GarmentId, price: Price, size: Text, condition: Text }
pub data NewPrice { garment: GarmentId, price: Price }
pub data Removal { garment: GarmentId }

// What's left out stays as it was.
pub data Revision { garment: GarmentId, size: Text? = none, condition: Text? = none }

pub type Refusal =
  | garment_id_taken(GarmentId)
  | unknown_garment(GarmentId)
  | not_for_sale(GarmentId)
  | not_the_seller(GarmentId)

pub Refusal is Shown {
  fn text(self) -> Text {
    match self {
      :garment_id_taken(garment) => "{garment} has been listed before"
      :unknown_garment(garment) => "there's no garment {garment}"
      :not_for_sale(garment) => "{garment} isn't for sale"
      :not_the_seller(garment) => "only its seller can change {garment}"
    }
  }
}
