// The rules that the operator chooses.
import time
import ./terms { Side }

pub type Period = time.Seconds where it > 0s, "must be more than 0"

pub data Policy {
  buyer_offer_lifetime: Period,
  seller_offer_lifetime: Period,
  payment_window: Period,
}

pub fn Policy.lifetime(self, side: Side) -> Period {
  match side {
    :buyer => @buyer_offer_lifetime
    :seller => @seller_offer_lifetime
  }
}
