// The rules that the operator chooses.
import json { Json }
import time
import ./terms { Money, Price, Side }

pub type Period = time.Seconds where it > 0s, "must be more than 0"

pub type Percent = Int where 0 <= it <= 100

// A lowball is a buyer's offer or counteroffer below this share of the asking price. A buyer may
// send one seller at most `max_bids` of them in any stretch of time that's `window` long.
pub data LowballLimit { below_percent: Percent, max_bids: Size, window: Period }

pub data Policy {
  buyer_offer_lifetime: Period,
  seller_offer_lifetime: Period,
  payment_window: Period,
  // No offer may be below this amount, or below this share of the asking price.
  floor_price: Price,
  floor_percent: Percent,
  lowballs: LowballLimit,
  // For this long after payment, either side may ask to cancel. Without it, paid deals are final.
  cancel_window: Period? = none,
}

pub LowballLimit is Json { window as "window_seconds" }

pub Policy is Json {
  buyer_offer_lifetime as "buyer_offer_seconds"
  seller_offer_lifetime as "seller_offer_seconds"
  payment_window as "payment_seconds"
  cancel_window as "cancel_seconds"
}

pub fn Policy.lifetime(self, side: Side) -> Period {
  match side {
    :buyer => @buyer_offer_lifetime
    :seller => @seller_offer_lifetime
  }
}

// The least that anyone may offer for goods with this asking price.
pub fn Policy.floor(self, asking: Price) -> Price {
  max(@floor_price, share_of(asking, @floor_percent))
}

// The least bid that isn't a lowball.
pub fn LowballLimit.threshold(self, asking: Price) -> Money { share_of(asking, @below_percent) }

// This rounds up, so a price is below the result just when it's below the exact share.
fn share_of(asking: Price, percent: Percent) -> Money {
  claim (result.units - 1) * 100 < asking.units * percent <= result.units * 100

  Money.mul_div(asking, percent, 100, :up) else panic("a share is no more than the whole")
}
