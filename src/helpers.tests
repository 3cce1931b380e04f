// Short ways to write actions, and a small shop to try them in.
import ./actions {
  Action, Bid, Counter, NewDeadline, NewListing, NewPrice, Relisting, Removal, Reply, Revision,
  Seen,
}
import ./market { Market }
import ./policy { LowballLimit, Policy }
import ./terms { Notice, GarmentId, OfferId, Price, PriceRange, Status, Availability }

pub fn list(garment: GarmentId, price: Price) -> Action {
  :list(NewListing { garment, price, size: "M", condition: "good" })
}

pub fn reprice(garment: GarmentId, price: Price) -> Action { :reprice(NewPrice { garment, price }) }

pub fn revise(garment: GarmentId, size: Text? = none, condition: Text? = none) -> Action {
  :revise(Revision { garment, size, condition })
}

pub fn delist(garment: GarmentId) -> Action { :delist(Removal { garment }) }
pub fn relist(garment: GarmentId) -> Action { :relist(Relisting { garment }) }

pub fn saw(garment: GarmentId, size: Text = "M", condition: Text = "good") -> Seen {
  Seen { garment, size, condition }
}

pub fn offer(id: OfferId, garments: [GarmentId], price: Price, seen: List<Seen> = []) -> Action {
  :offer(Bid { id, garments, price, seen })
}

pub fn counter(id: OfferId, answered: OfferId, price: Price) -> Action {
  :counter(Counter { id, offer: answered, price })
}

pub fn buy(id: OfferId, garments: [GarmentId], price: Price, seen: List<Seen> = []) -> Action {
  :buy(Bid { id, garments, price, seen })
}

pub fn accept(id: OfferId) -> Action { :accept(Reply { offer: id }) }
pub fn pay(id: OfferId) -> Action { :pay(Reply { offer: id }) }
pub fn decline(id: OfferId) -> Action { :decline(Reply { offer: id }) }
pub fn withdraw(id: OfferId) -> Action { :withdraw(Reply { offer: id }) }
pub fn cancel(id: OfferId) -> Action { :cancel(Reply { offer: id }) }
pub fn keep(id: OfferId) -> Action { :keep(Reply { offer: id }) }
pub fn back_out(id: OfferId) -> Action { :back_out(Reply { offer: id }) }

pub fn reschedule(id: OfferId, due: Moment) -> Action {
  :reschedule(NewDeadline { offer: id, due })
}

pub fn between(low: Price, high: Price) -> PriceRange { PriceRange { low, high } }

pub fn status(market: Market, id: OfferId) -> Status { market.book.offers[id].status }

pub fn availability(market: Market, garment: GarmentId) -> Availability {
  market.book.listings[garment].availability
}

pub fn hour(count: Int) -> Moment { Moment.epoch() + count * 1h }

pub fn notice(id: OfferId, status: Status, at: Moment = hour(0)) -> Notice {
  Notice { at, offer: id, status }
}

pub const lenient = Policy {
  buyer_offer_lifetime: 24h,
  seller_offer_lifetime: 12h,
  payment_window: 48h,
  floor_price: 0.01,
  floor_percent: 0,
  lowballs: LowballLimit { below_percent: 0, max_bids: 0, window: 1h },
}

pub const strict = Policy {
  ..lenient,
  floor_price: 12,
  floor_percent: 50,
  lowballs: LowballLimit { below_percent: 70, max_bids: 2, window: 10h },
}

// Sam sells a coat for 100 and a scarf for 20, and Tia sells boots for 60.
pub fn shop(policy: Policy = lenient) -> Market {
  var market = Market.new(policy, hour(0))
  market.act("sam", list("coat", 100))
  market.act("sam", list("scarf", 20))
  market.act("tia", list("boots", 60))
  market
}

// Ann offers 70 for the coat, Bob offers 90 for the coat and the scarf, and Cat offers 15 for the
// scarf.
pub fn busy_shop() -> Market {
  var market = shop()
  market.act("ann", offer("coat", ["coat"], 70))
  market.act("bob", offer("both", ["coat", "scarf"], 90))
  market.act("cat", offer("scarf", ["scarf"], 15))
  market
}

// Sam has accepted Bob's 90 for the coat and the scarf, which is due at hour 48 and voided the
// two other offers.
pub fn shop_with_deal() -> Market {
  var market = busy_shop()
  market.act("sam", accept("both"))
  market
}

pub fn live_ids(market: Market) -> List<OfferId> {
  market.book.offers.filter_map((id, offer) => if offer.status is :live { id } else { none })
}
