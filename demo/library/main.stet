// Uses the library directly: Ann bids on Sam's coat, and Sam counters.
import haggle { Bid, Counter, LowballLimit, Market, NewListing, Policy }

fn main() {
  policy = Policy {
    buyer_offer_lifetime: 24h,
    seller_offer_lifetime: 12h,
    payment_window: 48h,
    floor_price: 5,
    floor_percent: 50,
    lowballs: LowballLimit { below_percent: 70, max_bids: 2, window: 168h },
  }

  start = Moment.epoch()
  var market = Market.new(policy, start)
  market.act("sam", :list(NewListing { garment: "coat", price: 100, size: "M", condition: "good" }))
  market.act("ann", :offer(Bid { id: "a1", garments: ["coat"], price: 70 }))

  // The market only knows the time that it's told.
  market.advance(start + 1h)
  market.act("sam", :counter(Counter { id: "s1", offer: "a1", price: 90 }))
  for move in market.moves("ann") { Console.print("ann may {move}") }

  for notice in market.advance(start + 24h) { Console.print("{notice.offer}: {notice.status}") }
}
