// Asks for a seller's moves after each of many sales. ../sales.sh runs this, with a time limit.
import haggle {
  Bid, GarmentId, LowballLimit, Market, Move, NewListing, OfferId, Policy, Relisting, Reply,
}

const sales = 100_000

const policy = Policy {
  buyer_offer_lifetime: 24h,
  seller_offer_lifetime: 12h,
  payment_window: 48h,
  floor_price: 5,
  floor_percent: 50,
  lowballs: LowballLimit { below_percent: 70, max_bids: 2, window: 168h },
}

fn garment(number: Int) -> GarmentId { GarmentId("g{number}") }
fn deal(number: Int) -> OfferId { OfferId("a{number}") }

// Sam lists a new garment and Bob bids on it, but Ann buys it and pays.
fn sell(edit market: Market, number: Int) {
  item = NewListing { garment: garment(number), price: 100, size: "M", condition: "new" }
  market.act("sam", :list(item))
  market.act("bob", :offer(Bid { id: OfferId("b{number}"), garments: [item.garment], price: 80 }))
  market.act("ann", :buy(Bid { id: deal(number), garments: [item.garment], price: 100 }))
  market.act("ann", :pay(Reply { offer: deal(number) }))
}

fn print_moves(market: Market, person: haggle.Person) {
  for move in market.moves(person) { Console.print("{person} may {move}") }
}

fn sell_for_good() {
  var market = Market.new(policy, Moment.epoch())
  for number in 0..sales {
    sell(edit market, number)
    print_moves(market, "sam")
  }
}

fn sell_with_an_hour_to_cancel() {
  var market = Market.new(Policy { ..policy, cancel_window: 1h }, Moment.epoch())
  var expected = List<Move>()
  for number in 0..sales {
    market.advance(market.book.now + 1m)
    sell(edit market, number)
    expected.push(:ask_to_cancel(deal(number)))
    if market.moves("sam") != expected.last_items(60) { panic("wrong moves after sale {number}") }
  }

  oldest = sales - 60
  market.act("ann", :cancel(Reply { offer: deal(oldest) }))
  market.advance(market.book.now + 2h)
  print_moves(market, "sam")
  market.act("sam", :cancel(Reply { offer: deal(oldest) }))
  print_moves(market, "sam")
  market.act("sam", :relist(Relisting { garment: garment(oldest) }))
  print_moves(market, "bob")
}

fn main() {
  sell_for_good()
  sell_with_an_hour_to_cancel()
}
