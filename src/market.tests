import ./helpers {
  accept, hour, lenient, notice, availability, buy, pay, between, busy_shop, live_ids, counter,
  decline, delist, list, offer, reprice, revise, saw, shop, status, strict, withdraw,
}
import ./terms { Money }

// The index is private, and random/same_moves.tests has to see what it holds.
pub fn dealings_of(market: Market) -> read Dealings { market.dealings }

test "a seller changes a listing's price, size and condition one at a time" {
  var market = shop()
  market.act("sam", reprice("coat", 80))
  market.act("sam", revise("coat", size: "L"))
  market.act("sam", revise("coat", condition: "worn"))
  description = Description { size: "L", condition: "worn" }
  expect market.book.listings["coat"] == Listing { seller: "sam", price: 80, description }
}

test "only its seller changes a listing, and only while it's for sale" {
  var market = shop()
  change = each(reprice("coat", 1), revise("coat", size: "S"), delist("coat"))
  expect Market.new(lenient, hour(0)).act("sam", change) fails :unknown_garment("coat")
  expect market.act("tia", change) fails :not_the_seller("coat")
  market.act("sam", delist("coat"))
  expect market.act("sam", change) fails :not_for_sale("coat")
}

test "a garment's id is never used again" {
  var market = shop()
  expect market.act("tia", list("coat", 5)) fails :garment_id_taken("coat")
  market.act("sam", delist("coat"))
  expect market.act("sam", list("coat", 5)) fails :garment_id_taken("coat")
}

test "a counteroffer ends the offer it answers" {
  var market = shop()
  market.act("ann", offer("a", ["coat"], 70))
  expect market.act("sam", counter("b", "a", 90))
    == [notice("a", :countered("b")), notice("b", :live)]
  expect market.act("sam", counter("c", "a", 85)) fails :not_live("a", :countered("b"))
  market.act("ann", counter("c", "b", 80))
  expect status(market, "b") == :countered("c") and status(market, "c") == :live
  expect market.book.offers["c"].terms.maker() == "ann"
}

test "a counteroffer moves the price its maker's way, and never above the asking price" {
  var market = shop()
  market.act("ann", offer("a", ["coat"], 70))
  expect market.act("sam", counter("b", "a", each(70, 100.01))) fails :out_of_range(
    between(70.01, 100)
  )
  market.act("sam", counter("b", "a", 100))
  expect market.act("ann", counter("c", "b", 100)) fails :out_of_range(between(0.01, 99.99))
  market.act("bob", offer("full", ["coat"], 100))
  expect market.act("sam", counter("d", "full", 100)) fails :no_room_to_haggle
}

test "only the recipient answers an offer, and only its maker withdraws it" {
  var market = shop()
  market.act("ann", offer("a", ["coat"], 70))
  expect market.act(each("ann", "bob"), each(decline("a"), counter("b", "a", 90))) fails :not_yours(
    "a"
  )
  expect market.act(each("sam", "bob"), withdraw("a")) fails :not_yours("a")
  expect market.act("sam", decline("z")) fails :unknown_offer("z")
  market.act("ann", withdraw("a"))
  expect market.act("sam", decline("a")) fails :not_live("a", :withdrawn)
}

test "a bundle is some different garments from one other person" {
  var market = shop()
  expect market.act("ann", offer("a", [], 70)) fails :no_garments
  expect market.act("ann", offer("a", ["coat", "scarf", "coat"], 70)) fails :repeated_garment(
    "coat"
  )
  expect market.act("ann", offer("a", ["coat", "hat"], 70)) fails :unknown_garment("hat")
  expect market.act("ann", offer("a", ["coat", "boots"], 70)) fails :several_sellers
  expect market.act("sam", offer("a", ["coat"], 70)) fails :own_garments
  market.act("sam", delist("scarf"))
  expect market.act("ann", offer("a", ["coat", "scarf"], 70)) fails :not_for_sale("scarf")
}

test "a garment that's named twice is refused, wherever it comes in the bundle" {
  var market = shop()
  market.act("sam", list("hat", 10))
  twice: GarmentId = each("coat", "hat", "scarf")
  var goods: List<GarmentId> = ["scarf", "coat", "hat"]
  goods.insert(each(0..=3), twice)
  total = 130 + market.book.listings[twice].price
  action = each(offer("a", goods, 70), buy("a", goods, total))
  expect market.act("ann", action) fails :repeated_garment(twice)
  expect market.moves_on_goods("ann", goods) == []
}

test "a bundle whose total doesn't fit in a price is refused" {
  var market = shop()
  market.act("sam", list("crown", Money.units(Int.max_value())))
  expect market.act("ann", offer("a", ["crown", "coat"], 70)) fails :total_too_large
}

test "a buyer haggles over a garment and a bundle at once, with one live offer on each" {
  var market = shop()
  market.act("ann", offer("a", ["coat"], 70))
  market.act("ann", offer("b", ["scarf", "coat"], 110))
  expect market.act("ann", offer("c", ["coat", "scarf"], 115)) fails :already_haggling("b")
  market.act("sam", decline("b"))
  expect market.act("ann", offer("b", ["coat", "scarf"], 115)) fails :offer_id_taken("b")
  market.act("ann", offer("c", ["coat", "scarf"], 115))
  expect status(market, "a") == :live
}

test "changing size or condition voids every open offer with the garment, from either side" {
  var market = busy_shop()
  market.act("sam", counter("reply", "both", 110))
  expect market.act("sam", each(revise("coat", size: "L"), revise("coat", condition: "torn")))
    == [notice("coat", :voided("coat", :changed)), notice("reply", :voided("coat", :changed))]
  market.act("sam", revise("coat", size: "M", condition: "good"))
  expect live_ids(market) == ["scarf"]
}

test "a revision that changes nothing voids nothing" {
  var market = busy_shop()
  expect market.act("sam", each(revise("coat"), revise("coat", size: "M", condition: "good"))) == []
  expect live_ids(market) == ["coat", "both", "scarf"]
}

test "delisting a garment voids the bundles that it's in" {
  var market = busy_shop()
  market.act("sam", delist("scarf"))
  expect live_ids(market) == ["coat"]
  expect status(market, "both") == :voided("scarf", :delisted)
}

test "a price drop voids just the offers that are now above the asking price" {
  var market = busy_shop()
  expect market.act("sam", reprice("coat", 500)) == []
  expect market.act("sam", reprice("coat", 70)) == []
  expect market.act("sam", reprice("scarf", 19.99)) == [notice("both", :voided("scarf", :undercut))]
  market.act("sam", reprice("coat", 69.99))
  expect live_ids(market) == ["scarf"]
}

test "accepting a bundle reserves its garments and voids the other offers on them" {
  var market = busy_shop()
  expect market.act("sam", accept("both")) == [
    notice("both", :accepted(hour(48))),
    notice("coat", :voided("coat", :taken)),
    notice("scarf", :voided("scarf", :taken)),
  ]
  expect availability(market, each("coat", "scarf")) == :reserved("both")
  expect market.act("sam", accept("coat")) fails :not_live("coat", :voided("coat", :taken))
  expect market.act("sam", accept("both")) fails :not_live("both", :accepted(hour(48)))
  expect market.act("bob", withdraw("both")) fails :not_live("both", :accepted(hour(48)))
}

test "selling one garment voids a bundle, and leaves the bundle's other garment on sale" {
  var market = busy_shop()
  market.act("sam", accept("coat"))
  expect live_ids(market) == ["scarf"]
  market.act("sam", accept("scarf"))
}

test "nobody accepts their own offer, or one that was countered" {
  var market = busy_shop()
  expect market.act(each("ann", "bob"), accept("coat")) fails :not_yours("coat")
  market.act("sam", counter("reply", "coat", 85))
  expect market.act("sam", accept("coat")) fails :not_live("coat", :countered("reply"))
  expect market.act("sam", accept("reply")) fails :not_yours("reply")
  market.act("ann", accept("reply"))
  expect market.book.offers["reply"].terms.price == 85
}

test "a garment in a deal can't be changed, bid on or bought" {
  var market = busy_shop()
  market.act("sam", accept("coat"))
  if each(false, true) { market.act("ann", pay("coat")) }
  (person, action) = each(
    (Person("sam"), reprice("coat", 1)),
    (Person("sam"), revise("coat", size: "S")),
    (Person("sam"), delist("coat")),
    (Person("bob"), offer("x", ["coat"], 99)),
    (Person("bob"), buy("x", ["coat"], 100)),
  )
  expect market.act(person, action) fails :not_for_sale("coat")
}

test "buying outright takes exactly the asking price, and voids the buyer's own offer too" {
  var market = busy_shop()
  expect market.act("ann", buy("x", ["coat"], each(99.99, 100.01))) fails :not_the_asking_price(100)
  expect market.act("ann", buy("x", ["coat"], 100)) == [
    notice("x", :accepted(hour(48))),
    notice("coat", :voided("coat", :taken)),
    notice("both", :voided("coat", :taken)),
  ]
}

// A bid and a purchase, which would both be allowed without `seen`.
fn ways_to_get_both(seen: [Seen]) -> List<Action> {
  [offer("x", ["scarf", "coat"], 100, seen), buy("x", ["scarf", "coat"], 120, seen)]
}

test "a garment has to be exactly as the buyer saw it" {
  var market = shop()
  wrong = each(saw("coat", size: "m"), saw("coat", condition: "good "), saw("coat", "good", "M"))
  listed = Description { size: "M", condition: "good" }
  for action in ways_to_get_both([wrong]) {
    expect market.act("ann", action) fails :not_as_seen("coat", listed)
  }
}

test "the first wrong entry refuses the action, even after a right one for the same garment" {
  var market = shop()
  stray = saw(each("boots", "never listed"))
  (coat, scarf) = (saw("coat", size: "L"), saw("scarf", size: "L"))
  for action in ways_to_get_both([saw("scarf"), scarf, stray, coat]) {
    expect market.act("ann", action) fails :not_as_seen("scarf", _)
  }

  for action in ways_to_get_both([saw("coat"), stray, coat]) {
    expect market.act("ann", action) fails :not_among_goods(stray.garment)
  }
}

test "a garment with no entry isn't checked, and one may have several" {
  var market = shop()
  market.act("sam", revise("coat", condition: "torn"))
  market.act("ann", ways_to_get_both([saw("scarf"), saw("scarf")])[each(0, 1)])
}

test "a wrong `seen` is the last reason to refuse" {
  var market = shop_after_lapse()
  seen = [each(saw("coat", size: "L"), saw("boots"))]
  expect market.act("bob", buy("x", ["coat"], 100, seen)) fails :left_unpaid("coat")
  expect market.act("ann", buy("x", ["coat"], 99, seen)) fails :not_the_asking_price(100)
  expect market.act("ann", offer("x", ["coat"], 49, seen)) fails :out_of_range(_)
  market.act("ann", offer("a", ["scarf"], 12))
  market.act("ann", offer("b", ["coat"], 50))
  expect market.act("ann", offer("x", ["coat"], 90, seen)) fails :already_haggling("b")
  expect market.act("ann", offer("x", ["coat", "scarf"], 60, seen)) fails :too_many_lowballs(_)
}

test "a deal is paid for once, by its buyer" {
  var market = busy_shop()
  expect market.act("bob", pay("both")) fails :nothing_to_pay("both", :live)
  market.act("sam", accept("both"))
  expect market.act(each("sam", "ann"), pay("both")) fails :not_yours("both")
  expect market.act("bob", pay("both")) == [notice("both", :paid)]
  expect availability(market, each("coat", "scarf")) == :sold("both")
  expect market.act("bob", pay("both")) fails :nothing_to_pay("both", :paid)
}

test "an offer expires at the very moment that its side's lifetime ends" {
  var market = shop()
  market.act("ann", offer("a", ["coat"], 70))
  market.act("bob", offer("b", ["coat"], 60))
  market.advance(hour(1))
  market.act("sam", counter("c", "b", 90))
  expect market.advance(hour(13) - 1us) == []
  expect market.advance(hour(13)) == [notice("c", :expired, hour(13))]
  expect market.act("bob", accept("c")) fails :not_live("c", :expired)
  expect market.advance(hour(99)) == [notice("a", :expired, hour(24))]
}

test "a deal that isn't paid for in time reopens its listings, but not the offers that it voided" {
  var market = busy_shop()
  market.act("sam", accept("both"))
  expect market.advance(hour(48) - 1us) == []
  expect market.advance(hour(48)) == [notice("both", :unpaid, hour(48))]
  expect availability(market, each("coat", "scarf")) == :for_sale
  expect live_ids(market) == []
  market.act("cat", buy("x", ["scarf"], 20))
  expect market.act("bob", pay("both")) fails :nothing_to_pay("both", :unpaid)
  expect availability(market, "scarf") == :reserved("x")
}

// Bob has bought the coat and the scarf, and the deal has just lapsed.
fn shop_after_lapse() -> Market {
  var market = shop(strict)
  market.act("bob", buy("lapsed", ["coat", "scarf"], 120))
  market.advance(hour(48))
  market
}

test "a buyer who left a garment unpaid can never buy it outright, however it's changed" {
  var market = shop_after_lapse()
  market.act("sam", each(revise("coat"), revise("coat", size: "L"), reprice("coat", 80)))
  market.advance(hour(each(48, 1_000_000)))
  price = market.book.listings["coat"].price
  expect market.act("bob", buy("x", ["coat"], price)) fails :left_unpaid("coat")
  expect market.moves_on_goods("bob", ["coat"]) is [:offer(_, _)]
  market.act("ann", buy("x", ["coat"], price))
}

test "the refusal for not paying names the first such garment in order of id" {
  var market = shop_after_lapse()
  market.act("sam", list("belt", 10))
  expect market.act("bob", buy("x", ["scarf", "belt", "coat"], 130)) fails :left_unpaid("coat")
  expect market.act("bob", buy("x", ["scarf", "belt"], 30)) fails :left_unpaid("scarf")
}

test "the refusal for not paying comes after the others" {
  var market = shop_after_lapse()
  expect market.act("bob", buy("lapsed", ["coat"], 100)) fails :offer_id_taken("lapsed")
  expect market.act("bob", buy("x", ["coat", "boots"], 160)) fails :several_sellers
  expect market.act("bob", buy("x", ["coat"], 99)) fails :not_the_asking_price(100)
  market.act("sam", delist("scarf"))
  expect market.act("bob", buy("x", ["coat", "scarf"], 120)) fails :not_for_sale("scarf")
}

test "later lapses, the buyer's own or another's, don't lift the bar" {
  var market = shop_after_lapse()
  market.act("ann", buy("a", ["coat"], 100))
  market.act("bob", buy("b", ["boots"], 60))
  market.advance(hour(96))
  expect market.act(each("ann", "bob"), buy("x", ["coat"], 100)) fails :left_unpaid("coat")
  expect market.act("bob", buy("x", ["boots"], 60)) fails :left_unpaid("boots")
  market.act("ann", buy("x", ["scarf"], 20))
}

test "an offer that expires isn't a deal left unpaid" {
  var market = busy_shop()
  market.advance(hour(99))
  market.act("bob", buy("x", ["coat", "scarf"], 120))
}

test "a counteroffer from before the lapse can't be used to get the garment again" {
  var market = shop(Policy { ..lenient, payment_window: 1h })
  market.act("bob", offer("a", ["coat", "scarf"], 90))
  market.act("sam", counter("b", "a", 110))
  market.act("bob", buy("c", ["coat"], 100))
  market.advance(hour(1))
  expect market.act("bob", accept("b")) fails :not_live("b", :voided("coat", :taken))
}

test "a buyer who left a garment unpaid is still held to the lowball limit" {
  var market = shop_after_lapse()
  market.act("bob", offer("a", ["coat"], 50))
  market.act("bob", offer("b", ["scarf"], 12))
  expect market.moves_on_goods("bob", ["coat", "scarf"])
    == [:offer(["coat", "scarf"], between(84, 120))]
}

test "deadlines pass earliest first, and those with the same time in the order of their ids" {
  var market = shop()
  market.act("ann", offer("c", ["coat"], 70))
  market.act("bob", offer("b", ["coat"], 70))
  market.advance(hour(1))
  market.act("cat", offer("a", ["coat"], 70))
  expect market.advance(hour(99)) == [
    notice("b", :expired, hour(24)),
    notice("c", :expired, hour(24)),
    notice("a", :expired, hour(25)),
  ]
}

test "a deal that's paid for never lapses" {
  var market = busy_shop()
  market.act("sam", accept("both"))
  market.act("bob", pay("both"))
  expect market.advance(hour(1_000_000)) == []
  expect availability(market, "coat") == :sold("both")
}

test "a deal lapses once if payment falls due just as its offer would have expired" {
  var market = shop(Policy { ..lenient, payment_window: 24h })
  market.act("ann", offer("a", ["coat"], 70))
  market.act("sam", accept("a"))
  expect market.advance(hour(24)) == [notice("a", :unpaid, hour(24))]
}

test "at the last moment that the clock can tell, nobody can bid or buy" {
  var market = shop()
  end = hour(0) + Duration.from_seconds(Int.max_value())
  market.advance(end - 1us)
  market.act("ann", offer("a", ["coat"], 70))
  market.act("sam", accept("a"))
  expect market.advance(end) == [notice("a", :unpaid, end)]
  expect market.act(
    "ann",
    each(offer("b", ["coat"], 70), buy("b", ["coat"], 100)),
  ) fails :out_of_time
  expect market.moves("ann") == [] and market.moves_on_goods("bob", ["coat"]) == []
}

test "the clock doesn't go back" {
  var market = shop()
  expect market.advance(hour(0)) == []
  expect market.advance(hour(-1)) fails TimeWentBack { from: hour(0), to: hour(-1) }
}

test "the floor is a share of the asking price, rounded up, and never under the fixed floor" {
  var market = shop(strict)
  market.act("sam", reprice("coat", 99.99))
  expect market.act("ann", offer("a", ["coat"], 49.99)) fails :out_of_range(between(50, 99.99))
  expect market.act("ann", offer("a", ["scarf"], 11.99)) fails :out_of_range(between(12, 20))
  expect market.act("ann", offer("a", ["coat", "scarf"], 59.99)) fails :out_of_range(
    between(60, 119.99)
  )
  market.act("ann", offer("a", ["coat"], 50))
}

test "a garment that's priced under the fixed floor can only be bought outright" {
  var market = shop(strict)
  market.act("sam", reprice("scarf", 11))
  expect market.act("ann", offer("a", ["scarf"], 11)) fails :no_room_to_haggle
  market.act("ann", buy("a", ["scarf"], 11))
}

test "lowballs count against one seller, even if withdrawn, countered or in a bundle" {
  var market = shop(strict)
  market.act("ann", offer("a", ["coat"], 50))
  market.act("sam", counter("b", "a", 90))
  market.act("ann", counter("c", "b", 69.99))
  market.act("ann", withdraw("c"))
  expect market.act("ann", offer("d", ["coat", "scarf"], 83.99)) fails :too_many_lowballs(
    between(84, 120)
  )
  market.act("ann", offer("d", ["coat", "scarf"], 84))
  market.act("ann", offer("e", ["boots"], 30))
  market.act("bob", offer("f", ["coat"], 50))
}

test "a lowball stops counting when its window has passed, and a refused one never counts" {
  var market = shop(strict)
  market.act("ann", offer("a", ["coat"], 50))
  market.advance(hour(1))
  market.act("ann", offer("b", ["scarf"], 12))
  bundle = offer("c", ["coat", "scarf"], 60)
  market.advance(hour(10) - 1us)
  expect market.act("ann", bundle) fails :too_many_lowballs(_)
  market.advance(hour(10))
  market.act("ann", bundle)
  market.act("ann", withdraw("a"))
  expect market.act("ann", offer("d", ["coat"], 50)) fails :too_many_lowballs(_)
}

test "a buyer with no lowballs left can still accept a seller's low counteroffer" {
  var market = shop(strict)
  market.act("ann", offer("a", ["scarf"], 12))
  market.act("ann", offer("b", ["coat"], 50))
  market.act("sam", counter("c", "b", 60))
  expect market.act("ann", counter("d", "c", 55)) fails :no_room_to_haggle
  market.act("ann", accept("c"))
}

test "each side's moves follow a negotiation from the first offer to payment" {
  var market = shop(strict)
  listings: List<Move> = [:edit_listing("coat"), :edit_listing("scarf")]
  expect market.moves("ann") == [] and market.moves("sam") == listings

  market.act("ann", offer("a", ["coat"], 70))
  expect market.moves("ann") == [:withdraw("a"), :buy(["coat"], 100)]
  expect market.moves("sam")
    == listings + [:accept("a"), :counter("a", between(70.01, 100)), :decline("a")]

  market.act("sam", counter("b", "a", 90))
  expect market.moves("ann")
    == [:accept("b"), :counter("b", between(50, 89.99)), :decline("b"), :buy(["coat"], 100)]
  expect market.moves("sam") == listings + [:withdraw("b")]

  market.act("ann", accept("b"))
  expect market.moves("ann") == [:pay("b"), :ask_to_cancel("b"), :back_out("b")]
  expect market.moves("sam")
    == [:edit_listing("scarf"), :reschedule("b", hour(48)), :ask_to_cancel("b"), :back_out("b")]

  market.advance(hour(48))
  expect market.moves("ann") == [:offer(["coat"], between(50, 100))]
  expect market.people() == ["sam", "tia", "ann"]
}

test "a newcomer's moves on any bundle" {
  market = shop(strict)
  expect market.moves_on_goods("dee", ["scarf", "coat"])
    == [:offer(["coat", "scarf"], between(60, 120)), :buy(["coat", "scarf"], 120)]
  expect market.moves_on_goods("dee", ["boots", "coat"]) == []
  expect market.moves_on_goods("sam", ["coat"]) == []
}
