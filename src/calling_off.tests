// Ending a deal that has been struck.
import ./helpers {
  accept, availability, back_out, busy_shop, buy, hour, list, live_ids, notice, offer, pay, reprice,
  shop, strict,
}
import ./market { Market }

// Sam has accepted Bob's 90 for the coat and the scarf, which voided two other offers.
fn shop_with_deal() -> Market {
  var market = busy_shop()
  market.act("sam", accept("both"))
  market
}

test "a buyer who backs out reopens the goods, and has left each of them unpaid" {
  var market = shop_with_deal()
  expect market.act("bob", back_out("both")) == [notice("both", :backed_out(:buyer))]
  expect market.act("bob", buy("x", ["coat"], 100)) fails :left_unpaid("coat")
  expect market.act("bob", buy("x", ["scarf"], 20)) fails :left_unpaid("scarf")
  market.act("ann", buy("x", ["coat", "scarf"], 120))
}

test "a seller who backs out delists all of the goods for good" {
  var market = shop_with_deal()
  expect market.act("sam", back_out("both")) == [notice("both", :backed_out(:seller))]
  expect availability(market, each("coat", "scarf")) == :delisted
  expect market.act("sam", reprice("coat", 200)) fails :not_for_sale("coat")
  expect market.act("sam", list("coat", 200)) fails :garment_id_taken("coat")
}

test "only a deal's two sides back out, and only while it waits for payment" {
  var market = busy_shop()
  expect market.act("bob", back_out("z")) fails :unknown_offer("z")
  expect market.act("bob", back_out("both")) fails :nothing_to_pay("both", :live)
  market.act("sam", accept("both"))
  expect market.act("ann", back_out("both")) fails :not_yours("both")
  if each(false, true) { market.act("bob", pay("both")) } else { market.advance(hour(48)) }
  expect market.act(each("sam", "bob"), back_out("both")) fails :nothing_to_pay("both", _)
}

test "a deal that's called off is over for good" {
  var market = shop_with_deal()
  market.act(each("sam", "bob"), back_out("both"))
  expect live_ids(market) == [] and market.moves_on_offer(each("sam", "bob"), "both") == []
  expect market.act("bob", pay("both")) fails :nothing_to_pay("both", _)
  expect market.act("bob", buy("both", ["boots"], 60)) fails :offer_id_taken("both")
  expect market.advance(hour(1_000_000)) == []
}

test "a lowball still counts after its deal is called off" {
  var market = shop(strict)
  market.act("bob", offer("a", ["scarf"], 12))
  market.act("bob", offer("b", ["coat"], 50))
  market.act("sam", accept("b"))
  market.act("bob", back_out("b"))
  expect market.act("bob", offer("c", ["coat"], 50)) fails :too_many_lowballs(_)
}
