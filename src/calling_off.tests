// Ending a deal that has been struck.
import ./helpers {
  accept, availability, back_out, busy_shop, buy, cancel, delist, hour, keep, lenient, list,
  live_ids, notice, offer, pay, relist, reprice, revise, shop, shop_with_deal, strict,
}
import ./market { Market }
import ./policy { Policy }
import ./terms { Notice, Person, Request, RequestNews }

test "a buyer who backs out reopens the goods, and has left each of them unpaid" {
  var market = shop_with_deal()
  expect market.act("bob", back_out("both")) == [notice("both", :backed_out(:buyer))]
  expect market.act("bob", buy("x", ["coat"], 100)) fails :left_unpaid("coat")
  expect market.act("bob", buy("x", ["scarf"], 20)) fails :left_unpaid("scarf")
  market.act("ann", buy("x", ["coat", "scarf"], 120))
}

test "a seller who backs out delists all of the goods for good" {
  var market = shop_with_deal()
  expect market.act("sam", back_out("both")) == [notice("both", :backed_out(:seller))]
  expect availability(market, each("coat", "scarf")) == :delisted
  expect market.act("sam", reprice("coat", 200)) fails :not_for_sale("coat")
  expect market.act("sam", list("coat", 200)) fails :garment_id_taken("coat")
}

test "only a deal's two sides back out, and only while it waits for payment" {
  var market = busy_shop()
  expect market.act("bob", back_out("z")) fails :unknown_offer("z")
  expect market.act("bob", back_out("both")) fails :nothing_to_pay("both", :live)
  market.act("sam", accept("both"))
  expect market.act("ann", back_out("both")) fails :not_yours("both")
  if each(false, true) { market.act("bob", pay("both")) } else { market.advance(hour(48)) }
  expect market.act(each("sam", "bob"), back_out("both")) fails :nothing_to_pay("both", _)
}

test "a deal that's called off is over for good" {
  var market = shop_with_deal()
  market.act("sam", cancel("both"))
  (person, ending) = each(
    (Person("sam"), back_out("both")),
    (Person("bob"), back_out("both")),
    (Person("bob"), cancel("both")),
  )
  expect market.act(person, ending).size == 1
  expect live_ids(market) == [] and market.moves_on_offer(each("sam", "bob"), "both") == []
  expect market.act("bob", pay("both")) fails :nothing_to_pay("both", _)
  expect market.act("bob", buy("both", ["boots"], 60)) fails :offer_id_taken("both")
  expect market.advance(hour(1_000_000)) == []
}

test "a lowball still counts after its deal is called off" {
  var market = shop(strict)
  market.act("bob", offer("a", ["scarf"], 12))
  market.act("bob", offer("b", ["coat"], 50))
  market.act("sam", accept("b"))
  market.act("bob", back_out("b"))
  expect market.act("bob", offer("c", ["coat"], 50)) fails :too_many_lowballs(_)
}

// A notice about a request to cancel Bob's deal, while that waits for payment.
fn request_notice(news: RequestNews, at: Moment) -> Notice {
  Notice { at, offer: "both", status: :accepted(hour(48)), request: news }
}

test "only a deal's two sides cancel or keep it" {
  var market = busy_shop()
  expect market.act("bob", each(cancel("z"), keep("z"))) fails :unknown_offer("z")
  expect market.act("bob", cancel("both")) fails :nothing_to_cancel("both", :live)
  market.act("sam", accept("both"))
  expect market.act("bob", keep("both")) fails :no_request("both")
  market.act("bob", cancel("both"))
  expect market.act("bob", cancel("both")) fails :already_asked("both")
  expect market.act("ann", each(cancel("both"), keep("both"))) fails :not_yours("both")
}

test "a request that has been ended can't be agreed to, and its deadline doesn't end the next" {
  var market = shop_with_deal()
  market.act("sam", cancel("both"))
  expect market.act(each("sam", "bob"), keep("both")) == [request_notice(:dropped, hour(0))]
  expect market.act("bob", cancel("both"))
    == [request_notice(:made(Request { side: :buyer, expires: hour(24) }), hour(0))]
  expect market.advance(hour(24) - 1us) == []
  expect market.act("sam", cancel("both")) == [notice("both", :cancelled(none), hour(24) - 1us)]
  expect availability(market, each("coat", "scarf")) == :paused
}

test "a request is only reported as running out if that's before its deal lapses" {
  var market = shop_with_deal()
  asked = each(hour(24) - 1us, hour(24), hour(25))
  market.advance(asked)
  market.act("bob", cancel("both"))
  var expected: List<Notice> = [notice("both", :unpaid, hour(48))]
  if asked < hour(24) { expected.insert(0, request_notice(:dropped, hour(48) - 1us)) }
  expect market.advance(hour(99)) == expected
  expect market.act("sam", keep("both")) fails :no_request("both")
}

fn shop_after_cancelling() -> Market {
  var market = shop_with_deal()
  market.act("bob", cancel("both"))
  market.act("sam", cancel("both"))
  market
}

test "a paused garment stays off sale, however it's changed, until that one is relisted" {
  var market = shop_after_cancelling()
  market.act("sam", each(reprice("coat", 80), revise("coat", size: "L"), relist("scarf")))
  market.advance(hour(1_000_000))
  price = market.book.listings["coat"].price
  bid = each(offer("x", ["coat"], price), buy("x", ["coat"], price))
  expect market.act("bob", bid) fails :not_for_sale("coat")
  expect market.act("sam", relist("coat")) == []
  market.act("bob", bid)  // Agreeing to cancel isn't leaving it unpaid.
}

test "only its seller relists a garment, and only while it's paused" {
  var market = shop_after_cancelling()
  expect market.act("sam", relist("hat")) fails :unknown_garment("hat")
  expect market.act("bob", relist("coat")) fails :not_the_seller("coat")
  market.act("sam", delist("scarf"))
  expect market.act("sam", relist("scarf")) fails :not_paused("scarf")
  market.act("sam", relist("coat"))
  for step in [buy("x", ["coat"], 100), pay("x")] {
    expect market.act("sam", relist("coat")) fails :not_paused("coat")
    market.act("ann", step)
  }

  expect market.act("sam", relist("coat")) fails :not_paused("coat")
}

// Bob has paid 70 for the coat at the first hour, and either side has until the third to ask.
fn shop_after_paying() -> Market {
  var market = shop(Policy { ..lenient, cancel_window: 2h })
  market.act("bob", offer("b", ["coat"], 70))
  market.act("sam", accept("b"))
  market.advance(hour(1))
  market.act("bob", pay("b"))
  market
}

test "the refund is the deal's price and not the asking price, and is given once" {
  var market = shop_after_paying()
  (asker, other) = each((Person("sam"), Person("bob")), (Person("bob"), Person("sam")))
  market.advance(hour(3) - 1us)
  market.act(asker, cancel("b"))
  market.advance(hour(14))
  expect market.act(other, cancel("b")) == [notice("b", :cancelled(70), hour(14))]
  expect availability(market, "coat") == :paused
  expect market.act(each(asker, other), cancel("b")) fails :nothing_to_cancel("b", _)
  expect market.advance(hour(1_000_000)) == []
}

test "a seller alone can't end a paid deal" {
  var market = shop_after_paying()
  market.act("sam", cancel("b"))
  expect market.act("sam", each(cancel("b"), back_out("b"), relist("coat"), delist("coat"))) fails _
  expect market.advance(hour(99))
    == [Notice { at: hour(13), offer: "b", status: :paid, request: :dropped }]
  expect availability(market, "coat") == :sold("b")
}

test "a paid deal is final once a request has ended after the time for asking" {
  var market = shop_after_paying()
  market.act("bob", cancel("b"))
  market.advance(hour(3))
  if each(false, true) { market.act("sam", keep("b")) } else { market.advance(hour(25)) }
  expect market.act(each("sam", "bob"), cancel("b")) fails :deal_is_final("b")
}

test "a request ends at the last moment that the clock can tell, and none is made then" {
  longest = Duration.from_seconds(Int.max_value())
  end = hour(0) + longest
  var market = shop(Policy { ..lenient, cancel_window: longest })
  market.advance(end - 1us)
  market.act("bob", buy("b", ["coat"], 100))
  market.act("bob", pay("b"))
  market.act("bob", cancel("b"))
  expect market.advance(end) == [Notice { at: end, offer: "b", status: :paid, request: :dropped }]
  expect market.act("sam", cancel("b")) fails :deal_is_final("b")
}
