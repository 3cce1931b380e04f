// Moving a deal's payment deadline.
import ./helpers {
  accept, availability, back_out, buy, cancel, counter, hour, notice, offer, pay, reschedule, shop,
  shop_with_deal,
}
import ./terms { Notice, Offer, Person }

test "a rescheduled deal lapses at its latest deadline, and at no other" {
  var market = shop_with_deal()
  market.act("sam", reschedule("both", hour(60)))
  expect market.act("sam", reschedule("both", hour(99))) == [notice("both", :accepted(hour(99)))]
  expect market.advance(hour(99) - 1us) == []
  expect market.advance(hour(1_000_000)) == [notice("both", :unpaid, hour(99))]
  expect availability(market, each("coat", "scarf")) == :for_sale
}

test "rescheduling changes nothing but the deadline" {
  var market = shop_with_deal()
  market.act(each("sam", "bob"), cancel("both"))
  was = copy market.book
  market.act("sam", reschedule("both", hour(99)))
  expect market.book.offers["both"] == Offer { ..was.offers["both"], status: :accepted(hour(99)) }
  expect market.book.listings == was.listings
}

test "only a deal's seller reschedules it, whoever made the offer" {
  var market = shop()
  expect market.act("sam", reschedule("b", hour(99))) fails :unknown_offer("b")
  market.act("bob", offer("a", ["coat"], 70))
  market.act("sam", counter("b", "a", 90))
  expect market.act("sam", reschedule("b", hour(99))) fails :nothing_to_pay("b", :live)
  market.act("bob", accept("b"))
  expect market.act(each("bob", "tia"), reschedule("b", hour(99))) fails :not_yours("b")
  market.act("sam", reschedule("b", hour(99)))
}

test "a deal that's paid or called off can't be rescheduled, and doesn't lapse" {
  var market = shop_with_deal()
  market.act("sam", reschedule("both", hour(99)))
  market.advance(hour(50))
  market.act("sam", cancel("both"))
  (person, ending) = each(
    (Person("bob"), pay("both")),
    (Person("bob"), cancel("both")),
    (Person("bob"), back_out("both")),
    (Person("sam"), back_out("both")),
  )
  market.act(person, ending)
  expect market.act("sam", reschedule("both", hour(200))) fails :nothing_to_pay("both", _)
  expect market.advance(hour(1_000_000)) == []
}

test "a seller can't get the goods back on sale by bringing the deadline forward" {
  var market = shop_with_deal()
  due = each(hour(-1), hour(0), hour(0) + 1us, hour(48) - 1us)
  expect market.act("sam", reschedule("both", due)) fails :due_too_soon("both", _)
  expect market.advance(hour(48) - 1us) == []
  market.act("bob", pay("both"))
}

test "a seller can't take back time that they've given" {
  var market = shop_with_deal()
  market.act("sam", reschedule("both", hour(99)))
  market.advance(each(hour(0), hour(50)))
  due = each(hour(48), hour(50) + 1us, hour(99) - 1us)
  expect market.act("sam", reschedule("both", due)) fails :due_too_soon("both", _)
  expect market.advance(hour(99)) == [notice("both", :unpaid, hour(99))]
}

test "rescheduling to the same deadline has a notice, and the deal lapses once" {
  var market = shop_with_deal()
  expect market.act("sam", reschedule("both", hour(48))) == [notice("both", :accepted(hour(48)))]
  expect market.advance(hour(99)) == [notice("both", :unpaid, hour(48))]
}

test "a request that was to run out with its deal gets its own notice, if the deal outlasts it" {
  var market = shop_with_deal()
  market.advance(hour(24))
  market.act("bob", cancel("both"))
  market.act("sam", reschedule("both", hour(60)))
  expect market.advance(hour(99)) == [
    Notice { at: hour(48), offer: "both", status: :accepted(hour(60)), request: :dropped },
    notice("both", :unpaid, hour(60)),
  ]
}

test "a request has no notice of its own if its deal is rescheduled to run out with it" {
  var market = shop_with_deal()
  market.advance(hour(36))
  market.act("bob", cancel("both"))
  market.act("sam", reschedule("both", hour(60)))
  expect market.advance(hour(99)) == [notice("both", :unpaid, hour(60))]
}

test "a deal may be put off until the last moment that the clock can tell" {
  end = hour(0) + Duration.from_seconds(Int.max_value())
  var market = shop()
  market.act("bob", buy("b", ["coat"], 100))
  market.act("sam", reschedule("b", end))
  expect market.advance(end - 1us) == []
  expect market.advance(end) == [notice("b", :unpaid, end)]
}

test "the seller's move comes first, and gives the earliest deadline that they may set" {
  var market = shop_with_deal()
  market.act("sam", reschedule("both", hour(99)))
  expect market.moves_on_offer("sam", "both")
    == [:reschedule("both", hour(99)), :ask_to_cancel("both"), :back_out("both")]
  expect market.moves_on_offer("bob", "both")
    == [:pay("both"), :ask_to_cancel("both"), :back_out("both")]
}
