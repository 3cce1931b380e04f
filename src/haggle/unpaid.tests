// What a buyer may still do with garments that they left unpaid.
import server/scenarios
import ./logs {
  Event, accepts, backs_out, buys, cancels, counters, lists, offers, pays, relists, reprices,
}
import ./scenes { b1, lapse, set_cancel_seconds, shop, shop_with_deal, with_tool }

// Bob's purchase of the coat and the scarf lapses just as the next event comes.
const shop_at_lapse = shop_with_deal.then([], now: lapse)
const lapse_line = "{b1}: not paid in time, so the goods are back on sale"

test "a buyer who didn't pay can't buy the garment again, though someone else can" with scenarios {
  events = [buys("bob", "b", ["coat"], 100), buys("ann", "c", ["coat"], 100)]
  with_tool(() => {
    expect shop_at_lapse.story(events) == [
      lapse_line,
      "bob buys coat for 100.00",
      "  refused: this buyer left coat unpaid, so can only make an offer",
      "ann buys coat for 100.00",
      "  c (100.00 for coat): accepted, to be paid before 2027-01-08T10:00:00Z",
    ]
  })
}

test "a buyer who didn't pay can offer the asking price" with scenarios {
  events = [offers("bob", "b", ["coat"], 100), accepts("sam", "b"), pays("bob", "b")]
  with_tool(() => {
    expect shop_at_lapse.report("moves bob coat --at {lapse}", [])
      == "offer 50.00 to 100.00 for coat\n"
    expect shop_at_lapse.report("board", events).contains("coat (M, new) from sam: sold in b\n")
  })
}

test "a buyer who didn't pay may have no move on a garment, and can buy others" with scenarios {
  events = [
    lists("sam", "hat", 30, "S", "good"),
    reprices("sam", "scarf", 4),
    buys("bob", "b", ["hat", "scarf"], 34),
    buys("bob", "b", ["hat"], 30),
  ]
  with_tool(() => {
    expect shop_at_lapse.report("moves bob scarf", events[..2]) == "no moves\n"
    expect shop_at_lapse.story(events) == [
      lapse_line,
      "sam lists hat (S, good) for 30.00",
      "sam reprices scarf to 4.00",
      "bob buys hat + scarf for 34.00",
      "  refused: this buyer left scarf unpaid, so can only make an offer",
      "bob buys hat for 30.00",
      "  b (30.00 for hat): accepted, to be paid before 2027-01-08T10:00:00Z",
    ]
  })
}

test "an accepted offer that lapses bars a purchase too, but not a counteroffer" with scenarios {
  opening = shop.then([offers("bob", "a", ["coat"], 80), accepts("sam", "a")], now: lapse)
  events = [
    buys("bob", "b", ["coat"], 90),
    buys("bob", "b", ["coat"], 100),
    offers("bob", "b", ["coat"], 80),
    counters("sam", "c", "b", 90),
    accepts("bob", "c"),
  ]
  with_tool(() => {
    expect opening.story(events) == [
      "a (80.00 for coat): not paid in time, so the goods are back on sale",
      "bob buys coat for 90.00",
      "  refused: the asking price is 100.00",
      "bob buys coat for 100.00",
      "  refused: this buyer left coat unpaid, so can only make an offer",
      "bob offers 80.00 for coat",
      "  b (80.00 for coat): live until 2027-01-07T10:00:00Z",
      "sam counters b with 90.00",
      "  b (80.00 for coat): countered by c",
      "  c (90.00 for coat): live until 2027-01-06T22:00:00Z",
      "bob accepts c",
      "  c (90.00 for coat): accepted, to be paid before 2027-01-08T10:00:00Z",
    ]
  })
}

test "a buyer who backs out is barred, even after a later deal is cancelled" with scenarios {
  events = [
    backs_out("bob", "b1"),
    buys("bob", "x", ["coat"], 100),
    offers("bob", "b2", ["coat"], 80),
    accepts("sam", "b2"),
    cancels("sam", "b2"),
    cancels("bob", "b2"),
    relists("sam", "coat"),
    buys("bob", "x", ["coat"], 100),
    buys("ann", "x", ["coat"], 100),
  ]
  with_tool(() => {
    set_cancel_seconds("259200")
    expect shop_with_deal.story(events, "--at {lapse}") == [
      "bob backs out of b1",
      "  {b1}: the buyer backed out, so the goods are back on sale",
      "bob buys coat for 100.00",
      "  refused: this buyer left coat unpaid, so can only make an offer",
      "bob offers 80.00 for coat",
      "  b2 (80.00 for coat): live until 2027-01-05T11:00:00Z",
      "sam accepts b2",
      "  b2 (80.00 for coat): accepted, to be paid before 2027-01-06T11:00:00Z",
      "sam wants to cancel b2",
      "  b2 (80.00 for coat): the seller asks to cancel until 2027-01-04T23:00:00Z",
      "bob wants to cancel b2",
      "  b2 (80.00 for coat): cancelled, so the goods are paused",
      "sam relists coat",
      "bob buys coat for 100.00",
      "  refused: this buyer left coat unpaid, so can only make an offer",
      "ann buys coat for 100.00",
      "  x (100.00 for coat): accepted, to be paid before 2027-01-06T11:00:00Z",
    ]
  })
}

test "a seller's request to cancel doesn't spare a buyer who doesn't pay" with scenarios {
  late = "2027-01-06T09:00:00Z"
  var events: List<Event> = [cancels("sam", "b1").at(late)]
  if each(false, true) { events.push(backs_out("bob", "b1").at(late)) }
  with_tool(() => {
    expect shop_with_deal.report("moves bob coat --at {lapse}", events)
      == "offer 50.00 to 100.00 for coat\n"
  })
}
