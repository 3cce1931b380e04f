// Backing out of a deal, and cancelling one by agreement.
import server/scenarios
import ./logs { accepts, backs_out, buys, cancels, keeps, pays, relists, revises }
import ./scenes { b1, eleven, lapse, set_cancel_seconds, shop_with_deal, with_tool }

fn with_cancel_window(scene: fn()) {
  with_tool(() => {
    set_cancel_seconds("259200")
    scene()
  })
}

const seller_asking = shop_with_deal.then([cancels("sam", "b1")], now: eleven)
const cancelled = seller_asking.then([cancels("bob", "b1")], now: eleven)

test "a seller backs out" with scenarios {
  events = [backs_out("sam", "b1"), relists("sam", "coat"), pays("bob", "b1")]
  with_cancel_window(() => {
    expect shop_with_deal.story(events) == [
      "sam backs out of b1",
      "  {b1}: the seller backed out, so the goods are delisted",
      "sam relists coat",
      "  refused: coat isn't paused",
      "bob pays for b1",
      "  refused: b1 isn't waiting for payment (the seller backed out)",
    ]
    expect shop_with_deal.report("board", events) == """
      As of 2027-01-04T11:00:00Z

      Listings
        coat (M, new) from sam: delisted
        scarf (S, good) from sam: delisted

      """
  })
}

test "a seller asks to cancel" with scenarios {
  until = "2027-01-04T23:00:00Z"
  events = [cancels("sam", "b1"), cancels("sam", "b1"), cancels("ann", "b1")]
  with_cancel_window(() => {
    expect shop_with_deal.report("moves bob", [])
      == "pay for b1\nask to cancel b1\nback out of b1\n"
    expect shop_with_deal.story(events) == [
      "sam wants to cancel b1",
      "  {b1}: the seller asks to cancel until {until}",
      "sam wants to cancel b1",
      "  refused: this side has already asked to cancel b1",
      "ann wants to cancel b1",
      "  refused: that move on b1 is someone else's to make",
    ]
    expect seller_asking.report("board", []).contains(
      ", accepted, to be paid before {lapse}, and the seller asks to cancel until {until}\n"
    )
    expect seller_asking.report("moves bob", [])
      == "pay for b1\nagree to cancel b1\nkeep b1\nback out of b1\n"
    expect seller_asking.report("moves sam", []) == "reschedule b1\nkeep b1\nback out of b1\n"
  })
}

test "both sides cancel, which pauses the goods" with scenarios {
  with_cancel_window(() => {
    expect seller_asking.story([cancels("bob", "b1"), buys("ann", "x", ["coat"], 100)]) == [
      "bob wants to cancel b1",
      "  {b1}: cancelled, so the goods are paused",
      "ann buys coat for 100.00",
      "  refused: coat isn't for sale",
    ]
    expect cancelled.report("board", []) == """
      As of 2027-01-04T11:00:00Z

      Listings
        coat (M, new) from sam: paused at 100.00
        scarf (S, good) from sam: paused at 20.00

      sam may
        reprice, revise or delist coat
        relist coat
        reprice, revise or delist scarf
        relist scarf

      """
  })
}

test "a seller revises one paused garment and relists it" with scenarios {
  events = [revises("sam", "coat", condition: "torn"), relists("sam", "coat"), accepts("sam", "a1")]
  with_cancel_window(() => {
    expect cancelled.report("moves sam", []).lines() == [
      "reprice, revise or delist coat",
      "relist coat",
      "reprice, revise or delist scarf",
      "relist scarf",
    ]
    expect cancelled.story(events) == [
      "sam revises coat, condition: torn",
      "sam relists coat",
      "sam accepts a1",
      "  refused: a1 is no longer live (voided because coat went to another deal)",
    ]
    expect cancelled.report("moves bob coat", events)
      == "offer 50.00 to 100.00 for coat\nbuy coat for 100.00\n"
    expect cancelled.report("moves bob coat scarf", events) == "no moves\n"
  })
}

test "a request ends when the deal is kept, or at the very moment that it runs out" with scenarios {
  end = "2027-01-05T11:00:00Z"
  events = [
    cancels("bob", "b1"),
    keeps("sam", "b1"),
    cancels("bob", "b1"),
    cancels("sam", "b1").at(end),
  ]
  with_cancel_window(() => {
    expect shop_with_deal.story(events) == [
      "bob wants to cancel b1",
      "  {b1}: the buyer asks to cancel until {end}",
      "sam keeps b1",
      "  {b1}: not cancelled, so the deal stands",
      "bob wants to cancel b1",
      "  {b1}: the buyer asks to cancel until {end}",
      "{end} {b1}: not cancelled, so the deal stands",
      "{end} sam wants to cancel b1",
      "  {b1}: the seller asks to cancel until 2027-01-05T23:00:00Z",
    ]
  })
}

test "only the lapse is reported if a request runs out along with its deal" with scenarios {
  asked = "2027-01-05T10:00:00Z"
  events = [cancels("bob", "b1").at(asked), cancels("sam", "b1").at(lapse)]
  with_cancel_window(() => {
    expect shop_with_deal.story(events) == [
      "{asked} bob wants to cancel b1",
      "  {b1}: the buyer asks to cancel until {lapse}",
      "{lapse} {b1}: not paid in time, so the goods are back on sale",
      "{lapse} sam wants to cancel b1",
      "  refused: b1 isn't a standing deal (not paid in time)",
    ]
  })
}

test "paying ends a request, and a new one that's made in time leads to a refund" with scenarios {
  by = each("sam", "bob")
  paid = seller_asking.then([pays("bob", "b1")], now: "2027-01-08T10:00:00Z")
  request = cancels("bob", "b1").at("2027-01-07T10:59:59Z")
  with_cancel_window(() => {
    expect seller_asking.story([pays("bob", "b1"), keeps(by, "b1"), backs_out(by, "b1")]) == [
      "bob pays for b1",
      "  {b1}: paid",
      "{by} keeps b1",
      "  refused: nobody is asking to cancel b1",
      "{by} backs out of b1",
      "  refused: b1 isn't waiting for payment (paid)",
    ]
    expect paid.story([request, cancels("sam", "b1"), cancels(by, "b1")]) == [
      "2027-01-07T10:59:59Z bob wants to cancel b1",
      "  {b1}: the buyer asks to cancel until 2027-01-08T10:59:59Z",
      "sam wants to cancel b1",
      "  {b1}: cancelled, so 120.00 is to be refunded and the goods are paused",
      "{by} wants to cancel b1",
      "  refused: b1 isn't a standing deal (cancelled)",
    ]
    expect paid.report("board", [request])
      .contains(", paid, and the buyer asks to cancel until 2027-01-08T10:59:59Z\n")
  })
}

test "a paid deal is final after `cancel_seconds`, or at once without it" with scenarios {
  (seconds, at) = each(("259200", "2027-01-07T11:00:00Z"), ("", eleven), ("null", eleven))
  paid = shop_with_deal.then([pays("bob", "b1")], now: at)
  with_tool(() => {
    if seconds != "" { set_cancel_seconds(seconds) }
    expect paid.story([cancels("bob", "b1")]) == [
      "bob wants to cancel b1",
      "  refused: b1 has been paid for, and it's too late to ask to cancel",
    ]
    expect paid.report("moves bob", [cancels("bob", "b1")]) == "no moves\n"
  })
}
