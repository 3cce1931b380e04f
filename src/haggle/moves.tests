// Which moves a person is shown, in what order, as prices change and time passes.
import server/scenarios
import ./logs {
  accepts, buys, cancels, declines, delists, lists, offers, pays, reprices, withdraws,
}
import ./scenes { coat_shop, lapse, set_cancel_seconds, with_tool }

test "a seller's moves keep their order after a delisting and a second bid" with scenarios {
  events = [
    lists("sam", "hat", 20),
    lists("sam", "belt", 20),
    lists("sam", "tie", 20),
    delists("sam", "coat"),
    offers("bob", "b1", ["tie"], 15),
    offers("ann", "a1", ["hat"], 16),
    declines("sam", "b1"),
    offers("bob", "b2", ["tie"], 20),
  ]
  with_tool(() => {
    expect coat_shop.report("moves sam", events).lines() == [
      "reprice, revise or delist hat",
      "reprice, revise or delist belt",
      "reprice, revise or delist tie",
      "accept b2",
      "decline b2",
      "accept a1",
      "counter a1 with 16.01 to 20.00",
      "decline a1",
    ]
  })
}

test "a purchase that voids the buyer's own bid has its moves until it lapses" with scenarios {
  events = [offers("bob", "b1", ["coat"], 80), buys("bob", "b2", ["coat"], 100)]
  with_tool(() => {
    expect coat_shop.report("moves sam", events)
      == "reschedule b2\nask to cancel b2\nback out of b2\n"
    expect coat_shop.report("moves sam --at {lapse}", events) == "reprice, revise or delist coat\n"
    expect coat_shop.report("moves bob --at {lapse}", events) == "offer 50.00 to 100.00 for coat\n"
  })
}

test "a higher asking price raises the floor for a counteroffer, but a bid stands" with scenarios {
  repriced = coat_shop.then([offers("ann", "a1", ["coat"], 50), reprices("sam", "coat", 200)])
  with_tool(() => {
    expect repriced.report("moves sam", []).lines() == [
      "reprice, revise or delist coat",
      "accept a1",
      "counter a1 with 100.00 to 200.00",
      "decline a1",
    ]
    expect repriced.story([accepts("sam", "a1")])
      == ["sam accepts a1", "  a1 (50.00 for coat): accepted, to be paid before {lapse}"]
  })
}

test "a buyer who has used up their lowballs gets them back as the window ends" with scenarios {
  after_two = coat_shop.then([
    reprices("sam", "coat", 99.99),
    offers("ann", "a1", ["coat"], 69.99),
    withdraws("ann", "a1"),
    offers("ann", "a2", ["coat"], 69.99),
    withdraws("ann", "a2"),
  ])
  third = [offers("ann", "a3", ["coat"], 69.99)]
  with_tool(() => {
    expect after_two.story(third) == [
      "ann offers 69.99 for coat",
      "  refused: too many lowball bids, so the least for now is 70.00",
    ]
    expect after_two.report("moves ann --at 2027-01-11T09:59:59Z", third)
      == "offer 70.00 to 99.99 for coat\nbuy coat for 99.99\n"
    expect after_two.report("moves ann --at 2027-01-11T10:00:00Z", third)
      == "offer 50.00 to 99.99 for coat\nbuy coat for 99.99\n"
  })
}

test "a seller has moves on a paid deal until the time to ask and any request are over"
    with scenarios {
  half_past_ten = "2027-01-04T10:30:00Z"
  events = [
    lists("sam", "hat", 20),
    buys("ann", "a1", ["coat"], 100),
    buys("bob", "b1", ["hat"], 20),
    pays("bob", "b1"),
    pays("ann", "a1").at(half_past_ten),
    cancels("bob", "b1").at(half_past_ten),
  ]
  with_tool(() => {
    set_cancel_seconds("3600")
    expect coat_shop.report("moves sam --at 2027-01-04T11:29:59Z", events)
      == "ask to cancel a1\nagree to cancel b1\nkeep b1\n"
    expect coat_shop.report("moves sam --at 2027-01-04T11:30:00Z", events)
      == "agree to cancel b1\nkeep b1\n"
    expect coat_shop.report("moves sam --at 2027-01-05T10:30:00Z", events) == "no moves\n"
  })
}
