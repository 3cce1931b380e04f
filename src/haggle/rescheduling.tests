// Moving a deal's payment deadline.
import server/scenarios
import ./logs { buys, cancels, pays, reschedules }
import ./scenes { b1, eleven, lapse, shop_with_deal, with_tool }

const friday = "2027-01-08T18:00:00Z"
const due_friday = shop_with_deal.then([reschedules("sam", "b1", friday)], now: eleven)

test "a seller reschedules a payment" with scenarios {
  with_tool(() => {
    expect shop_with_deal.report("moves sam", [])
      == "reschedule b1\nask to cancel b1\nback out of b1\n"
    expect shop_with_deal.report("moves bob", [])
      == "pay for b1\nask to cancel b1\nback out of b1\n"
    expect shop_with_deal.story([reschedules("sam", "b1", friday)])
      == ["sam reschedules b1 to {friday}", "  {b1}: accepted, to be paid before {friday}"]
    expect due_friday.report("board", []).contains(
      "  b1: bob buys coat + scarf from sam for 120.00, accepted, to be paid before {friday}\n"
    )
  })
}

test "the goods stay reserved past the old deadline, and the buyer can pay" with scenarios {
  just_in_time = "2027-01-08T17:59:59Z"
  events = [
    buys("ann", "x", ["coat"], 100).at("2027-01-07T10:00:00Z"),
    pays("bob", "b1").at(just_in_time),
    reschedules("sam", "b1", friday).at(just_in_time),
  ]
  with_tool(() => {
    expect due_friday.story(events) == [
      "2027-01-07T10:00:00Z ann buys coat for 100.00",
      "  refused: coat isn't for sale",
      "{just_in_time} bob pays for b1",
      "  {b1}: paid",
      "{just_in_time} sam reschedules b1 to {friday}",
      "  refused: b1 isn't waiting for payment (paid)",
    ]
    expect due_friday.report("moves sam", events) == "no moves\n"
  })
}

test "a rescheduled deal lapses at the very moment of its new deadline" with scenarios {
  events = [
    pays("bob", "b1").at(friday),
    reschedules("sam", "b1", "2027-01-09T18:00:00Z").at(friday),
    buys("bob", "x", ["coat"], 100).at(friday),
  ]
  with_tool(() => {
    expect due_friday.story(events) == [
      "{friday} {b1}: not paid in time, so the goods are back on sale",
      "{friday} bob pays for b1",
      "  refused: b1 isn't waiting for payment (not paid in time)",
      "{friday} sam reschedules b1 to 2027-01-09T18:00:00Z",
      "  refused: b1 isn't waiting for payment (not paid in time)",
      "{friday} bob buys coat for 100.00",
      "  refused: this buyer left coat unpaid, so can only make an offer",
    ]
  })
}

test "the latest rescheduling counts, and is shown in UTC" with scenarios {
  again = reschedules("sam", "b1", "2027-02-01T10:00:00+01:00").at("2027-01-07T12:00:00Z")
  with_tool(() => {
    expect due_friday.story([again], "--at 2027-03-01T00:00:00Z") == [
      "2027-01-07T12:00:00Z sam reschedules b1 to 2027-02-01T09:00:00Z",
      "  {b1}: accepted, to be paid before 2027-02-01T09:00:00Z",
      "2027-02-01T09:00:00Z {b1}: not paid in time, so the goods are back on sale",
    ]
  })
}

test "a `reschedule` that's refused leaves the deadline as it was" with scenarios {
  too_soon = "b1's deadline can't be brought forward from 2027-01-06T10:00:00Z"
  (by, id, due, reason) = each(
    ("bob", "b1", friday, "that move on b1 is someone else's to make"),
    ("ann", "b1", friday, "that move on b1 is someone else's to make"),
    (
      "sam",
      "a1",
      friday,
      "a1 isn't waiting for payment (voided because coat went to another deal)",
    ),
    ("sam", "b1", eleven, too_soon),
    ("sam", "b1", "2027-01-04T11:00:01Z", too_soon),
  )
  attempt = reschedules(by, id, due)
  with_tool(() => {
    expect shop_with_deal.story([attempt], "--at {friday}") == [
      "{by} reschedules {id} to {due}",
      "  refused: {reason}",
      "{lapse} {b1}: not paid in time, so the goods are back on sale",
    ]
    expect shop_with_deal.report("board", [attempt])
      .contains(", accepted, to be paid before {lapse}\n")
  })
}

test "a request to cancel keeps its own end when its deal is rescheduled" with scenarios {
  noon = "2027-01-06T12:00:00Z"
  events = [
    cancels("bob", "b1").at("2027-01-05T12:00:00Z"),
    reschedules("sam", "b1", friday).at("2027-01-05T13:00:00Z"),
  ]
  asking = shop_with_deal.then(events, now: "2027-01-06T11:00:00Z")
  with_tool(() => {
    expect asking.report("board", []).contains(
      ", accepted, to be paid before {friday}, and the buyer asks to cancel until {noon}\n"
    )
    expect asking.story([], "--at {noon}") == ["{noon} {b1}: not cancelled, so the deal stands"]
    expect asking.story([cancels("sam", "b1")], "--at {friday}")
      == ["sam wants to cancel b1", "  {b1}: cancelled, so the goods are paused"]
  })
}

test "a deal lapses at the deadline that the board shows, to the microsecond" with scenarios {
  put_off = shop_with_deal.then([reschedules("sam", "b1", "2027-01-08T18:00:00.0000019Z")])
  shown = "2027-01-08T18:00:00.000001Z"
  with_tool(() => {
    expect put_off.report("board --at {friday}", []).contains("to be paid before {shown}\n")
    expect put_off.story([], "--at {shown}")
      == ["{shown} {b1}: not paid in time, so the goods are back on sale"]
  })
}
