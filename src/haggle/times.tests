// How the command reads and shows times that are out of the ordinary.
import server/scenarios
import ./logs { buys, lists, offers, reschedules }
import ./scenes { b1, coat_shop, empty_shop, shop_with_deal, with_tool }

test "times are shown in UTC, and stop at the end of the year 9999" with scenarios {
  bid = offers("ann", "a", ["coat"], 80).at("9999-12-31T12:00:00+02:00")
  with_tool(() => {
    expect coat_shop.story([bid]) == [
      "9999-12-31T10:00:00Z ann offers 80.00 for coat",
      "  a (80.00 for coat): live until 9999-12-31T23:59:59.999999999Z",
    ]
  })
}

test "a time in a leap second is read as the microsecond before it" with scenarios {
  leap = each("2016-12-31T23:59:60.5Z", "2017-01-01T00:59:60.5+01:00")
  new_year = "2017-01-01T00:00:00.2Z"
  events = [lists("sam", "coat", 100).at(leap), buys("ann", "a", ["coat"], 100).at(new_year)]
  with_tool(() => {
    expect empty_shop.story(events) == [
      "2016-12-31T23:59:59.999999Z sam lists coat (M, new) for 100.00",
      "{new_year} ann buys coat for 100.00",
      "  a (100.00 for coat): accepted, to be paid before 2017-01-03T00:00:00.2Z",
    ]
    expect empty_shop.report("board --at 2016-12-31T23:59:60.7Z", events).lines()[..4] == [
      "As of 2016-12-31T23:59:59.999999Z",
      "",
      "Listings",
      "  coat (M, new) from sam: for sale at 100.00",
    ]
  })
}

test "events within one leap second happen in the order of the log" with scenarios {
  events = [
    lists("sam", "coat", 100).at("2016-12-31T23:59:60.9Z"),
    buys("bob", "b1", ["coat"], 100).at("2016-12-31T23:59:60.1Z"),
  ]
  with_tool(() => {
    expect empty_shop.story(events) == [
      "2016-12-31T23:59:59.999999Z sam lists coat (M, new) for 100.00",
      "2016-12-31T23:59:59.999999Z bob buys coat for 100.00",
      "  b1 (100.00 for coat): accepted, to be paid before 2017-01-02T23:59:59.999999Z",
    ]
  })
}

test "a `due` in a leap second is read as the microsecond before it" with scenarios {
  with_tool(() => {
    expect shop_with_deal.story([reschedules("sam", "b1", "2027-06-30T23:59:60.5Z")]) == [
      "sam reschedules b1 to 2027-06-30T23:59:59.999999Z",
      "  {b1}: accepted, to be paid before 2027-06-30T23:59:59.999999Z",
    ]
  })
}
