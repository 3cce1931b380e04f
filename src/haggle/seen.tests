// Bids and purchases that say what the buyer saw.
import server/scenarios
import ./logs { buys, entry, offers, revises }
import ./scenes { shop, with_tool }

const shop_with_torn_coat = shop.then([revises("sam", "coat", condition: "torn")])
const new_coat = entry("coat", "M", "new")

test "a purchase is refused if the garment has changed since the buyer saw it" with scenarios {
  purchase = buys("ann", "a", ["coat"], 100)
  again = each(purchase.seeing([entry("coat", "M", "torn")]), purchase.seeing([]), purchase)
  with_tool(() => {
    expect shop_with_torn_coat.story([purchase.seeing([new_coat]), again]) == [
      "ann buys coat for 100.00",
      "  refused: coat is now (M, torn)",
      "ann buys coat for 100.00",
      "  a (100.00 for coat): accepted, to be paid before 2027-01-06T10:00:00Z",
    ]
  })
}

test "a bid that's refused for what the buyer saw counts no lowball" with scenarios {
  bids = List.filled(3, offers("ann", "a", ["coat"], 55).seeing([new_coat]))
  refused: List<Text> = ["ann offers 55.00 for coat", "  refused: coat is now (M, torn)"]
  with_tool(() => {
    expect shop_with_torn_coat.story(bids) == refused + refused + refused
    expect shop_with_torn_coat.report("moves ann coat", bids)
      == "offer 50.00 to 100.00 for coat\nbuy coat for 100.00\n"
  })
}

test "`seen` may leave out some of the goods, but can't name others" with scenarios {
  seen = [entry("scarf", "S", "good")]
  events = [
    offers("ann", "a", ["coat", "scarf"], 100).seeing(seen),
    offers("ann", "b", ["coat"], 90).seeing(seen),
  ]
  with_tool(() => {
    expect shop.story(events) == [
      "ann offers 100.00 for coat + scarf",
      "  a (100.00 for coat + scarf): live until 2027-01-05T10:00:00Z",
      "ann offers 90.00 for coat",
      "  refused: scarf isn't one of these goods",
    ]
  })
}
