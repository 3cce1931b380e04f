// Compares the market's offers and listings with the model's, and with what its notices reported.
import ../market { Market }
import ./haggling { haggle }
import ./model { Model }
import ./reports { Report, Reports }

fn expect_same_state(market: Market, model: Model, reported: Reports) {
  expect market.book.offers.keys() == model.offers.map(each => each.id)
  for expected in model.offers {
    actual = market.book.offers[expected.id]
    terms = actual.terms
    expect (terms.maker(), terms.recipient()) == (expected.from, expected.to)
    expect terms.price.units == expected.cents
    expect terms.topic.garments == expected.garments.keys().sorted()
    expect (actual.status is :live) == model.is_open(expected)
    expect (actual.status is :accepted(_)) == model.is_owed(expected)
    expect (actual.status is :paid) == (expected.fate is :paid(_))
    expect (actual.status is :cancelled(_)) == (expected.fate is :cancelled(_))
    if actual.status is :cancelled(refund) {
      expect expected.fate == :cancelled(refund?.units else 0)
    }

    expect actual.request.map(request => (terms.topic.person(request.side), request.expires))
      == model.live_plea(expected).map(plea => (plea.from, plea.until))
    expect reported.by_offer.get(expected.id)
      == Report { status: actual.status, request: actual.request }
  }

  expect market.book.listings.keys() == model.items.map(item => item.id)
  for item in model.items {
    listing = market.book.listings[item.id]
    expect (listing.availability is :for_sale) == model.is_on_sale(item.id)
    expect (listing.availability is :delisted) == not item.is_listed
    expect (listing.availability is :paused) == model.is_paused(item.id)
    expect listing.price.units == item.cents
    expect (listing.description.size, listing.description.condition) == (item.size, item.condition)
  }
}

test "the market and its notices agree with the model" (seed: Int) {
  haggle(seed, 300, expect_same_state)
}
