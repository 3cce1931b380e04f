# Notes

## Open questions
SPEC.md is a short brief. These are the places where another reading is just as likely.

- **May an offer be taken back?** Here its maker may withdraw it at any time before it's accepted.
  So "binding" means that the other side can accept it now, and the maker can't then back out.
- **What does a price drop do to open offers?** Here it voids those that are now above the asking
  price, so that a seller can't cut the price and then accept an older, higher bid. The rest stand.
- **What if a garment turns out to be different after a deal is struck?** Here the change is refused
  while the deal stands. Cancelling a deal and refunds are left to the operator.
- **What are lowball bids counted against?** Here they're counted for each buyer and seller, and not
  for each garment, so a buyer can't get round the limit by moving on to a bundle.
- **Is there a penalty for not paying?** Here there's none, so a buyer can keep a garment off sale by
  buying it again each time that their deal lapses, and its seller can't delist it meanwhile. The
  operator gets a notice of each lapse. The other way is a limit on lapses, like that on lowballs.
- **Should a bid or purchase name the size and condition that the buyer saw?** Here it names only the
  price. So if a seller changes "new" to "torn" just before a purchase arrives, the buyer has a deal
  for the torn garment. The other way is for the event to carry them, and be refused if they differ.
- **Is there a limit on a bundle's size, or on a garment's live offers?** Here there's none. Each
  counteroffer stores its bundle again, and each price change adds up every live offer on the garment,
  so thousands of either are costly (README.md has figures). The other way is limits in the policy.
- **May an id contain " + "?** Here it may, and reports don't quote ids, so a garment called
  "coat + hat" reads like a bundle. That matters if sellers choose ids. The other way is to quote them.

## Rules that must always hold
1. A garment is never part of two accepted deals at once.
2. A counteroffer ends the offer it answers, and an offer that has ended never comes back.
3. Changing a garment's size or condition voids all open offers containing it.
4. An accepted price is exactly one the other side offered.
5. Nobody is held to an offer that has expired, or whose goods are gone, or that's above the asking
   price.
6. A buyer who doesn't pay in time loses the deal, and its garments go back on sale.
7. The moves that a person is shown are legal, and no bid gets past the floor or the lowball limit.

## Other rules
- A deadline is missed at its very moment, so an offer or a payment that arrives just then is late.
- Events with the same time happen in the order of the log. Deadlines with the same time pass in the
  order of their offers' ids.
- A bundle is different garments from one seller, and its asking price is the sum of theirs. It's
  refused if that's too large for a price, at about 92 quadrillion.
- Only a buyer opens a negotiation, and never on their own garments.
- A buyer has one live offer at most on the same set of garments, counting the seller's
  counteroffer. They may haggle over sets that overlap, and may buy outright at any time.
- A seller's counteroffer has to be higher than the bid it answers, and a buyer's lower. Each has a
  fresh lifetime.
- Floors are rounded up to a cent, and apply to both sides. They're judged when an offer is made, so
  raising the asking price leaves open offers standing.
- A garment that's priced under `floor_price` can still be bought outright.
- A lowball still counts after it has ended. A refused bid doesn't count, and nor does accepting a
  seller's low counteroffer.
- Other offers on a garment are voided as soon as a deal is accepted, and stay void if it isn't paid.
- A garment that's reserved, sold or delisted can't be repriced, revised or delisted.
- Sizes, conditions and names are compared exactly, so "M" to "m" is a change. A revision that changes
  nothing voids nothing.
- A garment's or an offer's id is never used again, though a refused action doesn't use one up.
- At the last time that a `Moment` can hold, in about the year 20,000, bids and purchases are
  refused, and a deadline that would be later falls then. Only a caller of the library can get there.
- Times are kept to the microsecond, and anything finer is dropped. A leap second is read as the second
  after it, so events in those two seconds can be refused as out of order.
- Reports give times in UTC, and show one that's outside the years 0 to 9999 as the nearer end of them.
