# Notes

## Rules that must always hold
1. A garment is never part of two accepted deals at once.
2. A counteroffer ends the offer it answers, and an offer that has ended never comes back.
3. Changing a garment's size or condition voids all open offers containing it.
4. An accepted price is exactly one the other side offered.
5. Nobody is held to an offer that has expired, or whose goods are gone, or that's above the asking
   price.
6. A buyer who doesn't pay in time loses the deal, and its garments go back on sale.
7. Everyone is shown all of their legal moves, and no others. A move that's shown need only be legal
   with a `seen` that's right or absent.
8. No bid gets past the floor or the lowball limit.
9. After a buyer has left a garment unpaid, it's never reserved for them again unless its seller has
   since accepted their offer or made them a counteroffer.
10. A bid or purchase that says what the buyer saw goes through only if those garments are just as
    they saw them.

## Other rules
- A deadline is missed at its very moment, so an offer or a payment that arrives just then is late.
- Events with the same time happen in the order of the log. Deadlines with the same time pass in the
  order of their offers' ids.
- A bundle is different garments from one seller, and its asking price is the sum of theirs. It's
  refused if that's too large for a price, at about 92 quadrillion.
- Bundles and live offers have no limit, and README.md gives their cost.
- Only a buyer opens a negotiation, and never on their own garments.
- A buyer has one live offer at most on the same set of garments, counting the seller's
  counteroffer. They may haggle over sets that overlap, and a live offer doesn't stop them buying
  outright.
- An offer may be withdrawn by its maker until it's accepted.
- A price drop voids just the offers that are now above the asking price.
- A seller's counteroffer has to be higher than the bid it answers, and a buyer's lower. Each has a
  fresh lifetime.
- Floors are rounded up to a cent, and apply to both sides. They're judged when an offer is made, so
  raising the asking price leaves open offers standing.
- A garment that's priced under `floor_price` can only be bought outright.
- Lowballs count by buyer and seller, and not by garment.
- A lowball still counts after it has ended. A refused bid doesn't count, and nor does accepting a
  seller's low counteroffer.
- Other offers on a garment are voided as soon as a deal is accepted, and stay void if it isn't paid.
- Once a buyer's deal has lapsed unpaid, they can never again buy any of its garments outright, alone
  or in any bundle. That goes for a purchase or an accepted offer, and repricing or revising doesn't
  lift it. The refusal names the first such garment in order of id.
- That buyer may still haggle over those garments, up to the asking price. Floors and lowball limits
  apply, even where they leave no price to offer.
- The entries of a `seen` are checked in order, and the first wrong one refuses the action. One is
  wrong if its garment isn't among the action's, or its size or condition isn't the listing's at that
  moment. Garments with no entry aren't checked.
- The refusal for not paying, and then those for `seen`, come after all the others.
- A garment that's in a deal, sold or delisted can't be repriced, revised or delisted.
- Sizes, conditions and names are compared exactly, so "M" to "m" is a change. A revision that changes
  nothing voids nothing.
- A garment's or an offer's id is never used again, though a refused action doesn't use one up.
- At the last time that a `Moment` can hold, in about the year 20,000, bids and purchases are
  refused, and a deadline that would be later falls then. Only a caller of the library can get there.
- Times are kept to the microsecond, and anything finer is dropped. A leap second is read as the second
  after it, so events in those two seconds can be refused as out of order.
- Reports give times in UTC, and show one that's outside the years 0 to 9999 as the nearer end of them.
- Ids aren't quoted in reports, since the operator chooses them. The history doesn't mention `seen`.
