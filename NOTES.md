# Notes

## Open questions
None.

## Rules that must always hold
1. A garment is never part of two accepted deals at once.
2. A counteroffer ends the offer it answers, and an offer that has ended never comes back.
3. Changing a garment's size or condition voids all open offers containing it.
4. An accepted price is exactly one the other side offered.
5. Nobody is held to an offer that has expired, or whose goods are gone, or that's above the asking
   price.
6. A buyer who doesn't pay in time loses the deal, and its garments go back on sale.
7. Everyone is shown all of their legal moves, and no others. A move that's shown need only be legal
   with a `seen` that's right or absent.
8. No bid gets past the floor or the lowball limit.
9. After a buyer has left a garment unpaid, it's never reserved for them again unless its seller has
   since accepted their offer or made them a counteroffer.
10. A bid or purchase that says what the buyer saw goes through only if those garments are just as
    they saw them.
11. A seller alone can never end a paid deal, or get a reserved garment back on sale.
12. A deal is cancelled only when one side agrees to the other's live request, and it's refunded just
    if it was paid: once, and exactly its price.
13. A cancelled deal's garment is never on sale again until its seller relists it.
14. Only its seller can change a deal's deadline, and doing so changes nothing else about the deal.
15. An unpaid deal lapses just at the deadline that the board shows.
16. Whatever words a seller gives for a size or condition, the replay goes on, and reports show where
    those words end.
17. A log that's in order is never refused as out of order, and an error names the damaged event's line
    and no other.

## Other rules
These are the ones that neither SPEC.md nor README.md gives.

### Listings and ids
- Only a garment that's for sale or paused can be repriced, revised or delisted.
- Sizes, conditions and names are compared exactly, so "M" to "m" is a change. A revision that changes
  nothing voids nothing.
- A garment's or an offer's id is never used again, though a refused action doesn't use one up.

### Offers
- Nobody bids on or buys their own garments.
- A bundle may be of any size, and its asking price is the sum of its garments'. It's refused if that's
  too large for a price, at about 92 quadrillion.
- A buyer may have any number of live offers, even on sets of garments that overlap, and a live offer
  doesn't stop them buying outright.
- An offer may only be withdrawn while it's live, so not once it's accepted.
- A seller's counteroffer has to be higher than the bid it answers, and a buyer's lower. Each has a
  fresh lifetime.
- Floors are rounded up to a cent, and apply to both sides. They're judged when an offer is made, so
  raising the asking price leaves open offers standing. A garment that's priced under `floor_price` can
  only be bought outright.
- A lowball counts whichever of the seller's garments it was for, and still counts after it has ended.
  A refused bid doesn't count, and nor does accepting a seller's low counteroffer.

### Garments that were left unpaid
- A buyer leaves a deal's garments unpaid by letting it lapse or backing out, whether it was a purchase
  or an accepted offer, and even if the seller was asking to cancel. Agreeing to cancel doesn't count.
- Repricing, revising or a later cancellation doesn't let that buyer buy them outright again. They may
  still haggle over them, up to the asking price. Floors and lowball limits apply, even where they leave
  no price to offer.

### Requests to cancel
- While a request lives, the deal's payment deadline keeps running, and the asker can't ask again.
  Reports give the request's own end, even if payment is due sooner.
- If a request and its deal run out together, only the lapse is reported.
- A request that's made within `cancel_seconds` of payment may be agreed to for its whole life. Once a
  request has ended, either side may ask again, if there's still time to ask. No notice says when that
  time is up.

### Time
- A deadline is missed at its very moment, so an answer, a payment or a `cancel` that arrives just
  then is late.
- Times are kept to the microsecond, and anything finer is dropped.
- Reports give times in UTC, and show one that's outside the years 0 to 9999 as the nearer end of them.
  So a deadline that's after the year 9999 in UTC is the one kind that the board can't show exactly.
- At the last time that a `Moment` can hold, in about the year 20,000, bids and purchases are
  refused, and a deadline that would be later falls then. Only a caller of the library can get there.

### What comes first
- Events with the same time happen in the order of the log. Deadlines with the same time pass in the
  order of their offers' ids.
- A person's moves on their listings come first, in order of listing. The rest are in the order that
  each buyer first bid on or bought those goods. A deal's come in the order reschedule, pay, cancel,
  keep, back out.
- The refusal for not paying, and then those for `seen`, come after all the others. The former names
  the first such garment in order of id, and the latter are for the first entry that's wrong.
