# Notes

## Open questions
None.

## Rules that must always hold
1. A garment is never part of two accepted deals at once.
2. A counteroffer ends the offer it answers, and an offer that has ended never comes back.
3. Changing a garment's size or condition voids all open offers containing it.
4. An accepted price is exactly one the other side offered.
5. Nobody is held to an offer that has expired, or whose goods are gone, or that's above the asking
   price.
6. A buyer who doesn't pay in time loses the deal, and its garments go back on sale.
7. Everyone is shown all of their legal moves, and no others. A move that's shown need only be legal
   with a `seen` that's right or absent.
8. No bid gets past the floor or the lowball limit.
9. After a buyer has left a garment unpaid, it's never reserved for them again unless its seller has
   since accepted their offer or made them a counteroffer.
10. A bid or purchase that says what the buyer saw goes through only if those garments are just as
    they saw them.
11. A seller alone can never end a paid deal, or get a reserved garment back on sale.
12. A deal is cancelled only when one side agrees to the other's live request, and it's refunded just
    if it was paid: once, and exactly its price.
13. A cancelled deal's garment is never on sale again until its seller relists it.
14. Only its seller can change a deal's deadline, and doing so changes nothing else about the deal.
15. An unpaid deal lapses just at the deadline that the board shows.
16. Whatever words a seller gives for a size or condition, the replay goes on, and reports show where
    those words end.
17. A log that's in order is never refused as out of order, and an error names the damaged event's line
    and no other.

## Other rules
- A deadline is missed at its very moment, so an answer, a payment or a `cancel` that arrives just
  then is late.
- Events with the same time happen in the order of the log. Deadlines with the same time pass in the
  order of their offers' ids.
- A bundle is different garments from one seller, and its asking price is the sum of theirs. It's
  refused if that's too large for a price, at about 92 quadrillion.
- Bundles and live offers have no limit, and README.md gives their cost.
- Only a buyer opens a negotiation, and never on their own garments.
- A buyer has one live offer at most on the same set of garments, counting the seller's
  counteroffer. They may haggle over sets that overlap, and a live offer doesn't stop them buying
  outright.
- A person's moves on their listings come first, in order of listing. The rest are in the order that
  each buyer first bid on or bought those goods.
- An offer may be withdrawn by its maker until it's accepted.
- A price drop voids just the offers that are now above the asking price.
- A seller's counteroffer has to be higher than the bid it answers, and a buyer's lower. Each has a
  fresh lifetime.
- Floors are rounded up to a cent, and apply to both sides. They're judged when an offer is made, so
  raising the asking price leaves open offers standing.
- A garment that's priced under `floor_price` can only be bought outright.
- Lowballs count by buyer and seller, and not by garment.
- A lowball still counts after it has ended. A refused bid doesn't count, and nor does accepting a
  seller's low counteroffer.
- Other offers on a garment are voided as soon as a deal is accepted, and stay void if it isn't paid
  or is called off.
- Once a buyer's deal has lapsed unpaid, or they've backed out of it, they can never again buy any of
  its garments outright, alone or in any bundle. That goes for a purchase or an accepted offer, and
  repricing, revising or a later cancellation doesn't lift it. The refusal names the first such garment
  in order of id.
- That buyer may still haggle over those garments, up to the asking price. Floors and lowball limits
  apply, even where they leave no price to offer.
- The entries of a `seen` are checked in order, and the first wrong one refuses the action. One is
  wrong if its garment isn't among the action's, or its size or condition isn't the listing's at that
  moment. Garments with no entry aren't checked.
- The refusal for not paying, and then those for `seen`, come after all the others.
- A request to cancel lives as long as an offer from the asker's side would. Meanwhile the deal stands,
  its payment deadline keeps running, and the asker can't ask again.
- Paying, lapsing or backing out ends a request, with no notice of its own. If a request and its deal
  run out together, only the lapse is reported. Reports give a request's own end, even if payment is
  due sooner.
- A lapse, or a buyer's backing out, works the same while the seller is asking to cancel.
- A request that's made within `cancel_seconds` of payment may be agreed to for its whole life. Once a
  request has ended, either side may ask again, if there's still time to ask. No notice says when that
  time is up.
- A `cancel_seconds` of null is the same as none.
- Agreeing to cancel doesn't count as leaving a garment unpaid.
- A cancelled deal's garments are paused, and nobody may bid on or buy them. Repricing or revising one
  leaves it paused, and `relist` puts just that one back on sale.
- A buyer who backs out puts the garments straight back on sale. A seller who does so delists them all.
- A deal that has been called off is over for good. It leaves the board, holds no garment and has no
  deadline, and its id stays used.
- While a deal waits for payment, its seller may reschedule it any number of times, and the latest
  counts. `due` may be any time from the current deadline on, whatever `payment_seconds` is. An
  earlier one is refused, even if it only takes back an extension.
- Each `reschedule` has one notice, even if `due` is the deadline that the deal already had. A request
  to cancel keeps its own end.
- A deal's moves come in the order reschedule, pay, cancel, keep, back out.
- Only a garment that's for sale or paused can be repriced, revised or delisted.
- Sizes, conditions and names are compared exactly, so "M" to "m" is a change. A revision that changes
  nothing voids nothing.
- A line has to be JSON in UTF-8, so a character that's cut off among its raw bytes makes it malformed,
  even in a size or a condition.
- A garment's or an offer's id is never used again, though a refused action doesn't use one up.
- At the last time that a `Moment` can hold, in about the year 20,000, bids and purchases are
  refused, and a deadline that would be later falls then. Only a caller of the library can get there.
- Times are kept to the microsecond, and anything finer is dropped. Events within one leap second all
  have the same time, so they happen in the order of the log.
- Reports give times in UTC, and show one that's outside the years 0 to 9999 as the nearer end of them.
  So a deadline that's after the year 9999 in UTC is the one kind that the board can't show exactly.
- Ids aren't quoted in reports, since the operator chooses them. The history doesn't mention `seen`.
