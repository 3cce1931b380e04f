# Notes

## Open questions
SPEC.md is a short brief. These are the places where another reading is just as likely.

- **May an offer be taken back?** Here its maker may withdraw it at any time before it's accepted.
  So "binding" means that the other side can accept it now, and the maker can't then back out.
- **What does a price drop do to open offers?** Here it voids those that are now above the asking
  price, so that a seller can't cut the price and then accept an older, higher bid. The rest stand.
- **What if a garment turns out to be different after a deal is struck?** Here the change is refused
  while the deal stands. Cancelling a deal and refunds are left to the operator.
- **What are lowball bids counted against?** Here they're counted for each buyer and seller, and not
  for each garment, so a buyer can't get round the limit by moving on to a bundle.

## Rules that must always hold
1. A garment is never part of two accepted deals at once.
2. A counteroffer ends the offer it answers, and an offer that has ended never comes back.
3. Changing a garment's size or condition voids all open offers containing it.
4. An accepted price is exactly one the other side offered.
5. Nobody is held to an offer that has expired, or whose goods are gone, or that's above the asking
   price.
6. A buyer who doesn't pay in time loses the deal, and its garments go back on sale.
7. The moves that a person is shown are legal, and no bid gets past the floor or the lowball limit.
