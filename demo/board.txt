As of 2027-01-06T19:00:00Z

Listings
  coat (M, good) from sam: for sale at 80.00
  scarf (one size, like new) from sam: for sale at 20.00
  boots (39, scuffed) from tia: reserved for c3

Live offers
  s2: sam asks ann 72.50 for coat, until 2027-01-07T05:30:00Z
  b2: bob offers sam 80.00 for coat + scarf, until 2027-01-07T18:00:00Z

Deals
  c3: cat buys boots from tia for 60.00, accepted, to be paid before 2027-01-08T19:00:00Z

sam may
  reprice, revise or delist coat
  reprice, revise or delist scarf
  withdraw s2
  accept b2
  counter b2 with 80.01 to 100.00
  decline b2

tia may
  reschedule c3
  ask to cancel c3
  back out of c3

ann may
  accept s2
  counter s2 with 56.00 to 72.49
  decline s2
  buy coat for 80.00

bob may
  withdraw b2

cat may
  pay for c3
  ask to cancel c3
  back out of c3
