2027-01-04T09:00:00Z sam lists coat (M, good) for 100.00
2027-01-04T09:05:00Z sam lists scarf (one size, like new) for 20.00
2027-01-04T09:10:00Z tia lists boots (39, good) for 60.00
2027-01-04T10:00:00Z ann offers 55.00 for coat
  a1 (55.00 for coat): live until 2027-01-05T10:00:00Z
2027-01-04T10:30:00Z sam counters a1 with 90.00
  a1 (55.00 for coat): countered by s1
  s1 (90.00 for coat): live until 2027-01-04T22:30:00Z
2027-01-04T11:00:00Z ann counters s1 with 65.00
  s1 (90.00 for coat): countered by a2
  a2 (65.00 for coat): live until 2027-01-05T11:00:00Z
2027-01-04T11:05:00Z ann offers 10.00 for scarf
  refused: too many lowball bids, so the least for now is 14.00
2027-01-04T12:00:00Z bob offers 95.00 for coat + scarf
  b1 (95.00 for coat + scarf): live until 2027-01-05T12:00:00Z
2027-01-04T13:00:00Z sam accepts b1
  b1 (95.00 for coat + scarf): accepted, to be paid before 2027-01-06T13:00:00Z
  a2 (65.00 for coat): voided because coat went to another deal
2027-01-04T14:00:00Z cat offers 50.00 for boots
  c1 (50.00 for boots): live until 2027-01-05T14:00:00Z
2027-01-04T15:00:00Z tia revises boots, condition: scuffed
  c1 (50.00 for boots): voided because boots changed size or condition
2027-01-04T15:30:00Z cat offers 45.00 for boots
  c2 (45.00 for boots): live until 2027-01-05T15:30:00Z
2027-01-05T15:30:00Z c2 (45.00 for boots): expired
2027-01-06T13:00:00Z b1 (95.00 for coat + scarf): not paid in time, so the goods are back on sale
2027-01-06T14:00:00Z bob pays for b1
  refused: b1 isn't waiting for payment (not paid in time)
2027-01-06T15:00:00Z ann offers 85.00 for coat
  a4 (85.00 for coat): live until 2027-01-07T15:00:00Z
2027-01-06T16:00:00Z sam reprices coat to 80.00
  a4 (85.00 for coat): voided because coat dropped in price
2027-01-06T17:00:00Z ann offers 60.00 for coat
  a5 (60.00 for coat): live until 2027-01-07T17:00:00Z
2027-01-06T17:30:00Z sam counters a5 with 72.50
  a5 (60.00 for coat): countered by s2
  s2 (72.50 for coat): live until 2027-01-07T05:30:00Z
2027-01-06T18:00:00Z bob offers 80.00 for coat + scarf
  b2 (80.00 for coat + scarf): live until 2027-01-07T18:00:00Z
2027-01-06T19:00:00Z cat buys boots for 60.00
  c3 (60.00 for boots): accepted, to be paid before 2027-01-08T19:00:00Z
