#!/bin/sh
# Tries the built program, $PROGRAM, on a pipe, on a file that's missing and on a full disk.
set -eu
folder=$(mktemp -d)
trap 'rm -rf "$folder"' EXIT
cd "$folder"

cat > policy.json <<'END'
{"buyer_offer_seconds": 60, "seller_offer_seconds": 60, "payment_seconds": 60, "floor_price": 1,
 "floor_percent": 50, "lowballs": {"below_percent": 70, "max_bids": 2, "window_seconds": 60}}
END

"$PROGRAM" history --policy policy.json --events - --at 2027-01-05T00:00:00Z > out <<'END'
{"at":"2027-01-04T09:00:00Z","by":"sam","type":"list","garment":"hat","price":9,"size":"M","condition":"good"}
{"at":"2027-01-04T09:01:00Z","by":"ann","type":"offer","id":"a","garments":["hat"],"price":7}
END

diff - out <<'END'
2027-01-04T09:00:00Z sam lists hat (M, good) for 9.00
2027-01-04T09:01:00Z ann offers 7.00 for hat
  a (7.00 for hat): live until 2027-01-04T09:02:00Z
2027-01-04T09:02:00Z a (7.00 for hat): expired
END

code=0
"$PROGRAM" history --policy policy.json --events missing 2> err || code=$?
[ "$code" = 2 ]
grep -q 'no such file or folder' err

if [ -w /dev/full ]; then
  code=0
  "$PROGRAM" board --policy policy.json --events - < /dev/null > /dev/full 2> err || code=$?
  [ "$code" = 101 ]
  grep -q "couldn't write" err
fi
