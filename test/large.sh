#!/bin/sh
# Replays a large log through each command. It has the shapes that would be slow without the indexes:
# one garment with a crowd of bidders, one seller with many garments, and one huge bundle. A second
# log has a huge bundle that's all in `seen`, and is then left unpaid. A third calls off a huge
# bundle, a crowd of small deals, and deal after deal on one garment. A fourth reschedules a huge
# bundle again and again, and then a crowd of small deals. A fifth is all in a leap second, with
# half an emoji in each entry of a huge `seen`, and a huge condition that has to be quoted.
set -eu
folder=$(mktemp -d)
trap 'rm -rf "$folder"' EXIT
cd "$folder"
count=${COUNT:-50000}

cat > policy.json <<'END'
{"buyer_offer_seconds": 86400, "seller_offer_seconds": 86400, "payment_seconds": 3600,
 "cancel_seconds": 3600, "floor_price": 1, "floor_percent": 50,
 "lowballs": {"below_percent": 70, "max_bids": 2, "window_seconds": 86400}}
END

awk -v count="$count" '
function event(hour, by, type, rest) {
  printf "{\"at\":\"2027-01-04T%s:00:00Z\",\"by\":\"%s\",\"type\":\"%s\",%s}\n", hour, by, type, rest
}
function list(garment) {
  event("09", "sam", "list", "\"garment\":\"" garment "\",\"price\":10,\"size\":\"M\",\"condition\":\"good\"")
}
BEGIN {
  list("hot")
  for (i = 0; i < count; i++) {
    list("g" i)
    event("09", "p" i, "offer", "\"id\":\"a" i "\",\"garments\":[\"hot\",\"g" i "\"],\"price\":12")
    event("09", "sam", "counter", "\"id\":\"b" i "\",\"offer\":\"a" i "\",\"price\":18")
    event("09", "p" i, "offer", "\"id\":\"c" i "\",\"garments\":[\"g" i "\"],\"price\":8")
  }
  event("10", "p0", "accept", "\"offer\":\"b0\"")
  printf "{\"at\":\"2027-01-04T12:00:00Z\",\"by\":\"ann\",\"type\":\"offer\",\"id\":\"all\",\"garments\":[\"hot\""
  for (i = 0; i < count; i++) printf ",\"g%d\"", i
  printf "],\"price\":%d}\n", count * 9
}' > events.jsonl

haggle() { "$PROGRAM" "$@" --policy policy.json --events events.jsonl > out; }
expect_lines() {
  found=$(grep -c -- "$2" out || true)
  [ "$found" = "$1" ] || { echo "expected $1 lines with '$2', but found $found"; exit 1; }
}

haggle history --at 2027-02-01T00:00:00Z
expect_lines 0 refused
expect_lines "$count" 'went to another deal'
expect_lines 1 'back on sale'
expect_lines "$count" ': expired$'

haggle board
expect_lines "$count" ' offers sam '
expect_lines $((count + 1)) 'for sale at'
expect_lines $((count + 2)) ' may$'

haggle moves sam
expect_lines "$count" '^accept '

awk -v count="$count" '
function buy(hour, by, id, garments, price) {
  printf "{\"at\":\"2027-01-04T%s:00:00Z\",\"by\":\"%s\",\"type\":\"buy\",\"id\":\"%s\",", hour, by, id
  printf "\"price\":%d,\"garments\":[%s", price, garments
}
function buy_all(hour, by, id, last_condition) {
  buy(hour, by, id, "\"g0\"", count * 10)
  for (i = 1; i < count; i++) printf ",\"g%d\"", i
  printf "],\"seen\":["
  for (i = 1; i < count; i++) printf "{\"garment\":\"g%d\",\"size\":\"M\",\"condition\":\"good\"},", i
  printf "{\"garment\":\"g0\",\"size\":\"M\",\"condition\":\"%s\"}]}\n", last_condition
}
BEGIN {
  for (i = 0; i < count; i++) {
    printf "{\"at\":\"2027-01-04T09:00:00Z\",\"by\":\"sam\",\"type\":\"list\",\"garment\":\"g%d\",", i
    print "\"price\":10,\"size\":\"M\",\"condition\":\"good\"}"
  }
  buy_all("10", "bob", "all", "new")
  buy_all("10", "bob", "all", "good")
  for (i = 0; i < count; i++) {
    buy("11", "bob", "b" i, "\"g" i "\"]}\n", 10)
    buy("11", "ann", "a" i, "\"g" i "\"]}\n", 10)
  }
}' > events.jsonl

haggle history
expect_lines 1 'refused: g0 is now (M, good)'
expect_lines "$count" 'refused: this buyer left g[0-9]* unpaid'
expect_lines $((count + 1)) 'accepted, to be paid'

haggle board --at 2027-02-01T00:00:00Z
expect_lines $((count + 1)) '^  offer '
expect_lines 0 '^  buy '

haggle moves ann --at 2027-02-01T00:00:00Z
expect_lines "$count" '^offer '
expect_lines 0 '^buy '

awk -v count="$count" '
function start(by, type) {
  printf "{\"at\":\"2027-01-04T09:00:00Z\",\"by\":\"%s\",\"type\":\"%s\",", by, type
}
function on_deal(by, type, id) { start(by, type); print "\"offer\":\"" id "\"}" }
function relist(garment) { start("sam", "relist"); print "\"garment\":\"" garment "\"}" }
function buy(by, id, first, end,  i) {
  start(by, "buy")
  printf "\"id\":\"%s\",\"price\":%d,\"garments\":[\"g%d\"", id, (end - first) * 10, first
  for (i = first + 1; i < end; i++) printf ",\"g%d\"", i
  print "]}"
}
BEGIN {
  for (i = 0; i < count; i++) {
    start("sam", "list")
    print "\"garment\":\"g" i "\",\"price\":10,\"size\":\"M\",\"condition\":\"good\"}"
  }
  buy("bob", "dropped", 0, count); on_deal("bob", "back_out", "dropped")
  buy("ann", "all", 0, count); on_deal("ann", "pay", "all")
  on_deal("sam", "cancel", "all"); on_deal("ann", "cancel", "all")
  for (i = 0; i < count; i++) {
    relist("g0"); buy("ann", "a" i, 0, 1)
    on_deal("ann", "cancel", "a" i); on_deal("sam", "cancel", "a" i)
  }
  for (i = 0; i < count; i++) {
    relist("g" i); buy("p" i, "b" i, i, i + 1); on_deal("p" i, "pay", "b" i)
    on_deal("sam", "cancel", "b" i); on_deal("p" i, "keep", "b" i); on_deal("p" i, "cancel", "b" i)
  }
}' > events.jsonl

haggle history --at 2027-02-01T00:00:00Z
expect_lines 0 refused
expect_lines 1 'the buyer backed out'
expect_lines 1 "cancelled, so $((count * 10)).00 is to be refunded"
expect_lines "$count" 'cancelled, so the goods are paused'
expect_lines $((count * 2)) 'not cancelled'

haggle board
expect_lines "$count" 'paid, and the buyer asks to cancel'
expect_lines $((count * 2)) '^  keep '

haggle moves sam
expect_lines "$count" '^agree to cancel '

awk -v count="$count" '
function start(by, type) {
  printf "{\"at\":\"2027-01-04T09:00:00Z\",\"by\":\"%s\",\"type\":\"%s\",", by, type
}
function list(garment) {
  start("sam", "list")
  print "\"garment\":\"" garment "\",\"price\":10,\"size\":\"M\",\"condition\":\"good\"}"
}
function reschedule(id, micros) {
  start("sam", "reschedule")
  printf "\"offer\":\"%s\",\"due\":\"2027-01-08T18:00:00.%06dZ\"}\n", id, micros
}
BEGIN {
  for (i = 0; i < count; i++) { list("g" i); list("h" i) }
  start("bob", "buy")
  printf "\"id\":\"all\",\"price\":%d,\"garments\":[\"g0\"", count * 10
  for (i = 1; i < count; i++) printf ",\"g%d\"", i
  print "]}"
  for (i = 0; i < count; i++) reschedule("all", i)
  for (i = 0; i < count; i++) {
    start("p" i, "buy"); print "\"id\":\"b" i "\",\"price\":10,\"garments\":[\"h" i "\"]}"
    reschedule("b" i, 0); reschedule("b" i, 0)
  }
}' > events.jsonl

haggle board --at 2027-01-08T00:00:00Z
expect_lines $((count + 1)) 'to be paid before 2027-01-08T18'

haggle moves sam --at 2027-01-08T18:00:00Z
expect_lines 1 '^reschedule '
expect_lines "$count" '^reprice, revise or delist h'

# Each of the bundle's notices names all of its garments, so the history gets just ten of them.
awk '!/"offer":"all"/ || kept++ < 10' events.jsonl > fewer && mv fewer events.jsonl
haggle history --at 2027-02-01T00:00:00Z
expect_lines 0 refused
expect_lines $((count + 1)) 'not paid in time'
expect_lines $((count + 1)) '^2027-01-08T18.*not paid in time'

awk -v count="$count" '
function start(by, type) {
  printf "{\"at\":\"2016-12-31T23:59:60.5Z\",\"by\":\"%s\",\"type\":\"%s\",", by, type
}
BEGIN {
  words = "\"size\":\"M, L\",\"condition\":\"good \\ud83d\""
  for (i = 0; i < count; i++) { start("sam", "list"); print "\"garment\":\"g" i "\",\"price\":10," words "}" }
  start("ann", "buy")
  printf "\"id\":\"all\",\"price\":%d,\"garments\":[\"g0\"", count * 10
  for (i = 1; i < count; i++) printf ",\"g%d\"", i
  printf "],\"seen\":[{\"garment\":\"g0\",%s}", words
  for (i = 1; i < count; i++) printf ",{\"garment\":\"g%d\",%s}", i, words
  print "]}"
  start("ann", "pay"); print "\"offer\":\"all\"}"
  start("sam", "list")
  printf "\"garment\":\"wordy\",\"price\":10,\"size\":\"M\",\"condition\":\""
  for (i = 0; i < count * 10; i++) printf "\\\"\\ud83d"
  print "\"}"
}' > events.jsonl

haggle history
expect_lines 0 refused
expect_lines "$count" '^2016-12-31T23:59:59.999999Z sam lists g[0-9]* ("M, L", good '

haggle board
expect_lines "$count" 'from sam: sold in all$'
expect_lines 1 '") from sam: for sale at 10.00$'

haggle moves sam --at 2017-01-01T01:00:00Z
[ "$(cat out)" = 'reprice, revise or delist wordy' ]
