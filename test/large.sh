#!/bin/sh
# Replays large logs through each command. Each function at the end of this file writes one log, of
# a shape that would be slow without the indexes, and counts lines in what the commands print.
set -eu
folder=$(mktemp -d)
trap 'rm -rf "$folder"' EXIT
cd "$folder"
count=${COUNT:-50000}

cat > policy.json <<'END'
{"buyer_offer_seconds": 86400, "seller_offer_seconds": 86400, "payment_seconds": 3600,
 "cancel_seconds": 3600, "floor_price": 1, "floor_percent": 50,
 "lowballs": {"below_percent": 70, "max_bids": 2, "window_seconds": 86400}}
END

# The awk functions that each log is written with. Events happen at `now`, and Sam lists every
# garment for 10. The huge bundle is the garments g0 to g(count - 1).
cat > events.awk <<'END'
BEGIN { at_hour("09"); description = described("M", "good") }

function at_hour(hour) { now = "2027-01-04T" hour ":00:00Z" }
function quoted(text) { return "\"" text "\"" }
function field(name, text) { return quoted(name) ":" quoted(text) }
function described(size, condition) { return field("size", size) "," field("condition", condition) }

# Joins the items first to last, each of which is `before`, its number and `after`. It works by
# halves, since adding one item at a time takes too long in some awks.
function numbered(before, first, last, after,  middle) {
  if (first == last) return before first after
  middle = int((first + last) / 2)
  return numbered(before, first, middle, after) "," numbered(before, middle + 1, last, after)
}

function repeated(text, times,  half) {
  if (times == 0) return ""
  half = repeated(text, int(times / 2))
  return half half (times % 2 ? text : "")
}

function huge_bundle() { return numbered("\"g", 0, count - 1, "\"") }

# The entries of a `seen` for the huge bundle, from this garment on.
function entries_from(first) {
  return numbered("{\"garment\":\"g", first, count - 1, "\"," description "}")
}

function event(by, type, fields) {
  print "{" field("at", now) "," field("by", by) "," field("type", type) "," fields "}"
}

function bid(by, type, id, garments, price, entries,  seen) {
  if (entries != "") seen = ",\"seen\":[" entries "]"
  event(by, type, field("id", id) ",\"garments\":[" garments "],\"price\":" price seen)
}

function list(garment) { event("sam", "list", field("garment", garment) ",\"price\":10," description) }
function list_huge_bundle(  i) { for (i = 0; i < count; i++) list("g" i) }
function relist(garment) { event("sam", "relist", field("garment", garment)) }
function offer(by, id, garments, price) { bid(by, "offer", id, garments, price) }
function buy(by, id, garment) { bid(by, "buy", id, quoted(garment), 10) }
function buy_huge_bundle(by, id, entries) { bid(by, "buy", id, huge_bundle(), count * 10, entries) }
function reply(by, type, id) { event(by, type, field("offer", id)) }

function counter(id, answered, price) {
  event("sam", "counter", field("id", id) "," field("offer", answered) ",\"price\":" price)
}

function reschedule(id, micros,  due) {
  due = sprintf("2027-01-08T18:00:00.%06dZ", micros)
  event("sam", "reschedule", field("offer", id) "," field("due", due))
}
END

# Writes the log, by the awk statements on standard input.
write_log() {
  { echo 'BEGIN {'; cat; echo '}'; } > log.awk
  awk -v count="$count" -f events.awk -f log.awk > events.jsonl
}

fail() { echo "$log: haggle $arguments: $1"; exit 1; }

haggle() {
  arguments=$*
  "$PROGRAM" "$@" --policy policy.json --events events.jsonl > out || fail "it exited with $?"
}

expect_lines() {
  found=$(grep -c -- "$2" out || true)
  [ "$found" = "$1" ] || fail "expected $1 lines with '$2', but found $found"
}

# One garment has a crowd of bidders, its seller has many others, and Ann bids on them all.
crowd_of_bidders() {
  write_log <<'END'
    list("hot")
    for (i = 0; i < count; i++) {
      list("g" i)
      offer("p" i, "a" i, quoted("hot") "," quoted("g" i), 12)
      counter("b" i, "a" i, 18)
      offer("p" i, "c" i, quoted("g" i), 8)
    }
    at_hour("10"); reply("p0", "accept", "b0")
    at_hour("12"); offer("ann", "all", quoted("hot") "," huge_bundle(), count * 9)
END

  haggle history --at 2027-02-01T00:00:00Z
  expect_lines 0 refused
  expect_lines "$count" 'went to another deal'
  expect_lines 1 'back on sale'
  expect_lines "$count" ': expired$'

  haggle board
  expect_lines "$count" ' offers sam '
  expect_lines $((count + 1)) 'for sale at'
  expect_lines $((count + 2)) ' may$'

  haggle moves sam
  expect_lines "$count" '^accept '
}

# A huge bundle is all in `seen`, at first with a wrong last entry, and is then left unpaid.
seen_and_unpaid() {
  write_log <<'END'
    list_huge_bundle()
    at_hour("10")
    wrong = "{" field("garment", "g0") "," described("M", "new") "}"
    buy_huge_bundle("bob", "all", entries_from(1) "," wrong)
    buy_huge_bundle("bob", "all", entries_from(0))
    at_hour("11")
    for (i = 0; i < count; i++) { buy("bob", "b" i, "g" i); buy("ann", "a" i, "g" i) }
END

  haggle history
  expect_lines 1 'refused: g0 is now (M, good)'
  expect_lines "$count" 'refused: this buyer left g[0-9]* unpaid'
  expect_lines $((count + 1)) 'accepted, to be paid'

  haggle board --at 2027-02-01T00:00:00Z
  expect_lines $((count + 1)) '^  offer '
  expect_lines 0 '^  buy '

  haggle moves ann --at 2027-02-01T00:00:00Z
  expect_lines "$count" '^offer '
  expect_lines 0 '^buy '
}

# Calls off a huge bundle in both ways, deal after deal on one garment, and a crowd of small deals.
calling_off() {
  write_log <<'END'
    list_huge_bundle()
    buy_huge_bundle("bob", "dropped"); reply("bob", "back_out", "dropped")
    buy_huge_bundle("ann", "all"); reply("ann", "pay", "all")
    reply("sam", "cancel", "all"); reply("ann", "cancel", "all")
    for (i = 0; i < count; i++) {
      relist("g0"); buy("ann", "a" i, "g0")
      reply("ann", "cancel", "a" i); reply("sam", "cancel", "a" i)
    }
    for (i = 0; i < count; i++) {
      relist("g" i); buy("p" i, "b" i, "g" i); reply("p" i, "pay", "b" i)
      reply("sam", "cancel", "b" i); reply("p" i, "keep", "b" i); reply("p" i, "cancel", "b" i)
    }
END

  haggle history --at 2027-02-01T00:00:00Z
  expect_lines 0 refused
  expect_lines 1 'the buyer backed out'
  expect_lines 1 "cancelled, so $((count * 10)).00 is to be refunded"
  expect_lines "$count" 'cancelled, so the goods are paused'
  expect_lines $((count * 2)) 'not cancelled'

  haggle board
  expect_lines "$count" 'paid, and the buyer asks to cancel'
  expect_lines $((count * 2)) '^  keep '

  haggle moves sam
  expect_lines "$count" '^agree to cancel '
}

# Reschedules a huge bundle again and again, and then a crowd of small deals.
rescheduling() {
  write_log <<'END'
    for (i = 0; i < count; i++) { list("g" i); list("h" i) }
    buy_huge_bundle("bob", "all")
    for (i = 0; i < count; i++) reschedule("all", i)
    for (i = 0; i < count; i++) { buy("p" i, "b" i, "h" i); reschedule("b" i, 0); reschedule("b" i, 0) }
END

  haggle board --at 2027-01-08T00:00:00Z
  expect_lines $((count + 1)) 'to be paid before 2027-01-08T18'

  haggle moves sam --at 2027-01-08T18:00:00Z
  expect_lines 1 '^reschedule '
  expect_lines "$count" '^reprice, revise or delist h'

  # Each of the bundle's notices names all of its garments, so the history gets just ten of them.
  awk '!/"offer":"all"/ || kept++ < 10' events.jsonl > fewer && mv fewer events.jsonl
  haggle history --at 2027-02-01T00:00:00Z
  expect_lines 0 refused
  expect_lines $((count + 1)) 'not paid in time'
  expect_lines $((count + 1)) '^2027-01-08T18.*not paid in time'
}

# Each entry of a huge `seen` has half an emoji, and then a huge condition has to be quoted.
odd_text_in_a_leap_second() {
  write_log <<'END'
    now = "2016-12-31T23:59:60.5Z"
    description = described("M, L", "good \\ud83d")
    list_huge_bundle()
    buy_huge_bundle("ann", "all", entries_from(0)); reply("ann", "pay", "all")
    description = described("M", repeated("\\\"\\ud83d", count * 10))
    list("wordy")
END

  haggle history
  expect_lines 0 refused
  expect_lines "$count" '^2016-12-31T23:59:59.999999Z sam lists g[0-9]* ("M, L", good '

  haggle board
  expect_lines "$count" 'from sam: sold in all$'
  expect_lines 1 '") from sam: for sale at 10.00$'

  haggle moves sam --at 2017-01-01T01:00:00Z
  [ "$(cat out)" = 'reprice, revise or delist wordy' ] || fail "expected just the move on wordy"
}

for log in crowd_of_bidders seen_and_unpaid calling_off rescheduling odd_text_in_a_leap_second; do
  "$log"
done
