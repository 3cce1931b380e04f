#!/bin/sh
# Adds the library to a new project, as a user would, and runs two programs there. One makes
# every call in README.md and takes every kind of action, and the other is the demo.
set -eu
library=$(cd "$(dirname "$0")/.." && pwd)
folder=$(mktemp -d)
trap 'rm -rf "$folder"' EXIT
cd "$folder"

stet new . tool empty > /dev/null
stet add "$library" shop/haggle

cat > src/main.stet <<'END'
import shop/haggle {
  Bid, Counter, LowballLimit, Market, NewDeadline, NewListing, NewPrice, Policy, Relisting, Removal,
  Replay, Reply, Revision, Seen,
}

fn main() {
  policy = Policy {
    buyer_offer_lifetime: 24h,
    seller_offer_lifetime: 12h,
    payment_window: 48h,
    floor_price: 5,
    floor_percent: 50,
    lowballs: LowballLimit { below_percent: 70, max_bids: 2, window: 168h },
    cancel_window: 72h,
  }

  var market = Market.new(policy, Moment.epoch())
  for garment in [haggle.GarmentId("coat"), haggle.GarmentId("hat")] {
    market.act("sam", :list(NewListing { garment, price: 120, size: "M", condition: "good" }))
  }

  market.act("sam", :reprice(NewPrice { garment: "coat", price: 100 }))
  market.act("sam", :revise(Revision { garment: "coat", size: "L" }))
  market.act("sam", :delist(Removal { garment: "hat" }))
  market.act("ann", :offer(Bid { id: "a", garments: ["coat"], price: 70 }))
  market.act("sam", :counter(Counter { id: "b", offer: "a", price: 90 }))
  for move in market.moves("sam") { Console.print("sam may {move}") }
  for move in market.moves_on_offer("ann", "b") { Console.print("ann may {move}") }
  for move in market.moves_on_goods("bob", ["coat"]) { Console.print("bob may {move}") }
  _ = market.act("sam", :decline(Reply { offer: "b" })) catch refusal { Console.print("{refusal}") }
  _ = market.act("ann", :withdraw(Reply { offer: "a" })) catch refusal { Console.print("{refusal}") }
  market.act("ann", :accept(Reply { offer: "b" }))
  for notice in market.advance(Moment.epoch() + 48h) { Console.print("{notice.status}") }
  purchase = Bid { id: "c", garments: ["coat"], price: 100 }
  stale = Bid { ..purchase, seen: [Seen { garment: "coat", size: "M", condition: "good" }] }
  _ = market.act("ann", :buy(purchase)) catch refusal { Console.print("{refusal}") }
  _ = market.act("bob", :buy(stale)) catch refusal { Console.print("{refusal}") }
  market.act("bob", :buy(purchase))
  market.act("bob", :pay(Reply { offer: "c" }))
  for id, offer in market.book.offers { Console.print("{id}: {offer.terms.price}, {offer.status}") }
  if market.book.listings["coat"].availability is :sold(id) { Console.print("sold in {id}") }

  deal = Reply { offer: "c" }
  for notice in market.act("sam", :cancel(deal)) {
    if notice.request is some(:made(request)) { Console.print("{request}") }
  }

  market.act("bob", :keep(deal))
  market.act("bob", :cancel(deal))
  for notice in market.act("sam", :cancel(deal)) {
    if notice.status is :cancelled(some(refund)) { Console.print("refund {refund}") }
  }

  market.act("sam", :relist(Relisting { garment: "coat" }))
  market.act("bob", :buy(Bid { ..purchase, id: "d" }))
  later = NewDeadline { offer: "d", due: Moment.epoch() + 240h }
  for notice in market.act("sam", :reschedule(later)) { Console.print("{notice.status}") }
  for notice in market.act("sam", :back_out(Reply { offer: "d" })) { Console.print("{notice.status}") }

  var replay = Replay.new(policy)
  step = replay.play(`{"at":"2027-01-04T09:00:00Z","by":"sam","type":"pay","offer":"z"}`)
  if step?.outcome is some(:refused(refusal)) { Console.print("{refusal}") }
}
END

stet run src/main.stet > out
diff - out <<'END'
sam may reprice, revise or delist coat
sam may withdraw b
ann may accept b
ann may counter b with 50.00 to 89.99
ann may decline b
bob may offer 50.00 to 100.00 for coat
bob may buy coat for 100.00
that move on b is someone else's to make
a is no longer live (countered by b)
not paid in time
this buyer left coat unpaid, so can only make an offer
coat is now (L, good)
a: 70.00, countered by b
b: 90.00, not paid in time
c: 100.00, paid
sold in c
the seller asks to cancel until 1970-01-03T12:00:00Z
refund 100.00
accepted, to be paid before 1970-01-11T00:00:00Z
the seller backed out
there's no offer z
END

sed 's|^import haggle|import shop/haggle|' "$library/demo/library/main.stet" > src/main.stet
stet run src/main.stet > out
diff - out <<'END'
ann may accept s1
ann may counter s1 with 50.00 to 89.99
ann may decline s1
ann may buy coat for 100.00
s1: expired
END

# A Book's own steps skip the market's rules, and panic if they're misused, so a user can only read it.
cat > src/main.stet <<'END'
import shop/haggle { Book, Notice }

fn pay_twice(edit book: Book, edit notices: List<Notice>) {
  for _ in 0..2 { book.pay("a", edit notices) }
}

fn main() {}
END

if stet check > out 2>&1; then echo "a user can change a Book"; exit 1; fi
grep -q 'not-public: .*pay' out
