#!/bin/sh
# Adds the library to a new project, as a user would, and runs a program there that calls it.
set -eu
library=$(cd "$(dirname "$0")/.." && pwd)
folder=$(mktemp -d)
trap 'rm -rf "$folder"' EXIT
cd "$folder"

stet new . tool empty > /dev/null
stet add "$library" shop/haggle

cat > src/main.stet <<'END'
import shop/haggle { LowballLimit, Market, Policy }

fn main() {
  policy = Policy {
    buyer_offer_lifetime: 24h,
    seller_offer_lifetime: 12h,
    payment_window: 48h,
    floor_price: 5,
    floor_percent: 50,
    lowballs: LowballLimit { below_percent: 70, max_bids: 2, window: 168h },
  }

  market = Market.new(policy, Moment.epoch())
  Console.print("{market.book.listings.size} listings")
}
END

stet run src/main.stet > out
diff - out <<'END'
0 listings
END
