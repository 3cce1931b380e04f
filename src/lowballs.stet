// Counts the lowball bids that each buyer has sent to each seller.
import ./policy { LowballLimit }
import ./terms { Person }

pub type Lowballs {
  pub readonly limit: LowballLimit,
  // When each buyer sent one to each seller, oldest first.
  pub readonly sent: Map<(Person, Person), List<Moment>> = Map(),
}
  // No window of time holds more of one buyer's lowballs to one seller than the limit allows.
  claim every _, times in @sent {
    every index in @limit.max_bids..times.size {
      times[index] - times[index - @limit.max_bids] >= @limit.window
    }
  }
  claim every _, times in @sent {
    every index in 1..times.size { times[index - 1] <= times[index] }
  }

pub spec fn Lowballs.times(self, pair: (Person, Person)) -> [Moment] {
  if @sent.get(pair) is some(times) { times } else { [] }
}

pub spec fn Lowballs.has_none_after(self, now: Moment) -> Bool {
  every _, times in @sent {
    every time in times { time <= now }
  }
}

// How many a buyer has sent to a seller in the window that ends now.
pub spec fn Lowballs.recent(self, pair: (Person, Person), now: Moment) -> Int {
  @times(pair).count(time => now - time < @limit.window)
}

pub fn Lowballs.new(limit: LowballLimit) -> Lowballs {
  claim result.limit == limit and result.sent.is_empty()

  Lowballs { limit }
}

pub fn Lowballs.has_room(self, buyer: Person, seller: Person, now: Moment) -> Bool {
  claim result == (@recent((buyer, seller), now) < @limit.max_bids)

  proof newest_are_recent(@times((buyer, seller)), now, @limit.window, @limit.max_bids)
  if @limit.max_bids == 0 { return false }
  times = @sent.get((buyer, seller)) else return true
  times.size < @limit.max_bids or now - times[times.size - @limit.max_bids] >= @limit.window
}

pub fn Lowballs.record(edit self, buyer: Person, seller: Person, now: Moment) {
  require @has_room(buyer, seller, now)
  proved require @has_none_after(now)
  claim @limit == old @limit and @has_none_after(now)
  claim every pair: (Person, Person) {
    @times(pair)
      == if pair == (buyer, seller) {
        (old self).times(pair) + [now]
      } else {
        (old self).times(pair)
      }
  }

  @sent.get_or_insert((buyer, seller), []).push(now)
}

// The times in a window are the last ones, so one look tells whether there are `wanted` of them.
proof fn newest_are_recent(times: [Moment], now: Moment, window: Duration, wanted: Int) {
  require every index in 1..times.size { times[index - 1] <= times[index] }
  claim if 0 < wanted <= times.size {
    (times.count(time => now - time < window) >= wanted)
      == (now - times[times.size - wanted] < window)
  }
}
