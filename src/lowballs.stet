// Counts the lowball bids that each buyer has sent to each seller.
import ./policy { LowballLimit }
import ./terms { Person }

pub type Lowballs {
  pub readonly limit: LowballLimit,
  // When each buyer sent one to each seller, oldest first.
  pub readonly sent: Map<(Person, Person), List<Moment>> = Map(),
}

pub fn Lowballs.new(limit: LowballLimit) -> Lowballs { Lowballs { limit } }

pub fn Lowballs.has_room(self, buyer: Person, seller: Person, now: Moment) -> Bool {
  if @limit.max_bids == 0 { return false }
  times = @sent.get((buyer, seller)) else return true
  times.size < @limit.max_bids or now - times[times.size - @limit.max_bids] >= @limit.window
}

pub fn Lowballs.record(edit self, buyer: Person, seller: Person, now: Moment) {
  require @has_room(buyer, seller, now)

  @sent.get_or_insert((buyer, seller), []).push(now)
}
