// A Market takes each person's actions in turn, and refuses those that the rules don't allow.
part checks, moves, forgetting
part rules/deals, rules/rescheduling, rules/calling_off, rules/listings, rules/offers, rules/time
part rules/legal, rules/moves
part proofs/checks, proofs/moves

import sorted
import ./actions { Action, Bid, Counter, NewDeadline, Refusal, Reply, Seen }
import ./book { Book }
import ./dealings { Dealings }
import ./lowballs { Lowballs }
import ./policy { Policy }
import ./terms {
  Availability, Cause, Description, GarmentId, Listing, Money, Notice, Offer, OfferId, Person,
  Price, PriceRange, Request, Side, Terms, Topic,
}
import ./wording { goods_text, time_text }

pub type Market {
  pub readonly policy: Policy,
  pub readonly book: Book,
  lowballs: Lowballs,
  dealings: Dealings,
  // The deals that were paid for too lately to be final, oldest first.
  recently_paid: Deque<OfferId> = Deque(),
}
  claim @lowballs.limit == @policy.lowballs and @lowballs.has_none_after(@book.now)
  claim every method { @policy == old @policy }
  // These hold of a whole action, and not only of each step that the book takes for it.
  claim every method { book.only_moves_on(old @book.offers, @book.offers) }
  claim every method { book.keeps_listings(old @book.listings, @book.listings) }
  // The index has each topic's newest offer, and no other is live or a deal.
  claim every id, offer in @book.offers {
    @dealings.latest.get(offer.terms.topic) is some(latest)
      and (if offer.status is :live | :accepted(_) | :paid { latest == id })
  }
  claim every topic, id in @dealings.latest { @book.offers.get(id)?.terms.topic == topic }
  // A seller has their own listings and nobody else's, and forgets only what's over for good.
  claim every person: Person {
    every garment: GarmentId {
      if @dealings.has_garment(person, garment) { @book.listings.get(garment)?.seller == person }
    }
  }
  claim every garment, listing in @book.listings {
    @dealings.has_garment(listing.seller, garment) or is_gone(@policy, @book, listing)
  }
  claim every _, offer in @book.offers {
    @dealings.has_topic(offer.terms.topic.seller, offer.terms.topic)
      or is_over(@policy, @book.now, offer)
  }
  // Nobody is ever left waiting for an answer longer than the policy says.
  claim every _, offer in @book.offers {
    if offer.status is :live {
      offer.terms.expires - @book.now <= lifetime_of(@policy, offer.terms)
    }
  }
  // The only offers of a seller's that wait for an answer are their counteroffers.
  claim every _, offer in @book.offers {
    if offer.status is :live and offer.terms.side is :seller { offer.terms.answers is not none }
  }
  // A lowball that has been counted is never forgotten.
  claim every method {
    every pair: (Person, Person) {
      (old @lowballs).times(pair).is_prefix_of(@lowballs.times(pair))
    }
  }

pub data TimeWentBack { from: Moment, to: Moment }

pub TimeWentBack is Shown {
  fn text(self) -> Text { "time goes back from {time_text(@from)} to {time_text(@to)}" }
}

pub fn Market.new(policy: Policy, now: Moment) -> Market {
  claim result.policy == policy and result.book.now == now
  claim result.book.listings.is_empty() and result.book.offers.is_empty()
  claim result.lowballs.sent.is_empty()

  Market {
    policy,
    book: Book.new(now),
    lowballs: Lowballs.new(policy.lowballs),
    dealings: Dealings.new(),
  }
}

// Moves the clock on, and returns the offers, deals and requests that ran out, earliest first. Call
// this before each action or question, since the market has no other way to tell the time.
pub fn Market.advance(edit self, to: Moment) -> ignorable List<Notice> fails TimeWentBack {
  claim never panics
  claim fails == (to < old @book.now)
  claim if fails { identical(self, old self) }
  claim if succeeds { @book.now == to and book.has_run_down(old @book, @book) }
  claim identical(@lowballs, old @lowballs)
    and book.only_reopens(old @book.listings, @book.listings)
  claim every id: OfferId { @book.offers.has(id) == (old @book.offers).has(id) }

  // No offer on a deal's garments outlives its lapse, so any that's accepted later was made since.
  claim every id, deal in @book.offers {
    if deal.status is :unpaid and (old @book).is_deal(id) {
      every garment in deal.terms.topic.garments {
        every _, offer in @book.offers { not offer.is_live_on(garment) }
      }
    }
  }

  // An unpaid deal lapses just when the deadline in its status comes, whatever it was before.
  claim every id, was in old @book.offers {
    if was.status is :accepted(due) {
      @book.offers.get(id)?.status == if @book.now < due { was.status } else { :unpaid }
    }
  }

  // Time alone never ends a paid deal, or cancels one.
  claim every id, offer in @book.offers {
    (old @book.offers).get(id) is some(was)
      and (if was.status is :paid or offer.status is :cancelled(_) { offer.status == was.status })
  }

  claim if succeeds { book.has_no_cancellation(result) }

  if to < @book.now { fail TimeWentBack { from: @book.now, to } }
  var notices = List<Notice>()
  @book.advance(to, edit notices)
  @forget_what_is_over(notices)
  notices
}

// Does what a person asks and returns what that did to offers, or fails with the reason and changes
// nothing. Its claims are grouped under the headings of README.md's "What's proved".
pub fn Market.act(edit self, person: Person, action: Action) -> ignorable List<Notice>
    fails Refusal {
  spec before = old @book

  // Deals (rules/deals.stet)
  claim only_recipient_strikes_deal(before, @book, person, action) by { cases action }
  claim unpaid_goods_need_sellers_choice(before, @book, person, action) by { cases action }
  claim if succeeds { goods_are_as_seen(@book, action) } by { cases action }

  // Rescheduling (rules/rescheduling.stet)
  claim only_seller_extends_deadline(before, @book, person) by { cases action }
  claim if succeeds { sets_one_deadline(before, @book, action, result) } by { cases action }

  // Calling off a deal (rules/calling_off.stet)
  claim seller_cannot_end_paid_deal(before, @book, person) by { cases action }
  claim seller_cannot_reopen_goods(before, @book, person) by { cases action }
  claim requests_change_for_cause(old @policy, before, @book, person, action) by { cases action }
  claim cancelling_takes_both_sides(before, @book, person, action) by { cases action }
  claim if succeeds { reports_cancelling_once(before, @book, action, result) } by { cases action }
  claim only_cancelling_pauses(before, @book) by { cases action }
  claim only_relisting_unpauses(before, @book, person, action) by { cases action }

  // Listings (rules/listings.stet)
  claim listings_start_as_asked(before, @book, person, action) by { cases action }
  claim only_seller_edits_listing(before, @book, person, action) by { cases action }
  claim revising_voids_offers(before, @book) by { cases action }

  // Offers (rules/offers.stet)
  claim live_offers_bind(before, @book, person, action) by { cases action }
  claim offers_start_as_asked(before, @book, person, action) by { cases action }
  claim offers_change_for_cause(before, @book, person, action) by { cases action }
  claim if succeeds { counteroffer_ends_offer(@book, action) } by { cases action }
  claim if succeeds { keeps_to_floor(old @policy, before, @book, action) } by { cases action }
  claim if succeeds { only_lowballs_count(old self, self, action) } by { cases action }

  // Time (rules/time.stet)
  claim @book.now == before.now
  claim offers_get_their_lifetime(old @policy, before, @book) by { cases action }
  claim deals_get_payment_window(old @policy, before, @book) by { cases action }

  // Moves (rules/legal.stet and rules/moves.stet)
  claim succeeds == (old self).is_legal(person, action) by { cases action }
  claim if succeeds { is_done(before, @book, person, action) } by { cases action }
  claim if fails { identical(self, old self) }

  // The exception is for a map of 2^48 deadlines, which memory couldn't hold.
  claim never panics except [sorted.SortedMap.count_one_more]

  var notices = List<Notice>()
  match action {
    :list(item) => {
      if @book.listings.has(item.garment) { fail :garment_id_taken(item.garment) }
      description = Description { size: item.size, condition: item.condition }
      @book.list(item.garment, person, item.price, description)
      @dealings.add_listing(person, item.garment, @book)
    }
    :reprice(change) => {
      @check_may_edit(person, change.garment)
      @book.reprice(change.garment, change.price, edit notices)
    }
    :revise(change) => {
      @check_may_edit(person, change.garment)
      was = @book.listings[change.garment].description
      size = change.size else was.size
      condition = change.condition else was.condition
      @book.revise(change.garment, Description { size, condition }, edit notices)
    }
    :delist(removal) => {
      @check_may_edit(person, removal.garment)
      @book.delist(removal.garment, edit notices)
      @dealings.forget_listing(person, removal.garment)
    }
    :relist(item) => {
      @check_may_relist(person, item.garment)
      @book.relist(item.garment)
    }
    :offer(bid) => @open(bid.id, @terms_of_bid(person, bid), edit notices)
    :counter(counter) => @open(counter.id, @terms_of_counter(person, counter), edit notices)
    :accept(reply) => {
      @check_may_answer(person, reply.offer)
      @book.accept(reply.offer, @payment_due(), edit notices)
    }
    :decline(reply) => {
      @check_may_answer(person, reply.offer)
      @book.end(reply.offer, :declined, edit notices)
    }
    :withdraw(reply) => {
      @check_may_withdraw(person, reply.offer)
      @book.end(reply.offer, :withdrawn, edit notices)
    }
    :buy(bid) => {
      terms = @terms_of_purchase(person, bid)
      @book.buy(bid.id, terms, @payment_due(), edit notices)
      @dealings.add_offer(terms.topic, bid.id)
    }
    :reschedule(change) => {
      earliest = @earliest_due(person, change.offer)
      if change.due < earliest { fail :due_too_soon(change.offer, earliest) }
      @book.reschedule(change.offer, change.due, edit notices)
    }
    :pay(reply) => {
      @check_may_pay(person, reply.offer)
      @book.pay(reply.offer, edit notices)
    }
    :cancel(reply) => {
      side = @check_may_cancel(person, reply.offer)
      if @book.has_request(reply.offer) {
        @book.cancel(reply.offer, edit notices)
      } else {
        @book.ask_to_cancel(reply.offer, Request { side, expires: @expiry(side) }, edit notices)
      }
    }
    :keep(reply) => {
      @check_may_keep(person, reply.offer)
      @book.keep(reply.offer, edit notices)
    }
    :back_out(reply) => {
      side = @check_may_back_out(person, reply.offer)
      @book.back_out(reply.offer, side, edit notices)
    }
  }

  // Voiding has the most causes, so this makes the proof that each status has one much quicker.
  prove every id, offer in @book.offers {
    if offer.status is :voided(garment, cause) and before.offers.get(id)?.status != offer.status {
      is_void_for(before, @book, id, offer.terms, garment, cause)
    }
  } by {
    cases action
  }

  // These are the type's own claims, which the prover only finds if it takes them one at a time.
  prove every _, offer in @book.offers {
    if offer.status is :live and offer.terms.side is :seller { offer.terms.answers is not none }
  } by {
    cases action
  }

  prove every id, offer in @book.offers {
    @dealings.latest.get(offer.terms.topic) is some(latest)
      and (if offer.status is :live | :accepted(_) | :paid { latest == id })
  }

  prove every topic, id in @dealings.latest { @book.offers.get(id)?.terms.topic == topic }
  prove every who: Person {
    every garment: GarmentId {
      if @dealings.has_garment(who, garment) { @book.listings.get(garment)?.seller == who }
    }
  }

  prove every _, offer in @book.offers {
    if offer.status is :live {
      offer.terms.expires - @book.now <= lifetime_of(@policy, offer.terms)
    }
  } by {
    cases action
  }

  @forget_what_is_over(notices)
  notices
}

fn Market.open(edit self, id: OfferId, terms: Terms, edit notices: List<Notice>) {
  proved require @book.can_hold(terms) and @is_only_offer(terms)
  proved require terms.expires == @book.now + lifetime_of(@policy, terms)
  proved require @is_ready(id, terms) and (terms.side is :buyer or terms.answers is not none)
  claim never panics except [sorted.SortedMap.count_one_more]
  claim @book.now == old @book.now and identical(@book.listings, old @book.listings)
  claim book.adds_only(old @book.offers, @book.offers, id, terms)
  claim book.adds_no_cancellation(old notices, notices)
  claim counts_just_lowballs(old @lowballs, @lowballs, old @book, terms)

  @book.open(id, terms, edit notices)
  @dealings.add_offer(terms.topic, id)
  if @is_lowball(terms) {
    @lowballs.record(terms.topic.buyer, terms.topic.seller, @book.now)
  }
}

fn Market.is_lowball(self, terms: Terms) -> Bool {
  proved require @book.can_hold(terms)
  proved require book.asking_cents(@book.listings, terms.topic.garments) <= Int.max_value()
  claim never panics

  asking = book.asking_price(@book.listings, terms.topic.garments)
    else panic("an offer is only made on goods that have an asking price")
  terms.side is :buyer and terms.price < @policy.lowballs.threshold(asking)
}
