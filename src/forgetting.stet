// Takes what's over for good out of a seller's interests, so that it never slows down their moves.
part of market

// Nobody can ever make another move on this offer or deal.
fn is_over(policy: Policy, now: Moment, offer: Offer) -> Bool {
  match offer.status {
    :live | :accepted(_) => false
    :paid => offer.request is none and is_final(policy, now, offer)
    :countered(_) | :declined | :withdrawn | :voided(_, _) | :expired | :unpaid => true
    :cancelled(_) | :backed_out(_) => true
  }
}

// The garment is delisted, or sold for good.
fn is_gone(policy: Policy, book: Book, listing: Listing) -> Bool {
  match listing.availability {
    :for_sale | :reserved(_) | :paused => false
    :sold(id) => book.offers.get(id) is some(deal) and is_over(policy, book.now, deal)
    :delisted => true
  }
}

// However an offer or deal comes to be over, there's a notice of it, except when the time to ask to
// cancel runs out. So paid deals wait in a queue for that.
fn Market.forget_what_is_over(edit self, notices: [Notice]) {
  claim never panics
  claim identical(@book, old @book) and identical(@lowballs, old @lowballs)

  for notice in notices {
    match notice.status {
      :live | :countered(_) | :accepted(_) => {}  // The haggling goes on.
      :paid if notice.request is none => @recently_paid.push_back(notice.offer)
      else => @forget_if_over(notice.offer)
    }
  }

  while @recently_paid.first() is some(id)
      and @book.offers.get(id) is some(deal)
      and is_final(@policy, @book.now, deal) {
    @forget_if_over(id)
    @recently_paid.pop_front()
  }
}

// A topic stays if it has a newer offer, as when a bidder buys the same goods outright.
fn Market.forget_if_over(edit self, id: OfferId) {
  claim never panics
  claim identical(@book, old @book) and identical(@lowballs, old @lowballs)

  offer = @book.offers.get(id) else return
  topic = offer.terms.topic
  if not is_over(@policy, @book.now, offer) or @dealings.latest[topic] != id { return }
  @dealings.forget_topic(topic)
  if offer.status is :paid | :backed_out(:seller) {
    for garment in topic.garments { @forget_if_gone(garment) }
  }
}

fn Market.forget_if_gone(edit self, garment: GarmentId) {
  proved require @book.listings.has(garment)
  claim never panics
  claim identical(@book, old @book) and identical(@lowballs, old @lowballs)

  listing = @book.listings[garment]
  if is_gone(@policy, @book, listing) { @dealings.forget_listing(listing.seller, garment) }
}
