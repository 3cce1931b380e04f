// What `act` claims about calling off a deal. `is_done` says what backing out does.
part of market

// A seller alone can never end a paid deal.
spec fn seller_cannot_end_paid_deal(before: Book, after: Book, person: Person) -> Bool {
  every id, was in before.offers {
    if was.status is :paid and not has_buyers_consent(person, was) {
      after.offers.get(id)?.status == :paid
    }
  }
}

// A seller alone can never get a reserved garment back on sale.
spec fn seller_cannot_reopen_goods(before: Book, after: Book, person: Person) -> Bool {
  every garment, was in before.listings {
    if was.availability is :reserved(id) and person == was.seller {
      after.listings.get(garment) is some(listing)
        and (listing == was
          or listing.availability is :delisted
          or (listing.availability is :paused
            and before.offers.get(id) is some(deal)
            and has_buyers_consent(person, deal)))
    }
  }
}

// The buyer is the one who acts, or is asking to cancel.
spec fn has_buyers_consent(person: Person, deal: Offer) -> Bool {
  person == deal.terms.topic.buyer or deal.request?.side == :buyer
}

// A request is only made by the person who acts, and only ends if they keep the deal or move it
// on.
spec fn requests_change_for_cause(
  policy: Policy,
  before: Book,
  after: Book,
  person: Person,
  action: Action,
) -> Bool {
  every id, offer in after.offers {
    if offer.request != before.offers.get(id)?.request {
      is_request_caused(policy, before, person, action, id, offer)
    }
  }
}

// Whether this person's action is a reason for a deal to have gained or lost a request.
spec fn is_request_caused(
  policy: Policy,
  before: Book,
  person: Person,
  action: Action,
  id: OfferId,
  deal: Offer,
) -> Bool {
  before.offers.get(id) is some(was) and match deal.request {
    some(request) => was.request is none
      and action == :cancel(Reply { offer: id })
      and person == deal.terms.topic.person(request.side)
      and request.expires == before.now + lifetime_for(policy, request.side)
    none => is_party(deal.terms.topic, person)
      and (action == :keep(Reply { offer: id }) or deal.status != was.status)
  }
}

// A deal is cancelled only when one side agrees to the other's live request, and it's refunded
// just if it was paid.
spec fn cancelling_takes_both_sides(
  before: Book,
  after: Book,
  person: Person,
  action: Action,
) -> Bool {
  every id, deal in after.offers {
    if is_newly_cancelled(before, id, deal) {
      is_agreed_and_settled(before, person, action, id, deal)
        and are_all(after, deal.terms.topic, :paused)
    }
  }
}

spec fn is_newly_cancelled(before: Book, id: OfferId, deal: Offer) -> Bool {
  deal.status is :cancelled(_) and before.offers.get(id)?.status != deal.status
}

spec fn is_agreed_and_settled(
  before: Book,
  person: Person,
  action: Action,
  id: OfferId,
  deal: Offer,
) -> Bool {
  action == :cancel(Reply { offer: id })
    and before.offers.get(id) is some(was)
    and was.request is some(request)
    and before.now < request.expires
    and person
      == (if request.side is :buyer { was.terms.topic.seller } else { was.terms.topic.buyer })
    and match was.status {
      :accepted(_) => deal.status == :cancelled(none)
      :paid => deal.status == :cancelled(was.terms.price)
      else => false
    }
}

spec fn are_all(after: Book, topic: Topic, availability: Availability) -> Bool {
  every garment in topic.garments { after.listings.get(garment)?.availability == availability }
}

// The site is told of a cancellation, and so of its refund, once.
spec fn reports_cancelling_once(
  before: Book,
  after: Book,
  action: Action,
  notices: [Notice],
) -> Bool {
  if action is :cancel(reply) and before.has_request(reply.offer) {
    after.offers.get(reply.offer) is some(deal)
      and notices == [Notice { at: before.now, offer: reply.offer, status: deal.status }]
  } else {
    book.has_no_cancellation(notices)
  }
}

// A garment is only paused by the cancelling of its own deal.
spec fn only_cancelling_pauses(before: Book, after: Book) -> Bool {
  every garment, listing in after.listings {
    if listing.availability is :paused and not before.is_paused(garment) {
      before.listings.get(garment)?.availability is some(:reserved(id) | :sold(id))
        and after.offers.get(id)?.status is some(:cancelled(_))
    }
  }
}

// A cancelled deal's garment is never on sale again until its seller relists it.
spec fn only_relisting_unpauses(before: Book, after: Book, person: Person, action: Action) -> Bool {
  every garment, was in before.listings {
    if was.availability is :paused {
      after.listings.get(garment) is some(listing)
        and (listing.availability is :paused | :delisted
          or (person == was.seller and action is :relist(item) and item.garment == garment))
    }
  }
}
