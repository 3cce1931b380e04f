// What `act` claims about striking a deal.
part of market

// A deal is only ever struck by the person that its price was offered to.
spec fn only_recipient_strikes_deal(
  before: Book,
  after: Book,
  person: Person,
  action: Action,
) -> Bool {
  every id, offer in after.offers {
    if offer.status.is_deal() and not before.is_deal(id) {
      person == offer.terms.recipient() and person != offer.terms.maker() and match action {
        :accept(reply) => reply.offer == id and before.offers.get(id)?.status == :live
        :buy(bid) => bid.id == id and not before.offers.has(id)
        else => false
      }
    }
  }
}

// A garment is only reserved again for a buyer who left it unpaid if its seller chooses that.
spec fn unpaid_goods_need_sellers_choice(
  before: Book,
  after: Book,
  person: Person,
  action: Action,
) -> Bool {
  every garment, listing in after.listings {
    if listing.availability is :reserved(id)
        and before.listings.get(garment)?.availability != listing.availability
        and after.offers.get(id) is some(deal)
        and book.has_left_unpaid(before.offers, deal.terms.topic.buyer, garment) {
      is_sellers_choice(before, listing.seller, person, action, id)
    }
  }
}

// The seller is accepting this offer, or it's a live counteroffer of theirs.
spec fn is_sellers_choice(
  before: Book,
  seller: Person,
  person: Person,
  action: Action,
  id: OfferId,
) -> Bool {
  action == :accept(Reply { offer: id })
    and before.offers.get(id) is some(offer)
    and offer.status is :live
    and (person == seller or (offer.terms.maker() == seller and offer.terms.answers is not none))
}

// Nobody's bid or purchase goes through on a garment that isn't as they say they saw it.
spec fn goods_are_as_seen(after: Book, action: Action) -> Bool {
  if action is :offer(bid) | :buy(bid) {
    every entry in bid.seen { gets_as_seen(after, bid.id, entry) }
  }
}

// This offer or deal has the garment that the buyer saw, in that size and condition.
spec fn gets_as_seen(after: Book, id: OfferId, entry: Seen) -> Bool {
  after.offers.get(id) is some(offer)
    and offer.terms.topic.garments.has(entry.garment)
    and after.listings.get(entry.garment) is some(listing)
    and listing.description.size == entry.size
    and listing.description.condition == entry.condition
}
