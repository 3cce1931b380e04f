// What the claims in book.stet mean: first of a book as it stands, and then of a change to one.
part of book

spec fn suits(availability: Availability, id: OfferId, status: Status) -> Bool {
  match status {
    :live => availability is :for_sale
    :accepted(_) => availability == :reserved(id)
    :paid => availability == :sold(id)
    else => true
  }
}

// The seller is the one who listed the garments, and the buyer is someone else.
pub spec fn is_between_owner_and_other(listings: Map<GarmentId, Listing>, topic: Topic) -> Bool {
  topic.buyer != topic.seller
    and every garment in topic.garments { listings.get(garment)?.seller == topic.seller }
}

pub spec fn asking_cents(listings: Map<GarmentId, Listing>, garments: [GarmentId]) -> Int {
  garments.sum(garment => if listings.get(garment) is some(listing) {
    listing.price.units
  } else {
    0
  })
}

pub spec fn is_too_high(listings: Map<GarmentId, Listing>, terms: Terms) -> Bool {
  terms.price.units > asking_cents(listings, terms.topic.garments)
}

pub spec fn has_left_unpaid(
  offers: Map<OfferId, Offer>,
  buyer: Person,
  garment: GarmentId,
) -> Bool {
  any _, deal in offers {
    deal.status.is_left_unpaid()
      and deal.terms.topic.buyer == buyer
      and deal.terms.topic.garments.has(garment)
  }
}

pub spec fn Book.is_deal(self, id: OfferId) -> Bool {
  @offers.get(id) is some(offer) and offer.status.is_deal()
}

// Whether an offer on these terms would be consistent with the listings.
pub spec fn Book.can_hold(self, terms: Terms) -> Bool {
  terms.topic.is_tidy()
    and is_between_owner_and_other(@listings, terms.topic)
    and not is_too_high(@listings, terms)
    and every garment in terms.topic.garments { @is_for_sale(garment) }
}

pub spec fn only_moves_on(before: Map<OfferId, Offer>, after: Map<OfferId, Offer>) -> Bool {
  every id, was in before {
    after.get(id) is some(offer)
      and offer.terms == was.terms
      and was.status.may_become(offer.status)
  }
}

pub spec fn keeps_listings(
  before: Map<GarmentId, Listing>,
  after: Map<GarmentId, Listing>,
) -> Bool {
  every garment, was in before {
    after.get(garment) is some(listing) and match was.availability {
      :for_sale | :paused => listing.seller == was.seller
      :reserved(_) => listing.has_terms_of(was)
      :sold(_) => listing == was or listing == Listing { ..was, availability: :paused }
      :delisted => listing == was
    }
  }
}

// One entry has this value, and the rest are as they were.
pub spec fn sets_only<K: Key + Owned, V: Equal + Copy + Owned>(
  before: Map<K, V>,
  after: Map<K, V>,
  key: K,
  value: V,
) -> Bool {
  after.get(key) == value
    and every other: K { other == key or after.get(other) == before.get(other) }
}

// The live offers on a garment, apart from any that's spared, are void. The rest are as they were.
pub spec fn voids_only(
  before: Map<OfferId, Offer>,
  after: Map<OfferId, Offer>,
  garment: GarmentId,
  cause: Cause,
  spared: OfferId?,
) -> Bool {
  every id: OfferId {
    if before.get(id) is some(was) and was.is_live_on(garment) and id != spared {
      after.get(id) == Offer { ..was, status: :voided(garment, cause) }
    } else {
      after.get(id) == before.get(id)
    }
  }
}

// There's a new live offer, which has ended any that it answers. The rest are as they were.
pub spec fn adds_only(
  before: Map<OfferId, Offer>,
  after: Map<OfferId, Offer>,
  id: OfferId,
  terms: Terms,
) -> Bool {
  not before.has(id) and after.get(id) == Offer { terms, status: :live } and every other: OfferId {
    if before.get(other) is some(was) and other == terms.answers {
      was.status is :live and after.get(other) == Offer { ..was, status: :countered(id) }
    } else {
      other == id or after.get(other) == before.get(other)
    }
  }
}

// There's a deal on these terms, whose garments are reserved. Just the live offers that share one
// of them are void.
pub spec fn strikes_only(
  before: Book,
  after: Book,
  id: OfferId,
  terms: Terms,
  due: Moment,
) -> Bool {
  after.offers.get(id) == Offer { terms, status: :accepted(due) }
    and marks_only(before.listings, after.listings, terms.topic.garments, :reserved(id))
    and every other: OfferId {
      other == id
        or is_kept_or_taken(before.offers.get(other), after.offers.get(other), terms.topic.garments)
    }
}

spec fn is_kept_or_taken(before: Offer?, after: Offer?, garments: [GarmentId]) -> Bool {
  after == before
    or (before is some(was)
      and after is some(offer)
      and offer.terms == was.terms
      and offer.status is :voided(garment, :taken)
      and was.is_live_on(garment)
      and garments.has(garment))
}

// These garments have this availability, and nothing else about any listing has changed.
pub spec fn marks_only(
  before: Map<GarmentId, Listing>,
  after: Map<GarmentId, Listing>,
  garments: [GarmentId],
  availability: Availability,
) -> Bool {
  every garment: GarmentId {
    if before.get(garment) is some(was) and garments.has(garment) {
      after.get(garment) == Listing { ..was, availability }
    } else {
      after.get(garment) == before.get(garment)
    }
  }
}

// Just the garments that this deal held have a new availability.
pub spec fn releases_only(
  before: Map<GarmentId, Listing>,
  after: Map<GarmentId, Listing>,
  id: OfferId,
  availability: Availability,
) -> Bool {
  every garment, was in before {
    if was.availability == :reserved(id) or was.availability == :sold(id) {
      after.get(garment) == Listing { ..was, availability }
    } else {
      after.get(garment) == was
    }
  }
}

// No listing has been added, or changed except to go from reserved to for sale.
pub spec fn only_reopens(before: Map<GarmentId, Listing>, after: Map<GarmentId, Listing>) -> Bool {
  every garment: GarmentId {
    after.get(garment) == before.get(garment)
      or (before.get(garment) is some(was)
        and was.availability is :reserved(_)
        and after.get(garment) == Listing { ..was, availability: :for_sale })
  }
}

// Just the offers, deals and requests whose time is up have ended, and an unpaid deal's garments
// are for sale.
pub spec fn has_run_down(before: Book, after: Book) -> Bool {
  every id, was in before.offers {
    after.offers.get(id) is some(offer)
      and if was.deadline() is some(at) and at <= after.now {
        has_lapsed(was, offer, after.listings, after.now)
      } else if was.request is some(request) and request.expires <= after.now {
        offer == Offer { ..was, request: none }
      } else {
        offer == was
      }
  }
}

spec fn has_lapsed(
  was: Offer,
  offer: Offer,
  listings: Map<GarmentId, Listing>,
  now: Moment,
) -> Bool {
  offer.terms == was.terms and match was.status {
    :live => was.terms.expires <= now and offer.status is :expired
    :accepted(due) => due <= now
      and offer.status is :unpaid
      and every garment in was.terms.topic.garments {
        listings.get(garment)?.availability == :for_sale
      }
    else => false
  }
}

// A notice of cancellation is what tells the site to pay a refund.
pub spec fn has_no_cancellation(notices: [Notice]) -> Bool {
  every notice in notices { notice.status is not :cancelled(_) }
}

pub spec fn adds_no_cancellation(before: [Notice], after: [Notice]) -> Bool {
  if has_no_cancellation(before) { has_no_cancellation(after) }
}
