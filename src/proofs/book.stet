// Helpers for the proofs of book.stet, and for its claims on its own indexes. No rule is stated
// here.
part of book

spec fn is_indexed(
  offers_on: Map<GarmentId, List<OfferId>>,
  garment: GarmentId,
  id: OfferId,
) -> Bool {
  offers_on.get(garment) is some(ids) and ids.has(id)
}

spec fn is_held_against(
  unpaid_by: Map<Person, Set<GarmentId>>,
  buyer: Person,
  garment: GarmentId,
) -> Bool {
  unpaid_by.get(buyer) is some(unpaid) and unpaid.has(garment)
}

// Anything that has happened to an offer is that it, or its request, has run out by now.
spec fn has_only_aged(
  was: Offer,
  offer: Offer,
  listings: Map<GarmentId, Listing>,
  now: Moment,
) -> Bool {
  offer == was
    or has_lapsed(was, offer, listings, now)
    or (was.request is some(request)
      and request.expires <= now
      and offer == Offer { ..was, request: none })
}

pub proof fn order_keeps_asking_price(
  listings: Map<GarmentId, Listing>,
  garments: [GarmentId],
  reordered: [GarmentId],
) {
  require is_permutation(garments, reordered)
  claim asking_cents(listings, garments) == asking_cents(listings, reordered)
}
