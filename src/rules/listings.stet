// What `act` claims about listings.
part of market

// A new listing is the seller's own, with just the price, size and condition that they named.
spec fn listings_start_as_asked(before: Book, after: Book, person: Person, action: Action) -> Bool {
  every garment, listing in after.listings {
    if not before.listings.has(garment) {
      person == listing.seller and is_listed_as_asked(action, garment, listing)
    }
  }
}

spec fn is_listed_as_asked(action: Action, garment: GarmentId, listing: Listing) -> Bool {
  action is :list(item)
    and item.garment == garment
    and listing.price == item.price
    and listing.description == Description { size: item.size, condition: item.condition }
    and listing.availability is :for_sale
}

// Only its seller changes a listing's price, size or condition, or delists it, and just as they
// asked.
spec fn only_seller_edits_listing(
  before: Book,
  after: Book,
  person: Person,
  action: Action,
) -> Bool {
  every garment, was in before.listings {
    after.listings.get(garment) is some(listing)
      and (is_unedited(was, listing)
        or is_dropped_by_seller(person, action, was, listing)
        or (person == was.seller and is_edited_as_asked(action, garment, was, listing)))
  }
}

spec fn is_unedited(was: Listing, listing: Listing) -> Bool {
  listing.has_terms_of(was)
    and (listing.availability is :delisted) == (was.availability is :delisted)
}

spec fn is_dropped_by_seller(
  person: Person,
  action: Action,
  was: Listing,
  listing: Listing,
) -> Bool {
  person == was.seller
    and action is :back_out(reply)
    and was.availability == :reserved(reply.offer)
    and listing == Listing { ..was, availability: :delisted }
}

spec fn is_edited_as_asked(
  action: Action,
  garment: GarmentId,
  was: Listing,
  listing: Listing,
) -> Bool {
  was.availability is :for_sale | :paused and match action {
    :reprice(change) => change.garment == garment
      and listing == Listing { ..was, price: change.price }
    :revise(change) => change.garment == garment
      and listing == Listing { ..was, description: listing.description }
      and listing.description.size == (change.size else was.description.size)
      and listing.description.condition == (change.condition else was.description.condition)
    :delist(removal) => removal.garment == garment
      and listing == Listing { ..was, availability: :delisted }
    else => false
  }
}

// Changing a garment's size or condition voids all open offers containing it.
spec fn revising_voids_offers(before: Book, after: Book) -> Bool {
  every garment, was in before.listings {
    if after.listings.get(garment)?.description != was.description {
      every id, offer in before.offers {
        if offer.is_live_on(garment) { after.offers.get(id)?.status == :voided(garment, :changed) }
      }
    }
  }
}
