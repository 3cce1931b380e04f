// What `act` claims about the deadlines that it sets. A request's is in `is_request_caused`, and
// `advance` claims what happens as they pass.
part of market

// An offer lasts for the lifetime that the policy gives its maker's side.
spec fn offers_get_their_lifetime(policy: Policy, before: Book, after: Book) -> Bool {
  every id, offer in after.offers {
    if not before.offers.has(id) {
      offer.terms.expires == before.now + lifetime_of(policy, offer.terms)
    }
  }
}

spec fn lifetime_of(policy: Policy, terms: Terms) -> Duration { lifetime_for(policy, terms.side) }

spec fn lifetime_for(policy: Policy, side: Side) -> Duration {
  if side is :buyer { policy.buyer_offer_lifetime } else { policy.seller_offer_lifetime }
}

// A new deal is due after the payment window.
spec fn deals_get_payment_window(policy: Policy, before: Book, after: Book) -> Bool {
  every id, offer in after.offers {
    if offer.status is :accepted(due) and not before.is_deal(id) {
      due == before.now + policy.payment_window
    }
  }
}
