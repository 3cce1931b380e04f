// What `act` claims about a deal's deadline. `advance` claims that the deal lapses just then.
part of market

// Only its seller can add to a buyer's time to pay, and nobody can cut it short. So a seller can't
// get a reserved garment back on sale by way of a lapse.
spec fn only_seller_extends_deadline(before: Book, after: Book, person: Person) -> Bool {
  every id, was in before.offers {
    if was.status is :accepted(due) and after.offers.get(id)?.status is some(:accepted(new_due)) {
      new_due == due or (new_due > due and person == was.terms.topic.seller)
    }
  }
}

// Rescheduling sets one deadline, says so in one notice, and changes nothing else.
spec fn sets_one_deadline(before: Book, after: Book, action: Action, notices: [Notice]) -> Bool {
  if action is :reschedule(change) {
    before.offers.get(change.offer) is some(was)
      and book.sets_only(before.offers, after.offers, change.offer, Offer {
        ..was,
        status: :accepted(change.due),
      })
      and identical(after.listings, before.listings)
      and notices == [Notice { at: before.now, offer: change.offer, status: :accepted(change.due) }]
  }
}
