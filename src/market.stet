// The library's front door. A Market takes each person's actions in turn, and refuses those that
// the rules don't allow.
import ./actions { Action, Refusal }
import ./book { Book }
import ./terms { Description, GarmentId, Person }

pub type Market { pub readonly book: Book }

pub fn Market.new() -> Market { Market { book: Book.new() } }

// Does what a person asks, or fails with the reason and changes nothing.
pub fn Market.act(edit self, person: Person, action: Action) fails Refusal {
  match action {
    :list(item) => {
      if @book.listings.has(item.garment) { fail :garment_id_taken(item.garment) }
      description = Description { size: item.size, condition: item.condition }
      @book.list(item.garment, person, item.price, description)
    }
    :reprice(change) => {
      @check_may_edit(person, change.garment)
      @book.reprice(change.garment, change.price)
    }
    :revise(change) => {
      @check_may_edit(person, change.garment)
      was = @book.listings[change.garment].description
      size = change.size else was.size
      condition = change.condition else was.condition
      @book.revise(change.garment, Description { size, condition })
    }
    :delist(removal) => {
      @check_may_edit(person, removal.garment)
      @book.delist(removal.garment)
    }
  }
}

fn Market.check_may_edit(self, person: Person, garment: GarmentId) fails Refusal {
  listing = @book.listings.get(garment) else fail :unknown_garment(garment)
  if listing.seller != person { fail :not_the_seller(garment) }
  if listing.availability is not :for_sale { fail :not_for_sale(garment) }
}
