// The names, amounts and records that the rest of the library is written in. A status or a request
// says here how it's shown, since only its own module can.
import ./wording { time_text }

pub type Person = distinct Text where not Str(it).is_empty(), "can't be empty"
pub type GarmentId = distinct Text where not Str(it).is_empty(), "can't be empty"
pub type OfferId = distinct Text where not Str(it).is_empty(), "can't be empty"

pub type Money = Decimal(2)
pub type Price = Money where it > 0, "must be more than 0"

// The operator chooses the words, which are compared exactly as they're written.
pub data Description { size: Text, condition: Text }

// A garment is paused from when its deal is cancelled until its seller relists or delists it.
pub type Availability = for_sale | reserved(OfferId) | sold(OfferId) | paused | delisted

pub data Listing {
  seller: Person,
  price: Price,
  description: Description,
  availability: Availability = :for_sale,
}

// Whether a listing is as it was, apart from being on or off sale.
pub spec fn Listing.has_terms_of(self, was: Listing) -> Bool {
  @seller == was.seller and @price == was.price and @description == was.description
}

pub type Side = buyer | seller

pub fn Side.other(self) -> Side {
  if self is :buyer { :seller } else { :buyer }
}

// One buyer's haggling over one garment or bundle. The garments are sorted, so the order in which
// someone names them doesn't matter.
pub data Topic { buyer: Person, seller: Person, garments: List<GarmentId> }

// There's at least one garment, and they're in order with no repeats.
pub spec fn Topic.is_tidy(self) -> Bool {
  @garments.size > 0 and @garments.strictly_sorted((a, b) => a < b)
}

pub fn Topic.person(self, side: Side) -> Person {
  if side is :buyer { @buyer } else { @seller }
}

// What an offer says. This never changes once the offer is made.
pub data Terms { topic: Topic, side: Side, price: Price, expires: Moment, answers: OfferId? = none }

pub fn Terms.maker(self) -> Person {
  claim result == if @side is :buyer { @topic.buyer } else { @topic.seller }

  @topic.person(@side)
}

pub fn Terms.recipient(self) -> Person {
  claim result == if @side is :buyer { @topic.seller } else { @topic.buyer }

  @topic.person(@side.other())
}

// What happened to one of an offer's garments. An offer is undercut when the asking price drops
// below it.
pub table Cause | phrase: Str {
  changed       | "changed size or condition"
  delisted      | "was delisted"
  undercut      | "dropped in price"
  taken         | "went to another deal"
}

// A deal is an offer that has been accepted, and goes by the offer's id.
pub type Status =
  | live
  | countered(OfferId)
  | declined
  | withdrawn
  | voided(GarmentId, Cause)
  | expired
  | accepted(due: Moment)
  | paid
  | unpaid
  | cancelled(refund: Price?)
  | backed_out(Side)

pub spec fn Status.is_deal(self) -> Bool { self is :accepted(_) | :paid }

pub spec fn Status.is_left_unpaid(self) -> Bool { self is :unpaid | :backed_out(:buyer) }

pub spec fn Status.may_become(self, next: Status) -> Bool {
  next == self
    or self is :live
    or (self is :accepted(due) and next is :accepted(later) and due < later)
    or (self is :accepted(_) and next is :paid | :unpaid | :cancelled(_) | :backed_out(_))
    or (self is :paid and next is :cancelled(_))
}

pub Status is Shown {
  fn text(self) -> Text {
    match self {
      :live => "live"
      :countered(answer) => "countered by {answer}"
      :declined => "declined"
      :withdrawn => "withdrawn"
      :voided(garment, cause) => "voided because {garment} {cause.phrase}"
      :expired => "expired"
      :accepted(due) => "accepted, to be paid before {time_text(due)}"
      :paid => "paid"
      :unpaid => "not paid in time"
      :cancelled(_) => "cancelled"
      :backed_out(side) => "the {side} backed out"
    }
  }
}

// One side's wish to cancel a deal, which the other may agree to until it expires.
pub data Request { side: Side, expires: Moment }

pub Request is Shown {
  fn text(self) -> Text { "the {@side} asks to cancel until {time_text(@expires)}" }
}

// Only a deal has a request, and only while that lives. The time to ask runs from `paid_at`.
pub data Offer { terms: Terms, status: Status, request: Request? = none, paid_at: Moment? = none }

pub spec fn Offer.is_live_on(self, garment: GarmentId) -> Bool {
  @status is :live and @terms.topic.garments.has(garment)
}

// When the offer expires, or its deal lapses, unless someone acts first.
pub fn Offer.deadline(self) -> Moment? {
  match @status {
    :live => @terms.expires
    :accepted(due) => due
    :countered(_) | :declined | :withdrawn | :voided(_, _) | :expired | :paid | :unpaid => none
    :cancelled(_) | :backed_out(_) => none
  }
}

// Says that an offer was made or has a new status, so that the operator can tell both sides. One
// with a `request` is news of that alone, and its status is the one that the deal already had. A
// deal that's rescheduled is reported as `accepted` again, with its new deadline.
pub data Notice { at: Moment, offer: OfferId, status: Status, request: RequestNews? = none }

// A request is dropped when either side keeps the deal, or when it runs out.
pub type RequestNews = made(Request) | dropped

// Both ends are included.
pub data PriceRange { low: Price, high: Price }

pub fn PriceRange.has(self, price: Price) -> Bool { @low <= price <= @high }
