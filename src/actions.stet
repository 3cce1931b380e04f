// What people ask the market to do, and why it may refuse.
import json { Json }
import ./terms { Description, GarmentId, OfferId, Price, PriceRange, Status }
import ./wording { description_text, time_text }

pub type Action =
  | list(NewListing)
  | reprice(NewPrice)
  | revise(Revision)
  | delist(Removal)
  | relist(Relisting)
  | offer(Bid)
  | counter(Counter)
  | accept(Reply)
  | decline(Reply)
  | withdraw(Reply)
  | buy(Bid)
  | reschedule(NewDeadline)
  | pay(Reply)
  | cancel(Reply)
  | keep(Reply)
  | back_out(Reply)

pub Action is Json { tag = :member("type") }

pub data NewListing { garment: GarmentId, price: Price, size: Text, condition: Text }
pub data NewPrice { garment: GarmentId, price: Price }
pub data Removal { garment: GarmentId }
pub data Relisting { garment: GarmentId }

// What's left out stays as it was.
pub data Revision { garment: GarmentId, size: Text? = none, condition: Text? = none }

// One price for all of the garments, which have to come from one seller. To buy outright, the price
// has to be the asking price, so that nobody pays one that they haven't seen.
pub data Bid { id: OfferId, garments: List<GarmentId>, price: Price, seen: List<Seen> = [] }

// What the buyer was shown of one of a bid's garments. The bid is refused unless that's still so.
pub data Seen { garment: GarmentId, size: Text, condition: Text }

pub data Counter { id: OfferId, offer: OfferId, price: Price }
pub data Reply { offer: OfferId }

// When a deal has to be paid by. That can't be earlier than the deadline that it has now.
pub data NewDeadline { offer: OfferId, due: Moment }

pub type Refusal =
  | garment_id_taken(GarmentId)
  | unknown_garment(GarmentId)
  | not_for_sale(GarmentId)
  | not_the_seller(GarmentId)
  | no_garments
  | repeated_garment(GarmentId)
  | several_sellers
  | own_garments
  | total_too_large
  | out_of_time
  | offer_id_taken(OfferId)
  | unknown_offer(OfferId)
  | not_yours(OfferId)
  | not_live(OfferId, Status)
  | already_haggling(OfferId)
  | out_of_range(PriceRange)
  | too_many_lowballs(PriceRange)
  | no_room_to_haggle
  | not_the_asking_price(Price)
  | nothing_to_pay(OfferId, Status)
  | left_unpaid(GarmentId)
  | not_among_goods(GarmentId)
  | not_as_seen(GarmentId, Description)
  | nothing_to_cancel(OfferId, Status)
  | already_asked(OfferId)
  | deal_is_final(OfferId)
  | no_request(OfferId)
  | not_paused(GarmentId)
  | due_too_soon(OfferId, earliest: Moment)

pub Refusal is Shown {
  fn text(self) -> Text {
    match self {
      :garment_id_taken(garment) => "{garment} has been listed before"
      :unknown_garment(garment) => "there's no garment {garment}"
      :not_for_sale(garment) => "{garment} isn't for sale"
      :not_the_seller(garment) => "only its seller can change {garment}"
      :no_garments => "no garments are named"
      :repeated_garment(garment) => "{garment} is named twice"
      :several_sellers => "a bundle has to come from one seller"
      :own_garments => "nobody can buy their own garments"
      :total_too_large => "the asking prices add up to more than a price can hold"
      :out_of_time => "the clock can't tell a later time, so no deadline can be set"
      :offer_id_taken(offer) => "the id {offer} has been used before"
      :unknown_offer(offer) => "there's no offer {offer}"
      :not_yours(offer) => "that move on {offer} is someone else's to make"
      :not_live(offer, status) => "{offer} is no longer live ({status})"
      :already_haggling(offer) => "{offer} is still live for the same goods"
      :out_of_range(range) => "the price has to be from {range.low} to {range.high}"
      :too_many_lowballs(range) => "too many lowball bids, so the least for now is {range.low}"
      :no_room_to_haggle => "no price is left to offer"
      :not_the_asking_price(asking) => "the asking price is {asking}"
      :nothing_to_pay(offer, status) => "{offer} isn't waiting for payment ({status})"
      :left_unpaid(garment) => "this buyer left {garment} unpaid, so can only make an offer"
      :not_among_goods(garment) => "{garment} isn't one of these goods"
      :not_as_seen(garment, now) => "{garment} is now {description_text(now.size, now.condition)}"
      :nothing_to_cancel(offer, status) => "{offer} isn't a standing deal ({status})"
      :already_asked(offer) => "this side has already asked to cancel {offer}"
      :deal_is_final(offer) => "{offer} has been paid for, and it's too late to ask to cancel"
      :no_request(offer) => "nobody is asking to cancel {offer}"
      :not_paused(garment) => "{garment} isn't paused"
      :due_too_soon(offer, earliest) =>
        "{offer}'s deadline can't be brought forward from {time_text(earliest)}"
    }
  }
}
