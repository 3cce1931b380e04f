// Words the state of a market for people to read.
import ./market { Market, Move }
import ./terms { GarmentId, Listing, Offer, OfferId, Terms }
import ./wording { description_text, goods_text, time_text }

// The listings, the prices that are still binding, and everyone's moves.
pub fn board_lines(market: Market) -> List<Text> {
  if market.book.listings.is_empty() { return ["Nothing has been listed."] }
  var live = List<Text>(), deals = List<Text>()
  for id, offer in market.book.offers {
    if offer.status is :live { live.push(offer_text(id, offer.terms)) }
    if offer.status is :accepted(_) | :paid { deals.push(deal_text(id, offer)) }
  }

  var lines: List<Text> = ["As of {time_text(market.book.now)}"]
  add_section(
    edit lines,
    "Listings",
    market.book.listings.map((id, item) => listing_text(id, item)),
  )
  add_section(edit lines, "Live offers", live)
  add_section(edit lines, "Deals", deals)
  for person in market.people() {
    add_section(edit lines, "{person} may", market.moves(person).map(move => move.text()))
  }

  lines
}

pub fn move_lines(moves: [Move]) -> List<Text> {
  if moves.is_empty() { ["no moves"] } else { moves.map(move => move.text()) }
}

// A section with nothing in it is left out.
fn add_section(edit lines: List<Text>, title: Str, items: [Text]) {
  if items.is_empty() { return }
  lines.push("")
  lines.push(title)
  for item in items { lines.push("  {item}") }
}

fn listing_text(garment: GarmentId, listing: Listing) -> Text {
  state: Text = match listing.availability {
    :for_sale => "for sale at {listing.price}"
    :reserved(deal) => "reserved for {deal}"
    :sold(deal) => "sold in {deal}"
    :paused => "paused at {listing.price}"
    :delisted => "delisted"
  }

  description = description_text(listing.description.size, listing.description.condition)
  "{garment} {description} from {listing.seller}: {state}"
}

fn offer_text(id: OfferId, terms: Terms) -> Text {
  verb = if terms.side is :buyer { "offers" } else { "asks" }
  goods = goods_text(terms.topic.garments)
  until = time_text(terms.expires)
  "{id}: {terms.maker()} {verb} {terms.recipient()} {terms.price} for {goods}, until {until}"
}

fn deal_text(id: OfferId, deal: Offer) -> Text {
  topic = deal.terms.topic
  goods = goods_text(topic.garments)
  var text =
    "{id}: {topic.buyer} buys {goods} from {topic.seller} for {deal.terms.price}, {deal.status}"
  if deal.request is some(request) { text.add(", and {request}") }
  text
}
