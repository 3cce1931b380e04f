// Writes the events that the command's tests play. Each text goes into the JSON just as it's given,
// so a test can write escapes of its own.
import ../terms { Money }

// An event with no time happens at the `now` of the opening that it follows.
pub data Event { by: Text, kind: Text, fields: Text, time: Text? = none }

pub fn event(by: Str, kind: Str, fields: Str) -> Event { Event { by, kind, fields } }

pub fn Event.at(self, time: Str) -> Event { Event { ..self, time: Text(time) } }

pub fn Event.line(self, now: Str) -> Text {
  "\{\"at\":\"{@time else now}\",\"by\":\"{@by}\",\"type\":\"{@kind}\",{@fields}}"
}

fn field(name: Str, text: Str) -> Text { "\"{name}\":\"{text}\"" }
fn price_field(price: Money) -> Text { "\"price\":{price.text().without_trailing_zeros()}" }

fn description_fields(size: Str, condition: Str) -> Text {
  "{field("size", size)},{field("condition", condition)}"
}

pub fn lists(
  by: Str,
  garment: Str,
  price: Money,
  size: Str = "M",
  condition: Str = "new",
) -> Event {
  description = description_fields(size, condition)
  event(by, "list", "{field("garment", garment)},{price_field(price)},{description}")
}

pub fn reprices(by: Str, garment: Str, price: Money) -> Event {
  event(by, "reprice", "{field("garment", garment)},{price_field(price)}")
}

pub fn revises(by: Str, garment: Str, size: Str? = none, condition: Str? = none) -> Event {
  var fields = field("garment", garment)
  if size is some(words) { fields.add(",{field("size", words)}") }
  if condition is some(words) { fields.add(",{field("condition", words)}") }
  event(by, "revise", fields)
}

pub fn delists(by: Str, garment: Str) -> Event { event(by, "delist", field("garment", garment)) }
pub fn relists(by: Str, garment: Str) -> Event { event(by, "relist", field("garment", garment)) }

fn bid_fields(id: Str, garments: [Str], price: Money) -> Text {
  names = garments.map(garment => "\"{garment}\"").join(",")
  "{field("id", id)},\"garments\":[{names}],{price_field(price)}"
}

pub fn offers(by: Str, id: Str, garments: [Str], price: Money) -> Event {
  event(by, "offer", bid_fields(id, garments, price))
}

pub fn buys(by: Str, id: Str, garments: [Str], price: Money) -> Event {
  event(by, "buy", bid_fields(id, garments, price))
}

// Gives a bid or a purchase a `seen` with these entries.
pub fn Event.seeing(self, entries: [Text]) -> Event {
  Event { ..self, fields: "{@fields},\"seen\":[{entries.join(",")}]" }
}

pub fn entry(garment: Str, size: Str, condition: Str) -> Text {
  "\{{field("garment", garment)},{description_fields(size, condition)}}"
}

pub fn counters(by: Str, id: Str, offer: Str, price: Money) -> Event {
  event(by, "counter", "{field("id", id)},{field("offer", offer)},{price_field(price)}")
}

pub fn accepts(by: Str, offer: Str) -> Event { event(by, "accept", field("offer", offer)) }
pub fn declines(by: Str, offer: Str) -> Event { event(by, "decline", field("offer", offer)) }
pub fn withdraws(by: Str, offer: Str) -> Event { event(by, "withdraw", field("offer", offer)) }
pub fn pays(by: Str, deal: Str) -> Event { event(by, "pay", field("offer", deal)) }
pub fn cancels(by: Str, deal: Str) -> Event { event(by, "cancel", field("offer", deal)) }
pub fn keeps(by: Str, deal: Str) -> Event { event(by, "keep", field("offer", deal)) }
pub fn backs_out(by: Str, deal: Str) -> Event { event(by, "back_out", field("offer", deal)) }

pub fn reschedules(by: Str, deal: Str, due: Str) -> Event {
  event(by, "reschedule", "{field("offer", deal)},{field("due", due)}")
}
