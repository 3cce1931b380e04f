import time
import ./actions { Action, NewListing }
import ./helpers { buy, hour, lenient, list, notice, offer, reschedule, revise, saw, status }

const listing = `{"at":"1970-01-01T00:00:00Z","by":"sam","type":"list","garment":"coat","price":100,"size":"M","condition":"good"}`
const bid = `{"at":"1970-01-01T02:00:00+01:00","by":"ann","type":"offer","id":"a","garments":["coat"],"price":70.5}`
const acceptance = `{"at":"1970-01-03T00:00:00Z","by":"sam","type":"accept","offer":"a"}`

test "a line is read as an action at a time" {
  var replay = Replay.new(lenient)
  expect replay.play(listing)?.event.action.value == list("coat", 100)
  expect replay.play("  ") is none
  step = replay.play(bid) else panic("it's played")
  expect step.event.action.value == offer("a", ["coat"], 70.50)
  expect step.outcome == :done([notice("a", :live, hour(1))])
}

test "time passes even if the event is refused" {
  var replay = Replay.new(lenient)
  for line in [listing, bid] { _ = replay.play(line) }
  step = replay.play(acceptance) else panic("it's played")
  expect step.lapsed == [notice("a", :expired, hour(25))]
  expect step.outcome == :refused(:not_live("a", :expired))
}

test "a replay includes events at `until`, and still checks the order of later ones" {
  var replay = Replay.new(lenient, hour(1))
  for line in [listing, bid] { expect replay.play(line) is not none }
  expect replay.play(acceptance) is none
  expect replay.play(bid) fails TimeWentBack { from: hour(48), to: hour(1) }
  expect replay.finish() == [] and status(replay.market, "a") == :live
}

test "offers go on expiring after the last event" {
  var replay = Replay.new(lenient, hour(30))
  for line in [listing, bid] { _ = replay.play(line) }
  expect replay.finish() == [notice("a", :expired, hour(25))]
}

test "the first event may be at the earliest time that can be written" {
  var replay = Replay.new(lenient)
  expect replay.play(listing.replace("1970-01-01T00:00:00Z", "0000-01-01T00:00:00+23:59"))
    is not none
}

test "a price is a positive whole number of cents" {
  var replay = Replay.new(lenient)
  price = each("0", "-5", "70.505", "1e30", `"cheap"`, "null")
  expect replay.play(bid.replace("70.5", price)) fails json.Error { path: "price", .. }
}

test "an empty name, an unknown type or a misspelled field is an error" {
  var replay = Replay.new(lenient)
  (good, bad) = each((`"sam"`, `""`), (`"coat"`, `""`), ("list", "lend"), ("size", "sise"))
  expect replay.play(listing.replace(good, bad)) fails json.Error { .. }
  revision = `{"at":"1970-01-01T00:00:00Z","by":"sam","type":"revise","garment":"coat","sise":"L"}`
  expect replay.play(revision) fails json.Error { .. }
}

test "an entry of `seen` has just its three fields" {
  var replay = Replay.new(lenient)
  line = bid.replace("70.5", `70.5,"seen":[{"garment":"coat","size":"M","condition":"good"}]`)
  expect replay.play(line)?.event.action.value == offer("a", ["coat"], 70.50, [saw("coat")])
  (good, bad) = each(
    (`"garment":"coat",`, ""),
    (`"size":"M",`, ""),
    (`,"condition":"good"`, ""),
    (`"good"`, "null"),
    (`"good"`, `"good","color":"red"`),
  )
  expect replay.play(line.replace(good, bad)) fails json.Error { .. }
}

test "a damaged line never panics" (position: u8, new_byte: u8?) {
  var replay = Replay.new(lenient), line = copy bid.bytes
  _ = replay.play(listing)
  index = Int(position) % line.size
  if new_byte is some(byte) { line[index] = byte } else { line.truncate(index) }
  _ = replay.play(line) catch _ {}
}

// Pieces of a JSON string, which look like escapes or like JSON's own marks when they're joined.
table Piece | written: Str   | alone: Str {
  high_half | `\ud83d`       | "\u{FFFD}"
  low_half  | `\uDE00`       | "\u{FFFD}"
  backslash | `\\`           | `\`
  quote     | `\"`           | `"`
  no_escape | "ud83d"        | "ud83d"
  marks     | ",] NaN /* //" | ",] NaN /* //"
  member    | `,\"size\":`   | `,"size":`
}

fn written(pieces: [Piece]) -> Text { pieces.map(piece => piece.written).join("") }

// Two halves make an emoji only if the high one comes just before the low one.
fn meant(pieces: [Piece]) -> Text {
  match pieces {
    [] => ""
    [:high_half, :low_half, ..] => "😀" + meant(pieces[2..])
    [first, ..] => first.alone + meant(pieces[1..])
  }
}

// An event that has `words`, as they're written in JSON, wherever these fields have a ~.
fn line_with(fields: Str, words: Str) -> Text {
  "\{\"at\":\"1970-01-01T00:00:00Z\",\"by\":\"sam\",{fields.replace("~", words)}}"
}

const list_fields = `"type":"list","garment":"coat","price":9,"size":"~","condition":"~"`
const revise_fields = `"type":"revise","garment":"coat","condit\u0069on":"~","size":"~"`
const bid_fields = `"seen":[{"garment":"hat","size":"~","condition":"~"}],"type":"buy","id":"size","garments":["coat"],"price":9`

test "any size or condition is read, with U+FFFD for each half of an emoji" (pieces: List<Piece>) {
  words = meant(pieces)
  seen = [saw("hat", words, words)]
  cases: List<(Text, Action)> = [
    (list_fields, :list(NewListing { garment: "coat", price: 9, size: words, condition: words })),
    (revise_fields, revise("coat", words, words)),
    (bid_fields, buy("size", ["coat"], 9, seen)),
    (bid_fields.replace("buy", "offer"), offer("size", ["coat"], 9, seen)),
  ]
  var replay = Replay.new(lenient)
  for (fields, action) in cases {
    expect replay.play(line_with(fields, written(pieces)))?.event.action.value == action
  }
}

test "half an emoji is an error in any other text, and that names the right field or none" {
  counter_fields = `"type":"counter","id":"b","offer":"a","price":9`
  (fields, text, path) = each(
    (list_fields, `Z`, "at"),
    (list_fields, `"sam`, "by"),
    (list_fields, `"list`, "type"),
    (list_fields, `"coat`, "garment"),
    (list_fields, `"condition`, ""),
    (revise_fields, `"coat`, "garment"),
    (bid_fields, `"id":"size`, "id"),
    (bid_fields, `"coat`, "garments[0]"),
    (bid_fields, `"hat`, "seen[0].garment"),
    (bid_fields, `"condition`, "seen[0]"),
    (counter_fields, `"id":"b`, "id"),
    (counter_fields, `"offer":"a`, "offer"),
  )
  line = line_with(fields, each("M", `M\ud83d`)).replace(text, text + each(`\ud83d`, `\ude00`))
  var replay = Replay.new(lenient)
  _ = replay.play(line) catch json.Error(e) {
    // A message begins with its field in quotes, if it names one.
    message = "{e}"
    expect (message.strip_prefix(`"`)?.cut('"').0 else "") == path
    return
  }

  panic("the line was played")
}

test "half an emoji in a condition doesn't excuse any other fault" {
  var replay = Replay.new(lenient)
  fault = each(",", " /* torn */", `,"size":"L"`, `,"colour":"red"`, `,"seen":[]`)
  expect replay.play(listing.replace(`good"`, `good \ud83d"` + fault)) fails json.Error { .. }
}

// A day that ends in a leap second, and the next one, in each way that a year can be written.
table LeapDay | date: Str       | next: Str {
  new_year    | "2016-12-31"    | "2017-01-01"
  summer      | "2015-06-30"    | "2015-07-01"
  early       | "1960-12-31"    | "1961-01-01"
  last        | "9999-12-31"    | "+010000-01-01"
  ancient     | "-000100-06-30" | "-000100-07-01"
}

// The second before a leap second, that second, and the one after it.
type Second = before | leap | after
type Zone = utc | lower_case | east | west
type Micros = Int where 0 <= it <= 999_999

fn time_at(day: LeapDay, second: Second, micros: Micros, zone: Zone) -> Text {
  is_after = second is :after
  seconds = "{["59", "60", "00"][Int(second)]}.{micros.zero_pad(6)}"
  date = if is_after { day.next } else { day.date }
  match zone {
    :utc => "{date}T{if is_after { "00:00" } else { "23:59" }}:{seconds}Z"
    :lower_case => "{date} {if is_after { "00:00" } else { "23:59" }}:{seconds}999z"
    :east => "{day.next}T{if is_after { "05:30" } else { "05:29" }}:{seconds}+05:30"
    :west => "{day.date}t{if is_after { "16:00" } else { "15:59" }}:{seconds}-08"
  }
}

test "times that are in order are all played, each as the right moment" (
  day: LeapDay,
  times: List<(Second, Micros, Zone)>,
) {
  midnight = time.parse_moment("{day.next}T00:00:00Z") else panic("that's a time")
  var replay = Replay.new(lenient)
  for (second, micros, zone) in times.sorted_by(((second, micros, _)) => (Int(second), micros)) {
    at = time_at(day, second, micros, zone)
    expected = match second {
      :before => midnight - 1s + micros * 1us
      :leap => midnight - 1us
      :after => midnight + micros * 1us
    }

    line = `{"at":"~","by":"sam","type":"reschedule","offer":"a","due":"~"}`.replace("~", at)
    event = replay.play(line)?.event else panic("it's played")
    expect event.at == expected and event.action.value == reschedule("a", expected)
  }
}

test "the first event may be in any year" {
  var replay = Replay.new(lenient)
  expect replay.play(listing.replace("1970", "-016000")) is not none
}
