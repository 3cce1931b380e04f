// Reads one event of a log from its line of JSON.
import format
import json { Json }
import ./actions { Action }
import ./terms { Person }

pub data Event is Json { at: Moment, by: Person, action: format.Flat<Action> }

pub fn read_event(line: [u8]) -> Event fails json.Error {
  var event = decode(line)
  event.at = time_in(line, "at", event.at)
  if edit event.action.value is :reschedule(change) {
    change.due = time_in(line, "due", change.due)
  }

  event
}

// Only a time that was read as the first second of a day needs its text looked at again.
fn time_in(line: [u8], field: Str, parsed: Moment) -> Moment fails json.Error {
  if parsed - parsed.round_down(24h) >= 1s { return parsed }
  without_leap_second(json.parse(line).at(field).text(), parsed)
}

// Stet's parsers read a leap second as the second after it, which would put events out of order.
// This makes it the microsecond before. No other part of a valid time can have ":60".
pub fn without_leap_second(written: Str, parsed: Moment) -> Moment {
  if written.contains(":60") { parsed.round_down(1s) - 1us } else { parsed }
}

fn decode(line: [u8]) -> Event fails json.Error {
  if not json.has_lone_surrogate(line) { return json.decode_strict<Event>(line) }

  // `make_strict` turns each half of a surrogate pair into U+FFFD. It would also forgive faults
  // such as a trailing comma, so the line is first parsed as it was written.
  written = json.parse(line)
  event = json.decode_strict<Event>(json.make_strict(line, :null))
  check_halves(written.root())
  event
}

// Only a size or a condition may have half of a surrogate pair, since two people or ids could
// otherwise be read as one.
fn check_halves(node: json.Node) fails json.Error {
  match node.value() {
    :object(members) => for member in members {
      // An error only names a field that was reached by `at`.
      // allow(may-not-terminate): an event that was read is three levels deep at most.
      if member.name is not "size" | "condition" { check_halves(node.at(member.name)) }
    }
    :list(items) => for item in items { check_halves(item) }
    else => if json.has_lone_surrogate(node.json()) {
      fail node.error("has half of a surrogate pair")
    }
  }
}
