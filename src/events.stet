// Reads one event of a log from its line of JSON.
import format
import json { Json }
import ./actions { Action }
import ./terms { Person }

pub data Event is Json { at: Moment, by: Person, action: format.Flat<Action> }

pub fn read_event(line: [u8]) -> Event fails json.Error {
  if not json.has_lone_surrogate(line) { return json.decode_strict<Event>(line) }

  // `make_strict` turns each half of a surrogate pair into U+FFFD. It would also forgive faults
  // such as a trailing comma, so the line is first parsed as it was written.
  written = json.parse(line)
  event = json.decode_strict<Event>(json.make_strict(line, :null))
  check_halves(written.root())
  event
}

// Only a size or a condition may have half of a surrogate pair, since two people or ids could
// otherwise be read as one.
// allow(may-not-terminate): it walks an event that was read, which is three levels deep at most.
fn check_halves(node: json.Node) fails json.Error {
  match node.value() {
    :object(members) => for member in members {
      // An error only names a field that was reached by `at`.
      if member.name is not "size" | "condition" { check_halves(node.at(member.name)) }
    }
    :list(items) => for item in items { check_halves(item) }
    else => if json.has_lone_surrogate(node.json()) {
      fail node.error("has half of a surrogate pair")
    }
  }
}
