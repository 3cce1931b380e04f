// Plays a log of events, one line of JSON for each, through a market.
import json
import ./actions { Refusal }
import ./events { Event, read_event }
import ./market { Market, TimeWentBack }
import ./policy { Policy }
import ./terms { Notice }

pub type Outcome = done(List<Notice>) | refused(Refusal)

// `lapsed` has what ran out between the previous event and this one.
pub data Step { lapsed: List<Notice>, event: Event, outcome: Outcome }

pub type Replay { pub readonly market: Market, until: Moment?, last_read: Moment }

// No event can be earlier, since a difference stops at the first Moment.
const earliest = Moment.epoch() - Duration.from_ms(Int.max_value())

// The replay stops at `until`, or if that's none, at the last event.
pub fn Replay.new(policy: Policy, until: Moment? = none) -> Replay {
  Replay { market: Market.new(policy, earliest), until, last_read: earliest }
}

// Plays one line, or returns none if it's blank or later than `until`. Later lines are still
// checked, since an event that's out of order among them could be one that should have been played.
pub fn Replay.play(edit self, line: [u8]) -> Step? fails json.Error | TimeWentBack {
  if line.trim().is_empty() { return none }
  event = read_event(line)
  if event.at < @last_read { fail TimeWentBack { from: @last_read, to: event.at } }
  @last_read = event.at
  if @until is some(until) and event.at > until { return none }

  lapsed = @market.advance(event.at)
  notices = @market.act(event.by, event.action.value) catch refusal {
    return Step { lapsed, event, outcome: :refused(refusal) }
  }

  Step { lapsed, event, outcome: :done(notices) }
}

// Moves the clock on to `until`, and returns what ran out after the last event.
pub fn Replay.finish(edit self) -> List<Notice> {
  until = @until else return []
  @market.advance(until) catch _ { panic("no event after `until` is played") }
}
