// Runs the real main on a simulated machine, with the demo's policy and a log that a test gives.
import server/scenarios { CommandResult, run_command }
import ./logs { Event, buys, lists, offers }
import ./main

pub const demo_policy: [u8] = embed "../../demo/policy.json"
pub const demo_events: [u8] = embed "../../demo/events.jsonl"

pub fn with_tool(scene: fn()) {
  files = [("policy", demo_policy), ("events", demo_events)]
  scenarios.run(main.main, autostart: false, files: files, scene)
}

// Adds this field, as it's written in JSON, to the policy.
pub fn set_cancel_seconds(value: Str) {
  fields = demo_policy.strip_prefix("\{") else panic("the policy is an object")
  scenarios.write_file("policy", concat(["\{\"cancel_seconds\": {value},", fields]))
}

pub fn on_input(arguments: Str, log: [u8]) -> CommandResult {
  run_command("{arguments} --policy policy --events -", input: log)
}

pub const nine = "2027-01-04T09:00:00Z"
pub const ten = "2027-01-04T10:00:00Z"
pub const eleven = "2027-01-04T11:00:00Z"
pub const lapse = "2027-01-06T10:00:00Z"  // When a deal that was struck at ten lapses.

// The events that a log starts with, and the time of the later ones that don't give their own.
pub data Opening { events: List<Event>, now: Text = ten }

pub const empty_shop = Opening { events: [] }
pub const coat_shop = Opening { events: [lists("sam", "coat", 100).at(nine)] }

pub const shop = Opening {
  events: coat_shop.events + [lists("sam", "scarf", 20, "S", "good").at(nine)],
}

// Bob's purchase b1 has voided Ann's offer a1, and is due at `lapse`.
pub const shop_with_deal = Opening {
  events: shop.events + [
    offers("ann", "a1", ["coat"], 90).at(ten),
    buys("bob", "b1", ["coat", "scarf"], 120).at(ten),
  ],
  now: eleven,
}

pub fn Opening.log(self, events: [Event]) -> Text {
  (@events + events).map(event => event.line(@now)).join("\n")
}

pub fn Opening.run(self, arguments: Str, events: [Event]) -> CommandResult {
  on_input(arguments, @log(events))
}

// What a command prints, which has to succeed.
pub fn Opening.report(self, arguments: Str, events: [Event]) -> Text {
  result = @run(arguments, events)
  expect result.exit_code == 0 and result.stderr == ""
  result.stdout
}

// The lines that these events add to the opening's own history. Those at `now` lose their time.
pub fn Opening.story(self, events: [Event], options: Str = "") -> List<Text> {
  history = @report("history {options}", events)
  added = history.strip_prefix(@report("history", [])) else panic("the opening's history changed")
  added.lines().map(line => Text(line.trim_prefix("{@now} ")))
}
