// Runs the real main on a simulated machine, with the demo's policy and a log that a test gives.
import server/scenarios { CommandResult, run_command }
import ./logs { Event, buys, lists, offers }
import ./main

pub const demo_policy: [u8] = embed "../../demo/policy.json"
pub const demo_events: [u8] = embed "../../demo/events.jsonl"

pub fn with_tool(scene: fn()) {
  files = [("policy", demo_policy), ("events", demo_events)]
  scenarios.run(main.main, autostart: false, files: files, scene)
}

// Adds this field, as it's written in JSON, to the policy.
pub fn set_cancel_seconds(value: Str) {
  fields = demo_policy.strip_prefix("\{") else panic("the policy is an object")
  scenarios.write_file("policy", concat(["\{\"cancel_seconds\": {value},", fields]))
}

pub fn on_input(arguments: Str, log: [u8]) -> CommandResult {
  run_command("{arguments} --policy policy --events -", input: log)
}

pub const nine = "2027-01-04T09:00:00Z"
pub const ten = "2027-01-04T10:00:00Z"
pub const eleven = "2027-01-04T11:00:00Z"
pub const lapse = "2027-01-06T10:00:00Z"  // When a deal that was struck at ten lapses.

// The lines that a log starts with, and the time of any later event that doesn't give its own.
pub data Opening { lines: List<Text> = [], now: Text = ten }

// A longer opening, after which it's `now`.
pub fn Opening.then(self, events: [Event], now: Str = ten) -> Opening {
  Opening { lines: @lines + events.map(event => event.line(@now)), now }
}

pub const empty_shop = Opening {}
pub const coat_shop = empty_shop.then([lists("sam", "coat", 100).at(nine)])
pub const shop = coat_shop.then([lists("sam", "scarf", 20, "S", "good").at(nine)])

// Bob's purchase b1 has voided Ann's offer a1, and is due at `lapse`.
pub const shop_with_deal = shop.then(
  [offers("ann", "a1", ["coat"], 90), buys("bob", "b1", ["coat", "scarf"], 120)],
  now: eleven,
)

pub const b1 = "b1 (120.00 for coat + scarf)"  // How the history names that deal.

pub fn Opening.log(self, events: [Event]) -> Text { @then(events).lines.join("\n") }

pub fn Opening.run(self, arguments: Str, events: [Event]) -> CommandResult {
  on_input(arguments, @log(events))
}

// What a command prints, which has to succeed.
pub fn Opening.report(self, arguments: Str, events: [Event]) -> Text {
  result = @run(arguments, events)
  expect result.exit_code == 0 and result.stderr == ""
  result.stdout
}

// The lines that these events add to the opening's own history. Those at `now` leave out their
// time.
pub fn Opening.story(self, events: [Event], options: Str = "") -> List<Text> {
  history = @report("history {options}", events)
  added = history.strip_prefix(@report("history", [])) else panic("the opening's history changed")
  added.lines().map(line => Text(line.trim_prefix("{@now} ")))
}
