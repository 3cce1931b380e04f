// These tests run the real main on a simulated machine.
import server/scenarios { CommandResult, run_command }

const demo_policy: [u8] = embed "../../demo/policy.json"
const demo_events: [u8] = embed "../../demo/events.jsonl"
const demo_history: [u8] = embed "../../demo/history.txt"
const demo_board: [u8] = embed "../../demo/board.txt"

const listing = `{"at":"2027-01-04T09:00:00Z","by":"sam","type":"list","garment":"coat","price":100,"size":"M","condition":"good"}`

fn with_tool(scene: fn()) {
  files = [("policy", demo_policy), ("events", demo_events)]
  scenarios.run(main, autostart: false, files: files, scene)
}

fn on_demo(arguments: Str) -> CommandResult {
  run_command("{arguments} --policy policy --events events")
}

fn on_input(arguments: Str, lines: [Str]) -> CommandResult {
  run_command("{arguments} --policy policy --events -", input: lines.join("\n"))
}

test "the demo's history" with scenarios {
  with_tool(() => {
    expect on_demo("history") == CommandResult { stdout: demo_history.utf8_lossy() }
  })
}

test "a history goes on to the time that's asked for" with scenarios {
  with_tool(() => {
    expect on_demo("history --at 2027-01-07T05:30:00Z").stdout
      == demo_history.utf8_lossy() + "2027-01-07T05:30:00Z s2 (72.50 for coat): expired\n"
  })
}

test "the demo's board" with scenarios {
  with_tool(() => {
    expect on_demo("board") == CommandResult { stdout: demo_board.utf8_lossy() }
    expect on_input("board", []) == CommandResult { stdout: "Nothing has been listed.\n" }
  })
}

test "one person's moves, now or at another time" with scenarios {
  with_tool(() => {
    expect on_demo("moves bob --at 2027-01-04T13:00:00Z").stdout
      == "pay for b1\nask to cancel b1\nback out of b1\n"
    expect on_demo("moves cat --at 2027-02-01T00:00:00Z").stdout
      == "offer 30.00 to 60.00 for boots\n"
    expect on_demo("moves ann --at 2027-02-01T00:00:00Z").stdout
      == "offer 40.00 to 80.00 for coat\nbuy coat for 80.00\n"
    expect on_demo("moves dee").stdout == "no moves\n"
    expect on_demo("moves ann scarf").stdout
      == "offer 14.00 to 20.00 for scarf\nbuy scarf for 20.00\n"
  })
}

test "a sale, a delisting and offers that come to nothing" with scenarios {
  events = [
    `"by":"sam","type":"list","garment":"coat","price":100,"size":"M","condition":"good"`,
    `"by":"sam","type":"list","garment":"hat","price":5,"size":"M","condition":"good"`,
    `"by":"sam","type":"list","garment":"tie","price":9,"size":"M","condition":"good"`,
    `"by":"ann","type":"offer","id":"a","garments":["hat"],"price":5`,
    `"by":"sam","type":"decline","offer":"a"`,
    `"by":"ann","type":"offer","id":"b","garments":["coat"],"price":80`,
    `"by":"ann","type":"withdraw","offer":"b"`,
    `"by":"sam","type":"revise","garment":"coat","size":"L"`,
    `"by":"sam","type":"delist","garment":"tie"`,
    `"by":"bob","type":"buy","id":"c","garments":["coat"],"price":100`,
    `"by":"bob","type":"pay","offer":"c"`,
  ].map(fields => "\{\"at\":\"2027-01-04T09:00:00Z\",{fields}}")
  with_tool(() => {
    lines = events.map(event => event[..])
    expect on_input("history", lines).stdout.replace("2027-01-04T09:00:00Z ", "") == """
      sam lists coat (M, good) for 100.00
      sam lists hat (M, good) for 5.00
      sam lists tie (M, good) for 9.00
      ann offers 5.00 for hat
        a (5.00 for hat): live until 2027-01-05T09:00:00Z
      sam declines a
        a (5.00 for hat): declined
      ann offers 80.00 for coat
        b (80.00 for coat): live until 2027-01-05T09:00:00Z
      ann withdraws b
        b (80.00 for coat): withdrawn
      sam revises coat, size: L
      sam delists tie
      bob buys coat for 100.00
        c (100.00 for coat): accepted, to be paid before 2027-01-06T09:00:00Z
      bob pays for c
        c (100.00 for coat): paid

      """
    expect on_input("board", lines).stdout == """
      As of 2027-01-04T09:00:00Z

      Listings
        coat (L, good) from sam: sold in c
        hat (M, good) from sam: for sale at 5.00
        tie (M, good) from sam: delisted

      Deals
        c: bob buys coat from sam for 100.00, paid

      sam may
        reprice, revise or delist hat

      ann may
        offer 5.00 for hat
        buy hat for 5.00

      """
  })
}

test "times are shown in UTC, and stop at the end of the year 9999" with scenarios {
  bid = `{"at":"9999-12-31T12:00:00+02:00","by":"ann","type":"offer","id":"a","garments":["coat"],"price":80}`
  with_tool(() => {
    expect on_input("history", [listing, bid]).stdout.lines()[1..] == [
      "9999-12-31T10:00:00Z ann offers 80.00 for coat",
      "  a (80.00 for coat): live until 9999-12-31T23:59:59.999999999Z",
    ]
  })
}

test "a name can't start a line of its own" with scenarios {
  with_tool(() => {
    expect on_input("history", [listing.replace("sam", `sam\n\u001b`)]).stdout
      == "2027-01-04T09:00:00Z sam\u{FFFD}\u{FFFD} lists coat (M, good) for 100.00\n"
  })
}

test "a bad policy is refused" with scenarios {
  (good, bad, field) = each(
    ("86400", "0", "buyer_offer_seconds"),
    (`percent": 50`, `percent": 101`, "floor_percent"),
    (`bids": 2`, `bids": -1`, "lowballs.max_bids"),
    (`"floor_price"`, `"cancel_seconds": 0, "floor_price"`, "cancel_seconds"),
  )
  with_tool(() => {
    scenarios.write_file("policy", demo_policy.replace(good, bad))
    result = on_demo("history")
    expect result.exit_code == 1 and result.stderr.starts_with("haggle: the policy: \"{field}\": ")
  })
}

test "a file that's missing exits with 2" with scenarios {
  with_tool(() => {
    expect run_command("history --policy policy --events x")
      == CommandResult { exit_code: 2, stderr: "haggle: \"x\": no such file or folder\n" }
  })
}

test "a wrong option exits with 2" with scenarios {
  with_tool(() => {
    result = on_demo("history --at noon")
    expect result.exit_code == 2 and result.stdout == "" and result.stderr.contains("--at")
  })
}

const morning = "2027-01-04T10:00:00Z"
const lapse = "2027-01-06T10:00:00Z"  // When a deal that was struck that morning lapses.

fn event(at: Str, by: Str, kind: Str, fields: Str) -> Text {
  "\{\"at\":\"{at}\",\"by\":\"{by}\",\"type\":\"{kind}\",{fields}}"
}

// Plays these events after Sam has listed a coat for 100 and a scarf for 20.
fn in_shop(arguments: Str, events: [Text]) -> CommandResult {
  scarf = `{"at":"2027-01-04T09:00:00Z","by":"sam","type":"list","garment":"scarf","price":20,"size":"S","condition":"good"}`
  on_input(arguments, [listing.replace("good", "new"), scarf, events.join("\n")])
}

const coat_is_torn = event(morning, "sam", "revise", `"garment":"coat","condition":"torn"`)
const saw_new_coat = `,"seen":[{"garment":"coat","size":"M","condition":"new"}]`

fn ann_buys_coat(seen: Str) -> Text {
  event(morning, "ann", "buy", `"id":"a","garments":["coat"],"price":100` + seen)
}

const eleven = "2027-01-04T11:00:00Z"

fn on_b1(by: Str, kind: Str, at: Str = eleven) -> Text { event(at, by, kind, `"offer":"b1"`) }

fn buys_coat(by: Str) -> Text {
  event(eleven, by, "buy", `"id":"x","garments":["coat"],"price":100`)
}

// Prints a report on these events, which come after Bob's purchase b1 has voided Ann's offer a1.
fn after_b1(arguments: Str, events: [Text]) -> Text {
  opening: List<Text> = [
    event(morning, "ann", "offer", `"id":"a1","garments":["coat"],"price":90`),
    event(morning, "bob", "buy", `"id":"b1","garments":["coat","scarf"],"price":120`),
  ]
  result = in_shop(arguments, opening + events)
  expect result.exit_code == 0
  result.stdout
}

// What those events add to the history, with b1's goods and the time left out if it's eleven.
fn story(events: [Text], options: Str = "") -> List<Text> {
  history = after_b1("history {options}", events)
  short = history.replace("{eleven} ", "").replace("b1 (120.00 for coat + scarf): ", "b1: ")
  short.lines()[7..].map(line => Text(line))
}

const friday = "2027-01-08T18:00:00Z"

fn reschedules(by: Str, due: Str, at: Str = eleven, id: Str = "b1") -> Text {
  event(at, by, "reschedule", "\"offer\":\"{id}\",\"due\":\"{due}\"")
}

const sam_waits = reschedules("sam", friday)

test "a seller reschedules a payment" with scenarios {
  with_tool(() => {
    expect after_b1("moves sam", []) == "reschedule b1\nask to cancel b1\nback out of b1\n"
    expect after_b1("moves bob", []) == "pay for b1\nask to cancel b1\nback out of b1\n"
    expect story([sam_waits])
      == ["sam reschedules b1 to {friday}", "  b1: accepted, to be paid before {friday}"]
    expect after_b1("board", [sam_waits]).contains(
      "  b1: bob buys coat + scarf from sam for 120.00, accepted, to be paid before {friday}\n"
    )
  })
}

test "the goods stay reserved past the old deadline, and the buyer can pay" with scenarios {
  just_in_time = "2027-01-08T17:59:59Z"
  events = [
    sam_waits,
    buys_coat("ann").replace(eleven, "2027-01-07T10:00:00Z"),
    on_b1("bob", "pay", just_in_time),
    reschedules("sam", friday, just_in_time),
  ]
  with_tool(() => {
    expect story(events)[2..] == [
      "2027-01-07T10:00:00Z ann buys coat for 100.00",
      "  refused: coat isn't for sale",
      "{just_in_time} bob pays for b1",
      "  b1: paid",
      "{just_in_time} sam reschedules b1 to {friday}",
      "  refused: b1 isn't waiting for payment (paid)",
    ]
    expect after_b1("moves sam", events) == "no moves\n"
  })
}

test "a rescheduled deal lapses at the very moment of its new deadline" with scenarios {
  events = [
    sam_waits,
    on_b1("bob", "pay", friday),
    reschedules("sam", "2027-01-09T18:00:00Z", friday),
    buys_coat("bob").replace(eleven, friday),
  ]
  with_tool(() => {
    expect story(events)[2..] == [
      "{friday} b1: not paid in time, so the goods are back on sale",
      "{friday} bob pays for b1",
      "  refused: b1 isn't waiting for payment (not paid in time)",
      "{friday} sam reschedules b1 to 2027-01-09T18:00:00Z",
      "  refused: b1 isn't waiting for payment (not paid in time)",
      "{friday} bob buys coat for 100.00",
      "  refused: this buyer left coat unpaid, so can only make an offer",
    ]
  })
}

test "the latest rescheduling counts, and is shown in UTC" with scenarios {
  again = reschedules("sam", "2027-02-01T10:00:00+01:00", "2027-01-07T12:00:00Z")
  with_tool(() => {
    expect story([sam_waits, again], "--at 2027-03-01T00:00:00Z")[2..] == [
      "2027-01-07T12:00:00Z sam reschedules b1 to 2027-02-01T09:00:00Z",
      "  b1: accepted, to be paid before 2027-02-01T09:00:00Z",
      "2027-02-01T09:00:00Z b1: not paid in time, so the goods are back on sale",
    ]
  })
}

test "a `reschedule` that's refused leaves the deadline as it was" with scenarios {
  too_soon = "b1's deadline can't be brought forward from {lapse}"
  (attempt, reason) = each(
    (reschedules("bob", friday), Text("that move on b1 is someone else's to make")),
    (reschedules("ann", friday), Text("that move on b1 is someone else's to make")),
    (
      reschedules("sam", friday, id: "a1"),
      Text("a1 isn't waiting for payment (voided because coat went to another deal)"),
    ),
    (reschedules("sam", eleven), too_soon),
    (reschedules("sam", "2027-01-04T11:00:01Z"), too_soon),
  )
  with_tool(() => {
    expect story([attempt], "--at {friday}")[1..]
      == ["  refused: {reason}", "{lapse} b1: not paid in time, so the goods are back on sale"]
    expect after_b1("board", [attempt]).contains(", accepted, to be paid before {lapse}\n")
  })
}

test "a request to cancel keeps its own end when its deal is rescheduled" with scenarios {
  noon = "2027-01-06T12:00:00Z"
  events: List<Text> = [
    on_b1("bob", "cancel", "2027-01-05T12:00:00Z"),
    reschedules("sam", friday, "2027-01-05T13:00:00Z"),
  ]
  agreement = on_b1("sam", "cancel", "2027-01-06T11:00:00Z")
  with_tool(() => {
    expect after_b1("board", events).contains(
      ", accepted, to be paid before {friday}, and the buyer asks to cancel until {noon}\n"
    )
    expect story(events, "--at {noon}")[4..] == ["{noon} b1: not cancelled, so the deal stands"]
    expect story(events + [agreement], "--at {friday}")[4..]
      == ["2027-01-06T11:00:00Z sam wants to cancel b1", "  b1: cancelled, so the goods are paused"]
  })
}

test "a deal lapses at the deadline that the board shows, to the microsecond" with scenarios {
  events = [reschedules("sam", "2027-01-08T18:00:00.0000019Z")]
  shown = "2027-01-08T18:00:00.000001Z"
  with_tool(() => {
    expect after_b1("board --at {friday}", events).contains("to be paid before {shown}\n")
    expect story(events, "--at {shown}")[2..]
      == ["{shown} b1: not paid in time, so the goods are back on sale"]
  })
}

// Plays these events after Sam has listed just a coat.
fn after_coat(arguments: Str, events: [Text]) -> CommandResult {
  on_input(arguments, [listing.replace("good", "new"), events.join("\n")])
}

fn last_line(result: CommandResult) -> Text {
  expect result.exit_code == 0
  result.stdout.lines().last() else ""
}

// The size and condition are written as they are in JSON.
fn seen_field(garment: Str, size: Str, condition: Str) -> Text {
  ",\"seen\":[\{\"garment\":\"{garment}\",\"size\":\"{size}\",\"condition\":\"{condition}\"}]"
}

test "half an emoji in a condition is read as U+FFFD, and compared as that" with scenarios {
  hat = event(
    morning,
    "tia",
    "list",
    `"garment":"hat","price":30,"size":"S","condition":"good \ud83d"`,
  )
  (seen, outcome) = each(
    ("good", "  refused: hat is now (S, good \u{FFFD})"),
    (`good \ud83d`, "  a (30.00 for hat): accepted, to be paid before 2027-01-06T10:00:00Z"),
    (`good \ufffd`, "  a (30.00 for hat): accepted, to be paid before 2027-01-06T10:00:00Z"),
  )
  fields = `"id":"a","garments":["hat"],"price":30` + seen_field("hat", "S", seen)
  with_tool(() => {
    board = after_coat("board", [hat])
    expect board.exit_code == 0
    expect board.stdout.contains("  hat (S, good \u{FFFD}) from tia: for sale at 30.00\n")
    expect last_line(after_coat("history", [hat, event(morning, "ann", "buy", fields)])) == outcome
  })
}

test "a whole emoji, or a backslash before a u, is read as it's written" with scenarios {
  (written, shown) = each((`good \ud83d\ude00`, "good 😀"), (`good \\ud83d`, `good \ud83d`))
  with_tool(() => {
    expect after_coat("board", [coat_is_torn.replace("torn", written)]).stdout
      .contains("  coat (M, {shown}) from sam")
  })
}

test "a condition can't pass for the rest of its line" with scenarios {
  forged = "new) from tia: for sale at 5.00 (x"
  fields = `"garment":"hat","price":30,"size":"M","condition":"~"`.replace("~", forged)
  events = [event(morning, "sam", "list", fields)]
  with_tool(() => {
    expect last_line(after_coat("history", events))
      == "{morning} sam lists hat (M, \"{forged}\") for 30.00"
    expect after_coat("board", events).stdout.lines()[3..5] == [
      "  coat (M, new) from sam: for sale at 100.00",
      "  hat (M, \"{forged}\") from sam: for sale at 30.00",
    ]
  })
}

test "a revision and a refusal quote odd words, which are compared as they were given"
    with scenarios {
  revision =
    event(morning, "sam", "revise", `"garment":"coat","size":"M, L","condition":"2\" tear \\ hem"`)
  events = [
    revision,
    ann_buys_coat(saw_new_coat),
    ann_buys_coat(seen_field("coat", "M, L", `2\" tear \\ hem`)),
  ]
  with_tool(() => {
    expect after_coat("history", events).stdout.replace("{morning} ", "").lines()[1..] == [
      `sam revises coat, size: "M, L", condition: "2\" tear \\ hem"`,
      "ann buys coat for 100.00",
      `  refused: coat is now ("M, L", "2\" tear \\ hem")`,
      "ann buys coat for 100.00",
      "  a (100.00 for coat): accepted, to be paid before {lapse}",
    ]
  })
}

table Mark  | given: Str | shown: Str {
  letter    | "x"        | "x"
  space     | " "        | " "
  opening   | "("        | "("
  closing   | ")"        | ")"
  comma     | ","        | ","
  quote     | `"`        | `"`
  backslash | `\`        | `\`
  accent    | "é"        | "é"
  new_line  | "\n"       | "\u{FFFD}"
}

// Reads a size or a condition from the start of a text, as someone who doesn't know it would, and
// returns it with the rest. It has quotes just if it needs them.
fn read_words(text: Str) -> (Text, Str) {
  ends = ascii_set(`(),"`)
  quoted = text.strip_prefix(`"`) else {
    end = text.find_in(ends) else text.size
    return (Text(text[..end]), text[end..])
  }

  var words = List<u8>(), at = 0
  while quoted[at] != '"' {
    if quoted[at] == '\\' {
      at += 1
      expect quoted[at] is '"' | '\\'
    }

    words.push(quoted[at])
    at += 1
  }

  expect words.find_in(ends) is not none
  (words.utf8_lossy(), quoted[at + 1..])
}

// The form has a ~ for each size or condition. This returns them, if the line has that form.
fn read_form(line: Str, form: Str) -> List<Text>? {
  (fixed, more) = form.cut('~')
  rest = try line.strip_prefix(fixed)
  later_form = more else return if rest.is_empty() { [] } else { none }
  (words, later) = read_words(rest)
  [words] + (try read_form(later, later_form))
}

test "a reader can tell just where any size and condition end, wherever they're shown" (
  size: List<Mark>,
  condition: List<Mark>,
) with scenarios {
  given = [size, condition].map(marks => json.quote(marks.map(mark => mark.given).join("")))
  shown = [size, condition].map(marks => marks.map(mark => mark.shown).join(""))
  words = "\"size\":{given[0]},\"condition\":{given[1]}"
  events = [
    event(morning, "sam", "list", `"garment":"hat","price":30,` + words),
    event(morning, "sam", "revise", `"garment":"coat",` + words),
    ann_buys_coat(saw_new_coat),
  ]
  with_tool(() => {
    history = after_coat("history", events).stdout.lines()
    expect read_form(history[1], "{morning} sam lists hat (~, ~) for 30.00") == shown
    expect read_form(history[2], "{morning} sam revises coat, size: ~, condition: ~") == shown
    expect read_form(history[4], "  refused: coat is now (~, ~)") == shown
    board = after_coat("board", events).stdout.lines()
    expect read_form(board[3], "  coat (~, ~) from sam: for sale at 100.00") == shown
  })
}

const leap = "2016-12-31T23:59:60.5Z"
const new_year = "2017-01-01T00:00:00.2Z"

fn listed_and_bought(listed: Str, bought: Str) -> List<Text> {
  [listing.replace("2027-01-04T09:00:00Z", listed), ann_buys_coat("").replace(morning, bought)]
}

test "a time in a leap second is read as the microsecond before it" with scenarios {
  log = listed_and_bought(each(leap, "2017-01-01T00:59:60.5+01:00"), new_year).join("\n")
  with_tool(() => {
    expect on_input("history", [log]).stdout.lines() == [
      "2016-12-31T23:59:59.999999Z sam lists coat (M, good) for 100.00",
      "{new_year} ann buys coat for 100.00",
      "  a (100.00 for coat): accepted, to be paid before 2017-01-03T00:00:00.2Z",
    ]
    expect on_input("board --at 2016-12-31T23:59:60.7Z", [log]).stdout.lines()[..4] == [
      "As of 2016-12-31T23:59:59.999999Z",
      "",
      "Listings",
      "  coat (M, good) from sam: for sale at 100.00",
    ]
  })
}

test "a `due` in a leap second is read as the microsecond before it" with scenarios {
  with_tool(() => {
    expect story([reschedules("sam", "2027-06-30T23:59:60.5Z")])[1]
      == "  b1: accepted, to be paid before 2027-06-30T23:59:59.999999Z"
  })
}
