// These tests run the real main on a simulated machine.
import server/scenarios { CommandResult, run_command }

const demo_policy: [u8] = embed "../../demo/policy.json"
const demo_events: [u8] = embed "../../demo/events.jsonl"
const demo_history: [u8] = embed "../../demo/history.txt"
const demo_board: [u8] = embed "../../demo/board.txt"

const listing = `{"at":"2027-01-04T09:00:00Z","by":"sam","type":"list","garment":"coat","price":100,"size":"M","condition":"good"}`

fn with_tool(scene: fn()) {
  files = [("policy", demo_policy), ("events", demo_events)]
  scenarios.run(main, autostart: false, files: files, scene)
}

fn on_demo(arguments: Str) -> CommandResult {
  run_command("{arguments} --policy policy --events events")
}

fn on_input(arguments: Str, lines: [Str]) -> CommandResult {
  run_command("{arguments} --policy policy --events -", input: lines.join("\n"))
}

test "the demo's history" with scenarios {
  with_tool(() => {
    expect on_demo("history") == CommandResult { stdout: demo_history.utf8_lossy() }
  })
}

test "a history goes on to the time that's asked for" with scenarios {
  with_tool(() => {
    expect on_demo("history --at 2027-01-07T05:30:00Z").stdout
      == demo_history.utf8_lossy() + "2027-01-07T05:30:00Z s2 (72.50 for coat): expired\n"
  })
}

test "the demo's board" with scenarios {
  with_tool(() => {
    expect on_demo("board") == CommandResult { stdout: demo_board.utf8_lossy() }
    expect on_input("board", []) == CommandResult { stdout: "Nothing has been listed.\n" }
  })
}

test "one person's moves, now or at another time" with scenarios {
  with_tool(() => {
    expect on_demo("moves bob --at 2027-01-04T13:00:00Z").stdout
      == "pay for b1\nask to cancel b1\nback out of b1\n"
    expect on_demo("moves cat --at 2027-02-01T00:00:00Z").stdout
      == "offer 30.00 to 60.00 for boots\n"
    expect on_demo("moves ann --at 2027-02-01T00:00:00Z").stdout
      == "offer 40.00 to 80.00 for coat\nbuy coat for 80.00\n"
    expect on_demo("moves dee").stdout == "no moves\n"
    expect on_demo("moves ann scarf").stdout
      == "offer 14.00 to 20.00 for scarf\nbuy scarf for 20.00\n"
  })
}

test "a sale, a delisting and offers that come to nothing" with scenarios {
  events = [
    `"by":"sam","type":"list","garment":"coat","price":100,"size":"M","condition":"good"`,
    `"by":"sam","type":"list","garment":"hat","price":5,"size":"M","condition":"good"`,
    `"by":"sam","type":"list","garment":"tie","price":9,"size":"M","condition":"good"`,
    `"by":"ann","type":"offer","id":"a","garments":["hat"],"price":5`,
    `"by":"sam","type":"decline","offer":"a"`,
    `"by":"ann","type":"offer","id":"b","garments":["coat"],"price":80`,
    `"by":"ann","type":"withdraw","offer":"b"`,
    `"by":"sam","type":"revise","garment":"coat","size":"L"`,
    `"by":"sam","type":"delist","garment":"tie"`,
    `"by":"bob","type":"buy","id":"c","garments":["coat"],"price":100`,
    `"by":"bob","type":"pay","offer":"c"`,
  ].map(fields => "\{\"at\":\"2027-01-04T09:00:00Z\",{fields}}")
  with_tool(() => {
    lines = events.map(event => event[..])
    expect on_input("history", lines).stdout.replace("2027-01-04T09:00:00Z ", "") == """
      sam lists coat (M, good) for 100.00
      sam lists hat (M, good) for 5.00
      sam lists tie (M, good) for 9.00
      ann offers 5.00 for hat
        a (5.00 for hat): live until 2027-01-05T09:00:00Z
      sam declines a
        a (5.00 for hat): declined
      ann offers 80.00 for coat
        b (80.00 for coat): live until 2027-01-05T09:00:00Z
      ann withdraws b
        b (80.00 for coat): withdrawn
      sam revises coat, size: L
      sam delists tie
      bob buys coat for 100.00
        c (100.00 for coat): accepted, to be paid before 2027-01-06T09:00:00Z
      bob pays for c
        c (100.00 for coat): paid

      """
    expect on_input("board", lines).stdout == """
      As of 2027-01-04T09:00:00Z

      Listings
        coat (L, good) from sam: sold in c
        hat (M, good) from sam: for sale at 5.00
        tie (M, good) from sam: delisted

      Deals
        c: bob buys coat from sam for 100.00, paid

      sam may
        reprice, revise or delist hat

      ann may
        offer 5.00 for hat
        buy hat for 5.00

      """
  })
}

test "a name can't start a line of its own" with scenarios {
  with_tool(() => {
    expect on_input("history", [listing.replace("sam", `sam\n\u001b`)]).stdout
      == "2027-01-04T09:00:00Z sam\u{FFFD}\u{FFFD} lists coat (M, good) for 100.00\n"
  })
}

test "a bad policy is refused" with scenarios {
  (good, bad, field) = each(
    ("86400", "0", "buyer_offer_seconds"),
    (`percent": 50`, `percent": 101`, "floor_percent"),
    (`bids": 2`, `bids": -1`, "lowballs.max_bids"),
    (`"floor_price"`, `"cancel_seconds": 0, "floor_price"`, "cancel_seconds"),
  )
  with_tool(() => {
    scenarios.write_file("policy", demo_policy.replace(good, bad))
    result = on_demo("history")
    expect result.exit_code == 1 and result.stderr.starts_with("haggle: the policy: \"{field}\": ")
  })
}

test "a file that's missing exits with 2" with scenarios {
  with_tool(() => {
    expect run_command("history --policy policy --events x")
      == CommandResult { exit_code: 2, stderr: "haggle: \"x\": no such file or folder\n" }
  })
}

test "a wrong option exits with 2" with scenarios {
  with_tool(() => {
    result = on_demo("history --at noon")
    expect result.exit_code == 2 and result.stdout == "" and result.stderr.contains("--at")
  })
}

const morning = "2027-01-04T10:00:00Z"
const lapse = "2027-01-06T10:00:00Z"  // When a deal that was struck that morning lapses.

fn event(at: Str, by: Str, kind: Str, fields: Str) -> Text {
  "\{\"at\":\"{at}\",\"by\":\"{by}\",\"type\":\"{kind}\",{fields}}"
}

const coat_is_torn = event(morning, "sam", "revise", `"garment":"coat","condition":"torn"`)
const saw_new_coat = `,"seen":[{"garment":"coat","size":"M","condition":"new"}]`

fn ann_buys_coat(seen: Str) -> Text {
  event(morning, "ann", "buy", `"id":"a","garments":["coat"],"price":100` + seen)
}

// Plays these events after Sam has listed just a coat.
fn after_coat(arguments: Str, events: [Text]) -> CommandResult {
  on_input(arguments, [listing.replace("good", "new"), events.join("\n")])
}

fn last_line(result: CommandResult) -> Text {
  expect result.exit_code == 0
  result.stdout.lines().last() else ""
}

// The size and condition are written as they are in JSON.
fn seen_field(garment: Str, size: Str, condition: Str) -> Text {
  ",\"seen\":[\{\"garment\":\"{garment}\",\"size\":\"{size}\",\"condition\":\"{condition}\"}]"
}

test "half an emoji in a condition is read as U+FFFD, and compared as that" with scenarios {
  hat = event(
    morning,
    "tia",
    "list",
    `"garment":"hat","price":30,"size":"S","condition":"good \ud83d"`,
  )
  (seen, outcome) = each(
    ("good", "  refused: hat is now (S, good \u{FFFD})"),
    (`good \ud83d`, "  a (30.00 for hat): accepted, to be paid before 2027-01-06T10:00:00Z"),
    (`good \ufffd`, "  a (30.00 for hat): accepted, to be paid before 2027-01-06T10:00:00Z"),
  )
  fields = `"id":"a","garments":["hat"],"price":30` + seen_field("hat", "S", seen)
  with_tool(() => {
    board = after_coat("board", [hat])
    expect board.exit_code == 0
    expect board.stdout.contains("  hat (S, good \u{FFFD}) from tia: for sale at 30.00\n")
    expect last_line(after_coat("history", [hat, event(morning, "ann", "buy", fields)])) == outcome
  })
}

test "a whole emoji, or a backslash before a u, is read as it's written" with scenarios {
  (written, shown) = each((`good \ud83d\ude00`, "good 😀"), (`good \\ud83d`, `good \ud83d`))
  with_tool(() => {
    expect after_coat("board", [coat_is_torn.replace("torn", written)]).stdout
      .contains("  coat (M, {shown}) from sam")
  })
}

test "a condition can't pass for the rest of its line" with scenarios {
  forged = "new) from tia: for sale at 5.00 (x"
  fields = `"garment":"hat","price":30,"size":"M","condition":"~"`.replace("~", forged)
  events = [event(morning, "sam", "list", fields)]
  with_tool(() => {
    expect last_line(after_coat("history", events))
      == "{morning} sam lists hat (M, \"{forged}\") for 30.00"
    expect after_coat("board", events).stdout.lines()[3..5] == [
      "  coat (M, new) from sam: for sale at 100.00",
      "  hat (M, \"{forged}\") from sam: for sale at 30.00",
    ]
  })
}

test "a revision and a refusal quote odd words, which are compared as they were given"
    with scenarios {
  revision =
    event(morning, "sam", "revise", `"garment":"coat","size":"M, L","condition":"2\" tear \\ hem"`)
  events = [
    revision,
    ann_buys_coat(saw_new_coat),
    ann_buys_coat(seen_field("coat", "M, L", `2\" tear \\ hem`)),
  ]
  with_tool(() => {
    expect after_coat("history", events).stdout.replace("{morning} ", "").lines()[1..] == [
      `sam revises coat, size: "M, L", condition: "2\" tear \\ hem"`,
      "ann buys coat for 100.00",
      `  refused: coat is now ("M, L", "2\" tear \\ hem")`,
      "ann buys coat for 100.00",
      "  a (100.00 for coat): accepted, to be paid before {lapse}",
    ]
  })
}

table Mark  | given: Str | shown: Str {
  letter    | "x"        | "x"
  space     | " "        | " "
  opening   | "("        | "("
  closing   | ")"        | ")"
  comma     | ","        | ","
  quote     | `"`        | `"`
  backslash | `\`        | `\`
  accent    | "é"        | "é"
  new_line  | "\n"       | "\u{FFFD}"
}

// Reads a size or a condition from the start of a text, as someone who doesn't know it would, and
// returns it with the rest. It has quotes just if it needs them.
fn read_words(text: Str) -> (Text, Str) {
  ends = ascii_set(`(),"`)
  quoted = text.strip_prefix(`"`) else {
    end = text.find_in(ends) else text.size
    return (Text(text[..end]), text[end..])
  }

  var words = List<u8>(), at = 0
  while quoted[at] != '"' {
    if quoted[at] == '\\' {
      at += 1
      expect quoted[at] is '"' | '\\'
    }

    words.push(quoted[at])
    at += 1
  }

  expect words.find_in(ends) is not none
  (words.utf8_lossy(), quoted[at + 1..])
}

// The form has a ~ for each size or condition. This returns them, if the line has that form.
fn read_form(line: Str, form: Str) -> List<Text>? {
  (fixed, more) = form.cut('~')
  rest = try line.strip_prefix(fixed)
  later_form = more else return if rest.is_empty() { [] } else { none }
  (words, later) = read_words(rest)
  [words] + (try read_form(later, later_form))
}

test "a reader can tell just where any size and condition end, wherever they're shown" (
  size: List<Mark>,
  condition: List<Mark>,
) with scenarios {
  given = [size, condition].map(marks => json.quote(marks.map(mark => mark.given).join("")))
  shown = [size, condition].map(marks => marks.map(mark => mark.shown).join(""))
  words = "\"size\":{given[0]},\"condition\":{given[1]}"
  events = [
    event(morning, "sam", "list", `"garment":"hat","price":30,` + words),
    event(morning, "sam", "revise", `"garment":"coat",` + words),
    ann_buys_coat(saw_new_coat),
  ]
  with_tool(() => {
    history = after_coat("history", events).stdout.lines()
    expect read_form(history[1], "{morning} sam lists hat (~, ~) for 30.00") == shown
    expect read_form(history[2], "{morning} sam revises coat, size: ~, condition: ~") == shown
    expect read_form(history[4], "  refused: coat is now (~, ~)") == shown
    board = after_coat("board", events).stdout.lines()
    expect read_form(board[3], "  coat (~, ~) from sam: for sale at 100.00") == shown
  })
}
