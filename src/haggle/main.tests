// These tests run the real main on a simulated machine.
import server/scenarios { CommandResult, run_command }

const demo_policy: [u8] = embed "../../demo/policy.json"
const demo_events: [u8] = embed "../../demo/events.jsonl"
const demo_history: [u8] = embed "../../demo/history.txt"
const demo_board: [u8] = embed "../../demo/board.txt"

const listing = `{"at":"2027-01-04T09:00:00Z","by":"sam","type":"list","garment":"coat","price":100,"size":"M","condition":"good"}`

fn with_tool(scene: fn()) {
  files = [("policy", demo_policy), ("events", demo_events)]
  scenarios.run(main, autostart: false, files: files, scene)
}

fn on_demo(arguments: Str) -> CommandResult {
  run_command("{arguments} --policy policy --events events")
}

fn on_input(arguments: Str, lines: [Str]) -> CommandResult {
  run_command("{arguments} --policy policy --events -", input: lines.join("\n"))
}

test "the demo's history" with scenarios {
  with_tool(() => {
    expect on_demo("history") == CommandResult { stdout: demo_history.utf8_lossy() }
  })
}

test "a history goes on to the time that's asked for" with scenarios {
  with_tool(() => {
    expect on_demo("history --at 2027-01-07T05:30:00Z").stdout
      == demo_history.utf8_lossy() + "2027-01-07T05:30:00Z s2 (72.50 for coat): expired\n"
  })
}

test "the demo's board" with scenarios {
  with_tool(() => {
    expect on_demo("board") == CommandResult { stdout: demo_board.utf8_lossy() }
    expect on_input("board", []) == CommandResult { stdout: "Nothing has been listed.\n" }
  })
}

test "one person's moves, now or at another time" with scenarios {
  with_tool(() => {
    expect on_demo("moves bob --at 2027-01-04T13:00:00Z").stdout == "pay for b1\n"
    expect on_demo("moves cat --at 2027-02-01T00:00:00Z").stdout
      == "offer 30.00 to 60.00 for boots\nbuy boots for 60.00\n"
    expect on_demo("moves dee").stdout == "no moves\n"
    expect on_demo("moves ann scarf").stdout
      == "offer 14.00 to 20.00 for scarf\nbuy scarf for 20.00\n"
  })
}

test "a sale, a delisting and offers that come to nothing" with scenarios {
  events = [
    `"by":"sam","type":"list","garment":"coat","price":100,"size":"M","condition":"good"`,
    `"by":"sam","type":"list","garment":"hat","price":5,"size":"M","condition":"good"`,
    `"by":"sam","type":"list","garment":"tie","price":9,"size":"M","condition":"good"`,
    `"by":"ann","type":"offer","id":"a","garments":["hat"],"price":5`,
    `"by":"sam","type":"decline","offer":"a"`,
    `"by":"ann","type":"offer","id":"b","garments":["coat"],"price":80`,
    `"by":"ann","type":"withdraw","offer":"b"`,
    `"by":"sam","type":"revise","garment":"coat","size":"L"`,
    `"by":"sam","type":"delist","garment":"tie"`,
    `"by":"bob","type":"buy","id":"c","garments":["coat"],"price":100`,
    `"by":"bob","type":"pay","offer":"c"`,
  ].map(fields => "\{\"at\":\"2027-01-04T09:00:00Z\",{fields}}")
  with_tool(() => {
    lines = events.map(event => event[..])
    expect on_input("history", lines).stdout.replace("2027-01-04T09:00:00Z ", "") == """
      sam lists coat (M, good) for 100.00
      sam lists hat (M, good) for 5.00
      sam lists tie (M, good) for 9.00
      ann offers 5.00 for hat
        a (5.00 for hat): live until 2027-01-05T09:00:00Z
      sam declines a
        a (5.00 for hat): declined
      ann offers 80.00 for coat
        b (80.00 for coat): live until 2027-01-05T09:00:00Z
      ann withdraws b
        b (80.00 for coat): withdrawn
      sam revises coat, size: L
      sam delists tie
      bob buys coat for 100.00
        c (100.00 for coat): accepted, to be paid before 2027-01-06T09:00:00Z
      bob pays for c
        c (100.00 for coat): paid

      """
    expect on_input("board", lines).stdout == """
      As of 2027-01-04T09:00:00Z

      Listings
        coat (L, good) from sam: sold in c
        hat (M, good) from sam: for sale at 5.00
        tie (M, good) from sam: delisted

      Deals
        c: bob buys coat from sam for 100.00, paid

      sam may
        reprice, revise or delist hat

      ann may
        offer 5.00 for hat
        buy hat for 5.00

      """
  })
}

test "times are shown in UTC, and stop at the end of the year 9999" with scenarios {
  bid = `{"at":"9999-12-31T12:00:00+02:00","by":"ann","type":"offer","id":"a","garments":["coat"],"price":80}`
  with_tool(() => {
    expect on_input("history", [listing, bid]).stdout.lines()[1..] == [
      "9999-12-31T10:00:00Z ann offers 80.00 for coat",
      "  a (80.00 for coat): live until 9999-12-31T23:59:59.999999999Z",
    ]
  })
}

test "a name can't start a line of its own" with scenarios {
  with_tool(() => {
    expect on_input("history", [listing.replace("sam", `sam\n\u001b`)]).stdout
      == "2027-01-04T09:00:00Z sam\u{FFFD}\u{FFFD} lists coat (M, good) for 100.00\n"
  })
}

test "a bad event stops the replay with its line number" with scenarios {
  with_tool(() => {
    expect on_input("history", ["", listing.replace("100", "0")])
      == CommandResult { exit_code: 1, stderr: "haggle: line 2: \"price\": must be more than 0\n" }
    late = on_input("history", [listing, listing.replace("T09", "T08")])
    expect late.exit_code == 1
    expect late.stderr
      == "haggle: line 2: time goes back from 2027-01-04T09:00:00Z to 2027-01-04T08:00:00Z\n"
  })
}

test "a misspelled field is reported on its own line" with scenarios {
  with_tool(() => {
    stderr = "haggle: line 3: sise isn't allowed here. Did you mean size?\n"
    expect on_input("board", [listing, "", listing.replace("size", "sise")])
      == CommandResult { exit_code: 1, stderr }
  })
}

test "an error names the line of the damaged event, and no other" (
  event: u8,
  position: u8,
  new_byte: u8,
) with scenarios {
  if new_byte == '\n' { return }  // That would make two lines of it.
  var lines = demo_events.utf8_lossy().lines().map(line => copy line.bytes)
  lines.truncate(1 + Int(event) % lines.size)
  edit damaged = lines[lines.size - 1]
  damaged[Int(position) % damaged.size] = new_byte
  with_tool(() => {
    result = run_command("board --policy policy --events -", input: lines.join(['\n']))
    if result.exit_code != 0 {
      expect result.exit_code == 1 and result.stderr.starts_with("haggle: line {lines.size}: ")
      expect result.stderr.count("line ") == 1
    }
  })
}

test "a bad policy is refused" with scenarios {
  (good, bad, field) = each(
    ("86400", "0", "buyer_offer_seconds"),
    (`percent": 50`, `percent": 101`, "floor_percent"),
    (`bids": 2`, `bids": -1`, "lowballs.max_bids"),
  )
  with_tool(() => {
    scenarios.write_file("policy", demo_policy.replace(good, bad))
    result = on_demo("history")
    expect result.exit_code == 1 and result.stderr.starts_with("haggle: the policy: \"{field}\": ")
  })
}

test "a file that's missing exits with 2" with scenarios {
  with_tool(() => {
    expect run_command("history --policy policy --events x")
      == CommandResult { exit_code: 2, stderr: "haggle: \"x\": no such file or folder\n" }
  })
}

test "a wrong option exits with 2" with scenarios {
  with_tool(() => {
    result = on_demo("history --at noon")
    expect result.exit_code == 2 and result.stdout == "" and result.stderr.contains("--at")
  })
}
