// These tests run the real main on a simulated machine.
import server/scenarios { CommandResult, run_command }

const demo_policy: [u8] = embed "../demo/policy.json"
const demo_events: [u8] = embed "../demo/events.jsonl"
const demo_history: [u8] = embed "../demo/history.txt"
const demo_board: [u8] = embed "../demo/board.txt"

const listing = `{"at":"2027-01-04T09:00:00Z","by":"sam","type":"list","garment":"coat","price":100,"size":"M","condition":"good"}`

fn with_tool(scene: fn()) {
  files = [("policy", demo_policy), ("events", demo_events)]
  scenarios.run(main, autostart: false, files: files, scene)
}

fn on_demo(arguments: Str) -> CommandResult {
  run_command("{arguments} --policy policy --events events")
}

fn on_input(arguments: Str, lines: [Str]) -> CommandResult {
  run_command("{arguments} --policy policy --events -", input: lines.join("\n"))
}

test "the demo's history" with scenarios {
  with_tool(() => {
    expect on_demo("history") == CommandResult { stdout: demo_history.utf8_lossy() }
  })
}

test "a history goes on to the time that's asked for" with scenarios {
  with_tool(() => {
    expect on_demo("history --at 2027-01-07T05:30:00Z").stdout
      == demo_history.utf8_lossy() + "2027-01-07T05:30:00Z s2 (72.50 for coat): expired\n"
  })
}

test "the demo's board" with scenarios {
  with_tool(() => {
    expect on_demo("board") == CommandResult { stdout: demo_board.utf8_lossy() }
    expect on_input("board", []) == CommandResult { stdout: "Nothing has been listed.\n" }
  })
}

test "one person's moves, now or at another time" with scenarios {
  with_tool(() => {
    expect on_demo("moves bob --at 2027-01-04T13:00:00Z").stdout == "pay for b1\n"
    expect on_demo("moves cat --at 2027-02-01T00:00:00Z").stdout
      == "offer 30.00 to 60.00 for boots\nbuy boots for 60.00\n"
    expect on_demo("moves dee").stdout == "no moves\n"
    expect on_demo("moves ann scarf").stdout
      == "offer 14.00 to 20.00 for scarf\nbuy scarf for 20.00\n"
  })
}

test "a name can't start a line of its own" with scenarios {
  with_tool(() => {
    expect on_input("history", [listing.replace("sam", `sam\n\u001b`)]).stdout
      == "2027-01-04T09:00:00Z sam\u{FFFD}\u{FFFD} lists coat (M, good) for 100.00\n"
  })
}

test "a bad event stops the replay with its line number" with scenarios {
  with_tool(() => {
    expect on_input("history", ["", listing.replace("100", "0")])
      == CommandResult { exit_code: 1, stderr: "haggle: line 2: \"price\": must be more than 0\n" }
    late = on_input("history", [listing, listing.replace("T09", "T08")])
    expect late.exit_code == 1
    expect late.stderr
      == "haggle: line 2: time goes back from 2027-01-04T09:00:00Z to 2027-01-04T08:00:00Z\n"
  })
}

test "a bad policy is refused" with scenarios {
  (good, bad, field) = each(
    ("86400", "0", "buyer_offer_seconds"),
    (`percent": 50`, `percent": 101`, "floor_percent"),
    (`bids": 2`, `bids": -1`, "lowballs.max_bids"),
  )
  with_tool(() => {
    scenarios.write_file("policy", demo_policy.replace(good, bad))
    result = on_demo("history")
    expect result.exit_code == 1 and result.stderr.starts_with("haggle: the policy: \"{field}\": ")
  })
}

test "a file that's missing exits with 2" with scenarios {
  with_tool(() => {
    expect run_command("history --policy policy --events x")
      == CommandResult { exit_code: 2, stderr: "haggle: \"x\": no such file or folder\n" }
  })
}
