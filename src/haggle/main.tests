// The demo's reports, the options and the exit codes. The files beside this one each have the
// command's tests of one subject, and share logs.tests and scenes.tests.
import server/scenarios { CommandResult, run_command }
import ./logs { buys, declines, delists, lists, offers, pays, revises, withdraws }
import ./scenes { demo_policy, empty_shop, on_input, with_tool }

const demo_history: [u8] = embed "../../demo/history.txt"
const demo_board: [u8] = embed "../../demo/board.txt"

fn on_demo(arguments: Str) -> CommandResult {
  run_command("{arguments} --policy policy --events events")
}

test "the demo's history" with scenarios {
  with_tool(() => {
    expect on_demo("history") == CommandResult { stdout: demo_history.utf8_lossy() }
  })
}

test "a history goes on to the time that's asked for" with scenarios {
  with_tool(() => {
    expect on_demo("history --at 2027-01-07T05:30:00Z").stdout
      == demo_history.utf8_lossy() + "2027-01-07T05:30:00Z s2 (72.50 for coat): expired\n"
  })
}

test "the demo's board" with scenarios {
  with_tool(() => {
    expect on_demo("board") == CommandResult { stdout: demo_board.utf8_lossy() }
    expect on_input("board", []) == CommandResult { stdout: "Nothing has been listed.\n" }
  })
}

test "one person's moves, now or at another time" with scenarios {
  with_tool(() => {
    expect on_demo("moves bob --at 2027-01-04T13:00:00Z").stdout
      == "pay for b1\nask to cancel b1\nback out of b1\n"
    expect on_demo("moves cat --at 2027-02-01T00:00:00Z").stdout
      == "offer 30.00 to 60.00 for boots\n"
    expect on_demo("moves ann --at 2027-02-01T00:00:00Z").stdout
      == "offer 40.00 to 80.00 for coat\nbuy coat for 80.00\n"
    expect on_demo("moves dee").stdout == "no moves\n"
    expect on_demo("moves ann scarf").stdout
      == "offer 14.00 to 20.00 for scarf\nbuy scarf for 20.00\n"
  })
}

test "a sale, a delisting and offers that come to nothing" with scenarios {
  events = [
    lists("sam", "coat", 100, "M", "good"),
    lists("sam", "hat", 5, "M", "good"),
    lists("sam", "tie", 9, "M", "good"),
    offers("ann", "a", ["hat"], 5),
    declines("sam", "a"),
    offers("ann", "b", ["coat"], 80),
    withdraws("ann", "b"),
    revises("sam", "coat", size: "L"),
    delists("sam", "tie"),
    buys("bob", "c", ["coat"], 100),
    pays("bob", "c"),
  ]
  with_tool(() => {
    expect empty_shop.story(events).join("\n") == """
      sam lists coat (M, good) for 100.00
      sam lists hat (M, good) for 5.00
      sam lists tie (M, good) for 9.00
      ann offers 5.00 for hat
        a (5.00 for hat): live until 2027-01-05T10:00:00Z
      sam declines a
        a (5.00 for hat): declined
      ann offers 80.00 for coat
        b (80.00 for coat): live until 2027-01-05T10:00:00Z
      ann withdraws b
        b (80.00 for coat): withdrawn
      sam revises coat, size: L
      sam delists tie
      bob buys coat for 100.00
        c (100.00 for coat): accepted, to be paid before 2027-01-06T10:00:00Z
      bob pays for c
        c (100.00 for coat): paid
      """
    expect empty_shop.report("board", events) == """
      As of 2027-01-04T10:00:00Z

      Listings
        coat (L, good) from sam: sold in c
        hat (M, good) from sam: for sale at 5.00
        tie (M, good) from sam: delisted

      Deals
        c: bob buys coat from sam for 100.00, paid

      sam may
        reprice, revise or delist hat

      ann may
        offer 5.00 for hat
        buy hat for 5.00

      """
  })
}

test "a bad policy is refused" with scenarios {
  (good, bad, field) = each(
    ("86400", "0", "buyer_offer_seconds"),
    (`percent": 50`, `percent": 101`, "floor_percent"),
    (`bids": 2`, `bids": -1`, "lowballs.max_bids"),
    (`"floor_price"`, `"cancel_seconds": 0, "floor_price"`, "cancel_seconds"),
  )
  with_tool(() => {
    scenarios.write_file("policy", demo_policy.replace(good, bad))
    result = on_demo("history")
    expect result.exit_code == 1 and result.stderr.starts_with("haggle: the policy: \"{field}\": ")
  })
}

test "a file that's missing exits with 2" with scenarios {
  with_tool(() => {
    expect run_command("history --policy policy --events x")
      == CommandResult { exit_code: 2, stderr: "haggle: \"x\": no such file or folder\n" }
  })
}

test "a wrong option exits with 2" with scenarios {
  with_tool(() => {
    result = on_demo("history --at noon")
    expect result.exit_code == 2 and result.stdout == "" and result.stderr.contains("--at")
  })
}
