// An event that's malformed or out of order stops the replay, with an error that names its line.
import server/scenarios { CommandResult }
import ./logs { buys, entry, event, lists, offers, reschedules, revises }
import ./scenes {
  coat_shop, demo_events, eleven, empty_shop, nine, on_input, shop, shop_with_deal, ten, with_tool,
}

// A command that printed nothing but this error.
fn stopped(error: Str) -> CommandResult {
  CommandResult { exit_code: 1, stderr: "haggle: {error}\n" }
}

// Some damage is harmless, so the command may also have succeeded.
fn expect_blames_only(result: CommandResult, line_number: Int) {
  if result.exit_code == 0 { return }
  expect result.exit_code == 1 and result.stderr.starts_with("haggle: line {line_number}: ")
  expect result.stderr.count("line ") == 1
}

const purchase = buys("ann", "a", ["coat"], 100)

test "a bad event stops the replay with its line number" with scenarios {
  with_tool(() => {
    expect on_input("history", "\n{lists("sam", "coat", 0).line(nine)}")
      == stopped(`line 2: "price": must be more than 0`)
    late = coat_shop.run("history", [lists("sam", "coat", 100).at("2027-01-04T08:00:00Z")])
    expect late.exit_code == 1
    expect late.stderr == "haggle: line 2: time goes back from {nine} to 2027-01-04T08:00:00Z\n"
  })
}

test "a bad event stops the replay even if it's later than `--at`" with scenarios {
  events = [
    offers("ann", "a1", ["coat"], 80),
    offers("bob", "b1", ["coat"], 0).at("2027-01-04T12:00:00Z"),
  ]
  with_tool(() => {
    expect coat_shop.run("board --at {eleven}", events)
      == stopped(`line 3: "price": must be more than 0`)
  })
}

test "a leap second that comes after the new year is out of order" with scenarios {
  new_year = "2017-01-01T00:00:00.2Z"
  events = [lists("sam", "coat", 100).at(new_year), purchase.at("2016-12-31T23:59:60.5Z")]
  with_tool(() => {
    expect empty_shop.run("board", events)
      == stopped("line 2: time goes back from {new_year} to 2016-12-31T23:59:59.999999Z")
  })
}

test "a misspelled field is reported on its own line" with scenarios {
  misspelled = event("sam", "list", `"garment":"coat","price":100,"sise":"M","condition":"good"`)
  with_tool(() => {
    expect on_input("board", "{coat_shop.log([])}\n\n{misspelled.line(nine)}")
      == stopped("line 3: sise isn't allowed here. Did you mean size?")
  })
}

test "an entry with no condition stops the replay" with scenarios {
  with_tool(() => {
    expect shop.run("board", [purchase.seeing([`{"garment":"coat","size":"M"}`])])
      == stopped(`line 3: "seen[0].condition": is needed`)
  })
}

test "a wrong field in an entry of `seen` is reported on its own line" with scenarios {
  (wrong, reason) = each(
    (
      `{"garment":"coat","size":"M","conditon":"new"}`,
      "conditon isn't allowed here. Did you mean condition?",
    ),
    (
      `{"garment":"coat","size":"M","condition":"new","colour":"red"}`,
      "the name at column 150 isn't allowed here",
    ),
  )
  with_tool(() => {
    expect coat_shop.run("board", [purchase.seeing([wrong])])
      == stopped("line 2: \"seen[0]\": {reason}")
  })
}

test "a `due` that's missing or isn't a time stops the replay" with scenarios {
  attempt = each(event("sam", "reschedule", `"offer":"b1"`), reschedules("sam", "b1", "soon"))
  with_tool(() => {
    result = shop_with_deal.run("board", [attempt])
    expect result.exit_code == 1 and result.stderr.starts_with(`haggle: line 5: "due": `)
  })
}

test "half an emoji in a name or an id stops the replay" with scenarios {
  (by, id, field) = each((`bob\ud83d`, "a", "by"), ("ann", `b\ude00`, "id"))
  plain = buys(by, id, ["coat"], 100)
  attempt = each(plain, plain.seeing([entry("coat", "M", `new \ud83d`)]))
  with_tool(() => {
    expect coat_shop.run("board", [attempt])
      == stopped("line 2: \"{field}\": has half of a surrogate pair")
  })
}

test "raw bytes that aren't UTF-8 stop the replay, even in a condition" with scenarios {
  var log = coat_shop.log([revises("sam", "coat", condition: "good 😀")]).into_bytes()
  emoji = log.find_bytes("😀") else panic("it's in the condition")
  log.remove_range(emoji + 2, emoji + 4)  // This leaves F0 9F.
  with_tool(() => {
    expect on_input("board", log) == stopped("line 2: must be JSON in UTF-8")
  })
}

test "an error names the line of the damaged event, and no other" (
  index: u8,
  position: u8,
  new_byte: u8,
) with scenarios {
  if new_byte == '\n' { return }  // That would make two lines of it.
  var lines = demo_events.utf8_lossy().lines().map(line => copy line.bytes)
  lines.truncate(1 + Int(index) % lines.size)
  edit damaged = lines[lines.size - 1]
  damaged[Int(position) % damaged.size] = new_byte
  with_tool(() => expect_blames_only(on_input("board", lines.join(['\n'])), lines.size))
}

test "damage to any byte of an event, at any depth, is blamed on that line alone" with scenarios {
  sound = each(
    purchase.seeing([entry("coat", "M", "new")]),
    purchase.seeing([entry("coat", `M\ud83d`, "new"), entry("scarf", "S", "good")]),
    reschedules("sam", "b1", "2027-01-08T18:00:00Z"),
  ).line(ten)
  stray = each("x", `"`, "\r")
  with_tool(() => {
    for at in 0..sound.size {
      damaged = sound[..at] + stray + sound[at + 1..]
      expect_blames_only(on_input("board", "{coat_shop.log([])}\n{damaged}"), 2)
    }
  })
}
