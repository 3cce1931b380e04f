// Names, sizes and conditions that could be misread, or could mislead the reader of a report.
import json
import server/scenarios
import ./logs { buys, entry, lists, revises }
import ./scenes { coat_shop, empty_shop, lapse, with_tool }

const buys_new_coat = buys("ann", "a", ["coat"], 100).seeing([entry("coat", "M", "new")])

test "a name can't start a line of its own" with scenarios {
  with_tool(() => {
    expect empty_shop.report("history", [lists(`sam\n\u001b`, "coat", 100)])
      == "2027-01-04T10:00:00Z sam\u{FFFD}\u{FFFD} lists coat (M, new) for 100.00\n"
  })
}

test "half an emoji in a condition is read as U+FFFD, and compared as that" with scenarios {
  with_hat = coat_shop.then([lists("tia", "hat", 30, "S", `good \ud83d`)])
  (seen, outcome) = each(
    ("good", "  refused: hat is now (S, good \u{FFFD})"),
    (`good \ud83d`, "  a (30.00 for hat): accepted, to be paid before 2027-01-06T10:00:00Z"),
    (`good \ufffd`, "  a (30.00 for hat): accepted, to be paid before 2027-01-06T10:00:00Z"),
  )
  with_tool(() => {
    expect with_hat.report("board", [])
      .contains("  hat (S, good \u{FFFD}) from tia: for sale at 30.00\n")
    expect with_hat.story([buys("ann", "a", ["hat"], 30).seeing([entry("hat", "S", seen)])])
      == ["ann buys hat for 30.00", outcome]
  })
}

test "a whole emoji, or a backslash before a u, is read as it's written" with scenarios {
  (written, shown) = each((`good \ud83d\ude00`, "good 😀"), (`good \\ud83d`, `good \ud83d`))
  with_tool(() => {
    expect coat_shop.report("board", [revises("sam", "coat", condition: written)])
      .contains("  coat (M, {shown}) from sam")
  })
}

test "a condition can't pass for the rest of its line" with scenarios {
  forged = "new) from tia: for sale at 5.00 (x"
  events = [lists("sam", "hat", 30, "M", forged)]
  with_tool(() => {
    expect coat_shop.story(events) == ["sam lists hat (M, \"{forged}\") for 30.00"]
    expect coat_shop.report("board", events).lines()[2..5] == [
      "Listings",
      "  coat (M, new) from sam: for sale at 100.00",
      "  hat (M, \"{forged}\") from sam: for sale at 30.00",
    ]
  })
}

test "a revision and a refusal quote odd words, which are compared as they were given"
    with scenarios {
  (size, condition) = ("M, L", `2\" tear \\ hem`)
  events = [
    revises("sam", "coat", size, condition),
    buys_new_coat,
    buys("ann", "a", ["coat"], 100).seeing([entry("coat", size, condition)]),
  ]
  with_tool(() => {
    expect coat_shop.story(events) == [
      `sam revises coat, size: "M, L", condition: "2\" tear \\ hem"`,
      "ann buys coat for 100.00",
      `  refused: coat is now ("M, L", "2\" tear \\ hem")`,
      "ann buys coat for 100.00",
      "  a (100.00 for coat): accepted, to be paid before {lapse}",
    ]
  })
}

table Mark  | given: Str | shown: Str {
  letter    | "x"        | "x"
  space     | " "        | " "
  opening   | "("        | "("
  closing   | ")"        | ")"
  comma     | ","        | ","
  quote     | `"`        | `"`
  backslash | `\`        | `\`
  accent    | "é"        | "é"
  new_line  | "\n"       | "\u{FFFD}"
}

// Reads a size or a condition from the start of a text, as someone who doesn't know it would, and
// returns it with the rest. It has quotes just if it needs them.
fn read_words(text: Str) -> (Text, Str) {
  ends = ascii_set(`(),"`)
  quoted = text.strip_prefix(`"`) else {
    end = text.find_in(ends) else text.size
    return (Text(text[..end]), text[end..])
  }

  var words = List<u8>(), at = 0
  while quoted[at] != '"' {
    if quoted[at] == '\\' {
      at += 1
      expect quoted[at] is '"' | '\\'
    }

    words.push(quoted[at])
    at += 1
  }

  expect words.find_in(ends) is not none
  (words.utf8_lossy(), quoted[at + 1..])
}

// The form has a ~ for each size or condition. This returns them, if the line has that form.
fn read_form(line: Str, form: Str) -> List<Text>? {
  (fixed, more) = form.cut('~')
  rest = try line.strip_prefix(fixed)
  later_form = more else return if rest.is_empty() { [] } else { none }
  (words, later) = read_words(rest)
  [words] + (try read_form(later, later_form))
}

// The marks as they're written between a JSON string's quotes.
fn escaped(marks: [Mark]) -> Text {
  quoted = json.quote(marks.map(mark => mark.given).join(""))
  quoted[1..quoted.size - 1]
}

test "a reader can tell just where any size and condition end, wherever they're shown" (
  size: List<Mark>,
  condition: List<Mark>,
) with scenarios {
  shown = [size, condition].map(marks => marks.map(mark => mark.shown).join(""))
  events = [
    lists("sam", "hat", 30, escaped(size), escaped(condition)),
    revises("sam", "coat", escaped(size), escaped(condition)),
    buys_new_coat,
  ]
  with_tool(() => {
    story = coat_shop.story(events)
    expect read_form(story[0], "sam lists hat (~, ~) for 30.00") == shown
    expect read_form(story[1], "sam revises coat, size: ~, condition: ~") == shown
    expect read_form(story[3], "  refused: coat is now (~, ~)") == shown
    board = coat_shop.report("board", events).lines()
    expect read_form(board[3], "  coat (~, ~) from sam: for sale at 100.00") == shown
  })
}
