# Reviews

## 2027-01-07, at ce40e77 (after rescheduling)
One small bug, in an error message. No wrong price, deadline, move or notice was found.

### Bugs
1. **An unknown field inside `seen` is reported on two lines, and one of them is wrong.** Run `history`
   with the demo's policy on this log, whose second line has `conditon`:

       {"at":"2027-01-04T09:00:00Z","by":"sam","type":"list","garment":"coat","price":100,"size":"M","condition":"new"}
       {"at":"2027-01-04T10:00:00Z","by":"bob","type":"buy","id":"b1","garments":["coat"],"price":100,"seen":[{"garment":"coat","size":"M","conditon":"new"}]}

   The error should name line 2 alone. Line 1 is sound, and the project's own test has the rule that
   "an error names the line of the damaged event, and no other". The program exits with 1, and prints:

       haggle: line 2: "seen[0]": line 1: conditon isn't allowed here. Did you mean condition?

   An extra field in an entry, such as `"colour":"red"`, does the same.

### For the owner to decide
README.md or NOTES.md already names each of these gaps. Each was tried, and could hurt someone.

1. **A deadline can't be brought forward, though the ticket allows any `due` after the event.** Sam
   reschedules b1 to 2072 by mistake, and his correction to 2027 is refused. In 2030 the goods are still
   reserved, and Bob can still pay the old price. Unless Bob acts, Sam's only way out delists them for
   good. Allowing any `due` would let a seller make a deal lapse at will. This is NOTES.md's open
   question.
2. **A seller can drop a buyer for a better price.** Bob buys coat, and Sam backs out, lists it as
   coat2 for 150 and sells it to Ann, all in three minutes. Only the site can stop that.
3. **A garment that's left out of `seen` isn't checked.** Sam revises scarf to "torn", and Bob then
   buys coat + scarf with a `seen` for coat alone. He gets the torn scarf with no warning.
4. **A reschedule's notice is the same as a new deal's.** A site that bills on each `accepted` notice
   would bill twice. The ticket asks for just the warning that README.md has.
5. **One missed payment can shut a buyer out of a cheap garment.** With a floor of 5.00, Bob lets his
   purchase of a 3.00 sock lapse. He then has no move on it, and Sam has none that lets him have it at
   that price.
6. **A leap second can stop the whole replay.** An event at 2016-12-31T23:59:60.5Z and then one at
   2017-01-01T00:00:00.2Z are in order, but the command exits with 1, saying that time goes back.
7. **One buyer's huge bundle slows down its seller's repricing.** With a live offer on all of a shop's
   garments, repricing each of them took 2.7 seconds for 10,000 garments, and 26 for 30,000. Nothing
   limits a bundle's size.

### What was tried
- A separate model, written for this review, agreed with `history` on every refusal and notice in 600
  random logs of 600 events. They had random policies, every kind of event, many tied deadlines, and
  deals rescheduled to the very end of a request. `board --at` matched the log cut off at that time.
- Odd times, prices and policies; repeated, unknown, null and reordered fields; and names with line
  breaks, escapes and other scripts.
- Logs that were empty, cut short, doubled or not UTF-8, or had CR LF or a byte-order mark. Also pipes,
  folders, a full disk, and the command's output as its input.
- Seven shapes of log, each with 50,000 and 200,000 offers, garments or reschedules, through each
  command. Time grew about in step with size, and the slowest took 3 seconds.
- The library from another project: the first and last `Moment`, a copied `Market`, a `Replay` that
  goes on after a bad line, `finish` twice, and writing events and policies as JSON and reading them back.
