# Reviews

## 2027-01-07, at ce40e77 (after rescheduling)
One small bug, in an error message. No wrong price, deadline, move or notice was found.

### Bugs
1. **An unknown field inside `seen` is reported on two lines, and one of them is wrong.** Run `history`
   with the demo's policy on this log, whose second line has `conditon`:

       {"at":"2027-01-04T09:00:00Z","by":"sam","type":"list","garment":"coat","price":100,"size":"M","condition":"new"}
       {"at":"2027-01-04T10:00:00Z","by":"bob","type":"buy","id":"b1","garments":["coat"],"price":100,"seen":[{"garment":"coat","size":"M","conditon":"new"}]}

   The error should name line 2 alone. Line 1 is sound, and the project's own test has the rule that
   "an error names the line of the damaged event, and no other". The program exits with 1, and prints:

       haggle: line 2: "seen[0]": line 1: conditon isn't allowed here. Did you mean condition?

   An extra field in an entry, such as `"colour":"red"`, does the same.

### For the owner to decide
README.md or NOTES.md already names each of these gaps. Each was tried, and could hurt someone.

1. **A deadline can't be brought forward, though the ticket allows any `due` after the event.** Sam
   reschedules b1 to 2072 by mistake, and his correction to 2027 is refused. In 2030 the goods are still
   reserved, and Bob can still pay the old price. Unless Bob acts, Sam's only way out delists them for
   good. Allowing any `due` would let a seller make a deal lapse at will. This is NOTES.md's open
   question.
2. **A seller can drop a buyer for a better price.** Bob buys coat, and Sam backs out, lists it as
   coat2 for 150 and sells it to Ann, all in three minutes. Only the site can stop that.
3. **A garment that's left out of `seen` isn't checked.** Sam revises scarf to "torn", and Bob then
   buys coat + scarf with a `seen` for coat alone. He gets the torn scarf with no warning.
4. **A reschedule's notice is the same as a new deal's.** A site that bills on each `accepted` notice
   would bill twice. The ticket asks for just the warning that README.md has.
5. **One missed payment can shut a buyer out of a cheap garment.** With a floor of 5.00, Bob lets his
   purchase of a 3.00 sock lapse. He then has no move on it, and Sam has none that lets him have it at
   that price.
6. **A leap second can stop the whole replay.** An event at 2016-12-31T23:59:60.5Z and then one at
   2017-01-01T00:00:00.2Z are in order, but the command exits with 1, saying that time goes back.
7. **One buyer's huge bundle slows down its seller's repricing.** With a live offer on all of a shop's
   garments, repricing each of them took 2.7 seconds for 10,000 garments, and 26 for 30,000. Nothing
   limits a bundle's size.

### What was tried
- A separate model, written for this review, agreed with `history` on every refusal and notice in 600
  random logs of 600 events. They had random policies, every kind of event, many tied deadlines, and
  deals rescheduled to the very end of a request. `board --at` matched the log cut off at that time.
- Odd times, prices and policies; repeated, unknown, null and reordered fields; and names with line
  breaks, escapes and other scripts.
- Logs that were empty, cut short, doubled or not UTF-8, or had CR LF or a byte-order mark. Also pipes,
  folders, a full disk, and the command's output as its input.
- Seven shapes of log, each with 50,000 and 200,000 offers, garments or reschedules, through each
  command. Time grew about in step with size, and the slowest took 3 seconds.
- The library from another project: the first and last `Moment`, a copied `Market`, a `Replay` that
  goes on after a bad line, `finish` twice, and writing events and policies as JSON and reading them back.

## 2027-01-07, at a5c21f1 (a second look, where the first didn't)
No new bug. The one above is still there.

### For the owner to decide
These are besides the seven above. Each was tried with the demo's policy. The first five follow from
README.md or NOTES.md, and the last is a cost that neither gives.

1. **A buyer can wipe out rival offers for free.** Ann offers 95 for a coat that's listed at 100. Bob
   buys it, backs out in the same second and offers 70. Ann's offer stays void, so Sam can accept only
   Bob's. All that Bob loses is the right to buy it outright.
2. **A flaw that's found while a garment is reserved can't be recorded.** Bob buys coat, and Sam's
   revision to "torn" is refused. If Bob backs out, it's on sale again at once as "new", and Ann's
   purchase goes through even with `seen`. If Bob pays instead, that ends Sam's request to cancel, and
   without `cancel_seconds` the sale is final.
3. **A late payment is only refused.** Bob's `pay` arrives at the deadline, and Ann then buys the coat.
   If the site had already taken his money, no notice tells it to give that back.
4. **One seller's text can stop everyone's reports, or mislead their reader.** A `condition` that's cut
   off in the middle of an emoji, as in `"good \ud83d"`, makes `board` print nothing and exit with 1.
   The error has the right line, but calls the field `"*"`. A `condition` of
   `new) from tia: for sale at 5.00 (x` is printed as it is, ahead of the true seller and price.
5. **Correcting a price upward leaves the seller's counteroffer binding.** Sam lists coat at 10 by
   mistake, counters with 9, and reprices it to 100. Bob accepts, and has it for 9. Sam has to remember
   to withdraw.
6. **`moves` slows down with all that a person has ever sold, even when it returns nothing.** A caller
   that asked for the seller's moves after each sale took 5 seconds for 5,000 sales and 99 for 20,000,
   or about 10 ms a call by the end. Without that call, 200,000 sales took 1 second.

### What was tried
- `board` and `moves`, on 22,000 boards from 250 random logs and policies. The offers, deals and held
  garments matched a copy kept from the history's notices alone, as a site would keep one. Each of
  12,000 printed moves was allowed when sent back, with prices at the ends of their ranges, and each of
  5,000 prices a cent outside was refused.
- The command line: names that look like options, commands or numbers, repeated options, and 17 forms
  of `--at`.
- Input as other programs write it: escapes in each name and value, exponents, float noise, half an
  emoji, JSON inside a description, two events on a line, runs of NUL, deep nesting, 16 forms of `due`,
  and misspelled or huge policy fields.
- Thirteen more shapes of large log, through `history` and `board`, such as long ids that are nearly
  alike, 200,000 bundles of the same 20 garments, one endless negotiation and huge lines. Time grew in
  step with size, and the slowest took 5 seconds. README.md's table of costs still holds for time.
- The library from another project: an event played after `finish`, and moves asked for between actions.
