# Notes

## Open questions
There are none.

## Rules that must always hold
They take it that saved data isn't cut short afterward.

1. A label is only ever sent a price whose window holds that moment, however slow the disk is. It's
   told when that price stops applying, so it needn't show it a moment longer, even if it's offline.
2. A label that reconnects is corrected before it's sent anything else. While there's a place to
   spare and no save hangs, that's prompt, even if labels come back together, memory is too full for
   edits, or the server has had many connections before.
3. An acknowledgment confirms only the push whose number it carries. No number is used twice, so an
   old one never confirms a newer push.
4. A label on record that may be showing the wrong thing is in `BEHIND`, through any restart, unless
   it's waiting for a place. A label leaves the record only by `FORGET`, or by acknowledging a blank
   while it's removed.
5. Only staff can change a price.
6. An edit to prices or a rename happens whole or not at all, through any dropped connection, crash
   or full disk, and no label or listing sees it partly done. One that was answered with OK survives
   a restart, a crash or a power failure.
7. What a label should show, now or later, is never changed by forgetting old prices, by a rename,
   or by loading a promotion under a new name and then withdrawing it.
8. `SET` never replaces a promotion's price, and `CANCEL` never finds one. Loading never replaces a
   price from `SET` or from another promotion. A rename never merges two products.
9. Ended promotions don't pile up in the saved data, and never leave staff stuck with no way to
   change a price.
10. Every listing is answered in full, or else with just `ERR unavailable`, and leaves its
    connection open.
11. Data that an earlier build saved at a clean stop still opens, with the same prices and labels.
    With memory nearly full, a stop may not save that.

## Other rules

### Connections
- A connection is closed if it doesn't sign in within 10 seconds, or if neither side sends anything
  for 10 minutes. A label's `HELLO` counts from when it arrives, however late it's read.
- Up to 100 staff connections can be open.
- A label's new connection resets its old one. While the new one is open, a late `HELLO` on an older
  one is turned away.
- A wrong token or a bad line closes a label's connection with no reply, and the server logs why.
  So does a name that staff couldn't assign, or sending over 4 KB that the server has yet to read.
  The lines before that still count, so a label that has signed in is still corrected.

### Pushes
- An edit reaches connected labels at the start of the next second.
- A label gets a new push each time that it connects, even if it reports the right price. It's out
  of date if its amount is right but its end isn't.
- A push isn't repeated on the same connection, and waits for its acknowledgment until a newer one
  replaces it. An acknowledgment that comes on another connection is ignored.
- If a price ends while its push is being saved, the label is blanked, and then gets the next price.
- A label that isn't on record is blanked, and is disconnected once the disk is working. One that's
  removed or forgotten while it's offline keeps its display until that ends, or until it connects.
- A removed label gets a new blank even if it has yet to acknowledge an earlier one. Until that new
  one replaces it, acknowledging the earlier one counts. Removing it again sends nothing more.
- While the disk is full, labels get their displays with the number 0. While its syncs fail, a
  label that connects is blanked. Each gets a recorded push once the disk works again. Until then it
  stays in `BEHIND`, as `unacknowledged` if its record looks right, or as `unheard` after a restart.

### Staff's commands
- `PRICE` is no record of the past, since ended prices are forgotten.
- `SCHEDULE` lists prices with the same start in the order in which they were set or loaded, which
  needn't be their rank. It can list over 1,000, since a load forgets no price from `SET`.
- A `SET` that corrects a regular price's amount counts that price among the two that it keeps.
- A `SET` or a `PROMOTE` whose name and time are both bad gets `bad_time`. A product line with
  several faults gets the first of `bad_name`, `bad_amount` and `duplicate`.
- In `PROMOTE`, a `from` of `now` is when its first line was read. Whether its window has ended is
  judged after its last line. Each line has as long to arrive as any command does.
- A price from `SET` that has ended keeps its product in use until it's canceled or forgotten. An
  ended promotion's doesn't, and a rename to that name forgets just its line in the promotion.
- `SET`, `PROMOTE`, `RENAME` and `ASSIGN` are refused once memory is at 70% of its limit. It counts
  as short, which starts a sweep, within 6 MB of that, or when an edit finds no memory. That edit is
  then tried again, and the sweep stands even if it's refused.
