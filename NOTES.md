# Notes

## Open questions
There are none.

## Rules that must always hold
They take it that saved data isn't cut short afterward. If it is, it can open without its last
edits.

1. A label is only ever sent a price whose window holds that moment, and never one that has ended,
   however slow the disk is.
2. A label is told when its price stops applying, so it needn't show it a moment longer, even if
   it's offline by then.
3. A label that reconnects is corrected before it's sent anything else.
4. An acknowledgment confirms only the push whose number it carries. No number is used twice, so an
   old one never confirms a newer push.
5. A label on record that may be showing the wrong thing is in `BEHIND`, through any restart. A
   label leaves the record only by `FORGET`, or by acknowledging a blank while it's removed. But the
   server can't know of a label that's waiting for a place, which may still be listed as `current`.
6. A schedule edit that was answered with OK survives a restart, a crash or a power failure.
7. Only staff can change a price.
8. Forgetting old prices never changes what a product costs, now or later.
9. Data that an earlier build saved at a clean stop still opens, with the same prices and labels.
   With memory nearly full, a stop may not save that.
10. While there's a place to spare and no save hangs, labels that come back together are corrected
    promptly, however many connections the server has had before.
11. A promotion is loaded, replaced or withdrawn whole or not at all, through any dropped
    connection, crash or full disk. No label or listing sees it partly done, and one that was
    answered with OK survives. Its lines are as many as its count says, even if more follow.
12. Loading a promotion under a new name and then withdrawing it leaves every product costing what
    it would have, now and later.
13. `SET` never replaces a promotion's price, and `CANCEL` never finds one. Loading never replaces a
    price from `SET` or from another promotion.
14. Ended promotions don't pile up in the saved data, and never leave staff stuck with no way to
    change a price.
15. A rename happens whole or not at all, through any crash or full disk, and one that was answered
    with OK survives. It never merges two products.
16. A rename never changes what any label should show, now or later.
17. Labels within the limit that README.md states are corrected, even while memory is too full for
    edits.
18. Every listing is answered in full, or else with just `ERR unavailable`, and leaves its
    connection open.

## Other rules
- Where windows overlap, a price with an end beats one without, so a new regular price can't cut an
  advertised discount short. After that the later start wins, and then the sooner end. The cheaper
  price only gets a preference between promotions with the same window.
- Labels keep time. Each has a clock, and blanks itself at the moment that came with its price.
- Staff and labels each need a token. Any label token works for any label, and any staff token for
  any command.
- The server's clock is trusted.
- A label gets a new push each time that it connects, even if it reports the right price. A report
  that can't be read counts as `unknown`.
- An edit reaches connected labels at the start of the next second. While a save hangs, every push
  waits.
- A label is out of date if its amount is right but its end isn't.
- A push isn't repeated on the same connection, and waits for its acknowledgment until a newer one
  replaces it. An acknowledgment of the replaced one is ignored, and so is one that comes on another
  connection.
- A label's new connection resets its old one. While the new one is open, a late `HELLO` on an older
  one is turned away.
- A label that isn't on record is blanked, and is disconnected once the disk is working. One that's
  removed or forgotten while it's offline keeps its display until that ends, or until it connects.
- A removed label gets a new blank even if it has yet to acknowledge an earlier one. Until that new
  one replaces it, acknowledging the earlier one counts. Removing it again sends nothing more.
- A wrong token or a bad line closes a label's connection with no reply, and the server logs why.
  So does a name that staff couldn't assign, or sending over 4 KB that the server has yet to read.
  The lines before that still count, so a label that has signed in is still corrected.
- A connection is closed if it doesn't sign in within 10 seconds, or if neither side sends anything
  for 10 minutes. A label's `HELLO` counts from when it arrives, however late it's read. Up to 100
  staff connections can be open. A label that finds no place waits for one, which can take those
  10 minutes.
- If a price ends while its push is being saved, the label is blanked, and then gets the next price.
- While the disk is full, labels get their displays with the number 0. While its syncs fail, a
  label that connects is blanked. Each gets a recorded push once the disk works again. Until then it
  stays on the staff's list, as `unacknowledged` if its record looks right, or as `unheard` after a
  restart. A disk that can be neither written nor read ends the server, and labels get no blank.
- Setting a price forgets that product's prices from `SET` that have ended, so `PRICE` is no record
  of the past. Loading or withdrawing a promotion forgets every promotion that has ended, whole, and
  forgets no price from `SET`. So `SCHEDULE` can list over 1,000 prices, if some no longer count.
- Ended promotions are also forgotten while memory is short. That's when it's within 6 MB of the
  70% of its limit at which edits are refused, or when an edit finds no memory. That edit is then
  tried again, and they stay forgotten even if it's refused.
- A `SET` that corrects a regular price's amount counts that price among the two that it keeps.
- In `PROMOTE`, a `from` of `now` is when its first line was read. Whether its window has ended is
  judged after its last line. Each line has as long to arrive as any command does.
- As with `SET`, a `PROMOTE` whose name and time are both bad gets `bad_time`. A product line with
  several faults gets the first of `bad_name`, `bad_amount` and `duplicate`.
- `SCHEDULE` lists prices with the same start in the order in which they were set or loaded, which
  needn't be their rank.
- A rename takes the product's line in each promotion with it, so `PROMOTION` lists the new name and
  `WITHDRAW` takes the price from there. Loading that promotion again goes by the names as sent.
- A price from `SET` that has ended keeps its product in use, since `SCHEDULE` lists it until it's
  canceled or forgotten. An ended promotion's doesn't. A rename to such a name forgets just that
  name's line in the promotion, so no other product's prices change.
- When memory is short, `RENAME` is refused as `SET` is, since a longer name takes more room.
