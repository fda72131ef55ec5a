# Shelf Label Pusher

This server keeps a grocery's electronic shelf labels showing the right prices. Staff schedule
prices ahead of time, one by one or as a whole flyer. Each label keeps a connection open, and the
server pushes it its price with the moment that the price stops applying. A label that drops off the
network is corrected as soon as it's back, and staff can list the labels that are behind.

## Trying it
Build the server and start it. It listens on one port for staff and on another for labels, each with
tokens of its own, and saves everything in the folder `data`.

    stet build
    export STAFF_TOKENS=pricing:9f2c4e6a8b0d1f3e5a7c LABEL_TOKENS=shelves:1b3d5f7a9c2e4d6f8a0b
    tmp/main --staff 127.0.0.1:7000 --labels 127.0.0.1:7001 --data data

Both ports speak lines of text over plain TCP, so you can connect with a tool such as
`nc 127.0.0.1 7000`. You then have 10 seconds to sign in, with the part of a token after its colon.

This example needs only Bash. Paste it into a second terminal, where it prints what's in the
comments. First, staff connect as number 3, schedule a price and a discount, and assign a label:

    say() { echo "$2" >&"$1"; while read -r -t 1 reply <&"$1"; do echo "$reply"; done; }

    exec 3<>/dev/tcp/127.0.0.1/7000; say 3 'AUTH 9f2c4e6a8b0d1f3e5a7c'
    # OK
    say 3 'SET milk 1.99 now never'
    # OK
    say 3 'SET milk 1.49 2090-06-01T00:00:00Z 2090-06-03T00:00:00Z'
    # OK
    say 3 'ASSIGN a1 milk'
    # OK

Then that label connects as number 4, showing a price that has ended. It's told the right one, and
staff see that it's behind until it acknowledges that push:

    exec 4<>/dev/tcp/127.0.0.1/7001; say 4 'HELLO a1 1b3d5f7a9c2e4d6f8a0b 0.99 2026-12-24T18:00:00Z'
    # SHOW 1 1.99 2090-06-01T00:00:00Z
    say 3 'BEHIND'
    # OK 1
    # a1 milk unacknowledged,out_of_date 0.99 2026-12-24T18:00:00Z
    say 4 'ACK 1'
    say 3 'BEHIND'
    # OK 0

Ctrl-C in the first terminal stops the server.

## The protocols
A name has up to 64 letters, digits and `-_.:`. An amount always has two decimal places, and is at
most 999999.99. A time is RFC 3339, in whole seconds. A window includes `from` and excludes `until`,
which may be `never`. A *display* is `blank`, or an amount and the time when it stops applying.

### Staff
The first line is `AUTH token`. A listing is `OK n` and then n lines. `from` and `time` may be `now`.

| Command | What it does |
|-|-|
| `SET product amount from until` | Schedules a price, in place of any from `SET` with the same window |
| `CANCEL product from until` | Withdraws the price from `SET` with that window |
| `SCHEDULE product` | Lists `amount from until`, with the promotion's name as a fourth word if it's from one |
| `PRICE product time` | Answers `OK display` |
| `PROMOTE name from until count` | Loads a promotion from the `count` lines of `product amount` that follow, in place of any with that name |
| `PROMOTIONS` | Lists `name from until count`, by name |
| `PROMOTION name` | Lists `product amount notes`, by product |
| `WITHDRAW name` | Takes away all of a promotion's prices, whether or not it has started |
| `RENAME old new` | Moves a product's prices, its lines in promotions and its labels to a new name |
| `ASSIGN label product` | Adds a label, moves it to another product, or puts a removed one back with what was known of it |
| `REMOVE label` | Takes a label out of service. It stays listed until it acknowledges a blank, and is then forgotten and disconnected |
| `FORGET label` | Takes a label off the record at once, removed or not. It's for one that's broken or off the shelf |
| `LABELS` | Lists `label product status display`, with what each is last known to show, or `unknown` |
| `BEHIND` | The same, for the labels that aren't `current` |

| Status | What it means |
|-|-|
| `current` | It has acknowledged the right display since the server last started |
| `unheard` | Its record looks right, but it hasn't acknowledged a push since the server last started. A working label clears this by reconnecting |
| `unacknowledged` | It has yet to acknowledge its latest push |
| `out_of_date` | It isn't known to show what it should. It can be `unacknowledged,out_of_date` too |
| `removed` | It's out of service, and has yet to acknowledge a blank. It's sent one at the next second, and whenever it connects |

Where windows overlap, one that ends beats one that doesn't. Then the later start wins, and then the
sooner end. Among prices with the same window, the one from `SET` wins, then the lowest amount, and
then the first promotion name in byte order.

A *regular* price is one that ends `never`. `SET` first forgets the product's prices from `SET` that
have ended. Of its regular prices that have started, it keeps the two with the latest starts, so
that `CANCEL` can still undo a mistake, and forgets the rest. It then adds its own price, up to
1,000 in all, counting those of promotions that haven't ended. A refused `SET` forgets nothing.

A refusal is `ERR` and a reason: `bad_name`, `bad_amount`, `bad_time`, `empty_window`,
`already_ended`, `schedule_full`, `no_such_price`, `no_such_promotion`, `no_such_label`,
`no_such_product`, `product_exists`, or `unavailable` if the disk or memory is failing or full.
A listing that there's no memory for gets just `ERR unavailable`, and is never cut short.
After `outcome_unknown` or no reply, an edit may have been saved. `denied`, `busy`, `too_long` and
`bad_command` also close the connection.

### Promotions
A promotion is a flyer's prices, which share one window and are loaded and withdrawn together. This
goes on from the example above, and its listing catches a misspelled product:

    say 3 'PROMOTE week 2090-07-01T00:00:00Z 2090-07-08T00:00:00Z 2
    milk 1.79
    egs 2.50'
    # OK
    say 3 'PROMOTION week'
    # OK 2
    # egs 2.50 no_label
    # milk 1.79 ok

A promotion has 1 to 10,000 lines, and gets one reply after the last. A bad count, or a line without
two words, is `ERR bad_command` at once. Any other refusal is the first of these, where k counts
product lines from 1:
1. What `SET` would answer for the name or the window, or `ERR bad_time` if `until` is `never`.
2. `ERR bad_name k`, `ERR bad_amount k` or `ERR duplicate k`, for the first bad line.
3. `ERR schedule_full k`, for the first product with no room. Prices that `SET` would forget don't
   count toward the 1,000, nor do those being replaced.

The notes are `ok`, or those of these that apply, joined by commas. They're worked out afresh each
time, and never stop a load.

| Note | What it means |
|-|-|
| `no_label` | No label in service is assigned to the product |
| `outranked` | At some moment left in the window, another price wins |
| `not_cheaper` | At some moment left it wins, though the product would otherwise cost the same or less |

Once a promotion has ended, no listing shows it or its prices, and its name is unknown. A *sweep*
takes every such promotion out of the saved data. There's one at each load or withdrawal, and
whenever memory is short. So if promotions fill memory, edits are taken again once they end, with no
step from staff.

### Renaming a product
A product is *in use* if `SCHEDULE` lists a price for it, or `LABELS` lists a label with it, even a
removed one. `RENAME` is refused with the first of `bad_name`, `no_such_product` if `old` isn't in
use, and `product_exists` if `new` is, so two products are never merged.

The labels keep their status and display, and are sent nothing. `old` isn't an alias, and is free
for another product. So change the name in a flyer before you load it again, or its price goes to
`old`.

### Labels
| The label sends | The server answers |
|-|-|
| `HELLO label token display`, first | `SHOW number display`, and another whenever the display changes |
| `ACK number`, once it shows that push | Nothing |
| `PING`, every few minutes | `PONG` |

A label has to blank itself when its display's time comes, even if it's offline or the push arrived
late. A *recorded* push is one that the server has saved. Any other has the number 0, and the label
shows it but needn't acknowledge it.

## Running it in a store
Make each token from 16 random bytes, as `openssl rand -hex 16` does, and give staff and labels
different ones. Nothing is encrypted, so keep both ports on the store's own network.

Stop the server with SIGTERM before an upgrade. After a crash, start the same build once first.
An earlier build may not be able to read what a later one has saved.
After the first start, set `DATA_THERE=1`. Without it, a wrong `--data` starts an empty store, which
blanks every label that connects.

### How many labels fit
Each connected label takes a *place*. The number of places is the lower of these:
- Three quarters of the process's limit on open files, less 64.
- 64 for each MB of the memory limit, after the first 8 MB. That limit is `STET_MEMORY`, as in
  `STET_MEMORY=256M`, or else the container's or the machine's memory.

So 20,000 open files and 256 MB give 14,936 places, even while memory is too full for edits. The log
says at the start how many labels fit, and says when every place is taken, at most once a minute.
Leave some to spare, since a label that comes back needs a place before its old one is freed.

### What you have to guard against
- **Labels are trusted to keep time.** The server can't reach one that's offline, and never sees a
  label's clock. One whose clock is slow or has stopped shows a price after it has ended. One whose
  clock is fast goes blank early, and may still be listed as `current`.
- **A token is all that keeps a stranger out,** and it crosses the network unencrypted. Whoever has
  a staff token can change any price. Even without a token, strangers can fill the places for labels
  or staff, for 10 seconds at a time and over and over, which keeps the real ones out. If memory is
  nearly full, thousands of them on the labels' port can use up the rest, which cuts staff off too.
- **Any label token works for any label.** Someone who reads one off a shelf can sign in as another
  label, cut off its connection and acknowledge its pushes. That label is then listed as `current`
  while it shows an old price, or isn't listed at all if it was removed. While nothing can be saved,
  each name that they make up also takes memory. Replace the token if a label goes missing.
- **The server's clock is trusted,** so keep it synchronized. While it's wrong, labels get the
  prices for the wrong time. A `SET` while it's too far ahead forgets, for good, that product's
  prices that seem to have ended or been replaced, which may include the one that applies today.
  A `PROMOTE`, a `WITHDRAW` or a shortage of memory then sweeps away every promotion that seems to
  have ended.
- **While a save hangs, every push waits.** Labels still blank themselves when their prices end, but
  get no new ones, and one that comes back with a wrong price keeps it until the disk answers.
- **A disk that can be neither written nor read ends the server,** and labels get no blank. Each
  keeps its display until that ends.
- **With every place taken, a label that comes back may wait 10 minutes,** until its old connection
  times out. It may show a wrong price meanwhile, and still be listed as `current`.
- **A flyer whose count is too small loads that many lines.** It gets `OK`, and the next line then
  gets `ERR bad_command`. Load it again with the right count.
- **Saved data that's cut short after a crash can open without its last edits,** even those that got
  `OK`. The only sign is a line in the log.
- **With memory nearly full, a stop may not save what an upgrade needs,** and the new build then
  refuses to start. Start the old build with a higher limit, and stop it with SIGTERM again.
- **With memory nearly full, a long flyer can be cut off with no reply,** where a shorter one would
  get `ERR unavailable`. Connect again, and see with `PROMOTION` whether it was loaded.
- **A long listing takes memory for its rows, even if it's then refused.** That can briefly take the
  server past `STET_MEMORY`, so set that well below any hard limit, such as a container's.

## What's proved
Everything in this section is proved for every input, by `stet prove`. The proofs cover what the
server decides: what each command changes, what each listing finds, and what's queued for each
label. They don't cover the network or the disk. So an edit that's said here to be taken can still
be refused for a badly written line, or for want of disk or memory.

**Prices**
- The price that's chosen for an instant is a scheduled one whose window holds that instant, so it
  has never ended. None is chosen only if there's no such price.
- In one window, a promotion's price never beats the one from `SET`, nor a cheaper promotion's.
- Unless staff edit the schedule, the chosen price applies at every instant until the end that goes
  out with it, and no longer. A label that's offline misses such an edit, and is in `BEHIND`.
- Each recorded push has the display that the schedule of the label's own product gives, or a blank
  if the label is removed. So do the displays that are looked up while the disk is full. `PRICE`
  answers from the same schedule.

**Edits**
- `SET` is taken unless the schedule is full, or the window is empty or has ended. From then on,
  what the product costs outside that window is unchanged.
- `SET` forgets just these earlier prices from `SET`: those that have ended, the one with the same
  window, and each regular price after which two more have started. None of those count toward the
  1,000, nor do ended promotions' prices.
- `CANCEL` removes only the price that it names, and never a promotion's.
- `SET` and `CANCEL` leave other products alone. No edit to prices changes a label's record, and a
  refused command changes nothing.
- No staff command is run until a token has been accepted. A label's connection can't edit a
  schedule, or run `RENAME`, `ASSIGN`, `REMOVE` or `FORGET`.

**Promotions**
- After every command, the schedules have all of each promotion's prices, and none from a promotion
  that's gone. That's proved from an empty store onward, and isn't checked when saved data is read.
- A load is taken unless its window is empty or has ended, or one of its products has no room. It
  gives each of its products one price. A load or a withdrawal takes away just the earlier prices
  under its name, and every promotion that has ended.
- The sweep that makes room when memory is short takes away every promotion that has ended, and no
  other price. It never changes what a product costs from then on, and it's the only edit to prices
  that's made without staff.
- If a promotion is loaded under a new name, and withdrawn before it ends with no edit in between,
  every product costs what it would have from then on.
- A flyer with no bad line has as many products as its count said, so one with lines missing is
  never taken for a whole one.

**Renaming**
- A rename is taken just when the old name is in use and the new one isn't, and a refusal gives the
  first reason of those two.
- The new name then has exactly the prices, promotion lines and labels that the old one had, and the
  old one has none. Nothing else about a label changes, and other products are left alone.
- A rename never changes what a label should show, now or later, or when it's due a push.

**Labels**
- Until a connection's token has been accepted, it's sent nothing, nothing that it sends is saved,
  and it can't cut off a label that's connected. After that, it only speaks for the label that it
  named, which can be any label.
- A label that connects is told what to show before it's sent anything else.
- A recorded push is only queued on a connection of its own label.
- A price is checked against the clock as it's queued, and a blank goes in its place if its end has
  come. The labels' loop then makes the call that writes it before it next waits for the disk.
- A saved acknowledgment confirms a label's latest push if it has that push's number, and otherwise
  changes nothing.
- Each recorded push has a higher number than all before it.
- A label's connection is only replaced by one that was opened later.
- However many lines arrive from a label in one read, at most one command is saved for them.
- The display in a `HELLO` replaces what the label was known to show, even if it can't be read and
  so is `unknown`. It confirms no push.
- A label only leaves the record by `FORGET`, or by acknowledging its latest push while it's removed
  and that push is a blank. Once saved, that acknowledgment takes it off and ends its connection.
- Removing a label and putting it back lose nothing that was known of it.
- A connected label is *due* a push just when its last recorded push is no longer right, it has had
  none since it was removed, or it isn't on record. A check orders a push for each label that's due.

**Listings**
- The query for a listing finds all of its rows, or else is refused. It's never cut short, and it's
  refused just when the rows' estimated size is over the limit that came with it.
- `BEHIND` finds exactly the labels that are removed, have an unacknowledged push, aren't known to
  show what they should, are owed a push, or haven't been heard from. `LABELS` finds every label.
  Each row is true to the label's record.
- A label only counts as *heard from* once its connection acknowledges the last push that it was
  sent.
- A label is *owed* a push if its report, push or acknowledgment couldn't be saved, or if a blank
  had to go in place of its price.
- `PROMOTIONS` and `PROMOTION` find just the promotions that haven't ended, with all of their lines,
  and `SCHEDULE` leaves out just the prices of those that have.

## What's only tested
Everything else is only tested. That includes these jobs, on which the proved rules depend:
- **Lines:** reading and writing them, turning each into the right command, and giving each port its
  own tokens.
- **Saving:** that edits, whole promotions, whole renames and push numbers survive crashes, power
  failures and a failing disk, and that the right acknowledgment always gets saved.
- **Prices:** the rest of which overlapping price wins.
- **Promotions:** the notes, which line a refusal names, when a sweep runs for want of memory, and
  that it frees enough.
- **Connections:** their limits, and that a label is let in and answered at all, and how soon.
- **Pushes:** that the check for due labels runs each second for every open connection, that a
  queued push is written at once, and that while the disk is full each display goes to its own
  label.
- **Listings:** how much memory each is allowed, and that the rows that were found are all written
  out.
- **Statuses:** that each start clears who has been heard from, that a label stays owed until a push
  is saved, and that both of those facts reach the listings.
- **Shelves:** that a label which isn't in `BEHIND` really shows the right thing.

`stet test --scripts` runs all of the tests. The whole server is compared with a model of a store,
through generated edits, promotions, renames, removals, drops, late acknowledgments, restarts and a
full disk. The notes `outranked` and `not_cheaper` are compared with a model that tries each second.
Scripted labels drop in the middle of pushes, and come back together to a server that's nearly full,
or whose earlier connections ended in all sorts of ways. Earlier builds' snapshots and logs are read
back. Labels sign in and come back at generated times on disks of generated speeds, and each push is
timed as it arrives.

The scripts in test/ run the built server:
- run.stet has 30,000 products and labels, 500 of them connected. It kills the server around the
  replacement of a 10,000-line promotion, and after renaming a product that has every label and a
  full schedule.
- label_room.stet takes every place under several limits, with memory full and after a restart. It's
  skipped unless it may have 20,000 open files.
- ended_promotions.stet fills memory with promotions in several ways, and edits once they've ended.
- listings.stet asks for every kind of listing as memory fills, from many staff at once.
- data_folder.stet starts it on a folder that's in use, one that's missing, and an earlier build's.
