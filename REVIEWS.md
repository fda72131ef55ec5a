# Reviews

## 2027-01-07, at 035415b
One bug was found.

### Bug: under a memory limit, labels are left uncorrected while there's plenty of room
**Input.** Start the server with `STET_MEMORY=256M` and a limit of 20,000 open files. (Stet's docs
say that a container's memory limit takes the place of that setting, which wasn't tried.) Send
`SET milk 1.99 now never`, and assign a0 to a6999 to milk. Connect all 7,000 labels, each with
`HELLO aN token 0.99 2026-12-24T18:00:00Z`, and keep them connected.

**Right answer.** Each gets `SHOW n 1.99 never`. SPEC.md has a label corrected when it reconnects.
The only limit on labels in README.md is three quarters of the open files, less 64, which is 14,936.

**What it did.** 6,553 labels were corrected. The other 447 had been sent nothing after 45 seconds,
and were still waiting. They're in `BEHIND` as `out_of_date`, but nothing in the log says that the
server has stopped taking labels. It was using 15 MB of its 256. With no memory limit, all 7,000 are
corrected. It stops at 1,638 labels with 64M, and at 13,107 with 512M. At that rate, a store with
30,000 labels outgrows 1G.

### For the owner to decide
These were all seen. README.md warns of each but the first and the last.
- **When memory is nearly full, staff can lose `BEHIND` and `LABELS`.** With `STET_MEMORY=128M`,
  30,000 labels, and flyers loaded until `ERR unavailable`, both reset the connection with no reply.
  It's how the runtime sheds large requests, but README.md leads one to expect `ERR unavailable`.
  The log also says that no snapshot can be saved, which stands in the way of an upgrade.
- **Loading a flyer again after a rename ends that product's discount, and answers `OK`.** Oats cost
  3.00, and 2.50 in promotion w. After `RENAME oats 5012` and the same `PROMOTE w`, 5012 costs 3.00.
  The only sign is `oats 2.50 no_label` in `PROMOTION w`.
- **An edit while the clock is far ahead loses prices for good.** With the simulated clock a year
  ahead, a `SET` and a `PROMOTE` forgot next weekend's discount and promotion.
- **One label's token can hide another label.** A second connection as o1 reset the real one and
  acknowledged its push, and o1 was listed as `current`. While the disk was full, 20,000 made-up
  names took 33 MB.
- **Strangers can keep labels waiting.** With 128 places, 400 silent connections held a real label
  off for 25 seconds.
- **A wrong `--data` without `DATA_THERE=1`** blanks each label that connects.
- **A log that's cut short after a kill opens without the edits that were cut off.** Half of the
  file gave 100 of 200 prices, with one line in the server's log. A snapshot that's cut short,
  or changed bytes in either, stops the start.

### What else was tried, with no bug found
- Times at the years 0 and 9999, with offsets, leap seconds and fractions. Odd amounts, names and
  reports, CRLF, bytes that aren't UTF-8, and clients that stop sending partway through a line.
- About 36,000 random steps against the built server and a separately written model, on the real
  clock: edits, promotions, renames, removals, drops, late acknowledgments, kills and a full disk.
  No price was wrong, no number was reused, and no wrong label was `current`.
- 14,000 connected labels through a 10,000-line promotion, a full disk, a restart and all dropping
  at once. Each wave took under 2 seconds.
- 999 promotions of 10,000 lines, 3,000 nearly full schedules, and a listing of 300,000 labels. The
  slowest start took 9 seconds, and the slowest stop 11.
- Two servers on one folder, a folder reached through a link, and one replaced while in use.

## 2027-01-07, at c02f13d
Two more bugs were found. The code is the same as in the review above, so its bug still stands.

### Bug: once ended promotions fill memory, staff can't change a price or make room
**Input.** Start the server with `STET_MEMORY=256M`, and send `SET milk 1.99 now never`. Load
promotions w0, w1 and so on, all from `now` until 30 seconds away, each with 500 of the same 10,000
products (13-digit names), until `ERR unavailable`. That's about 2,450. Fill what's left with
one-line promotions, going on for a few seconds past the first refusal. Wait until all have ended.
Then send `SET milk 2.19 now never`, `ASSIGN a2 milk` and a one-line `PROMOTE`.

**Right answer.** The `PROMOTE` answers `OK`, and the others do at least after that. The store has
one price left. NOTES.md's rule 14 says that ended promotions don't pile up, and README.md that they
leave at the next load or withdrawal.

**What it did.** All three answer `ERR unavailable`, and still do after a restart by SIGTERM and
another by a kill. There's nothing to clear: `PROMOTIONS` and those products' `SCHEDULE`s answer
`OK 0`, and `WITHDRAW w0` answers `ERR no_such_promotion`. Started once with 1G, it took the same
`PROMOTE`, and then needed 4 MB. This happened in three runs of three. Other ways of filling it
sometimes left room for one more load, which cleared it.

### Bug: on a slow disk, a label that reconnects is sent a price that has ended
**Input.** Have each sync take 0.7 seconds, by starting the server under
`strace -D -f --seccomp-bpf -e trace=fdatasync -e inject=fdatasync:delay_exit=700000`. With T about
12 seconds away, send:

    SET milk 1.99 now never
    SET milk 0.99 now T
    SET tea 3.00 now never
    SET tea 2.50 T-1s 2090-01-01T00:00:00Z
    ASSIGN a1 milk
    ASSIGN t1 tea

Connect both labels, and acknowledge their pushes. At 1.1 seconds before T, connect a1 again, with
its old connection still open, as it is after a drop that the server hasn't noticed.

**Right answer.** The new connection gets 0.99 before T, or else a blank or 1.99. NOTES.md's rule 1
says that a label is never sent a price that has ended, and another line there that it's blanked if
the price ends while its push is being saved.

**What it did.** Its first line was `SHOW 3 0.99 T`, 0.3 seconds after T, in three runs of three.
The right price came 0.7 seconds later. With syncs of 1.5 seconds, the ended price came 1.1 seconds
after T. With no old connection, it came before T. A label that checks a late push against its own
clock, as README.md asks, wouldn't show it.

### For the owner to decide
These were all seen, and aren't in the list above. README.md doesn't warn of the first two.
- **A disk that hangs stops every label, though one that's full or failing doesn't.** During a sync
  of 25 seconds, a connected label got its sale price 21 seconds late, and one that came back with
  a wrong price waited all 25. During one of 12 seconds, a label that sent `HELLO` within 2 seconds
  of dialing was corrected, and then disconnected before it could acknowledge.
- **A disk that can't be written or read ends the server,** with exit code 1. A label that was
  connecting was reset with no blank, though NOTES.md has it blanked if the schedules can't be read.
- **With no place to spare, a label that comes back waits 10 minutes, and isn't in `BEHIND`.** All
  160 places were taken, one by its own silent connection. It reported `0.10 never`, and was sent
  1.99 after 597 seconds. `BEHIND` answered `OK 0` meanwhile. README.md says to leave places spare.
- **A flyer whose count is too small goes live in part.** With a count of 2 and three lines, the
  reply is `OK` and then `ERR bad_command`, and the first two are loaded.
- **Three wrong regular prices in a row can't be undone.** Canceling all three leaves the product
  with no price, since the third `SET` forgot the right one.

### What else was tried, with no bug found
- Data from four earlier builds, each after 1,500 random steps, opened with the same prices and
  labels, and no push number was reused. After a kill, the start is refused, as README.md warns.
- Writes and syncs that fail with EIO or ENOSPC in the built server, and SIGTERM or a kill during
  20,000 pipelined edits. Each edit that got `OK` was kept, and none that got `unavailable`.
- Restarts with memory full of prices, promotions or labels, at limits from 32M to 128M. Waves of
  6,400 labels with memory full at 256M, and with the disk full too.
- Up to 13,000 strangers that each send 64 KB at once, which took under 25 MB.
- 14,000 connected labels with pings, 2,000 renames, a sale of 2 seconds and 95 listings at once.
  4,000 labels that dial together, with syncs of up to 0.3 seconds, took at most about 6 seconds.
- The 10-minute timeouts on the real clock, a flyer that takes longer than that to arrive, flyer
  lines that look like commands, ports in use, odd folders and tokens, and as few as 64 open files.
