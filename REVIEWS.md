# Reviews

## 2027-01-07, at 035415b
One bug was found.

### Bug: under a memory limit, labels are left uncorrected while there's plenty of room
**Input.** Start the server with `STET_MEMORY=256M` and a limit of 20,000 open files. (Stet's docs
say that a container's memory limit takes the place of that setting, which wasn't tried.) Send
`SET milk 1.99 now never`, and assign a0 to a6999 to milk. Connect all 7,000 labels, each with
`HELLO aN token 0.99 2026-12-24T18:00:00Z`, and keep them connected.

**Right answer.** Each gets `SHOW n 1.99 never`. SPEC.md has a label corrected when it reconnects.
The only limit on labels in README.md is three quarters of the open files, less 64, which is 14,936.

**What it did.** 6,553 labels were corrected. The other 447 had been sent nothing after 45 seconds,
and were still waiting. They're in `BEHIND` as `out_of_date`, but nothing in the log says that the
server has stopped taking labels. It was using 15 MB of its 256. With no memory limit, all 7,000 are
corrected. It stops at 1,638 labels with 64M, and at 13,107 with 512M. At that rate, a store with
30,000 labels outgrows 1G.

### For the owner to decide
These were all seen. README.md warns of each but the first and the last.
- **When memory is nearly full, staff can lose `BEHIND` and `LABELS`.** With `STET_MEMORY=128M`,
  30,000 labels, and flyers loaded until `ERR unavailable`, both reset the connection with no reply.
  It's how the runtime sheds large requests, but README.md leads one to expect `ERR unavailable`.
  The log also says that no snapshot can be saved, which stands in the way of an upgrade.
- **Loading a flyer again after a rename ends that product's discount, and answers `OK`.** Oats cost
  3.00, and 2.50 in promotion w. After `RENAME oats 5012` and the same `PROMOTE w`, 5012 costs 3.00.
  The only sign is `oats 2.50 no_label` in `PROMOTION w`.
- **An edit while the clock is far ahead loses prices for good.** With the simulated clock a year
  ahead, a `SET` and a `PROMOTE` forgot next weekend's discount and promotion.
- **One label's token can hide another label.** A second connection as o1 reset the real one and
  acknowledged its push, and o1 was listed as `current`. While the disk was full, 20,000 made-up
  names took 33 MB.
- **Strangers can keep labels waiting.** With 128 places, 400 silent connections held a real label
  off for 25 seconds.
- **A wrong `--data` without `DATA_THERE=1`** blanks each label that connects.
- **A log that's cut short after a kill opens without the edits that were cut off.** Half of the
  file gave 100 of 200 prices, with one line in the server's log. A snapshot that's cut short,
  or changed bytes in either, stops the start.

### What else was tried, with no bug found
- Times at the years 0 and 9999, with offsets, leap seconds and fractions. Odd amounts, names and
  reports, CRLF, bytes that aren't UTF-8, and clients that stop sending partway through a line.
- About 36,000 random steps against the built server and a separately written model, on the real
  clock: edits, promotions, renames, removals, drops, late acknowledgments, kills and a full disk.
  No price was wrong, no number was reused, and no wrong label was `current`.
- 14,000 connected labels through a 10,000-line promotion, a full disk, a restart and all dropping
  at once. Each wave took under 2 seconds.
- 999 promotions of 10,000 lines, 3,000 nearly full schedules, and a listing of 300,000 labels. The
  slowest start took 9 seconds, and the slowest stop 11.
- Two servers on one folder, a folder reached through a link, and one replaced while in use.
