# Shelf Label Pusher

A server that keeps a price schedule for every product, pushes each shelf label its price with the
moment that it stops applying, and collects the acknowledgments. Staff edit the schedules, and list
the labels that are behind.

## Running it
`stet build` writes tmp/main. Make each token from 16 random bytes, and give staff and labels
different ones.

    export STAFF_TOKENS=pricing:9f2c4e6a8b0d1f3e5a7c LABEL_TOKENS=shelves:1b3d5f7a9c2e4d6f8a0b
    tmp/main --staff 127.0.0.1:7000 --labels 127.0.0.1:7001 --data data

Both ports speak lines of text over plain TCP, so keep them on the store's own network. Each label
takes an open file, and labels may use three quarters of the process's limit on those. Stop the
server with SIGTERM before an upgrade. After a crash, start the same build once first.

Here staff (port 7000) schedule a discount, and a label (port 7001) comes back with an old price:

    staff>  AUTH 9f2c4e6a8b0d1f3e5a7c
            OK
    staff>  SET milk 1.99 now never
            OK
    staff>  SET milk 1.49 2030-06-01T00:00:00Z 2030-06-03T00:00:00Z
            OK
    staff>  ASSIGN a1 milk
            OK
    label>  HELLO a1 1b3d5f7a9c2e4d6f8a0b 0.99 2026-12-24T18:00:00Z
            SHOW 1 1.99 2030-06-01T00:00:00Z
    staff>  BEHIND
            OK 1
            a1 milk unacknowledged,out_of_date 0.99 2026-12-24T18:00:00Z
    label>  ACK 1
    staff>  BEHIND
            OK 0

## The protocols
A name has up to 64 letters, digits and `-_.:`. An amount always has two decimal places, and is at
most 999999.99. A time is RFC 3339, in whole seconds. A window includes `from` and excludes `until`,
which may be `never`. A *display* is `blank`, or an amount and the time when it stops applying.

### Staff
The first line is `AUTH token`. A listing is `OK n` and then n lines. `from` and `time` may be `now`.

| Command | What it does |
|-|-|
| `SET product amount from until` | Schedules a price, in place of any with the same window |
| `CANCEL product from until` | Withdraws the price with that window |
| `SCHEDULE product` | Lists `amount from until` |
| `PRICE product time` | Answers `OK display` |
| `ASSIGN label product` | Adds a label, or moves it to another product |
| `REMOVE label` | Forgets a label |
| `LABELS` | Lists `label product status display`, with what each is last known to show, or `unknown` |
| `BEHIND` | The same, for the labels that are `unacknowledged`, `out_of_date` or both |

Where windows overlap, one that ends beats one that doesn't. Then the later start wins, and then the
sooner end. A product can have 1,000 prices that haven't ended.

A refusal is `ERR` and a reason: `bad_name`, `bad_amount`, `bad_time`, `empty_window`,
`already_ended`, `schedule_full`, `no_such_price`, `no_such_label`, or `unavailable` if the disk or
memory is failing or full. After `outcome_unknown` or no reply, an edit may have been saved.
`denied`, `busy`, `too_long` and `bad_command` also close the connection.

### Labels
| The label sends | The server answers |
|-|-|
| `HELLO label token display`, first | `SHOW number display`, and another whenever the display changes |
| `ACK number`, once it shows that push | Nothing |
| `PING`, every few minutes | `PONG` |

A label has to blank itself when its display's time comes, even if it's offline or the push arrived
late. A push numbered 0 isn't on record, so the label shows it but needn't acknowledge it.

## What's proved
- The price that's chosen for an instant is a scheduled one whose window holds that instant, so it
  has never ended. None is chosen only if there's no such price.
- That price applies at every instant until the end that goes out with it, and no longer.
- Setting a price loses no other that hasn't ended, apart from the one that it replaces. Canceling
  one removes only that one.
- An acknowledgment confirms a label's latest push if it has that push's number, and otherwise
  changes nothing. Each recorded push has a higher number than all before it.
- A label's status is `current` only if it has no unacknowledged push, and what it's last known to
  show is what it should.
- The first message made for a connection says what to show, and no message is made with a price
  that has stopped applying. That the server writes those messages promptly, and to the right label,
  is only tested.
- No staff command is run until a token has been accepted.

## What's only tested
Everything else, including which of two overlapping prices wins, the reading and writing of lines,
that each request reaches the right schedule and label, that changes are pushed on time, that the
listings are complete, and that edits and push numbers survive crashes, power failures and a failing
disk. Scripted labels drop in the middle of pushes, and test/run.stet runs the built server with
20,000 products and labels, 500 of them connected.
