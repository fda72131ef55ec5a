// How labels sign in, report what they show and acknowledge their pushes.
import tasks
import server/scenarios { checkpoint, connect_to, power_loss, send_sigterm, start, write_bytes }
import ../main {
  check, hello, label_port, label_token, push_numbers, send, staff, staff_token, stock_milk, tell,
  with_server,
}

with scenarios

test "a label with an expired price is corrected first, and is listed until it acknowledges" {
  with_server(() => {
    stock_milk()
    expect hello("a1", "a1", "0.99 2027-02-28T00:00:00Z\nPING") == "SHOW 1 1.99 never\nPONG"
    check("BEHIND", "OK 1\na1 milk unacknowledged,out_of_date 0.99 2027-02-28T00:00:00Z")
    tell("a1", "ACK 1")
    check("BEHIND", "OK 0")
    check("LABELS", "OK 1\na1 milk current 1.99 never")
  })
}

test "a new connection replaces the old one, and the old push's number doesn't confirm the new" {
  with_server(() => {
    stock_milk()
    expect hello("old", "a1", "blank") == "SHOW 1 1.99 never"
    expect hello("new", "a1", "1.99 never") == "SHOW 2 1.99 never"
    expect write_bytes("old", "", 1s).is_closed()
    tell("new", "ACK 1")
    check("BEHIND", "OK 1\na1 milk unacknowledged 1.99 never")
    tell("new", "ACK 2")
    check("BEHIND", "OK 0")
  })
}

test "a late HELLO on a label's old connection doesn't disturb its new one" {
  with_server(() => {
    stock_milk()
    connect_to("old", label_port)
    expect write_bytes("old", "HEL", 100ms).bytes() == ""
    expect hello("new", "a1", "blank") == "SHOW 1 1.99 never"
    reply = write_bytes("old", "LO a1 {label_token} 0.99 never\n", 1s)
    expect reply.bytes() == "" and reply.is_closed()
    expect send("new", "ACK 1\nPING") == "PONG"
    check("LABELS", "OK 1\na1 milk current 1.99 never")
  })
}

test "a report that can't be read replaces what a label was known to show" {
  with_server(() => {
    stock_milk()
    expect hello("old", "a1", "blank") == "SHOW 1 1.99 never"
    tell("old", "ACK 1")
    expect hello("new", "a1", "1.9? nev") == "SHOW 2 1.99 never"
    check("BEHIND", "OK 1\na1 milk unacknowledged,out_of_date unknown")
  })
}

test "a label is corrected and listed even if a bad line arrives with its HELLO" {
  with_server(() => {
    stock_milk()
    expect hello("old", "a1", "blank") == "SHOW 1 1.99 never"
    tell("old", "ACK 1")
    connect_to("new", label_port)
    reply = write_bytes("new", "HELLO a1 {label_token} 0.99 2027-02-28T00:00:00Z\n\n", 1s)
    check("BEHIND", "OK 1\na1 milk unacknowledged,out_of_date 0.99 2027-02-28T00:00:00Z")
    expect reply.bytes() == "SHOW 2 1.99 never\n" and reply.is_closed()
  })
}

type Repeats = Size where it <= 1200

test "nothing that follows a line undoes it, however they're split" (
  noise: List<u8>,
  repeats: Repeats,
  sent_early: u8,
  is_acknowledged: Bool,
) {
  with_server(() => {
    stock_milk()
    connect_to("a1", label_port)
    var line: Text = "HELLO a1 {label_token} 0.99 never\n"
    if is_acknowledged {
      expect write_bytes("a1", line, 1s).bytes() == "SHOW 1 1.99 never\n"
      line = "ACK 1\n"
    }

    cut = sent_early % line.size
    expect write_bytes("a1", line[..cut], 100ms).bytes() == ""
    reply = write_bytes("a1", concat([line[cut..], noise, "PING\n".repeat(repeats)]), 1s)
    if is_acknowledged {
      check("LABELS", "OK 1\na1 milk current 1.99 never")
    } else {
      expect reply.bytes().starts_with("SHOW 1 1.99 never\n")
      check("LABELS", "OK 1\na1 milk unacknowledged,out_of_date 0.99 never")
    }
  })
}

test "a label can't confirm another label's push" {
  with_server(() => {
    stock_milk()
    check("ASSIGN a2 milk", "OK")
    expect hello("a1", "a1", "1.99 never") == "SHOW 1 1.99 never"
    expect hello("a2", "a2", "1.99 never") == "SHOW 2 1.99 never"
    tell("a1", "ACK 2")
    check("BEHIND", "OK 2\na1 milk unacknowledged 1.99 never\na2 milk unacknowledged 1.99 never")
  })
}

test "a label that isn't assigned is blanked and disconnected" {
  with_server(() => {
    connect_to("a1", label_port)
    reply = write_bytes("a1", "HELLO a1 {label_token} 1.99 never\nPING\n", 1s)
    expect reply.bytes() == "SHOW 0 blank\n" and reply.is_closed()
  })
}

test "a stranger is sent nothing, and can't disturb a label" {
  with_server(() => {
    stock_milk()
    expect hello("a1", "a1", "blank") == "SHOW 1 1.99 never"
    since = checkpoint()
    for line in ["HELLO a1 guess blank", "HELLO a1 {staff_token} blank", "ACK 1", "PING", "GET /"] {
      connect_to("stranger", label_port)
      reply = write_bytes("stranger", "{line}\nACK 1\n", 1s)
      expect reply.bytes() == "" and reply.is_closed()
    }

    connect_to("silent", label_port)
    expect write_bytes("silent", "HEL", 12s).is_closed()
    expect since.was_logged("a label was turned away") and not since.was_logged(staff_token)
    expect send("a1", "PING") == "PONG"
    check("BEHIND", "OK 1\na1 milk unacknowledged,out_of_date blank")
  })
}

test "a label can't sign in again as another label" {
  with_server(() => {
    stock_milk()
    check("ASSIGN a2 milk", "OK")
    expect hello("a1", "a1", "blank") == "SHOW 1 1.99 never"
    expect hello("a2", "a2", "blank") == "SHOW 2 1.99 never"
    reply = write_bytes("a1", "HELLO a2 {label_token} 0.01 never\nACK 2\n", 1s)
    expect reply.bytes() == "" and reply.is_closed()
    expect send("a2", "PING") == "PONG"
    expect staff("BEHIND").ends_with("a2 milk unacknowledged,out_of_date blank")
  })
}

test "with --data, each port still takes only its own tokens, and edits are still kept" {
  with_server(flags: ["--data", "store"], scene: () => {
    stock_milk()
    power_loss()
    start([])
    expect send("stranger", "AUTH {label_token}") == "ERR denied"
    connect_to("clerk", label_port)
    reply = write_bytes("clerk", "HELLO a1 {staff_token} blank\n", 1s)
    expect reply.bytes() == "" and reply.is_closed()
    expect hello("a1", "a1", "blank") == "SHOW 1 1.99 never"
  })
}

test "the server won't start if a label's token would let it change prices" {
  with_server(() => {
    send_sigterm()
    since = checkpoint()
    start(["LABEL_TOKENS=shelves:{staff_token}"])
    expect since.exit_codes() == [2]
  })
}

test "whatever fails, a push's number is never used again" {
  with_server(() => {
    stock_milk()
    first = simulate(() => hello("before", "a1", "blank"))
    power_loss()
    start([])
    second = hello("after", "a1", "blank")
    expect push_numbers(second).size == 1 and second.ends_with(" 1.99 never")
    expect push_numbers(first).all(number => number < push_numbers(second)[0])
  })
}

test "labels that connect at once each get a number of their own" {
  with_server(() => {
    stock_milk()
    for label in ["a2", "a3"] { check("ASSIGN {label} milk", "OK") }

    pushes =
      simulate(only: [], () => tasks.map(["a1", "a2", "a3"], name => hello(name, name, "blank")))
    expect pushes.sorted() == ["SHOW 1 1.99 never", "SHOW 2 1.99 never", "SHOW 3 1.99 never"]
  })
}
