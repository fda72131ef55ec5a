// The labels' records, through restarts and removals.
import tasks
import server/scenarios { close, connect_to, set_disk_fault, start, write_bytes }
import ../main {
  Stop, check, hello, label_port, label_token, receive, send, sign_in, staff, stock_milk, stop,
  tell, with_server,
}

with scenarios

// ## Restarts

// Leaves a1 and b1 offline and current, at 1.99. They've acknowledged pushes 1 and 2.
fn confirm_two_labels() {
  check("SET milk 1.99 now never", "OK")
  for index, name in ["a1", "b1"] {
    check("ASSIGN {name} milk", "OK")
    expect hello(name, name, "blank") == "SHOW {index + 1} 1.99 never"
    tell(name, "ACK {index + 1}")
    close(name)
  }

  check("BEHIND", "OK 0")
}

const both_unheard = "OK 2\na1 milk unheard 1.99 never\nb1 milk unheard 1.99 never"

test "after a restart, a label is unheard until it comes back and acknowledges a push" {
  with_server(() => {
    confirm_two_labels()
    stop(each(Stop.all))
    start([])
    check("BEHIND", both_unheard)
    check("LABELS", both_unheard)

    expect hello("a1", "a1", "1.99 never") == "SHOW 3 1.99 never"
    tell("a1", "ACK 1")
    check("BEHIND", "OK 2\na1 milk unacknowledged 1.99 never\nb1 milk unheard 1.99 never")
    tell("a1", "ACK 3")
    expect hello("b1", "b1", "1.99 never") == "SHOW 4 1.99 never"
    check("BEHIND", "OK 1\nb1 milk unacknowledged 1.99 never")
    tell("b1", "ACK 4")
    check("BEHIND", "OK 0")
  })
}

test "a restart doesn't hide a label that came back wrong while nothing could be saved" {
  with_server(() => {
    confirm_two_labels()
    set_disk_fault(:full)
    expect hello("b1", "b1", "0.99 never") == "SHOW 0 1.99 never"
    close("b1")  // It may never have read that.
    stop(each(Stop.all))
    set_disk_fault(:ok)
    start([])
    check("BEHIND", both_unheard)

    check("SET milk 2.49 now never", "OK")
    check("BEHIND", "OK 2\na1 milk out_of_date 1.99 never\nb1 milk out_of_date 1.99 never")
  })
}

// ## Taking a label out of service

test "a label that's removed while it's offline is listed until it acknowledges a blank" {
  with_server(() => {
    confirm_two_labels()
    for line in ["FORGET b1", "REMOVE a1", "REMOVE a1", "SET milk 2.49 now never"] {
      check(line, "OK")
    }

    listing = "OK 1\na1 milk removed 1.99 never"
    check("BEHIND", listing)
    stop(each(Stop.all))
    start([])
    check("BEHIND", listing)
    check("LABELS", listing)

    expect hello("a1", "a1", "1.99 never") == "SHOW 3 blank"
    tell("a1", "ACK 1")
    check("BEHIND", listing)
    reply = write_bytes("a1", "ACK 3\n", 1s)
    expect reply.bytes() == "" and reply.is_closed()
    check("BEHIND", "OK 0")
    check("LABELS", "OK 0")
    check("REMOVE a1", "ERR no_such_label")
  })
}

test "a removed label that's put back isn't forgotten for acknowledging its blank" {
  with_server(() => {
    check("SET milk 2.49 now never", "OK")
    check("ASSIGN b1 milk", "OK")
    expect hello("b1", "b1", "blank") == "SHOW 1 2.49 never"
    tell("b1", "ACK 1")
    check("REMOVE b1", "OK")
    expect receive("b1") == "SHOW 2 blank"
    check("ASSIGN b1 milk", "OK")
    expect receive("b1") == "SHOW 3 2.49 never"
    tell("b1", "ACK 2")
    check("LABELS", "OK 1\nb1 milk unacknowledged 2.49 never")
    expect send("b1", "ACK 3\nPING") == "PONG"
    check("LABELS", "OK 1\nb1 milk current 2.49 never")
  })
}

test "a removed label is sent one blank, even if it's blank already or about to be" {
  with_server(() => {
    check("ASSIGN a1 tea", "OK")
    expect hello("a1", "a1", "blank") == "SHOW 1 blank"
    if each(true, false) { tell("a1", "ACK 1") }
    check("REMOVE a1", "OK")
    expect receive("a1") == "SHOW 2 blank"
    check("REMOVE a1", "OK")
    expect receive("a1", 5s) == ""
    check("BEHIND", "OK 1\na1 tea removed blank")
    expect write_bytes("a1", "ACK 2\n", 1s).is_closed()
    check("LABELS", "OK 0")
  })
}

test "a removed label is blanked while the disk is full, and stays listed until that's on record" {
  with_server(() => {
    stock_milk()
    check("REMOVE a1", "OK")
    set_disk_fault(:full)
    expect hello("a1", "a1", "1.99 never") == "SHOW 0 blank"
    tell("a1", "ACK 0")
    check("BEHIND", "OK 1\na1 milk removed unknown")

    set_disk_fault(:ok)
    expect receive("a1", 1m) == "SHOW 1 blank"
    expect write_bytes("a1", "ACK 1\n", 1s).is_closed()
    check("LABELS", "OK 0")
  })
}

test "a label that's put back just as it acknowledges its blank stays on record" {
  with_server(() => {
    stock_milk()
    check("REMOVE a1", "OK")
    expect hello("a1", "a1", "1.99 never") == "SHOW 1 blank"
    sign_in("ann")
    (label, reply) = simulate(only: [], () => {
      tasks.all(() => write_bytes("a1", "ACK 1\n", 3s), () => send("ann", "ASSIGN a1 milk"))
    })

    // If the acknowledgment came first, the label was forgotten, and then assigned as a new one.
    expect reply == "OK"
    if label.is_closed() {
      expect label.bytes() == ""
      check("BEHIND", "OK 1\na1 milk out_of_date unknown")
    } else {
      expect label.bytes() == "SHOW 2 1.99 never\n"
      expect staff("BEHIND").starts_with("OK 1\na1 milk unacknowledged")
    }
  })
}

test "a label that's forgotten stays off the record, and is blanked if it comes back" {
  with_server(() => {
    check("ASSIGN c1 milk", "OK")
    if each(false, true) {
      check("REMOVE c1", "OK")
      check("LABELS", "OK 1\nc1 milk removed unknown")
    }

    check("FORGET c1", "OK")
    check("LABELS", "OK 0")
    stop(each(Stop.all))
    start([])
    check("LABELS", "OK 0")
    check("BEHIND", "OK 0")
    check("FORGET c1", "ERR no_such_label")

    connect_to("c1", label_port)
    reply = write_bytes("c1", "HELLO c1 {label_token} 1.99 never\n", 1s)
    expect reply.bytes() == "SHOW 0 blank\n" and reply.is_closed()
  })
}
