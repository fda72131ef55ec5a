// The limits on connections to either port.
import server/scenarios { checkpoint, connect_to, send_sigterm, start, write_bytes }
import ../main {
  hello, label_port, send, sign_in, staff_port, staff_token, stock_milk, with_server,
}

with scenarios

test "each start logs how many labels fit" {
  with_server(() => {
    send_sigterm()
    since = checkpoint()
    start([])
    expect since.was_logged(" labels fit")
  })
}

test "a client has 10 seconds to sign in" {
  with_server(() => {
    connect_to("slow", each(staff_port, label_port))
    expect not write_bytes("slow", "", 9s).is_closed()
    expect write_bytes("slow", "", 3s).is_closed()
  })
}

test "sending a byte now and then doesn't give a client longer to sign in" {
  with_server(() => {
    connect_to("slow", each(staff_port, label_port))
    for _ in 0..3 { expect not write_bytes("slow", "A", 3s).is_closed() }

    reply = write_bytes("slow", "A", 3s)
    expect reply.bytes() == "" and reply.is_closed()
  })
}

test "a connection that's silent for 10 minutes is closed" {
  with_server(() => {
    stock_milk()
    if each(true, false) {
      expect hello("quiet", "a1", "blank") == "SHOW 1 1.99 never"
    } else {
      sign_in("quiet")
    }

    expect not write_bytes("quiet", "", 599s).is_closed()
    expect write_bytes("quiet", "", 3s).is_closed()
  })
}

test "there's room for 100 staff, and labels don't depend on it" {
  with_server(() => {
    stock_milk()
    for index in 0..100 { sign_in("clerk-{index}") }

    expect send("late", "AUTH {staff_token}") == "ERR busy"
    expect hello("a1", "a1", "blank") == "SHOW 1 1.99 never"
  })
}
