// What labels are sent while the disk is failing or slow.
import net
import tasks
import time
import server/listener
import server/scenarios { close, connect_to, set_disk_fault, wait, write_bytes }
import ../main {
  always, check, hello, label_port, label_token, push_numbers, receive, sign_in, staff, stamp,
  stock_milk, tell, with_server,
}

with scenarios

// ## A failing disk

test "while the disk is full, labels still get the right prices, and stay on the list" {
  with_server(() => {
    stock_milk()
    check("SET milk 1.49 2027-03-01T09:00:20Z 2027-03-08T00:00:00Z", "OK")
    set_disk_fault(:full)
    expect hello("a1", "a1", "0.99 2027-02-28T00:00:00Z\nPING")
      == "SHOW 0 1.99 2027-03-01T09:00:20Z\nPONG"
    tell("a1", "ACK 0")
    expect receive("a1", 30s) == "SHOW 0 1.49 2027-03-08T00:00:00Z"
    check("BEHIND", "OK 1\na1 milk out_of_date unknown")

    set_disk_fault(:ok)
    expect receive("a1", 1m) == "SHOW 1 1.49 2027-03-08T00:00:00Z"
    tell("a1", "ACK 1")
    check("BEHIND", "OK 0")
  })
}

test "while the disk is full, each label gets its own product's price" {
  with_server(() => {
    stock_milk()
    for line in ["SET eggs 3.00 {always}", "ASSIGN b2 eggs"] { check(line, "OK") }

    set_disk_fault(:full)
    pushes = simulate(
      only: [],
      () => tasks.map(["a1", "b2", "c3"], name => hello(name, name, "0.99 never")),
    )
    expect pushes == ["SHOW 0 1.99 never", "SHOW 0 3.00 never", "SHOW 0 blank"]
  })
}

test "an acknowledgment that couldn't be saved is asked for again" {
  with_server(() => {
    stock_milk()
    expect hello("a1", "a1", "blank") == "SHOW 1 1.99 never"
    set_disk_fault(:full)
    tell("a1", "ACK 1")
    expect receive("a1", 5s) == ""
    set_disk_fault(:ok)
    expect receive("a1", 1m) == "SHOW 2 1.99 never"
  })
}

test "while the schedules can't be read, only a label that has just connected is blanked" {
  with_server(() => {
    stock_milk()
    check("ASSIGN a2 milk", "OK")
    expect hello("a2", "a2", "blank") == "SHOW 1 1.99 never"
    set_disk_fault(:error)
    tell("a2", "ACK 1")
    expect hello("a1", "a1", "0.99 2027-02-28T00:00:00Z") == "SHOW 0 blank"
    expect receive("a2", 5s) == ""

    set_disk_fault(:ok)
    push = receive("a1", 1m)
    expect push.ends_with(" 1.99 never") and push_numbers(push)[0] > 1
  })
}

test "a label that's blanked while nothing can be saved is listed later, even if it has dropped" {
  with_server(() => {
    stock_milk()
    expect hello("a1", "a1", "blank") == "SHOW 1 1.99 never"
    tell("a1", "ACK 1")
    set_disk_fault(:error)
    expect hello("a1", "a1", "1.99 never") == "SHOW 0 blank"
    close("a1")
    wait(2s)
    set_disk_fault(:ok)
    wait(1m)
    check("BEHIND", "OK 1\na1 milk unacknowledged 1.99 never")
  })
}

test "a label that comes back wrong while the disk is full is listed at once" {
  with_server(() => {
    stock_milk()
    expect hello("a1", "a1", "blank") == "SHOW 1 1.99 never"
    tell("a1", "ACK 1")
    set_disk_fault(:full)
    expect hello("a1", "a1", "0.99 never") == "SHOW 0 1.99 never"
    close("a1")  // It may never have read that.
    check(each("BEHIND", "LABELS"), "OK 1\na1 milk unacknowledged 1.99 never")

    set_disk_fault(:ok)
    wait(1m)
    expect hello("a1", "a1", "0.99 never") == "SHOW 3 1.99 never"
    tell("a1", "ACK 3")
    check("BEHIND", "OK 0")
  })
}

test "a label that's forgotten while it's owed a push starts afresh when it's put back" {
  with_server(() => {
    stock_milk()
    check("FORGET a1", "OK")
    set_disk_fault(:full)
    expect hello("a1", "a1", "blank") == "SHOW 0 blank"
    close("a1")
    set_disk_fault(:ok)
    wait(1m)
    check("ASSIGN a1 milk", "OK")
    wait(2s)
    check("BEHIND", "OK 1\na1 milk out_of_date unknown")
  })
}

// ## A slow disk

// A push that's sent just before its price ends may arrive this long after.
const max_network_delay = 10ms

// A scene's own connections won't do here, since they return a reply 100 ms after it arrives.
fn dial_as(label: Str, report: Str) -> net.Conn {
  socket = net.connect("127.0.0.1", label_port) catch e { panic("it couldn't connect: {e}") }
  _ = Net.write(socket, "HELLO {label} {label_token} {report}\n")
  socket
}

// Returns the pushes that come for this long. None may have ended when it arrives.
fn follow(socket: net.Conn, duration: Duration) -> List<Text> {
  var pushes = List<Text>(), connection = listener.wrap_outgoing(socket.id(), forever)
  tasks.limit_waits(
    duration,
    () => loop {
      push = (connection.read_line(256) catch _ { return }).utf8_lossy()
      if push.words().get(3) is some(until) and time.parse(until) is some(end) {
        expect Clock.now() < end + max_network_delay
      }

      pushes.push(push)
    },
  )

  pushes
}

test "a label that comes back with its old connection open isn't sent a price that has ended" {
  sync_time = each(700ms, 1500ms)
  with_server(() => {
    set_disk_fault(:slow(sync_time))
    end = Clock.now().round_down(1s) + 30s
    stock_milk()
    for line in [
      "SET milk 0.99 now {stamp(end)}",
      "SET tea 3.00 now never",
      "SET tea 2.50 {stamp(end - 1s)} 2090-01-01T00:00:00Z",
      "ASSIGN t1 tea",
    ] {
      check(line, "OK")
    }

    for name in ["a1", "t1"] {
      tell(name, "ACK {push_numbers(hello(name, name, "blank"))[0]}")
    }

    wait(end - 1100ms - Clock.now())
    pushes = follow(dial_as("a1", "0.99 {stamp(end)}"), 10s)
    expect pushes.size == 2 and pushes[1].ends_with(" 1.99 never")
    expect push_numbers(pushes[1])[0] > 0
  })
}

type Tenths = Int where 1 <= it <= 30
type Visit { lasts: Tenths, hangs_up: Bool }
type Visits = List<Visit> where it.size <= 4

test "however slow the disk is and whenever labels come back, none is sent a price that has ended" (
  sync_time: Tenths,
  visits: [Visits; 2],
  edit_gaps: [Tenths; 2],
) {
  with_server(() => {
    stock_milk()
    for line in ["ASSIGN a2 milk", "ASSIGN t1 tea"] { check(line, "OK") }

    // Milk's price ends every 3 seconds. Tea's does every second, so its label keeps the disk busy.
    first = Clock.now().round_up(1s)
    for (product, seconds) in [("milk", 3), ("tea", 1)] {
      for index in 1..=24 / seconds {
        check("SET {product} 0.99 {stamp(first)} {stamp(first + 7s + 1s * seconds * index)}", "OK")
      }
    }

    _tea_label = dial_as("t1", "blank")
    set_disk_fault(:slow(100ms * sync_time), optional: true)
    _ = tasks.all(
      () => for gap in edit_gaps {
        _ = tasks.sleep(100ms * gap)
        check("SET eggs 3.00 {always}", "OK")
      },
      () => tasks.map_index(2, shelf => {
        var left_open = List<net.Conn>()
        for visit in visits[shelf] {
          socket = dial_as("a{shelf + 1}", "blank")
          _ = follow(socket, 200ms * visit.lasts)
          if not visit.hangs_up { left_open.push(socket) }
        }
      }),
    )
  })
}

test "a label that signs in during a long save stays connected, and a silent client doesn't" {
  with_server(() => {
    stock_milk()
    check("ASSIGN a2 milk", "OK")
    set_disk_fault(:slow(12s))
    for connection in ["a2", "silent"] {
      connect_to(connection, label_port)
      expect receive(connection, 10ms) == ""
    }

    wait(500ms)
    _first = dial_as("a1", "blank")
    wait(1s)
    tell("a2", "HELLO a2 {label_token} blank")
    expect receive("a2", 30s) == "SHOW 2 1.99 never"
    expect write_bytes("a2", "ACK 2\nPING\n", 30s).bytes() == "PONG\n"
    expect staff("LABELS").ends_with("\na2 milk current 1.99 never")
    expect write_bytes("silent", "", 10ms).is_closed()
  })
}

type Seconds = Int where 1 <= it <= 25
type InTime = Int where 0 <= it <= 99  // In tenths of a second.

// The labels' loop waits for the disk both to save a report and to look behind an edit.
test "a label whose HELLO arrives in time stays connected, however late it's read" (
  sync_time: Seconds,
  hello_at: InTime,
  report_at: InTime?,
  edit_at: InTime?,
) {
  with_server(() => {
    stock_milk()
    for label in ["a2", "a3"] { check("ASSIGN {label} milk", "OK") }

    expect hello("a3", "a3", "blank") == "SHOW 1 1.99 never"
    sign_in("ann")
    set_disk_fault(:slow(1s * sync_time))
    _ = tasks.all(
      () => {
        socket = net.connect("127.0.0.1", label_port) catch e { panic("it couldn't connect: {e}") }
        _ = tasks.sleep(100ms * hello_at)
        _ = Net.write(socket, "HELLO a2 {label_token} blank\n")
        expect follow(socket, 5m).map(push => push.ends_with(" 1.99 never")) == [true]
        _ = Net.write(socket, "PING\n")
        expect follow(socket, 1s) == ["PONG"]
      },
      () => if report_at is some(tenths) {
        _ = tasks.sleep(100ms * tenths)
        _ = dial_as("a1", "blank")
      },
      () => if edit_at is some(tenths) {
        _ = tasks.sleep(100ms * tenths)
        tell("ann", "SET eggs 3.00 {always}")
      },
    )
  })
}
