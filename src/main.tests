// These tests run the real main on a simulated network, disk and clock. A scene begins just after
// 2027-03-01T09:00:00Z, which is a Monday.
import tasks
import server/scenarios { close, power_loss, send_sigterm, set_disk_fault, start, write_bytes }

with scenarios

const weekend = "2027-03-06T00:00:00Z 2027-03-08T00:00:00Z"
const always = "2027-01-01T00:00:00Z never"

const staff_token = "staff-token-for-tests"

fn with_server(scene: fn()) {
  scenarios.run(
    main,
    settings: ["--staff", "127.0.0.1:8090", "STAFF_TOKENS=pricing:{staff_token}"],
    scene,
  )
}

// Sends a line on the named connection, which stays open. Returns the reply, which is empty if
// there wasn't one.
fn send(connection: Str, line: Str) -> Text {
  write_bytes(connection, "{line}\n", 10s).bytes().utf8_lossy().trim_end()
}

// Signs in on a new connection, and returns the reply to one command.
fn staff(line: Str, connection: Str = "staff") -> Text {
  is_signed_in = send(connection, "AUTH {staff_token}") == "OK"
  reply: Text = if is_signed_in { send(connection, line) } else { "" }
  close(connection)
  reply
}

test "a client without a staff token can't do anything" {
  with_server(() => {
    for index, greeting in ["AUTH guess", "AUTH", "", "SET milk 0.01 {always}", "SCHEDULE milk"] {
      reply = write_bytes("stranger-{index}", "{greeting}\nSET milk 0.01 {always}\n", 1s)
      expect reply.bytes() == "ERR denied\n" and reply.is_closed()
    }

    expect staff("SCHEDULE milk") == "OK 0"
  })
}

test "a schedule is listed by start, and a price replaces one with the same window" {
  with_server(() => {
    expect staff("SCHEDULE milk") == "OK 0"
    expect staff("SET milk 1.49 {weekend}") == "OK"
    expect staff("SET milk 1.99 2027-01-01T01:00:00+01:00 never") == "OK"
    expect staff("SET milk 1.39 {weekend}") == "OK"
    expect staff("SCHEDULE milk") == "OK 2\n1.99 {always}\n1.39 {weekend}"
  })
}

test "a discount interrupts the regular price, until it's canceled" {
  with_server(() => {
    expect staff("PRICE milk now") == "OK blank"
    expect staff("SET milk 1.99 now never") == "OK"
    expect staff("SET milk 1.49 {weekend}") == "OK"
    expect staff("PRICE milk now") == "OK 1.99 2027-03-06T00:00:00Z"
    expect staff("PRICE milk 2027-03-06T00:00:00Z") == "OK 1.49 2027-03-08T00:00:00Z"
    expect staff("PRICE milk 2027-03-08T00:00:00Z") == "OK 1.99 never"

    expect staff("CANCEL milk {weekend}") == "OK"
    expect staff("CANCEL milk {weekend}") == "ERR no_such_price"
    expect staff("CANCEL eggs {weekend}") == "ERR no_such_price"
    expect staff("PRICE milk 2027-03-06T00:00:00Z") == "OK 1.99 never"
  })
}

test "a bad edit is told why, and changes nothing" {
  with_server(() => {
    for (line, reason) in [
      ("SET milk 199 {always}", "bad_amount"),
      ("SET milk 1.999 {always}", "bad_amount"),
      ("SET milk -1.00 {always}", "bad_amount"),
      ("SET milk 1000000.00 {always}", "bad_amount"),
      ("SET mjölk 1.99 {always}", "bad_name"),
      ("SET {"m".repeat(65)} 1.99 {always}", "bad_name"),
      ("SET milk 1.99 2027-02-30T00:00:00Z never", "bad_time"),
      ("SET milk 1.99 now 2027-03-06T00:00:00.5Z", "bad_time"),
      ("SET milk 1.99 now 9999-12-31T23:59:59-01:00", "bad_time"),
      ("SET milk 1.99 2027-03-06T00:00:00Z 2027-03-06T00:00:00Z", "empty_window"),
      ("SET milk 1.99 2027-02-01T00:00:00Z 2027-03-01T09:00:00Z", "already_ended"),
    ] {
      expect staff(line) == "ERR {reason}"
    }

    expect staff("SCHEDULE milk") == "OK 0"
  })
}

test "a line that isn't a command closes the connection, and the lines after it aren't run" {
  with_server(() => {
    expect send("ann", "AUTH {staff_token}") == "OK"
    reply = write_bytes("ann", "SET milk\nSET milk 1.99 {always}\n", 1s)
    expect reply.bytes() == "ERR bad_command\n" and reply.is_closed()
    expect staff("SCHEDULE milk") == "OK 0"
    expect staff("x".repeat(2000)) == "ERR too_long"
  })
}

test "edits survive a shutdown and a power failure" {
  with_server(() => {
    expect staff("SET milk 1.99 {always}") == "OK"
    send_sigterm()
    start([])
    expect staff("SET milk 1.49 {weekend}") == "OK"
    power_loss()
    start([])
    expect staff("SCHEDULE milk") == "OK 2\n1.99 {always}\n1.49 {weekend}"
  })
}

test "an edit that can't be saved is refused" {
  with_server(() => {
    set_disk_fault(:full)
    expect staff("SET milk 1.99 {always}") == "ERR unavailable"
    expect staff("SCHEDULE milk") == "OK 0"
  })
}

test "whatever fails, an edit that got OK is kept, and one that was refused isn't" {
  with_server(() => {
    reply = simulate(() => staff("SET milk 1.99 {always}"))
    power_loss()
    start([])
    listing = staff("SCHEDULE milk")
    match reply {
      "OK" => expect listing == "OK 1\n1.99 {always}"
      "ERR unavailable" => expect listing == "OK 0"
      "ERR outcome_unknown" | "" => expect listing is "OK 0" or listing == "OK 1\n1.99 {always}"
      else => panic("unexpected reply")
    }
  })
}

test "edits that are made at once to one product are all kept" {
  with_server(() => {
    replies = simulate(only: [], () => tasks.map_index(3, i => {
      staff("SET milk 1.0{i} 2027-04-0{i + 1}T00:00:00Z never", "clerk-{i}")
    }))

    expect replies == ["OK", "OK", "OK"]
    expect staff("SCHEDULE milk").starts_with("OK 3\n")
  })
}

test "a label that has never connected is listed as out of date" {
  with_server(() => {
    for line in [
      "ASSIGN b2 eggs", "ASSIGN a1 tea", "ASSIGN a1 milk", "ASSIGN c3 tea", "REMOVE c3",
    ] {
      expect staff(line) == "OK"
    }

    expect staff("REMOVE c3") == "ERR no_such_label"
    expect staff(each("LABELS", "BEHIND"))
      == "OK 2\na1 milk out_of_date unknown\nb2 eggs out_of_date unknown"
  })
}
