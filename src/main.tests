// These tests run the real main on a simulated network, disk and clock. A scene begins just after
// 2027-03-01T09:00:00Z, which is a Monday.
import tasks
import server/scenarios { power_loss, send_sigterm, set_disk_fault, start, write_bytes }

with scenarios

const weekend = "2027-03-06T00:00:00Z 2027-03-08T00:00:00Z"
const always = "2027-01-01T00:00:00Z never"

fn with_server(scene: fn()) {
  scenarios.run(main, settings: ["--staff", "127.0.0.1:8090"], scene)
}

// Sends a line on the named connection, which stays open. Returns the reply, which is empty if
// there wasn't one.
fn send(connection: Str, line: Str) -> Text {
  write_bytes(connection, "{line}\n", 10s).bytes().utf8_lossy().trim_end()
}

test "a schedule is listed by start, and a price replaces one with the same window" {
  with_server(() => {
    expect send("ann", "SCHEDULE milk") == "OK 0"
    expect send("ann", "SET milk 1.49 {weekend}") == "OK"
    expect send("ann", "SET milk 1.99 2027-01-01T01:00:00+01:00 never") == "OK"
    expect send("ann", "SET milk 1.39 {weekend}") == "OK"
    expect send("ann", "SCHEDULE milk") == "OK 2\n1.99 {always}\n1.39 {weekend}"
  })
}

test "a discount interrupts the regular price, until it's canceled" {
  with_server(() => {
    expect send("ann", "PRICE milk now") == "OK blank"
    expect send("ann", "SET milk 1.99 now never") == "OK"
    expect send("ann", "SET milk 1.49 {weekend}") == "OK"
    expect send("ann", "PRICE milk now") == "OK 1.99 2027-03-06T00:00:00Z"
    expect send("ann", "PRICE milk 2027-03-06T00:00:00Z") == "OK 1.49 2027-03-08T00:00:00Z"
    expect send("ann", "PRICE milk 2027-03-08T00:00:00Z") == "OK 1.99 never"

    expect send("ann", "CANCEL milk {weekend}") == "OK"
    expect send("ann", "CANCEL milk {weekend}") == "ERR no_such_price"
    expect send("ann", "CANCEL eggs {weekend}") == "ERR no_such_price"
    expect send("ann", "PRICE milk 2027-03-06T00:00:00Z") == "OK 1.99 never"
  })
}

test "a bad edit is told why, and changes nothing" {
  with_server(() => {
    for (line, reason) in [
      ("SET milk 199 {always}", "bad_amount"),
      ("SET milk 1.999 {always}", "bad_amount"),
      ("SET milk -1.00 {always}", "bad_amount"),
      ("SET milk 1000000.00 {always}", "bad_amount"),
      ("SET mjölk 1.99 {always}", "bad_name"),
      ("SET {"m".repeat(65)} 1.99 {always}", "bad_name"),
      ("SET milk 1.99 2027-02-30T00:00:00Z never", "bad_time"),
      ("SET milk 1.99 now 2027-03-06T00:00:00.5Z", "bad_time"),
      ("SET milk 1.99 now 9999-12-31T23:59:59-01:00", "bad_time"),
      ("SET milk 1.99 2027-03-06T00:00:00Z 2027-03-06T00:00:00Z", "empty_window"),
      ("SET milk 1.99 2027-02-01T00:00:00Z 2027-03-01T09:00:00Z", "already_ended"),
    ] {
      expect send("ann", line) == "ERR {reason}"
    }

    expect send("ann", "SCHEDULE milk") == "OK 0"
  })
}

test "a line that isn't a command closes the connection, and the lines after it aren't run" {
  with_server(() => {
    reply = write_bytes("ann", "SET milk\nSET milk 1.99 {always}\n", 1s)
    expect reply.bytes() == "ERR bad_command\n" and reply.is_closed()
    expect send("bob", "SCHEDULE milk") == "OK 0"
    expect send("bob", "x".repeat(2000)) == "ERR too_long"
  })
}

test "edits survive a shutdown and a power failure" {
  with_server(() => {
    expect send("ann", "SET milk 1.99 {always}") == "OK"
    send_sigterm()
    start([])
    expect send("bob", "SET milk 1.49 {weekend}") == "OK"
    power_loss()
    start([])
    expect send("cy", "SCHEDULE milk") == "OK 2\n1.99 {always}\n1.49 {weekend}"
  })
}

test "an edit that can't be saved is refused" {
  with_server(() => {
    set_disk_fault(:full)
    expect send("ann", "SET milk 1.99 {always}") == "ERR unavailable"
    expect send("ann", "SCHEDULE milk") == "OK 0"
  })
}

test "whatever fails, an edit that got OK is kept, and one that was refused isn't" {
  with_server(() => {
    reply = simulate(() => send("ann", "SET milk 1.99 {always}"))
    power_loss()
    start([])
    listing = send("bob", "SCHEDULE milk")
    match reply {
      "OK" => expect listing == "OK 1\n1.99 {always}"
      "ERR unavailable" => expect listing == "OK 0"
      "ERR outcome_unknown" | "" => expect listing is "OK 0" or listing == "OK 1\n1.99 {always}"
      else => panic("unexpected reply")
    }
  })
}

test "edits that are made at once to one product are all kept" {
  with_server(() => {
    replies = simulate(only: [], () => tasks.map_index(3, i => {
      send("clerk-{i}", "SET milk 1.0{i} 2027-04-0{i + 1}T00:00:00Z never")
    }))

    expect replies == ["OK", "OK", "OK"]
    expect send("ann", "SCHEDULE milk").starts_with("OK 3\n")
  })
}
