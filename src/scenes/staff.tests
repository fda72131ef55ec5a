// Staff's connections, and their commands for prices and labels.
import tasks
import server/scenarios { power_loss, send_sigterm, set_disk_fault, start, write_bytes }
import ../main {
  Stop, always, check, dated, hello, label_token, send, sign_in, staff, staff_token, stock_milk,
  stop, weekend, with_server,
}

with scenarios

test "a client without a staff token can't do anything" {
  with_server(() => {
    for index, greeting in [
      "AUTH guess",
      "AUTH {label_token}",
      "AUTH",
      "",
      "SET milk 0.01 {always}",
      "SCHEDULE milk",
    ] {
      reply = write_bytes("stranger-{index}", "{greeting}\nSET milk 0.01 {always}\n", 1s)
      expect reply.bytes() == "ERR denied\n" and reply.is_closed()
    }

    check("SCHEDULE milk", "OK 0")
  })
}

test "a schedule is listed by start, and a price replaces one with the same window" {
  with_server(() => {
    check("SCHEDULE milk", "OK 0")
    check("SET milk 1.49 {weekend}", "OK")
    check("SET milk 1.99 2027-01-01T01:00:00+01:00 never", "OK")
    check("SET milk 1.39 {weekend}", "OK")
    check("SCHEDULE milk", "OK 2\n1.99 {always}\n1.39 {weekend}")
  })
}

test "a discount interrupts the regular price, until it's canceled" {
  with_server(() => {
    check("PRICE milk now", "OK blank")
    check("SET milk 1.99 now never", "OK")
    check("SET milk 1.49 {weekend}", "OK")
    check("PRICE milk now", "OK 1.99 2027-03-06T00:00:00Z")
    check("PRICE milk 2027-03-06T00:00:00Z", "OK 1.49 2027-03-08T00:00:00Z")
    check("PRICE milk 2027-03-08T00:00:00Z", "OK 1.99 never")

    check("CANCEL milk {weekend}", "OK")
    check("CANCEL milk {weekend}", "ERR no_such_price")
    check("CANCEL eggs {weekend}", "ERR no_such_price")
    check("PRICE milk 2027-03-06T00:00:00Z", "OK 1.99 never")
  })
}

test "a SET keeps the last two regular prices that have started, and those to come" {
  with_server(() => {
    rows = [
      "20.00 2090-01-01T00:00:00Z never",
      "10.00 2020-01-01T00:00:00Z never",
      "11.00 2020-02-01T00:00:00Z never",
      "12.00 2020-03-01T00:00:00Z never",
      "13.00 2020-04-01T00:00:00Z never",
    ]

    for row in rows { check("SET cod {row}", "OK") }

    listing = "OK 4\n{rows[2..].join("\n")}\n{rows[0]}"
    check("SCHEDULE cod", listing)
    check("SET cod 5.00 2020-05-01T00:00:00Z 2020-05-02T00:00:00Z", "ERR already_ended")
    check("SCHEDULE cod", listing)
    stop(each(Stop.all))
    start([])
    check("SCHEDULE cod", listing)
    check("CANCEL cod 2020-04-01T00:00:00Z never", "OK")
    check("PRICE cod now", "OK 12.00 2090-01-01T00:00:00Z")
  })
}

test "a bad edit is told why, and changes nothing" {
  with_server(() => {
    for (line, reason) in [
      ("SET milk 199 {always}", "bad_amount"),
      ("SET milk 1.999 {always}", "bad_amount"),
      ("SET milk -1.00 {always}", "bad_amount"),
      ("SET milk 1000000.00 {always}", "bad_amount"),
      ("SET mjölk 1.99 {always}", "bad_name"),
      ("SET {"m".repeat(65)} 1.99 {always}", "bad_name"),
      ("SET milk 1.99 2027-02-30T00:00:00Z never", "bad_time"),
      ("SET milk 1.99 now 2027-03-06T00:00:00.5Z", "bad_time"),
      ("SET milk 1.99 now 9999-12-31T23:59:59-01:00", "bad_time"),
      ("SET milk 1.99 2027-03-06T00:00:00Z 2027-03-06T00:00:00Z", "empty_window"),
      ("SET milk 1.99 2027-02-01T00:00:00Z 2027-03-01T09:00:00Z", "already_ended"),
    ] {
      check(line, "ERR {reason}")
    }

    check("SCHEDULE milk", "OK 0")
  })
}

test "a line with several faults gets the first one's reason, and its connection stays open" {
  with_server(() => {
    sign_in("ann")
    for (line, reason) in [
      ("SET m/k 1.9 soon never", "bad_amount"),
      ("SET m/k 1.99 soon never", "bad_time"),
      ("SET m/k 1.99 J9 J2", "bad_name"),
      ("SET milk 1.99 2020-01-02T00:00:00Z 2020-01-01T00:00:00Z", "empty_window"),
      ("CANCEL m/k soon never", "bad_name"),
      ("PRICE m/k soon", "bad_name"),
      ("PRICE milk never", "bad_time"),
    ] {
      expect send("ann", dated(line)) == "ERR {reason}"
    }
  })
}

test "a command may have extra spaces, a CR and times with offsets" {
  with_server(() => {
    check("SET  milk 1.49  2090-06-02T02:00:00+02:00 2090-06-08T19:00:00-05:00\r", "OK")
    check("SCHEDULE milk", "OK 1\n1.49 J2 J9")
    check("CANCEL milk J2 J9", "OK")
  })
}

test "a word in lower case, an empty line and a second AUTH aren't commands" {
  with_server(() => {
    sign_in("ann")
    reply = write_bytes("ann", "{each("labels", "", "AUTH {staff_token}")}\n", 1s)
    expect reply.bytes() == "ERR bad_command\n" and reply.is_closed()
  })
}

test "a line that isn't a command closes the connection, and the lines after it aren't run" {
  with_server(() => {
    sign_in("ann")
    reply = write_bytes("ann", "SET milk\nSET milk 1.99 {always}\n", 1s)
    expect reply.bytes() == "ERR bad_command\n" and reply.is_closed()
    check("SCHEDULE milk", "OK 0")
    check("x".repeat(2000), "ERR too_long")
  })
}

test "edits survive a shutdown and a power failure" {
  with_server(() => {
    check("SET milk 1.99 {always}", "OK")
    send_sigterm()
    start([])
    check("SET milk 1.49 {weekend}", "OK")
    power_loss()
    start([])
    check("SCHEDULE milk", "OK 2\n1.99 {always}\n1.49 {weekend}")
  })
}

test "an edit that can't be saved is refused" {
  with_server(() => {
    set_disk_fault(:full)
    check("SET milk 1.99 {always}", "ERR unavailable")
    check("SCHEDULE milk", "OK 0")
  })
}

test "an edit that may have been saved isn't reported as refused" {
  with_server(() => {
    stock_milk()
    set_disk_fault(:error)
    check("SET milk 1.49 {weekend}", "ERR outcome_unknown")
  })
}

test "whatever fails, an edit that got OK is kept, and one that was refused isn't" {
  with_server(() => {
    reply = simulate(() => staff("SET milk 1.99 {always}"))
    power_loss()
    start([])
    listing = staff("SCHEDULE milk")
    match reply {
      "OK" => expect listing == "OK 1\n1.99 {always}"
      "ERR unavailable" => expect listing == "OK 0"
      "ERR outcome_unknown" | "" => expect listing is "OK 0" or listing == "OK 1\n1.99 {always}"
      else => panic("unexpected reply")
    }
  })
}

test "edits that are made at once to one product are all kept" {
  with_server(() => {
    replies = simulate(only: [], () => tasks.map_index(3, i => {
      staff("SET milk 1.0{i} 2027-04-0{i + 1}T00:00:00Z never", "clerk-{i}")
    }))

    expect replies == ["OK", "OK", "OK"]
    expect staff("SCHEDULE milk").starts_with("OK 3\n")
  })
}

test "a label that has never connected is listed as out of date" {
  with_server(() => {
    for line in [
      "ASSIGN b2 eggs", "ASSIGN a1 tea", "ASSIGN a1 milk", "ASSIGN c3 tea", "FORGET c3",
    ] {
      check(line, "OK")
    }

    check("FORGET c3", "ERR no_such_label")
    check(
      each("LABELS", "BEHIND"),
      "OK 2\na1 milk out_of_date unknown\nb2 eggs out_of_date unknown",
    )
  })
}

test "names differ by case and are listed in byte order, and amounts can be at either limit" {
  with_server(() => {
    check("SET Milk 0.00 now never", "OK")
    check("SET milk 999999.99 now never", "OK")
    check("SET milk 01.99 now never", "ERR bad_amount")
    for line in ["ASSIGN a2 milk", "ASSIGN a10 milk", "ASSIGN B1 Milk"] { check(line, "OK") }

    expect hello("B1", "B1", "blank") == "SHOW 1 0.00 never"
    expect hello("a2", "a2", "blank") == "SHOW 2 999999.99 never"
    rows = [
      "B1 Milk unacknowledged,out_of_date blank",
      "a10 milk out_of_date unknown",
      "a2 milk unacknowledged,out_of_date blank",
    ]

    check("LABELS", "OK 3\n{rows.join("\n")}")
  })
}
