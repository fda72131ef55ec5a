// What connected labels are pushed, as time passes and staff edit.
import tasks
import server/scenarios {
  checkpoint, connect_to, day, move_clock, power_loss, send_sigterm, set_disk_fault, start, wait,
  write_bytes,
}
import ../main {
  always, check, hello, label_port, label_token, receive, sign_in, staff, stamp, stock_milk, tell,
  weekend, with_server,
}

with scenarios

test "a discount is pushed as it starts and as it ends, and nothing is pushed in between" {
  with_server(() => {
    stock_milk()
    check("SET milk 1.49 2027-03-01T09:00:20Z 2027-03-01T09:00:40Z", "OK")
    expect hello("a1", "a1", "blank") == "SHOW 1 1.99 2027-03-01T09:00:20Z"
    tell("a1", "ACK 1")
    expect receive("a1", 30s) == "SHOW 2 1.49 2027-03-01T09:00:40Z"
    expect "{Moment.from_ms(checkpoint().at)}".starts_with("2027-03-01T09:00:20.1")
    expect receive("a1", 30s) == "SHOW 3 1.99 never"

    tell("a1", "ACK 2")
    check("BEHIND", "OK 1\na1 milk unacknowledged,out_of_date 1.99 2027-03-01T09:00:20Z")
    tell("a1", "ACK 3")
    check("BEHIND", "OK 0")
  })
}

test "a lone price is pushed and then blanked, and stays in its schedule until the next SET" {
  with_server(() => {
    first = Clock.now().round_down(1s) + 3s
    (from, until) = (stamp(first), stamp(first + 3s))
    check("SET cod 0.50 {from} {until}", "OK")
    check("ASSIGN c1 cod", "OK")
    expect hello("c1", "c1", "blank") == "SHOW 1 blank"
    expect receive("c1", 5s) == "SHOW 2 0.50 {until}" and Clock.now().round_down(1s) == first
    expect receive("c1", 5s) == "SHOW 3 blank" and Clock.now().round_down(1s) == first + 3s
    check("SCHEDULE cod", "OK 1\n0.50 {from} {until}")
    check("PRICE cod {from}", "OK 0.50 {until}")

    check("SET cod 5.00 now never", "OK")
    expect staff("SCHEDULE cod").starts_with("OK 1\n5.00 ")
    check("PRICE cod {from}", "OK blank")
  })
}

test "each kind of edit reaches the labels that it affects, and no others" {
  with_server(() => {
    stock_milk()
    check("ASSIGN b2 eggs", "OK")
    expect hello("a1", "a1", "blank") == "SHOW 1 1.99 never"
    expect hello("b2", "b2", "blank") == "SHOW 2 blank"
    for (edit_line, push) in [
      ("SET milk 1.49 {weekend}", "SHOW 3 1.99 2027-03-06T00:00:00Z"),
      ("CANCEL milk {weekend}", "SHOW 4 1.99 never"),
      ("SET milk 2.09 {always}", "SHOW 5 2.09 never"),
      ("SET milk 2.09 {always}", ""),
      ("ASSIGN a1 tea", "SHOW 6 blank"),
      ("ASSIGN a1 milk", "SHOW 7 2.09 never"),
      ("FORGET a1", "SHOW 0 blank"),
    ] {
      check(edit_line, "OK")
      expect receive("a1") == push
    }

    expect receive("b2") == ""
  })
}

test "prices that change in the same second each go to their own label" {
  with_server(() => {
    stock_milk()
    for line in ["ASSIGN b2 eggs", "SET milk 1.49 {weekend}", "SET eggs 2.50 {weekend}"] {
      check(line, "OK")
    }

    expect hello("a1", "a1", "blank") == "SHOW 1 1.99 2027-03-06T00:00:00Z"
    expect hello("b2", "b2", "blank") == "SHOW 2 blank"
    move_clock(day * 5)
    expect receive("a1") == "SHOW 3 1.49 2027-03-08T00:00:00Z"
    expect receive("b2") == "SHOW 4 2.50 2027-03-08T00:00:00Z"
  })
}

test "labels follow the clock when it jumps, either way" {
  with_server(() => {
    stock_milk()
    check("SET milk 1.49 {weekend}", "OK")
    expect hello("a1", "a1", "blank") == "SHOW 1 1.99 2027-03-06T00:00:00Z"
    move_clock(day * 5)
    expect receive("a1") == "SHOW 2 1.49 2027-03-08T00:00:00Z"
    move_clock(-day)
    expect receive("a1") == "SHOW 3 1.99 2027-03-06T00:00:00Z"
  })
}

test "a price that ends while its push is being saved is never sent" {
  with_server(() => {
    stock_milk()
    check("SET milk 0.50 now 2027-03-01T09:00:04Z", "OK")
    set_disk_fault(:slow(4s))
    expect hello("a1", "a1", "0.50 2027-03-01T09:00:04Z\nPING") == "SHOW 0 blank\nPONG"
    expect receive("a1", 10s) == "SHOW 2 1.99 never"
  })
}

test "a label that's blanked because the clock went back gets its price again" {
  with_server(() => {
    stock_milk()
    set_disk_fault(:slow(4s))
    connect_to("a1", label_port)
    tell("a1", "HELLO a1 {label_token} 1.99 never")
    move_clock(-1h)
    expect receive("a1", 10s) == "SHOW 0 blank"
    expect receive("a1", 10s) == "SHOW 2 1.99 never"
  })
}

test "what labels have and haven't acknowledged survives a power failure" {
  with_server(() => {
    stock_milk()
    check("ASSIGN a2 milk", "OK")
    expect hello("a1", "a1", "blank") == "SHOW 1 1.99 never"
    expect hello("a2", "a2", "blank") == "SHOW 2 1.99 never"
    tell("a2", "ACK 2")
    power_loss()
    start([])
    check("LABELS", "OK 2\na1 milk unacknowledged,out_of_date blank\na2 milk unheard 1.99 never")
  })
}

test "a label that connects during edits ends up with the price that won" {
  with_server(() => {
    stock_milk()
    sent = simulate(only: [], () => {
      (first, _) = tasks.all(
        () => hello("a1", "a1", "blank"),
        () => tasks.map_index(2, i => staff("SET milk 2.0{i} {always}", "clerk-{i}")),
      )
      wait(2s)
      "{first} {receive("a1")}"
    })

    expect sent.trim_end().ends_with(staff("PRICE milk now").trim_prefix("OK"))
  })
}

test "a shutdown doesn't wait for idle clients" {
  with_server(() => {
    stock_milk()
    expect hello("a1", "a1", "blank") == "SHOW 1 1.99 never"
    sign_in("ann")
    since = checkpoint()
    send_sigterm()
    expect since.exit_codes() == [0] and checkpoint().at - since.at < 1000
  })
}

test "a shutdown while a label's report is being saved doesn't blank it" {
  with_server(() => {
    stock_milk()
    set_disk_fault(:slow(4s))
    connect_to("a1", label_port)
    tell("a1", "HELLO a1 {label_token} 1.99 never")
    send_sigterm()
    reply = write_bytes("a1", "", 1s)
    expect reply.bytes() == "" and reply.is_closed()
  })
}
