// Loading, listing, withdrawing and sweeping promotions.
import tasks
import time
import server/scenarios {
  checkpoint, close, day, move_clock, power_loss, send_sigterm, set_disk_fault, start, wait,
  write_bytes, write_bytes_until,
}
import ../main {
  Stop, always, check, dated, hello, hour_text, load_week, receive, run_short_of_memory, send,
  sign_in, staff, staff_token, stock_pantry, stop, tell, with_server,
}

with scenarios

fn check_week_is_unchanged() {
  check("PROMOTIONS", "OK 1\nweek J2 J9 2")
  check("PROMOTION week", "OK 2\nham 4.00 ok\ntea 2.50 ok")
  check("SCHEDULE tea", "OK 2\n3.00 {always}\n2.50 J2 J9 week")
  check("SCHEDULE ham", "OK 2\n5.00 {always}\n4.00 J2 J9 week")
}

test "a promotion is loaded with one reply, and loading it again replaces it whole" {
  with_server(() => {
    stock_pantry()
    check("PROMOTIONS", "OK 0")
    check("PROMOTE week J2 J9 3\ntea 2.50\njam 2.00\nhma 4.00", "OK")
    check("PROMOTIONS", "OK 1\nweek J2 J9 3")
    check("PROMOTION week", "OK 3\nhma 4.00 no_label\njam 2.00 not_cheaper\ntea 2.50 ok")
    check("PRICE tea now", "OK 3.00 J2")
    check("PRICE tea J2", "OK 2.50 J9")

    check(load_week, "OK")
    check("SCHEDULE hma", "OK 0")
    check("PRICE jam J2", "OK 2.00 never")
    check_week_is_unchanged()
  })
}

test "a refused load gets its first reason after its last line, and changes nothing" {
  with_server(() => {
    stock_pantry()
    check(load_week, "OK")
    sign_in("ann")
    for (load, reason) in [
      ("week J2 J9 3\ntea 1.00\nham 4\ntea 1.10", "bad_amount 2"),
      ("week J2 J9 3\ntea 1.00\nham 4.00\ntea 1.10", "duplicate 3"),
      ("week J2 never 1\ntea 1.00", "bad_time"),
      ("week J9 J2 1\ntea 1", "empty_window"),
      ("week 2027-02-01T00:00:00Z 2027-03-01T09:00:00Z 1\ntea 1", "already_ended"),
      ("week J2 now 1\ntea 1.00", "bad_time"),
      ("w/k J9 J2 1\ntea 1", "bad_name"),
      ("w/k soon J2 1\ntea 1", "bad_time"),
      ("week J2 J9 2\ntea 1.00\nthé 1", "bad_name 2"),
      ("week J2 J9 2\ntea 1.00\ntea 1", "bad_amount 2"),
      ("week J2 J9 3\ntea 1.00\ntea 1.00\nFORGET t1", "duplicate 2"),
    ] {
      (first_lines, last_line) = load.cut_last('\n')
      tell("ann", dated("PROMOTE {first_lines}"))
      expect send("ann", last_line else "") == "ERR {reason}"
    }

    reply = write_bytes("ann", concat([dated("PROMOTE week J2 J9 1\nt"), [0xff], " 1.00\n"]), 1s)
    expect reply.bytes() == "ERR bad_name 1\n" and not reply.is_closed()
    check_week_is_unchanged()
  })
}

test "a bad count, or a line without two words, closes the connection at once" {
  with_server(() => {
    stock_pantry()
    check(load_week, "OK")
    for load in [
      "week J2 J9 0",
      "week J2 J9 10001",
      "week J2 J9 -1",
      "week J2 J9 99999999999999999999",
      "w/k J2 never two",
      "week J2 J9",
      "week J2 J9 3\ntea 1.00\nham",
      "week J2 J9 3\ntea 1.00\n",
      "week J2 never 3\ntea 1\nham 4.00 each",
    ] {
      sign_in("ann")
      reply = write_bytes("ann", dated("PROMOTE {load}\n"), 1s)
      expect reply.bytes() == "ERR bad_command\n" and reply.is_closed()
      close("ann")
    }

    check_week_is_unchanged()
  })
}

test "a flyer whose count is too small loads that many lines, and the next isn't a command" {
  with_server(() => {
    sign_in("ann")
    reply = write_bytes("ann", dated("{load_week}\njam 1.50\n"), 1s)
    expect reply.bytes() == "OK\nERR bad_command\n" and reply.is_closed()
    check("PROMOTION week", "OK 2\nham 4.00 no_label\ntea 2.50 no_label")
  })
}

test "a load that's cut off changes nothing, even partway through its last line" {
  with_server(() => {
    stock_pantry()
    check(load_week, "OK")
    sign_in("ann")
    sent = dated("PROMOTE week J2 J9 3\ntea 1.00\nham 1.00\n{each("", "jam 1.00")}")
    expect write_bytes("ann", sent, 1s).bytes() == ""
    check_week_is_unchanged()
    if each(true, false) {
      close("ann")
    } else {
      send_sigterm()
      start([])
    }

    check_week_is_unchanged()
  })
}

test "a load may take minutes to arrive, and its window is judged once it has" {
  with_server(() => {
    sign_in("ann")
    has_time = each(true, false)
    until = if has_time { "2027-03-01T09:03:00Z" } else { "2027-03-01T09:02:00Z" }
    tell("ann", "PROMOTE slow now {until} 4")
    for product in ["tea", "jam", "ham"] {
      wait(45s)
      tell("ann", "{product} 1.00")
    }

    expect send("ann", "rye 1.00") == if has_time { "OK" } else { "ERR already_ended" }
    check("PROMOTIONS", if has_time { "OK 1\nslow 2027-03-01T09:00:00Z {until} 4" } else { "OK 0" })
  })
}

test "prices with one window stand side by side, and taking one away brings back the next" {
  with_server(() => {
    stock_pantry()
    check(load_week, "OK")
    check("PROMOTE brew J2 J9 1\ntea 2.25", "OK")
    check("PRICE tea J2", "OK 2.25 J9")
    check("PROMOTION week", "OK 2\nham 4.00 ok\ntea 2.50 outranked")
    check("SET tea 2.75 J2 J9", "OK")
    check("PRICE tea J2", "OK 2.75 J9")
    check("SCHEDULE tea", "OK 4\n3.00 {always}\n2.50 J2 J9 week\n2.25 J2 J9 brew\n2.75 J2 J9")
    check("CANCEL tea J2 J9", "OK")
    check("PRICE tea J2", "OK 2.25 J9")
    check("CANCEL tea J2 J9", "ERR no_such_price")
    check("WITHDRAW brew", "OK")
    check("PRICE tea J2", "OK 2.50 J9")
    check("WITHDRAW brew", "ERR no_such_promotion")
    check("PROMOTION brew", "ERR no_such_promotion")
    check("WITHDRAW w/k", "ERR bad_name")
    check("PROMOTION w/k", "ERR bad_name")
    check_week_is_unchanged()
  })
}

test "a promotion's notes follow later edits, and only cover what's left of its window" {
  with_server(() => {
    stock_pantry()
    check(load_week, "OK")
    check("SET ham 0.50 J1 J3", "OK")
    check("PRICE ham J1", "OK 0.50 J2")
    check("PROMOTION week", "OK 2\nham 4.00 not_cheaper\ntea 2.50 ok")
    check("SET ham 3.00 J5 J6", "OK")
    check("REMOVE h1", "OK")
    check("PROMOTION week", "OK 2\nham 4.00 no_label,outranked,not_cheaper\ntea 2.50 ok")
    check("PRICE ham J2", "OK 4.00 J5")

    check("ASSIGN h2 ham", "OK")
    later = time.parse(dated("J4")) else panic("that's a time")
    move_clock(later - Moment.from_ms(checkpoint().at))
    check("PROMOTION week", "OK 2\nham 4.00 outranked\ntea 2.50 ok")
    move_clock(day * 2)
    check("PROMOTION week", "OK 2\nham 4.00 ok\ntea 2.50 ok")
  })
}

test "loading, replacing and withdrawing reach labels like any edit, and survive a restart" {
  with_server(() => {
    stock_pantry()
    check(load_week, "OK")
    expect hello("t1", "t1", "blank") == dated("SHOW 1 3.00 J2")
    tell("t1", "ACK 1")
    expect hello("j1", "j1", "blank") == "SHOW 2 2.00 never"
    tell("j1", "ACK 2")

    check("PROMOTE flash now J1 2\ntea 1.00\njam 1.50", "OK")
    expect receive("t1") == dated("SHOW 3 1.00 J1") and receive("j1") == dated("SHOW 4 1.50 J1")
    tell("t1", "ACK 3")
    tell("j1", "ACK 4")
    close("j1")

    check("PROMOTE flash now J1 1\ntea 1.25", "OK")
    expect receive("t1") == dated("SHOW 5 1.25 J1")
    expect staff("BEHIND").contains(dated("\nj1 jam out_of_date 1.50 J1\n"))

    stop(each(Stop.all))
    start([])
    ["OK 2", flash, week] = staff("PROMOTIONS").lines() else panic("there should be two")
    expect flash.starts_with("flash 2027-03-01T09:00:0") and flash.ends_with(dated(" J1 1"))
    expect week == dated("week J2 J9 2")
    check("WITHDRAW flash", "OK")
    expect hello("back", "t1", dated("1.25 J1")) == dated("SHOW 6 3.00 J2")
  })
}

test "a promotion needs room on every product, and takes it until it ends" {
  with_server(() => {
    stock_pantry()
    check(load_week, "OK")
    lines = List.filled_by(1000, index => "SET rye 2.00 {hour_text(index + 1)} never\n")
    replies = "OK\n".repeat(1001)
    sent = "AUTH {staff_token}\n{lines.join("")}"
    reply = write_bytes_until("ann", sent, 1m, so_far => so_far.bytes().size >= replies.size)
    expect reply.bytes() == replies

    load = "PROMOTE short now 2027-03-01T09:02:00Z 2\njam 1.00\nrye 1.00"
    check(load, "ERR schedule_full 2")
    check("PRICE jam now", "OK 2.00 never")
    check("CANCEL rye {hour_text(1)} never", "OK")
    check(load, "OK")
    check(load, "OK")
    check(lines[0].trim_end(), "ERR schedule_full")

    move_clock(2m)
    check("PROMOTIONS", "OK 1\nweek J2 J9 2")
    check("SCHEDULE jam", "OK 1\n2.00 {always}")
    check("PROMOTION short", "ERR no_such_promotion")
    check("WITHDRAW short", "ERR no_such_promotion")
    check(lines[0].trim_end(), "OK")
  })
}

// All that the listings say about promotions. They're asked for together, on one connection.
fn promotion_listings() -> Text {
  staff("PROMOTIONS\nSCHEDULE tea\nSCHEDULE ham\nSCHEDULE jam")
}

const no_week: Text = "OK 0\nOK 0\nOK 0\nOK 0"
const first_week: Text = "OK 1\nweek J2 J9 2\nOK 1\n2.50 J2 J9 week\nOK 1\n4.00 J2 J9 week\nOK 0"
const second_week: Text = "OK 1\nweek J3 J8 2\nOK 1\n1.00 J3 J8 week\nOK 0\nOK 1\n1.50 J3 J8 week"
const replace_week = "PROMOTE week J3 J8 2\ntea 1.00\njam 1.50"

test "whatever fails, a promotion is loaded, replaced or withdrawn whole, and OK means it's kept" {
  with_server(() => {
    (command, before, after) = each(
      (load_week, no_week, first_week),
      (replace_week, first_week, second_week),
      ("WITHDRAW week", first_week, no_week),
    )
    if before == first_week { check(load_week, "OK") }
    reply = simulate(() => staff(dated(command)))
    power_loss()
    start([])
    listings = promotion_listings()
    match reply {
      "OK" => expect listings == dated(after)
      "ERR unavailable" => expect listings == dated(before)
      "ERR outcome_unknown" | "" => expect listings == dated(before) or listings == dated(after)
      else => panic("unexpected reply")
    }
  })
}

test "a failing disk is answered as it is for SET, and a full one leaves the promotion as it was" {
  with_server(() => {
    check(load_week, "OK")
    command = each(replace_week, "WITHDRAW week", "SET tea 1.00 J2 J9")
    if each(true, false) {
      set_disk_fault(:error)
      return check(command, "ERR outcome_unknown")
    }

    set_disk_fault(:full)
    check(command, "ERR unavailable")
    expect promotion_listings() == dated(first_week)
    set_disk_fault(:ok)
    wait(1m)
    expect promotion_listings() == dated(first_week)

    // After a full disk, the engine tries the disk before it takes another command.
    set_disk_fault(:error)
    check(command, "ERR unavailable")
  })
}

test "of loads and a withdrawal at the same time, one wins whole, and no listing sees a mix" {
  with_server(() => {
    commands = [load_week, replace_week, "WITHDRAW week", "PROMOTION week"]
    check("PROMOTE week J1 J2 1\nham 0.50", "OK")
    for index in 0..4 { sign_in("clerk-{index}") }

    replies = simulate(only: [], () => {
      tasks.map_index(4, index => send("clerk-{index}", dated(commands[index])))
    })

    expect replies[..3] == ["OK", "OK", "OK"]
    expect replies[3] is "ERR no_such_promotion" | "OK 1\nham 0.50 no_label"
      | "OK 2\nham 4.00 no_label\ntea 2.50 no_label" | "OK 2\njam 1.50 no_label\ntea 1.00 no_label"
    expect [no_week, first_week, second_week].map(dated).has(promotion_listings())
  })
}

// Loads two promotions, and moves the clock to when the first has ended.
fn outlive_a_promotion() {
  stock_pantry()
  check("PROMOTE past J1 J2 2\njam 1.50\nham 4.50", "OK")
  check(load_week, "OK")
  move_clock((time.parse(dated("J3")) else panic("that's a time")) - Clock.now())
}

test "an ended promotion is forgotten without a load, but only while memory is short" {
  with_server(() => {
    outlive_a_promotion()
    set_disk_fault(:full)
    check("SET tea 3.10 {always}", "ERR unavailable")
    set_disk_fault(:ok)
    wait(1m)
    check("PRICE jam J1", "OK 1.50 J2")

    run_short_of_memory()
    stop(each(Stop.all))
    start([])
    check("PRICE jam J1", "OK 2.00 never")
    check_week_is_unchanged()
  })
}

test "whatever fails, an ended promotion is forgotten whole or not at all, and no other is" {
  with_server(() => {
    outlive_a_promotion()
    simulate(run_short_of_memory)
    power_loss()
    start([])
    prices = ["jam", "ham"].map(product => staff(dated("PRICE {product} J1")))
    expect prices == ["OK 1.50 J2", "OK 4.50 J2"].map(dated)
      or prices == ["OK 2.00 never", "OK 5.00 J2"].map(dated)
    check_week_is_unchanged()
  })
}
