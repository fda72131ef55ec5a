// Renaming a product.
import tasks
import server/scenarios { power_loss, set_disk_fault, start, wait, write_bytes }
import ../main {
  Stop, always, check, dated, hello, load_week, receive, send, sign_in, staff, stock_milk,
  stock_pantry, stop, tell, with_server,
}

with scenarios

const since_2020 = "2020-01-01T00:00:00Z never"

// Gives a product a regular price, a discount that's still to come, and the labels o1 to o3.
fn stock_oats(product: Str) {
  check("SET {product} 3.00 {since_2020}", "OK")
  check("SET {product} 2.50 J2 J9", "OK")
  for label in ["o1", "o2", "o3"] { check("ASSIGN {label} {product}", "OK") }
}

fn oats_labels(product: Str) -> Text {
  rows = ["o1", "o2", "o3"].map(label => "{label} {product} out_of_date unknown")
  "OK 3\n{rows.join("\n")}"
}

test "a rename moves a product's prices and labels, and leaves nothing under the old name" {
  with_server(() => {
    stock_oats("oats")
    check("RENAME oats 5012", "OK")
    check("SCHEDULE 5012", "OK 2\n3.00 {since_2020}\n2.50 J2 J9")
    check("PRICE 5012 now", "OK 3.00 J2")
    check("SCHEDULE oats", "OK 0")
    check("PRICE oats now", "OK blank")
    check("LABELS", oats_labels("5012"))
  })
}

test "labels don't notice a rename, and then follow edits to the new name alone" {
  with_server(() => {
    stock_oats("oats")
    check("RENAME oats 5012", "OK")
    expect hello("o1", "o1", "blank") == dated("SHOW 1 3.00 J2")
    expect hello("o2", "o2", "blank") == dated("SHOW 2 3.00 J2")
    tell("o1", "ACK 1")
    check("REMOVE o3", "OK")
    check("RENAME 5012 5013", "OK")
    expect receive("o1") == "" and receive("o2") == ""
    (first, last) = ("o1 5013 current 3.00 J2", "o3 5013 removed unknown")
    check("LABELS", "OK 3\n{first}\no2 5013 unacknowledged,out_of_date blank\n{last}")
    tell("o2", "ACK 2")
    check("LABELS", "OK 3\n{first}\no2 5013 current 3.00 J2\n{last}")

    check("SET oats 9.00 now never", "OK")
    expect receive("o1") == "" and receive("o2") == ""
    check("CANCEL 5012 J2 J9", "ERR no_such_price")
    check("CANCEL 5013 J2 J9", "OK")
    expect receive("o1") == "SHOW 3 3.00 never" and receive("o2") == "SHOW 4 3.00 never"
  })
}

test "a refused rename gets its first reason, and changes nothing" {
  with_server(() => {
    stock_oats("5013")
    for line in ["SET oats 9.00 now never", "ASSIGN b1 bran"] { check(line, "OK") }

    labels = staff("LABELS")
    sign_in("ann")
    for (names, reason) in [
      ("5013 oats", "product_exists"),
      ("5013 bran", "product_exists"),
      ("5013 5013", "product_exists"),
      ("5012 oats", "no_such_product"),
      ("5012 5012", "no_such_product"),
      ("5012 a/b", "bad_name"),
      ("a/b oats", "bad_name"),
      ("5013 {"n".repeat(65)}", "bad_name"),
    ] {
      expect send("ann", "RENAME {names}") == "ERR {reason}"
    }

    reply = write_bytes("ann", "RENAME {each("5013", "5013 5014 5015")}\n", 1s)
    expect reply.bytes() == "ERR bad_command\n" and reply.is_closed()
    check("PRICE 5013 now", "OK 3.00 J2")
    check("PRICE oats now", "OK 9.00 never")
    check("LABELS", labels)
  })
}

test "a product is in use for as long as it has a price or a label, even a removed one" {
  with_server(() => {
    for line in ["SET oats 9.00 now never", "ASSIGN b1 bran"] { check(line, "OK") }

    is_removed = each(false, true)
    if is_removed { check("REMOVE b1", "OK") }
    check("RENAME bran 7001", "OK")
    check("RENAME oats 7002", "OK")
    check("LABELS", "OK 1\nb1 7001 {if is_removed { "removed" } else { "out_of_date" }} unknown")
    check("RENAME 7002 7001", "ERR product_exists")
    check("FORGET b1", "OK")
    check("RENAME 7001 bran", "ERR no_such_product")
    check("RENAME 7002 7001", "OK")
    check("PRICE 7001 now", "OK 9.00 never")
  })
}

test "a promotion follows its product to the new name, and is withdrawn or replaced from there" {
  with_server(() => {
    stock_pantry()
    check(load_week, "OK")
    check("RENAME tea chai", "OK")
    check("SCHEDULE chai", "OK 2\n3.00 {always}\n2.50 J2 J9 week")
    check("PROMOTIONS", "OK 1\nweek J2 J9 2")
    check("PROMOTION week", "OK 2\nchai 2.50 ok\nham 4.00 ok")
    if each(true, false) {
      check("WITHDRAW week", "OK")
      check("SCHEDULE tea", "OK 0")
    } else {
      check(load_week, "OK")
      check("PROMOTION week", "OK 2\nham 4.00 ok\ntea 2.50 no_label")
    }

    check("SCHEDULE chai", "OK 1\n3.00 {always}")
  })
}

test "a rename is refused while the disk is full, and survives once it's answered OK" {
  with_server(() => {
    stock_oats("5013")
    check("CANCEL 5013 J2 J9", "OK")
    set_disk_fault(:full)
    check("RENAME 5013 5014", "ERR unavailable")
    check("LABELS", oats_labels("5013"))
    set_disk_fault(:ok)
    wait(1m)
    check("RENAME 5013 5014", "OK")

    stop(each(Stop.all))
    start([])
    check("SCHEDULE 5013", "OK 0")
    check("LABELS", oats_labels("5014"))
    expect hello("o1", "o1", "blank") == "SHOW 1 3.00 never"
  })
}

test "a rename that may have been saved isn't reported as refused" {
  with_server(() => {
    stock_oats("oats")
    set_disk_fault(:error)
    check("RENAME oats 5012", "ERR outcome_unknown")
  })
}

fn stock_promoted_oats() {
  stock_oats("oats")
  check("PROMOTE week J3 J4 1\noats 2.00", "OK")
}

// Whether those oats' prices, promotion and labels are all under one name, and none under another.
fn is_all_under(product: Str, other: Str) -> Bool {
  prices = "OK 3\n3.00 {since_2020}\n2.50 J2 J9\n2.00 J3 J4 week"
  staff("SCHEDULE {product}\nSCHEDULE {other}\nPROMOTION week\nLABELS")
    == dated("{prices}\nOK 0\nOK 1\n{product} 2.00 ok\n{oats_labels(product)}")
}

test "whatever fails, a rename happens whole or not at all, and OK means it's kept" {
  with_server(() => {
    stock_promoted_oats()
    reply = simulate(() => staff("RENAME oats 5012"))
    power_loss()
    start([])
    match reply {
      "OK" => expect is_all_under("5012", "oats")
      "ERR unavailable" => expect is_all_under("oats", "5012")
      "ERR outcome_unknown" | "" => {
        expect is_all_under("5012", "oats") or is_all_under("oats", "5012")
      }
      else => panic("unexpected reply")
    }
  })
}

test "of two renames at the same time, from one name or to one, just one happens" {
  with_server(() => {
    stock_promoted_oats()
    check("SET bran 1.00 {always}", "OK")
    (rival, refusal) = each(("oats 5013", "no_such_product"), ("bran 5012", "product_exists"))
    for index in 0..2 { sign_in("clerk-{index}") }

    replies = simulate(only: [], () => {
      tasks.map_index(2, index => send("clerk-{index}", "RENAME {["oats 5012", rival][index]}"))
    })

    expect replies.sorted() == ["ERR {refusal}", "OK"]
    if replies[0] == "OK" {
      expect is_all_under("5012", "oats")
    } else if rival == "oats 5013" {
      expect is_all_under("5013", "oats")
    } else {
      expect is_all_under("oats", "bran")
    }
  })
}

test "a label that connects during a rename gets its price, once" {
  with_server(() => {
    stock_milk()
    sign_in("ann")
    (push, reply) = simulate(only: [], () => {
      tasks.all(() => hello("a1", "a1", "blank"), () => send("ann", "RENAME milk 5012"))
    })

    expect push == "SHOW 1 1.99 never" and reply == "OK" and receive("a1") == ""
    tell("a1", "ACK 1")
    check("LABELS", "OK 1\na1 5012 current 1.99 never")
  })
}
