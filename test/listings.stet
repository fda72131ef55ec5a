// Asks the built server for long listings while its memory fills.
import tasks
import server/listener
import ./harness {
  Flyers, Site, as_staff, ask, check, fill_memory, is_taken, kill, make_edits, next_line,
  product_name,
}

const label_count = 30_000

// Reads a listing, which has to have this many rows or be refused. Returns whether it was answered.
fn try_listing(edit staff: listener.Connection, request: Str, count: Int) -> Bool {
  reply = ask(edit staff, request) catch _ { panic("a listing dropped the connection") }
  is_answered = reply != "ERR unavailable"
  if is_answered {
    check(reply, "OK {count}")
    for _ in 0..count { _ = next_line(edit staff) }
  }

  check(ask(edit staff, "PRICE milk now"), "OK 1.99 never")
  is_answered
}

fn check_listing(edit staff: listener.Connection, request: Str, count: Int) {
  if not try_listing(edit staff, request, count) { panic("{request} was refused") }
}

fn list_with_memory_full() {
  site = Site { name: "full", memory_mb: 128 }
  server = site.open_with_labels(label_count)
  as_staff(site.staff_port(), staff => check_listing(edit staff, "BEHIND", label_count))

  promotion_count = fill_memory(site.staff_port())
  as_staff(site.staff_port(), staff => {
    for request in ["BEHIND", "LABELS"] { _ = try_listing(edit staff, request, label_count) }

    check_listing(edit staff, "PROMOTIONS", promotion_count)
    check_listing(edit staff, "PROMOTION w0", 500)
  })

  kill(server)
}

// At each level of memory, many staff ask for every kind of listing at once, and none is cut off.
// One who asks alone is answered until memory is nearly full.
fn list_as_memory_fills() {
  site = Site { name: "filling", memory_mb: 128 }
  server = site.open_with_labels(label_count)
  make_edits(site.staff_port(), [Flyers { size: 10_000 }.request("long", 0)])

  var loaded = 0, has_room = true
  while has_room {
    as_staff(
      site.staff_port(),
      staff => for _ in 0..100 {
        has_room = is_taken(ask(edit staff, Flyers {}.request("w{loaded}", loaded)))
        if not has_room { break }
        loaded += 1
      },
    )

    listings = [
      ("LABELS", label_count),
      ("BEHIND", label_count),
      ("PROMOTION long", 10_000),
      ("PROMOTIONS", 1 + loaded),
      ("SCHEDULE {product_name(0)}", 1 + loaded.ceil_div(20)),
    ]

    _ = tasks.map_index(20, index => as_staff(site.staff_port(), staff => {
      (request, count) = listings[index % listings.size]
      _ = try_listing(edit staff, request, count)
    }))

    // A development build needs the most memory, and begins to refuse them at about 780.
    if loaded <= 700 {
      as_staff(site.staff_port(), staff => {
        for (request, count) in listings { check_listing(edit staff, request, count) }
      })
    }
  }

  kill(server)
}

// Here the rows alone would take more memory than is left.
fn list_with_a_tiny_limit() {
  site = Site { name: "tiny", memory_mb: 16 }
  server = site.open_with_labels(label_count)
  _ = fill_memory(site.staff_port())
  as_staff(site.staff_port(), staff => {
    for request in ["BEHIND", "LABELS"] { _ = try_listing(edit staff, request, label_count) }
  })

  kill(server)
}

fn main() {
  list_with_a_tiny_limit()
  list_with_memory_full()
  list_as_memory_fills()
}
