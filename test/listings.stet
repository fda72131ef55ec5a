// Asks the built server for long listings while its memory fills.
import tasks
import server/listener
import ./harness { Flyers, Site, ask, check, is_taken, kill, try_listing }

const label_count = 30_000

// A listing has to be whole or refused, and leave its connection open. Returns whether it was
// whole.
fn survive_listing(edit staff: listener.Connection, request: Str, count: Int) -> Bool {
  rows = try_listing(edit staff, request, count)
  check(ask(edit staff, "PRICE milk now"), "OK 1.99 never")
  rows is not none
}

fn check_listing(edit staff: listener.Connection, request: Str, count: Int) {
  if not survive_listing(edit staff, request, count) { panic("{request} was refused") }
}

fn list_with_memory_full() {
  site = Site { name: "full", memory_mb: 128 }
  server = site.open_with_labels(label_count)
  site.as_staff(staff => check_listing(edit staff, "BEHIND", label_count))

  promotion_count = site.fill_memory()
  site.as_staff(staff => {
    for request in ["BEHIND", "LABELS"] { _ = survive_listing(edit staff, request, label_count) }

    check_listing(edit staff, "PROMOTIONS", promotion_count)
    check_listing(edit staff, "PROMOTION w0", 500)
  })

  kill(server)
}

// At each level of memory, many staff ask for every kind of listing at once, and none is cut off.
// One who asks alone is answered until memory is nearly full.
fn list_as_memory_fills() {
  site = Site { name: "filling", memory_mb: 128 }
  server = site.open_with_labels(label_count)
  site.make_edits([Flyers { size: 10_000 }.request("long")])

  var loaded = 0, has_room = true
  while has_room {
    site.as_staff(staff => {
      for _ in 0..100 {
        has_room = is_taken(ask(edit staff, Flyers {}.request("w{loaded}", loaded)))
        if not has_room { break }
        loaded += 1
      }
    })

    listings = [
      ("LABELS", label_count),
      ("BEHIND", label_count),
      ("PROMOTION long", 10_000),
      ("PROMOTIONS", 1 + loaded),
      ("SCHEDULE {Flyers {}.product(0)}", 1 + loaded.ceil_div(20)),
    ]

    _ = tasks.map_index(20, index => site.as_staff(staff => {
      (request, count) = listings[index % listings.size]
      _ = survive_listing(edit staff, request, count)
    }))

    // A development build needs the most memory, and begins to refuse them at about 780.
    if loaded <= 700 {
      site.as_staff(staff => {
        for (request, count) in listings { check_listing(edit staff, request, count) }
      })
    }
  }

  kill(server)
}

// Here the rows alone would take more memory than is left.
fn list_with_a_tiny_limit() {
  site = Site { name: "tiny", memory_mb: 16 }
  server = site.open_with_labels(label_count)
  _ = site.fill_memory()
  site.as_staff(staff => {
    for request in ["BEHIND", "LABELS"] { _ = survive_listing(edit staff, request, label_count) }
  })

  kill(server)
}

fn main() {
  list_with_a_tiny_limit()
  list_with_memory_full()
  list_as_memory_fills()
}
