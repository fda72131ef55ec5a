// Asks the built server for long listings while its memory fills.
import server/listener
import ./harness { Site, as_staff, ask, check, fill_memory, kill, next_line }

const label_count = 30_000

// Reads a listing, which has to have this many rows or be refused. Returns whether it was answered.
fn try_listing(edit staff: listener.Connection, request: Str, count: Int) -> Bool {
  reply = ask(edit staff, request) catch _ { panic("a listing dropped the connection") }
  is_answered = reply != "ERR unavailable"
  if is_answered {
    check(reply, "OK {count}")
    for _ in 0..count { _ = next_line(edit staff) }
  }

  check(ask(edit staff, "PRICE milk now"), "OK 1.99 never")
  is_answered
}

fn check_listing(edit staff: listener.Connection, request: Str, count: Int) {
  if not try_listing(edit staff, request, count) { panic("{request} was refused") }
}

fn list_with_memory_full() {
  site = Site { name: "full", memory_mb: 128 }
  server = site.open_with_labels(label_count)
  as_staff(site.staff_port(), staff => check_listing(edit staff, "BEHIND", label_count))

  promotion_count = fill_memory(site.staff_port())
  as_staff(site.staff_port(), staff => {
    for request in ["BEHIND", "LABELS"] { _ = try_listing(edit staff, request, label_count) }

    check_listing(edit staff, "PROMOTIONS", promotion_count)
    check_listing(edit staff, "PROMOTION w0", 500)
  })

  kill(server)
}

fn main() { list_with_memory_full() }
