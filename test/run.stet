// Runs the built server at the size of a large store, on real sockets and a real disk and clock.
import exec
import net
import tasks
import unix
import server/listener
import ./harness { Site, as_staff, check, label_token, make_edits, next_line, stamp }

const product_count = 20_000
const connected_count = 500  // This fits in the smallest usual limit on open files.
const flyer_size = 10_000
const flyer_start = "2090-06-02T00:00:00Z"
const flyer_end = "2090-06-09T00:00:00Z"

fn check_count(port: net.Port, query: Str, count: Int, unheard: Int = 0) {
  as_staff(port, staff => {
    staff.send("{query}\n")
    check(next_line(edit staff), "OK {count}")
    rows = List.filled_by(count, _ => next_line(edit staff))
    check("{rows.count(row => row.contains(" unheard "))} unheard", "{unheard} unheard")
  })
}

// Connects a label that shows an expired price, and follows it until it's told `last`.
fn play_label(port: net.Port, name: Str, last: Str) {
  socket = net.connect("127.0.0.1", port)
  var label = listener.wrap_outgoing(socket.id(), 1m)
  label.send("HELLO {name} {label_token} 0.10 2020-01-01T00:00:00Z\n")
  loop {
    line = next_line(edit label)
    number = line.words().get(1) else panic("that isn't a push")
    label.send("ACK {number}\n")
    if line == "SHOW {number} {last}" { break }
  }

  // The answer to this comes once the acknowledgment is saved.
  label.send("PING\n")
  check(next_line(edit label), "PONG")
}

fn long_name(index: Int) -> Text { index.zero_pad(64) }

fn flyer_at(amount: Str) -> Text {
  lines = List.filled_by(flyer_size, i => "{long_name(i)} {amount}\n")
  "PROMOTE big {flyer_start} {flyer_end} {flyer_size}\n{lines.join("")}"
}

fn check_time(what: Str, began: MonotonicTime) {
  taken = Clock.monotonic() - began
  if taken >= 2s { panic("{what} took {taken}") }
}

// Loads the longest flyer that there can be, at 1.00, and looks it over.
fn load_flyer(port: net.Port) {
  as_staff(port, staff => {
    var began = Clock.monotonic()
    staff.send(flyer_at("1.00"))
    check(next_line(edit staff), "OK")
    check_time("the load", began)

    began = Clock.monotonic()
    staff.send("PROMOTION big\n")
    check(next_line(edit staff), "OK {flyer_size}")
    for i in 0..flyer_size { check(next_line(edit staff), "{long_name(i)} 1.00 ok") }

    check_time("the listing", began)
  })
}

// Kills the server this long after sending it the flyer at 2.00. Returns whether that got OK.
fn kill_while_replacing(take server: exec.Child, port: net.Port, delay: Duration) -> Bool {
  var reply: Text = ""
  as_staff(port, staff => {
    staff.send(flyer_at("2.00"))
    staff.flush()
    _ = tasks.sleep(delay)
    _ = exec.stop(server, :kill, 10s)
    reply = next_line(edit staff) catch _ { "" }
  })

  if reply != "" { check(reply, "OK") }
  reply == "OK"
}

fn check_flyer_is_whole(port: net.Port, was_replaced: Bool) {
  var answers = Set<Text>()
  as_staff(port, staff => {
    for i in 0..flyer_size {
      staff.send("PRICE {long_name(i)} {flyer_start}\n")
      answers.add(next_line(edit staff))
    }
  })

  is_new = was_replaced or answers.has("OK 2.00 {flyer_end}")
  check(answers.keys().join(", "), "OK {if is_new { "2.00" } else { "1.00" }} {flyer_end}")
}

// Gives p0 every label, and a line in the flyer in place of one of its prices. Then renames it.
fn rename_largest_product(port: net.Port, new_name: Str, spare_window: Str) {
  make_edits(port, List.filled_by(product_count, i => "ASSIGN l{i} p0"))
  make_edits(port, List.filled_by(flyer_size, i => "ASSIGN f{i} p0"))
  make_edits(port, ["CANCEL p0 {spare_window}"])
  make_edits(port, [flyer_at("1.00").replace(long_name(0), "p0").trim_end()])

  began = Clock.monotonic()
  make_edits(port, ["RENAME p0 {new_name}"])
  check_time("the rename", began)
}

fn check_all_labels_are_for(port: net.Port, product: Str) {
  as_staff(port, staff => {
    staff.send("LABELS\n")
    check(next_line(edit staff), "OK {product_count + flyer_size}")
    for _ in 0..product_count + flyer_size {
      check(next_line(edit staff).words().get(1) else "nothing", product)
    }
  })
}

fn main() {
  site = Site {}
  staff_port = site.staff_port()
  label_port = site.label_port()
  server = site.start()

  // The labels that connect are all for p0, whose schedule ends up as full as it can be.
  next_year = Clock.now().round_down(1s) + 24h * 365
  make_edits(staff_port, List.filled_by(product_count, i => "SET p{i} 1.99 now never"))
  make_edits(staff_port, List.filled_by(998, i => "SET p0 2.09 {stamp(next_year + 1s * i)} never"))
  make_edits(staff_port, List.filled_by(product_count, i => {
    "ASSIGN l{i} p{if i < connected_count { 0 } else { i }}"
  }))

  check_count(staff_port, "BEHIND", product_count)

  sale_start = Clock.now().round_down(1s) + 3s
  sale_end = stamp(sale_start + 24h)
  make_edits(staff_port, ["SET p0 1.49 {stamp(sale_start)} {sale_end}"])
  _ = tasks.map_index(connected_count, i => play_label(label_port, "l{i}", "1.49 {sale_end}"))
  if Clock.now() < sale_start { panic("the sale was pushed early") }
  check_count(staff_port, "BEHIND", product_count - connected_count)

  _ = exec.stop(server, :kill, 10s)
  var restarted = site.start()
  check_count(staff_port, "SCHEDULE p0", 1000)
  check_count(staff_port, "LABELS", product_count, unheard: connected_count)
  check_count(staff_port, "BEHIND", product_count, unheard: connected_count)

  // With these, the store has 30,000 labels.
  make_edits(staff_port, List.filled_by(flyer_size, i => "ASSIGN f{i} {long_name(i)}"))
  for delay in [0ms, 5ms, 15ms, 200ms] {
    load_flyer(staff_port)
    was_replaced = kill_while_replacing(restarted, staff_port, delay)
    restarted = site.start()
    check_flyer_is_whole(staff_port, was_replaced)
  }

  new_name = long_name(flyer_size)
  rename_largest_product(staff_port, new_name, "{stamp(next_year)} never")
  _ = exec.stop(restarted, :kill, 10s)
  restarted = site.start()
  check_all_labels_are_for(staff_port, new_name)
  check_count(staff_port, "SCHEDULE p0", 0)
  check_count(staff_port, "SCHEDULE {new_name}", 1000)

  make_edits(staff_port, ["WITHDRAW big"])
  check_count(staff_port, "SCHEDULE {new_name}", 999)
  check_count(staff_port, "SCHEDULE {long_name(flyer_size - 1)}", 0)

  // On Windows, :term is a kill.
  stopped = exec.stop(restarted, :term, 10s)
  if stopped is not :exited(0) and Process.system() is not :windows {
    panic("the server didn't stop cleanly")
  }
}
