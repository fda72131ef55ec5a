// Runs the built server at the size of a large store, on real sockets and a real disk and clock.
import exec
import tasks
import unix
import ./harness {
  Flyers, Site, acknowledge_until, ask, check, kill, longest_flyer, next_line, stamp,
  wait_until_saved,
}

const product_count = 20_000
const connected_count = 500  // This fits in the smallest usual limit on open files.

const flyer: Flyers = Flyers {
  ..longest_flyer,
  from: "2090-06-02T00:00:00Z",
  until: "2090-06-09T00:00:00Z",
}

// The window of one of p0's regular prices that are still to come.
fn future_window(index: Int) -> Text { "{stamp(Moment.from_seconds(4_000_000_000 + index))} never" }

// Starts a server with a price and a label for each product. The labels that connect are all for
// p0, whose schedule has room for just one more price.
fn open_large_store(site: Site) -> exec.Child {
  server = site.start()
  site.make_edits(List.filled_by(product_count, i => "SET p{i} 1.99 now never"))
  site.make_edits(List.filled_by(998, i => "SET p0 2.09 {future_window(i)}"))
  site.make_edits(List.filled_by(product_count, i => {
    "ASSIGN l{i} p{if i < connected_count { 0 } else { i }}"
  }))

  server
}

// Fills p0's schedule with a sale, and returns what its labels then show.
fn put_on_sale(site: Site, start: Moment) -> Text {
  end = stamp(start + 24h)
  site.check_reply("SET p0 1.49 {stamp(start)} {end}", "OK")
  "1.49 {end}"
}

fn check_count(site: Site, request: Str, count: Int, unheard: Int = 0) {
  rows = site.listing(request, count)
  check("{rows.count(row => row.contains(" unheard "))} unheard", "{unheard} unheard")
}

fn check_time(what: Str, began: MonotonicTime) {
  taken = Clock.monotonic() - began
  if taken >= 2s { panic("{what} took {taken}") }
}

// ## A sale

fn push_a_sale_and_restart() {
  site = Site { name: "sale" }
  server = open_large_store(site)
  check_count(site, "BEHIND", product_count)

  start = Clock.now().round_down(1s) + 3s
  display = put_on_sale(site, start)
  _ = tasks.map_index(connected_count, i => {
    socket = site.dial("l{i}")
    _ = acknowledge_until(socket, display)
    wait_until_saved(socket)
  })

  if Clock.now() < start { panic("the sale was pushed early") }
  check_count(site, "BEHIND", product_count - connected_count)

  kill(server)
  restarted = site.start()
  check_count(site, "SCHEDULE p0", 1000)
  check_count(site, "LABELS", product_count, unheard: connected_count)
  check_count(site, "BEHIND", product_count, unheard: connected_count)
  kill(restarted)
}

// ## The longest flyer

// Loads it at 1.00, and looks it over.
fn load_flyer(site: Site) {
  var began = Clock.monotonic()
  site.check_reply(flyer.request("big"), "OK")
  check_time("the load", began)

  began = Clock.monotonic()
  for i, row in site.listing("PROMOTION big", flyer.size) {
    check(row, "{flyer.product(i)} 1.00 ok")
  }

  check_time("the listing", began)
}

// Kills the server this long after sending it the flyer at 2.00. Returns whether that got OK.
fn kill_while_replacing(site: Site, server: exec.Child, delay: Duration) -> Bool {
  var reply: Text = ""
  site.as_staff(staff => {
    staff.send("{Flyers { ..flyer, amount: "2.00" }.request("big")}\n")
    staff.flush()
    _ = tasks.sleep(delay)
    kill(server)
    reply = next_line(edit staff) catch _ { "" }
  })

  if reply != "" { check(reply, "OK") }
  reply == "OK"
}

fn check_flyer_is_whole(site: Site, was_replaced: Bool) {
  var answers = Set<Text>()
  site.as_staff(staff => {
    for i in 0..flyer.size {
      answers.add(ask(edit staff, "PRICE {flyer.product(i)} {flyer.from}"))
    }
  })

  is_new = was_replaced or answers.has("OK 2.00 {flyer.until}")
  check(answers.keys().join(", "), "OK {if is_new { "2.00" } else { "1.00" }} {flyer.until}")
}

// With these, the store has 30,000 labels.
fn label_the_flyers_products(site: Site) {
  site.make_edits(List.filled_by(flyer.size, i => "ASSIGN f{i} {flyer.product(i)}"))
}

fn kill_around_replacing_a_flyer() {
  site = Site { name: "flyer" }
  var server = open_large_store(site)
  label_the_flyers_products(site)
  for delay in [0ms, 5ms, 15ms, 200ms] {
    load_flyer(site)
    was_replaced = kill_while_replacing(site, server, delay)
    server = site.start()
    check_flyer_is_whole(site, was_replaced)
  }

  kill(server)
}

// ## The largest rename

// Gives p0 every label and a full schedule, in which one price is a line of the flyer.
fn enlarge_p0(site: Site) {
  _ = put_on_sale(site, Clock.now().round_down(1s))
  label_the_flyers_products(site)
  load_flyer(site)
  site.make_edits(List.filled_by(product_count, i => "ASSIGN l{i} p0"))
  site.make_edits(List.filled_by(flyer.size, i => "ASSIGN f{i} p0"))
  site.check_reply("CANCEL p0 {future_window(0)}", "OK")
  site.check_reply(flyer.request("big").replace(flyer.product(0), "p0"), "OK")
}

fn rename_the_largest_product() {
  site = Site { name: "rename" }
  server = open_large_store(site)
  enlarge_p0(site)

  new_name = flyer.product(flyer.size)
  began = Clock.monotonic()
  site.check_reply("RENAME p0 {new_name}", "OK")
  check_time("the rename", began)

  kill(server)
  restarted = site.start()
  for row in site.listing("LABELS", product_count + flyer.size) {
    check(row.words().get(1) else "nothing", new_name)
  }

  check_count(site, "SCHEDULE p0", 0)
  check_count(site, "SCHEDULE {new_name}", 1000)

  site.check_reply("WITHDRAW big", "OK")
  check_count(site, "SCHEDULE {new_name}", 999)
  check_count(site, "SCHEDULE {flyer.product(flyer.size - 1)}", 0)
  stop_cleanly(restarted)
}

// On Windows, :term is a kill.
fn stop_cleanly(server: exec.Child) {
  stopped = exec.stop(server, :term, 10s)
  if stopped is not :exited(0) and Process.system() is not :windows {
    panic("the server didn't stop cleanly")
  }
}

fn main() {
  push_a_sale_and_restart()
  kill_around_replacing_a_flyer()
  rename_the_largest_product()
}
