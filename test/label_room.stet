// How many labels the built server takes, under limits on its memory and open files.
import io
import net
import runtime
import settings
import tasks
import server/listener
import ./harness { Site, as_staff, ask, check, fill_memory, kill, label_token, next_line }

const most_open_files = 20_000

fn dial(site: Site, index: Int) -> net.Conn {
  socket = net.connect("127.0.0.1", site.label_port())
  _ = Net.write(socket, "HELLO a{index} {label_token} 0.99 2026-12-24T18:00:00Z\n")
  socket
}

fn take_price(socket: net.Conn) {
  var label = listener.wrap_outgoing(socket.id(), 30s)
  line = next_line(edit label) catch _ { panic("a label was sent nothing") }
  number = line.words().get(1) else panic("that isn't a push")
  check(line, "SHOW {number} 1.99 never")
  if number == "0" { panic("a push wasn't recorded") }

  // The PING is answered once the acknowledgment is saved.
  _ = Net.write(socket, "ACK {number}\nPING\n")
}

fn take_pong(socket: net.Conn) {
  var label = listener.wrap_outgoing(socket.id(), 30s)
  check(next_line(edit label), "PONG")
}

// Has this many labels connect, be corrected and acknowledge it. They stay connected.
fn correct_labels(site: Site, count: Int) -> List<net.Conn> {
  sockets = List.filled_by(count, index => dial(site, index))
  for socket in sockets { take_price(socket) }

  for socket in sockets { take_pong(socket) }

  sockets
}

fn check_log(site: Site, words: Str, times: Int) {
  check("{site.log().count(words)} of '{words}'", "{times} of '{words}'")
}

fn correct_a_large_store() {
  site = Site { name: "large", memory_mb: 256, open_files: most_open_files }
  server = site.open_with_labels(14_000)
  _labels = correct_labels(site, 14_000)
  as_staff(site.staff_port(), staff => check(ask(edit staff, "BEHIND"), "OK 0"))
  check_log(site, "every place is taken", 0)
  kill(server)
}

fn correct_labels_with_memory_full() {
  site = Site { name: "full", memory_mb: 256, open_files: most_open_files }
  server = site.open_with_labels(7000)
  _ = fill_memory(site.staff_port())
  _labels = correct_labels(site, 7000)
  as_staff(site.staff_port(), staff => check(ask(edit staff, "PRICE milk now"), "OK 1.99 never"))
  kill(server)
}

// Takes every place, and checks that one more label waits until another hangs up.
fn take_every_place(site: Site, places: Int) {
  check_log(site, "{places} labels fit", 1)
  var labels = correct_labels(site, places)
  waiting = dial(site, places)
  _ = tasks.sleep(1s)
  if Net.peek(waiting) is not :quiet { panic("a label got a place that wasn't there") }
  check_log(site, "every place is taken", 1)
  as_staff(site.staff_port(), staff => check(ask(edit staff, "PRICE milk now"), "OK 1.99 never"))

  _ = labels.pop()
  take_price(waiting)
}

fn leave_one_label_waiting() {
  site = Site { name: "small", open_files: 1024 }
  server = site.open_with_labels(705)
  take_every_place(site, 704)
  kill(server)
}

// As many labels as README.md promises are corrected, even once memory is too full for edits, and
// after a restart with that data. Staff can still ask for a price.
fn keep_the_stated_limit(memory_mb: Int, open_files: Int) {
  places = min(open_files * 3 / 4 - 64, (memory_mb - 8) * 64)
  site = Site { name: "{memory_mb}M-{open_files}", memory_mb, open_files }
  server = site.open_with_labels(places + 1)
  _ = fill_memory(site.staff_port())
  take_every_place(site, places)
  kill(server)

  restarted = site.start()
  take_every_place(site, places)
  kill(restarted)
}

fn main() {
  if (runtime.read(:handles) else 0) < most_open_files {
    reason = "it needs a limit of {most_open_files} open files"
    return io.save(settings.path("SKIP_FILE") else panic("{reason}"), reason)
  }

  correct_a_large_store()
  correct_labels_with_memory_full()
  leave_one_label_waiting()
  for (memory_mb, open_files) in [(16, most_open_files), (64, 4096), (256, most_open_files)] {
    keep_the_stated_limit(memory_mb, open_files)
  }
}
