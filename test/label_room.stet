// How many labels the built server takes, under limits on its memory and open files.
import io
import net
import runtime
import settings
import tasks
import ./harness { Site, acknowledge_until, check, kill, wait_until_saved }

const most_open_files = 20_000

fn take_price(socket: net.Conn) {
  pushes = acknowledge_until(socket, "1.99 never")
  if pushes.size != 1 { panic("a label was first sent {pushes[0]}") }
}

// Has this many labels connect, be corrected and acknowledge it. They stay connected.
fn correct_labels(site: Site, count: Int) -> List<net.Conn> {
  sockets = List.filled_by(count, index => site.dial("a{index}"))
  for socket in sockets { take_price(socket) }

  for socket in sockets { wait_until_saved(socket) }

  sockets
}

fn check_log(site: Site, words: Str, times: Int) {
  check("{site.log().count(words)} of '{words}'", "{times} of '{words}'")
}

fn correct_a_large_store() {
  site = Site { name: "large", memory_mb: 256, open_files: most_open_files }
  server = site.open_with_labels(14_000)
  _labels = correct_labels(site, 14_000)
  site.check_reply("BEHIND", "OK 0")
  check_log(site, "every place is taken", 0)
  kill(server)
}

fn correct_labels_with_memory_full() {
  site = Site { name: "full", memory_mb: 256, open_files: most_open_files }
  server = site.open_with_labels(7000)
  _ = site.fill_memory()
  _labels = correct_labels(site, 7000)
  site.check_reply("PRICE milk now", "OK 1.99 never")
  kill(server)
}

// Takes every place, and checks that one more label waits until another hangs up.
fn take_every_place(site: Site, places: Int) {
  check_log(site, "{places} labels fit", 1)
  var labels = correct_labels(site, places)
  waiting = site.dial("a{places}")
  _ = tasks.sleep(1s)
  if Net.peek(waiting) is not :quiet { panic("a label got a place that wasn't there") }
  check_log(site, "every place is taken", 1)
  site.check_reply("PRICE milk now", "OK 1.99 never")

  _ = labels.pop()
  take_price(waiting)
}

fn leave_one_label_waiting() {
  site = Site { name: "small", open_files: 1024 }
  server = site.open_with_labels(705)
  take_every_place(site, 704)
  kill(server)
}

// As many labels as README.md promises are corrected, even once memory is too full for edits, and
// after a restart with that data. Staff can still ask for a price.
fn keep_the_stated_limit(memory_mb: Int, open_files: Int) {
  places = min(open_files * 3 / 4 - 64, (memory_mb - 8) * 64)
  site = Site { name: "{memory_mb}M-{open_files}", memory_mb, open_files }
  server = site.open_with_labels(places + 1)
  _ = site.fill_memory()
  take_every_place(site, places)
  kill(server)

  restarted = site.start()
  take_every_place(site, places)
  kill(restarted)
}

fn main() {
  if (runtime.read(:handles) else 0) < most_open_files {
    reason = "it needs a limit of {most_open_files} open files"
    return io.save(settings.path("SKIP_FILE") else panic("{reason}"), reason)
  }

  correct_a_large_store()
  correct_labels_with_memory_full()
  leave_one_label_waiting()
  for (memory_mb, open_files) in [(16, most_open_files), (64, 4096), (256, most_open_files)] {
    keep_the_stated_limit(memory_mb, open_files)
  }
}
