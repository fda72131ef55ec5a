// How many labels can be connected at once. Each connection takes a place.
import runtime
import server/listener

// This covers the most that a connection can have unread and unsent. It usually needs about 1 KB.
const memory_per_connection = 8 << 10
const memory_for_the_server = 8 << 20  // What it needs for itself matters under a small limit.
const full_notice_interval = 1m

pub fn count_that_fit() -> Size {
  max_connections =
    runtime.read(:memory_limit).map(limit => memory_for_labels(limit) / memory_per_connection)

  // A listener's share of the open files leaves some for staff and for the saved data.
  options = listener.Options { max_connections, files_per_connection: 0, memory_per_connection }
  Size(options.effective_max_connections())
}

// Labels get half, as any listener's connections do, and the rest is for prices and for staff.
fn memory_for_labels(memory_limit: Int) -> Int { (memory_limit - memory_for_the_server) / 2 }

// A connection keeps its place until it has closed, which can be seconds after its session ended.
pub type Places { pub readonly free: Int, last_full_notice: MonotonicTime? = none }

pub fn Places.new(count: Size) -> Places { Places { free: count } }

pub fn Places.take_one(edit self) { @free -= 1 }

pub fn Places.free_one(edit self) { @free += 1 }

pub fn Places.log_if_full(edit self) {
  if @free > 0 { return }
  now = Clock.monotonic()
  if @last_full_notice is some(last) and now - last < full_notice_interval { return }
  @last_full_notice = now
  Log.line("every place is taken, so any other label has to wait")
}
