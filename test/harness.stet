// What the scripts share: starting the built server, and talking to it.
import exec
import io
import net
import settings
import tasks
import time
import server/listener

pub const staff_token = "staff-token-for-tests"
pub const label_token = "label-token-for-tests"

// How to start a server, and where it then is. Servers that run side by side each need a `slot`.
pub data Site {
  name: Text = "store",
  slot: Int = 0,
  memory_mb: Int? = none,
  open_files: Int? = none,
  requires_data: Bool = false,
}

fn port_at(offset: Int) -> net.Port {
  first = (settings.port("PORT") catch _ { none }) else panic("PORT isn't set")
  net.Port.of(first.number() + offset) else panic("PORT is too high")
}

fn Site.staff_port(self) -> net.Port { port_at(@slot * 2) }

fn Site.label_port(self) -> net.Port { port_at(@slot * 2 + 1) }

fn Site.log_path(self) -> Path { "./{@name}-{@slot}.log" }

// Starts the server, which may then refuse to run. `start` also waits until it's listening.
pub fn Site.launch(self) -> exec.Child {
  program = Env.get("PROGRAM") else panic("PROGRAM isn't set")
  command = exec.any_program(program, [
    "--staff",
    "127.0.0.1:{@staff_port().number()}",
    "--labels",
    "127.0.0.1:{@label_port().number()}",
    "--data",
    @name,
  ])

  var start = exec.Start {
    output: :pipe,
    error: :file(@log_path(), :truncate),
    env: [
      exec.Variable { name: "STAFF_TOKENS", value: "pricing:{staff_token}" },
      exec.Variable { name: "LABEL_TOKENS", value: "shelves:{label_token}" },
    ],
  }

  if @memory_mb is some(size) {
    start.env.push(exec.Variable { name: "STET_MEMORY", value: "{size}M" })
  }

  if @requires_data {
    start.env.push(exec.Variable { name: "DATA_THERE", value: "1" })
  }

  if @open_files is some(count) {
    start.limits.push(exec.ResourceLimit { resource: :files, soft: count, hard: count })
  }

  :started(server) = exec.start(command, start) else panic("the server didn't start")
  server
}

pub fn Site.start(self) -> exec.Child {
  server = @launch()
  if Exec.stream(server, :output)?.next() is none { panic("the server didn't start: {@log()}") }
  server
}

// Unlike dropping the server, this waits until its ports are free.
pub fn kill(server: exec.Child) { _ = exec.stop(server, :kill, 10s) }

// Returns what the server has logged since its last start.
pub fn Site.log(self) -> Text { io.read_text(@log_path()) }

pub fn check(got: Str, wanted: Str) {
  if got != wanted { panic("expected {wanted}, but got {got}") }
}

pub fn next_line(edit connection: listener.Connection) -> Text {
  connection.read_line(256).utf8_lossy()
}

pub fn stamp(moment: Moment) -> Text { "{time.Timestamp.of(moment)}" }

// ## Playing staff

pub fn Site.as_staff<E>(self, work: fn(edit listener.Connection) fails E) {
  socket = net.connect("127.0.0.1", @staff_port())
  var connection = listener.wrap_outgoing(socket.id(), 1m)
  connection.send("AUTH {staff_token}\n")
  check(next_line(edit connection), "OK")
  work(edit connection)
}

pub fn ask(edit staff: listener.Connection, request: Str) -> Text {
  staff.send("{request}\n")
  next_line(edit staff)
}

// Checks the one-line reply to a request, on a connection of its own.
pub fn Site.check_reply(self, request: Str, reply: Str) {
  @as_staff(staff => check(ask(edit staff, request), reply))
}

// Many clients share each wait for the disk.
pub fn Site.make_edits(self, lines: [Text]) {
  _ = tasks.map(lines.chunks(lines.size.ceil_div(50)).list(), share => @as_staff(staff => {
    for line in share { check(ask(edit staff, line), "OK") }
  }))
}

// Returns a listing's rows, of which there have to be this many, or none if it's refused.
pub fn try_listing(edit staff: listener.Connection, request: Str, count: Int) -> List<Text>? {
  reply = ask(edit staff, request) catch _ { panic("a listing dropped the connection") }
  if reply == "ERR unavailable" { return none }
  check(reply, "OK {count}")
  List.filled_by(count, _ => next_line(edit staff))
}

// The same, on a connection of its own, for a listing that mustn't be refused.
pub fn Site.listing(self, request: Str, count: Int) -> List<Text> {
  var rows = List<Text>()
  @as_staff(staff => {
    rows = try_listing(edit staff, request, count) else panic("{request} was refused")
  })

  rows
}

// Starts a server with one price, and this many labels for it, from a0 up.
pub fn Site.open_with_labels(self, count: Int) -> exec.Child {
  server = @start()
  @make_edits(["SET milk 1.99 now never"])
  if count > 0 { @make_edits(List.filled_by(count, i => "ASSIGN a{i} milk")) }

  server
}

// ## Playing labels

// Connects a label that shows an expired price.
pub fn Site.dial(self, label: Str) -> net.Conn {
  socket = net.connect("127.0.0.1", @label_port())
  _ = Net.write(socket, "HELLO {label} {label_token} 0.99 2020-01-01T00:00:00Z\n")
  socket
}

// Acknowledges each push up to one with this display, which has to be recorded, and returns them
// all. Then it sends a PING, for `wait_until_saved`.
pub fn acknowledge_until(socket: net.Conn, display: Str) -> List<Text> {
  var label = listener.wrap_outgoing(socket.id(), 30s), pushes = List<Text>()
  loop {
    push = next_line(edit label) catch _ { panic("a label wasn't sent {display}") }
    number = push.words().get(1) else panic("that isn't a push")
    pushes.push(push)
    if push == "SHOW {number} {display}" {
      if number == "0" { panic("a push wasn't recorded") }
      _ = Net.write(socket, "ACK {number}\nPING\n")
      return pushes
    }

    _ = Net.write(socket, "ACK {number}\n")
  }
}

// A PING is answered once the acknowledgments before it are saved.
pub fn wait_until_saved(socket: net.Conn) {
  var label = listener.wrap_outgoing(socket.id(), 30s)
  check(next_line(edit label), "PONG")
}

// ## Flyers, and filling memory with them

pub const far_off = "2090-01-01T00:00:00Z"

// Promotions of `size` lines, which take their turns at `product_count` products.
pub data Flyers {
  from: Text = "now",
  until: Text = far_off,
  amount: Text = "1.00",
  size: Int = 500,
  product_count: Int = 10_000,
  name_size: Int = 13,
}

pub const longest_flyer: Flyers = Flyers { size: 10_000, name_size: 64 }

pub fn Flyers.product(self, index: Int) -> Text { index.zero_pad(@name_size) }

pub fn Flyers.request(self, name: Str, turn: Int = 0) -> Text {
  lines = List.filled_by(@size, i => "{@product((turn * @size + i) % @product_count)} {@amount}")
  "PROMOTE {name} {@from} {@until} {@size}\n{lines.join("\n")}"
}

pub fn is_taken(reply: Str) -> Bool {
  if reply != "ERR unavailable" { check(reply, "OK") }
  reply == "OK"
}

// Loads promotions until one is refused, and then one-line ones until 3 seconds after the first of
// those is. Returns how many were taken.
pub fn Site.fill_memory(self, flyers: Flyers = Flyers {}) -> Int {
  var count = 0
  @as_staff(staff => {
    while is_taken(ask(edit staff, flyers.request("w{count}", count))) { count += 1 }

    line = Flyers { ..flyers, size: 1 }
    while is_taken(ask(edit staff, line.request("w{count}", count))) { count += 1 }

    deadline = Clock.monotonic() + 3s
    while Clock.monotonic() < deadline {
      if is_taken(ask(edit staff, line.request("w{count}", count))) { count += 1 }
    }
  })

  count
}
