// What the tests in scenes/ share. Each of those runs the real main on a simulated network, disk
// and clock, and begins just after 2027-03-01T09:00:00Z, which is a Monday.
import runtime
import time
import server/scenarios { close, connect_to, kill, power_loss, send_sigterm, wait, write_bytes }

with scenarios

pub const staff_port: net.Port = scenarios.port
pub const label_port: net.Port = 7001
pub const staff_token = "staff-token-for-tests"
pub const label_token = "label-token-for-tests"

pub fn with_server(scene: fn(), flags: [Str] = []) {
  scenarios.run(
    main,
    settings: flags + [
      "--staff",
      "127.0.0.1:{staff_port.number()}",
      "--labels",
      "127.0.0.1:{label_port.number()}",
      "STAFF_TOKENS=pricing:{staff_token}",
      "LABEL_TOKENS=shelves:{label_token}",
    ],
    scene,
  )
}

// ## Writing times

pub const weekend = "2027-03-06T00:00:00Z 2027-03-08T00:00:00Z"
pub const always = "2027-01-01T00:00:00Z never"

pub fn stamp(moment: Moment) -> Text { "{time.Timestamp.of(moment)}" }

// Writes out J1 to J9, which stand for those days of June 2090.
pub fn dated(text: Str) -> Text {
  var written: Text = text
  for n in 1..=9 { written = written.replace("J{n}", "2090-06-0{n}T00:00:00Z") }

  written
}

// The time this many hours after the scene began, or `never`.
pub fn hour_text(hour: Int?) -> Text {
  hours = hour else return "never"
  first = time.parse("2027-03-01T09:00:00Z") else panic("that's a time")
  "{time.Timestamp.of(first + 1h * hours)}"
}

// ## Playing staff and labels

// Sends a line on the named connection, which stays open. Returns the reply, which is empty if
// there wasn't one.
pub fn send(connection: Str, line: Str) -> Text {
  write_bytes(connection, "{line}\n", 10s).bytes().utf8_lossy().trim_end()
}

pub fn sign_in(connection: Str) { expect send(connection, "AUTH {staff_token}") == "OK" }

// Signs in on a new connection, and returns the reply to one command.
pub fn staff(line: Str, connection: Str = "staff") -> Text {
  greeting = write_bytes(connection, "AUTH {staff_token}\n", 10s)

  // If the server has crashed since, another write would open a connection that isn't signed in.
  is_signed_in = greeting.bytes() == "OK\n" and not greeting.is_closed()
  reply: Text = if is_signed_in { send(connection, line) } else { "" }
  close(connection)
  reply
}

// Checks staff's reply to a command, where either may have those short dates.
pub fn check(command: Str, reply: Str) { expect staff(dated(command)) == dated(reply) }

// Connects a label, and returns what it's sent. An earlier connection stays open if it has another
// name.
pub fn hello(connection: Str, label: Str, report: Str) -> Text {
  connect_to(connection, label_port)
  send(connection, "HELLO {label} {label_token} {report}")
}

// Sends a line that gets no reply.
pub fn tell(connection: Str, line: Str) {
  expect write_bytes(connection, "{line}\n", 100ms).bytes() == ""
}

// Returns the next thing that a connection is sent, or nothing if it's silent for that long.
pub fn receive(connection: Str, timeout: Duration = 2s) -> Text {
  write_bytes(connection, "", timeout).bytes().utf8_lossy().trim_end()
}

pub fn push_numbers(pushes: Str) -> List<Int> {
  pushes.lines().map(line => line.words().get(1)?.to_int() else panic("that isn't a push"))
}

// ## Making trouble

pub type Stop = sigterm | kill | power_loss

pub fn stop(how: Stop) {
  match how {
    :sigterm => send_sigterm()
    :kill => kill()
    :power_loss => power_loss()
  }
}

pub fn run_short_of_memory() {
  runtime.simulate_memory_shortage(true)
  wait(2s)
  runtime.simulate_memory_shortage(false)
}

// ## Stocking the shop

pub fn stock_milk() {
  check("SET milk 1.99 {always}", "OK")
  check("ASSIGN a1 milk", "OK")
}

pub fn stock_pantry() {
  for (product, amount, label) in [
    ("tea", "3.00", "t1"),
    ("jam", "2.00", "j1"),
    ("ham", "5.00", "h1"),
  ] {
    check("SET {product} {amount} {always}", "OK")
    check("ASSIGN {label} {product}", "OK")
  }
}

pub const load_week = "PROMOTE week J2 J9 2\ntea 2.50\nham 4.00"
