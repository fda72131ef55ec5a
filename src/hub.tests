// These tests run the hub against scripted labels, which control exactly when they drop.
import fake_net
import system { FakeDisk, FakeEnv, FakeLog }
import test_peers { Client, PeerEvent, Step, with_peers }
import time
import server/listener
import ./schedule { Price, Window }

const token = "label-token-for-tests"
const door_port = 7001

fn label_environment() -> FakeEnv {
  var environment = FakeEnv {}
  environment.vars["LABEL_TOKENS"] = "shelves:{token}"
  environment
}

with fake_net,
  Fs, Disk, FileInfo, FileControl = FakeDisk.new(),
  Env = label_environment(),
  Log = FakeLog.new()

// Milk is 1.99, apart from a clearance at 0.50 from second 5 to second 10 of the test.
fn serve_milk(start: Moment, labels: [Str], max_connections: Size = 100) {
  tokens = config.tokens_from_env("LABEL_TOKENS")
  door = net.listen("127.0.0.1", door_port)
  regular = Price { amount: 1.99, window: Window { from: start, until: none } }
  clearance = Price { amount: 0.50, window: Window { from: start + 5s, until: start + 10s } }
  with Engine = state_machine.new(), Board = unsaved.Unsaved {} {
    state_machine.run(
      Engine,
      "data",
      Shop.new,
      execute: (state, command) => state.execute(command),
      look_up: engine.find,
      serve: () => {
        for price in [regular, clearance] { must(:add_price("milk", price, start)) }
        for name in labels { must(:assign(name, "milk")) }

        run(door.id(), tokens, max_connections)
      },
    )
  }
}

fn must(command: Command) {
  _ = state_machine.execute(Engine, command) catch shop.Refusal(_) { panic("it was refused") }
}

fn next_whole_second() -> Moment {
  start = Clock.now().round_up(1s)
  _ = tasks.sleep(start - Clock.now())
  start
}

fn stamp(moment: Moment) -> Text { "{time.Timestamp.of(moment)}" }

fn step(after_ms: Int, action: test_peers.Action) -> Step { Step { after_ms, action } }

fn say(after_ms: Int, line: Str) -> Step { test_peers.send(after_ms, "{line}\n") }

// Runs one label's script for 20 seconds, and returns the lines that it received.
fn play(start: Moment, steps: List<Step>) -> List<Text> {
  var lines = List<Text>()
  outcome = with_peers(
    20s,
    [],
    [Client { name: "a1", steps }],
    (_, received) => {
      while test_peers.read_line(edit received) is some(line) { lines.push(line.utf8_lossy()) }

      []
    },
    () => serve_milk(start, ["a1"]) catch e { panic("the server failed: {e}") },
  )
  expect outcome.unfinished_steps.is_empty()
  lines
}

test "a label that drops during the push that ends a clearance is corrected when it's back" {
  start = next_whole_second()
  lines = play(start, [
    step(6000, :dial(door_port)),
    say(0, "HELLO a1 {token} blank"),
    say(500, "ACK 1"),
    step(500, :limit_reads(0, 1000)),  // It stops reading at second 7, and so misses push 2.
    step(3500, each(:reset, :close)),
    step(2000, :dial(door_port)),
    step(0, :limit_reads(1000, 1)),
    say(0, "HELLO a1 {token} 0.50 {stamp(start + 10s)}\nPING"),
  ])
  expect lines == ["SHOW 1 0.50 {stamp(start + 10s)}", "SHOW 3 1.99 never", "PONG"]
}

test "a label that stops sending after its HELLO still gets its price" {
  start = next_whole_second()
  lines = play(start, [
    step(11_000, :dial(door_port)),
    say(0, "HELLO a1 {token} 0.50 {stamp(start + 10s)}"),
    step(0, :shutdown),
  ])
  expect lines == ["SHOW 1 1.99 never"]
}

test "a label that lets its messages pile up is disconnected, rather than miss one" {
  start = next_whole_second()
  var steps: List<Step> = [
    step(11_000, :dial(door_port)),
    say(0, "HELLO a1 {token} blank"),
    step(100, :limit_reads(0, 1000)),
  ]

  for _ in 0..40 { steps.push(test_peers.send(10, "PING\n".repeat(500))) }

  steps.push(step(500, :limit_reads(100_000, 1)))
  var has_ended = false
  _ = with_peers(
    20s,
    [],
    [Client { name: "a1", steps }],
    (event, _) => {
      if event.kind is :ended and event.at_ms < 15_000 { has_ended = true }
      []
    },
    () => serve_milk(start, ["a1"]) catch e { panic("the server failed: {e}") },
  )
  expect has_ended
}

// What a label has to be sent at each time, worked out by hand from `serve_milk`.
fn right_display(start: Moment, at_ms: Int) -> Text {
  match at_ms / 1000 {
    0..=4 => "1.99 {stamp(start + 5s)}"
    5..=9 => "0.50 {stamp(start + 10s)}"
    else => "1.99 never"
  }
}

type Drop { after_ms: Int where 0 <= it <= 2000, is_reset: Bool }
type Drops = List<Drop> where it.size <= 6

type FakeLabel { screen: Text = "blank", is_corrected: Bool = false, last_number: Int = 0 }

// A push that's sent just before a change may arrive this long after it.
const max_network_delay_ms = 10

test "labels that drop at any time are corrected first, and only sent what applies" (
  first: Drops,
  second: Drops,
) {
  play_drops(first, second)
}

test "a label that redials twice in a moment keeps its last connection" {
  at_once = Drop { after_ms: 0, is_reset: false }
  play_drops([Drop { ..at_once, after_ms: 1 }, at_once], [at_once])
}

fn play_drops(first: Drops, second: Drops) {
  start = next_whole_second()
  var clients = List<Client>(), labels = Map<Text, FakeLabel>()
  for (name, drops) in [("a1", first), ("a2", second)] {
    var steps: List<Step> = [step(1000, :dial(door_port))]
    for drop in drops {
      steps.push(step(drop.after_ms + 1, if drop.is_reset { :reset } else { :close }))
      steps.push(step(drop.after_ms / 2, :dial(door_port)))
    }

    clients.push(Client { name, steps })
    labels[name] = FakeLabel {}
  }

  _ = with_peers(
    25s,
    [],
    clients,
    (event, received) => labels[event.peer].react(start, event, edit received),
    () => serve_milk(start, ["a1", "a2"]) catch e { panic("the server failed: {e}") },
  )
  expect labels.all((_, label) => label.screen == "1.99 never")
}

fn FakeLabel.react(
  edit self,
  start: Moment,
  event: PeerEvent,
  edit received: List<u8>,
) -> List<Step> {
  if event.kind is :opened {
    @is_corrected = false
    return [say(0, "HELLO {event.peer} {token} {@screen}\nPING")]
  }

  var replies = List<Step>()
  while test_peers.read_line(edit received) is some(bytes) {
    line = bytes.utf8_lossy()
    if line == "PONG" {
      expect @is_corrected
      continue
    }

    (digits, display) = (line.strip_prefix("SHOW ") else panic("that isn't a push")).cut(' ')
    number = digits.to_int() else panic("that isn't a number")
    @screen = display else panic("there's nothing to show")
    @is_corrected = true

    // Near a change, a push may be overtaken on its way, or lapse before it's sent.
    before = right_display(start, event.at_ms - max_network_delay_ms)
    now = right_display(start, event.at_ms)
    if line == "SHOW 0 blank" and before != now { continue }
    expect @screen == now or @screen == before
    expect number > @last_number
    @last_number = number
    replies.push(say(0, "ACK {number}"))
  }

  replies
}

// ## A store that's near its limit on connections

const shelves = ["a1", "a2", "a3", "a4", "a5", "a6"]

// Runs `scene` beside the hub, once the clearance is over.
fn with_room_for(max_connections: Size, scene: fn()) {
  start = next_whole_second()
  tasks.cancel_when(
    () => {
      _ = tasks.sleep(11s)
      scene()
    },
    () => serve_milk(start, shelves, max_connections) catch e { panic("the server failed: {e}") },
  )
}

// A label that drops off the network never closes its connection, so these are kept open.
fn dial(line: Str) -> net.Conn {
  socket = net.connect("127.0.0.1", door_port) catch e { panic("it couldn't connect: {e}") }
  _ = Net.write(socket, "{line}\n")
  socket
}

fn dial_as(name: Str) -> net.Conn { dial("HELLO {name} {token} 0.50 2020-01-01T00:00:00Z") }

fn is_corrected(socket: net.Conn) -> Bool {
  var connection = listener.wrap_outgoing(socket.id(), 1m)
  line = connection.read_line(256) catch _ { return false }
  line.starts_with("SHOW ") and line.ends_with(" 1.99 never")
}

test "labels that come back after an outage aren't turned away" {
  with_room_for(9, () => {
    before = shelves.map(name => dial_as(name))
    for socket in before { expect is_corrected(socket) }

    first_back = shelves[..2].map(name => dial_as(name))
    for socket in first_back { expect is_corrected(socket) }

    last_back = shelves[2..].map(name => dial_as(name))
    for socket in last_back { expect is_corrected(socket) }
  })
}

test "labels that come back after an outage don't wait for their old connections" {
  with_room_for(7, () => {
    before = shelves.map(name => dial_as(name))
    for socket in before { expect is_corrected(socket) }

    outage_end = Clock.monotonic()
    after = shelves.map(name => dial_as(name))
    for socket in after { expect is_corrected(socket) }

    expect Clock.monotonic() - outage_end < 1s
  })
}

type Spare = Size where 1 <= it <= 6
type Few = Size where it <= 2

// Some strangers and then some labels, who all dial at once, and never hang up.
type Wave { strangers: Few, is_back: [Bool; 6] }
type Waves = List<Wave> where it.size <= 5

// How long a connection that was turned away can keep its place.
const close_wait = 2s

test "while there's a place to spare, every label that dials is corrected, and soon" (
  spare: Spare,
  waves: Waves,
) {
  with_room_for(shelves.size + spare, () => {
    var ghosts = List<net.Conn>(), stranger_count = 0
    for wave in [Wave { strangers: 0, is_back: [true; 6] }] + waves {
      for _ in 0..wave.strangers { ghosts.push(dial("GET /")) }

      stranger_count += wave.strangers
      deadline = Clock.monotonic() + 1s + close_wait * stranger_count
      var sockets = List<net.Conn>()
      for index, name in shelves {
        if wave.is_back[index] { sockets.push(dial_as(name)) }
      }

      for socket in sockets { expect is_corrected(socket) }

      expect Clock.monotonic() < deadline
      ghosts.append(sockets)
    }
  })
}

fn log_count(words: Str) -> Int { Log.lines.count(line => line.contains(words)) }

test "the log says when every place is taken, at most once a minute" {
  with_room_for(2, () => {
    first = dial_as("a1")
    expect is_corrected(first)
    _ = tasks.sleep(2m)
    expect log_count("every place is taken") == 0

    // The last place is taken and given up again and again.
    began = Clock.monotonic()
    for _ in 0..30 {
      expect is_corrected(dial_as("a2"))
      expect log_count("every place is taken") <= 1 + (Clock.monotonic() - began).seconds() / 60
      _ = tasks.sleep(5s)
    }

    expect log_count("every place is taken") == 3
  })
}

// ## A server that has had many connections

// Has every label dial at once, and then hang up. Work takes no time in a test, so this counts the
// waits for the disk. Labels that are accepted one at a time take one each.
fn disk_waits_for_a_wave() -> Int {
  fake_net.Network.set_faults(fake_net.no_faults)
  before = Disk.sync_yielding.calls.size
  sockets = shelves.map(name => dial_as(name))
  for socket in sockets { expect is_corrected(socket) }

  Disk.sync_yielding.calls.size - before
}

test "labels that hang up and come back together are corrected as fast as the first time" {
  with_room_for(7, () => {
    expect disk_waits_for_a_wave() == 1
    _ = tasks.sleep(3s)
    expect disk_waits_for_a_wave() == 1
  })
}

type Fate = hangs_up | resets | is_replaced | is_turned_away | never_signs_in | falls_silent
type Fates = List<Fate> where it.size <= 4

// Opens a connection for each label, and returns once the server has had time to close them all.
fn live_through(fate: Fate) {
  var ghosts = List<net.Conn>()
  for name in shelves {
    socket = match fate {
      :is_turned_away => dial("GET /")
      :never_signs_in => net.connect("127.0.0.1", door_port) catch e {
        panic("it couldn't connect: {e}")
      }
      else => dial_as(name)
    }

    if fate is not :is_turned_away | :never_signs_in { expect is_corrected(socket) }
    if fate is :is_replaced { expect is_corrected(dial_as(name)) }
    match fate {
      :hangs_up => {}
      :resets => net.reset(socket)
      else => ghosts.push(socket)
    }
  }

  _ = tasks.sleep(if fate is :falls_silent { 601s } else { 15s })
}

test "however earlier connections ended, labels that come back together share one wait" (
  fates: Fates,
) {
  with_room_for(7, () => {
    for fate in fates { live_through(fate) }

    expect disk_waits_for_a_wave() == 1
  })
}

// ## What a label's connection can cost

fn saved_bytes() -> Int { Fs.files.values().sum(file => file.count(byte => byte != 0)) }

test "a label's connection can't make the server save much more than one command" {
  name = each("a1", "x".repeat(64), "x".repeat(2000))
  with_room_for(100, () => {
    before = saved_bytes()
    socket = dial("HELLO {name} {token} blank{"\nACK 7".repeat(300)}")
    _ = tasks.sleep(1s)
    expect saved_bytes() - before < 500
    expect is_corrected(socket) == (name == "a1")
  })
}
