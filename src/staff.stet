// Handles one staff connection: it reads each line, runs it and sends the reply.
import error
import net
import runtime
import tasks
import server/auth_throttle
import server/config
import server/listener
import server/slots
import server/state_machine
import ./backlog { Owed }
import ./flyer { BadLine }
import ./promotion { Promotion }
import ./roll_call { RollCall }
import ./schedule { EditError, Price, Window }
import ./shop {
  Command, Engine, Finding, LabelRow, ProductRow, PromotionRow, Query, Refusal, Unsaved,
}
import ./sweeper
import ./words { BadWord }

const max_line_size = 1024
const sign_in_timeout = 10s
const unavailable = "ERR unavailable\n"

pub const options: listener.Options = listener.Options {
  max_connections: 100,
  files_per_connection: 0,
  idle_timeout: 10m,
  request_read_timeout: 1m,
  shutdown_timeout: 4s,
}

// A query about labels is large, so `list` has to be the one that makes it.
type Request = change(Command) | ask(Query) | all_labels | labels_behind

// Returns none if what's read isn't a command.
fn read_request(edit connection: listener.Connection) -> Request? {
  line = connection.read_line(max_line_size)
  now = Clock.now()
  match (try line.utf8()).words().list() {
    ["SET", product, amount, from, until] => {
      price = Price { amount: words.read_amount(amount), window: read_window(from, until, now) }
      :change(:add_price(words.read_name(product), price, now))
    }
    ["CANCEL", product, from, until] => {
      :change(:cancel_price(words.read_name(product), read_window(from, until, now)))
    }
    ["PRICE", product, at] => :ask(:price(words.read_name(product), read_start(at, now)))
    ["SCHEDULE", product] => :ask(:schedule(words.read_name(product), now))
    ["PROMOTE", name, from, until, count] => {
      lines = try flyer.read(edit connection, count, max_line_size)
      window = Window { from: read_start(from, now), until: words.read_time(until) }
      :change(load_command(words.read_name(name), window, lines, Clock.now()))
    }
    ["WITHDRAW", name] => :change(:withdraw(words.read_name(name), now))
    ["PROMOTIONS"] => :ask(:promotions(now))
    ["PROMOTION", name] => :ask(:promotion(words.read_name(name), now))
    ["RENAME", old_name, new_name] => {
      :change(:rename(words.read_name(old_name), words.read_name(new_name), now))
    }
    ["ASSIGN", label, product] => :change(:assign(words.read_name(label), words.read_name(product)))
    ["REMOVE", label] => :change(:mark_removed(words.read_name(label)))
    ["FORGET", label] => :change(:forget(words.read_name(label)))
    ["LABELS"] => :all_labels
    ["BEHIND"] => :labels_behind
    else => none
  }
}

// A bad window is reported ahead of a bad line, which the shop never sees.
fn load_command(name: Str, window: Window, take lines: flyer.Flyer, now: Moment) -> Command {
  window.check(now)
  if lines.first_bad is some(bad) { fail bad }
  :promote(name, Promotion { window, amounts: lines.amounts }, now)
}

fn unsaved() -> Unsaved { Unsaved { owed: Owed.labels(), heard: RollCall.heard() } }

fn read_window(from: Str, until: Str, now: Moment) -> Window fails BadWord {
  Window { from: read_start(from, now), until: words.read_end(until) }
}

fn read_start(word: Str, now: Moment) -> Moment fails BadWord {
  if word == "now" { now.round_down(1s) } else { words.read_time(word) }
}

pub fn handle_connection(edit connection: listener.Connection, tokens: config.Tokens) {
  // Nothing is read or changed for a client without a staff token.
  claim before state_machine.execute(_, _) {
    auth_throttle.verify_token_text(tokens: tokens) returned :valid(_)
  }

  claim before state_machine.look_up(_, _) {
    auth_throttle.verify_token_text(tokens: tokens) returned :valid(_)
  }

  connection.mark_idle()
  greeting =
    tasks.limit_waits(sign_in_timeout, () => connection.read_line(max_line_size)).utf8_lossy()
  ["AUTH", token] = greeting.words().list() else return connection.send("ERR denied\n")
  match auth_throttle.verify_token_text(connection.socket, token, tokens) {
    :valid(_) => connection.send("OK\n")
    :invalid => return connection.send("ERR denied\n")
    :try_later => return connection.send("ERR busy\n")
  }

  loop {
    connection.mark_idle()
    parsed = read_request(edit connection) catch e {
      match e {
        BadWord(reason) => connection.send("ERR {reason.name}\n")
        EditError(reason) => connection.send("ERR {reason.name}\n")
        BadLine(bad) => connection.send("ERR {bad.fault.name} {bad.number}\n")
        listener.EndReason(reason) => fail reason
      }

      continue
    }

    // This closes the connection, since the client may be speaking some other protocol.
    request = parsed else return connection.send("ERR bad_command\n")
    connection.send(reply_to(request))
  }
}

fn reply_to(request: Request) -> Text {
  run(request) catch e {
    match e {
      Refusal(:bad_edit(reason)) => "ERR {reason.name}\n"
      Refusal(:no_room(line)) => "ERR schedule_full {line}\n"
      Refusal(:no_such_price) => "ERR no_such_price\n"
      Refusal(:no_such_promotion) => "ERR no_such_promotion\n"
      Refusal(:no_such_label) => "ERR no_such_label\n"
      Refusal(:no_such_product) => "ERR no_such_product\n"
      Refusal(:product_exists) => "ERR product_exists\n"
      error.Error(failure) => {
        if failure.had_no_effect() { unavailable } else { "ERR outcome_unknown\n" }
      }
    }
  }
}

fn run(request: Request) -> Text {
  match request {
    :change(command) => {
      save(command)
      "OK\n"
    }
    :ask(query) if query is :price(_, _) => answer(query)
    :ask(query) if query is :schedule(_, _) => list(() => query)
    :ask(query) => list_in_turn(() => query)
    :all_labels => list_in_turn(() => :all_labels(unsaved(), Clock.now()))
    :labels_behind => list_in_turn(() => :labels_behind(unsaved(), Clock.now()))
  }
}

fn answer(take query: Query) -> Text { finding_text(state_machine.look_up(Engine, query)) }

// When memory is short, the runtime stops a task that needs much of it. So a listing is made in a
// task of its own, and the connection outlives that.
fn list(make_query: concurrent fn() -> Query) -> Text {
  tasks.isolated(() => answer(make_query())) catch tasks.StopReport(_) { unavailable }
}

// The runtime doesn't limit the memory that the engine's findings take. So long ones are made one
// at a time, and only handed over if there's room to copy and sort them too.
fn list_in_turn(make_query: concurrent fn() -> Query) -> Text {
  slots.run_when_free("listing", () => 1, forever, () => {
    room = (runtime.read(:memory_limit) else Int.max_value()) - (runtime.read(:memory) else 0)
    list(() => :within(room / 3, make_query()))
  }) else unavailable
}

// An edit that's refused for want of memory is tried once more, after a sweep. The sweeper's own
// turn may be yet to come, and the engine may refuse edits sooner than the sweeper expects.
fn save(command: Command) {
  _ = state_machine.execute(Engine, command) catch error.Error(failure) {
    if not is_for_want_of_memory(failure) { fail failure }
    sweeper.sweep()
    state_machine.execute(Engine, command)
  }
}

// A full disk has the same status. Either way, the command had no effect.
fn is_for_want_of_memory(failure: error.Error) -> Bool {
  failure.status == 507 and failure.cause is not :full
}

fn finding_text(finding: Finding) -> Text {
  match finding {
    :prices(prices) => listing(prices.sorted_by(price => price.window.from), price_text)
    :display(display) => "OK {words.display_text(display)}\n"
    :promotions(rows) => listing(rows.sorted_by(row => row.name[..]), promotion_text)
    :products(rows) => listing(rows.sorted_by(row => row.product[..]), product_text)
    :no_such_promotion => "ERR no_such_promotion\n"
    :too_large => unavailable
    :rows(rows) => listing(rows.sorted_by(row => row.name[..]), row_text)
    :names(_) | :displays(_) => panic("only the hub makes those queries")
  }
}

fn price_text(price: Price) -> Text {
  text = "{price.amount} {window_text(price.window)}"
  if price.promotion is some(name) { "{text} {name}" } else { text }
}

fn promotion_text(row: PromotionRow) -> Text { "{row.name} {window_text(row.window)} {row.count}" }

fn product_text(row: ProductRow) -> Text {
  var notes = List<Str>()
  if not row.has_label { notes.push("no_label") }
  if row.standing.is_outranked { notes.push("outranked") }
  if row.standing.is_not_cheaper { notes.push("not_cheaper") }
  if notes.is_empty() { notes.push("ok") }
  "{row.product} {row.amount} {notes.join(",")}"
}

fn window_text(window: Window) -> Text {
  "{words.time_text(window.from)} {words.end_text(window.until)}"
}

fn row_text(row: LabelRow) -> Text {
  shown: Text = if row.shown is some(display) { words.display_text(display) } else { "unknown" }
  "{row.name} {row.product} {row.status.word} {shown}"
}

fn listing<Row>(rows: [Row], line_of: fn(Row) -> Text) -> Text {
  var text = "OK {rows.size}\n"
  for row in rows { text.add("{line_of(row)}\n") }

  text
}

// The listener calls this whenever a connection ends, unless handle_connection returned normally.
pub fn send_goodbye(socket: net.Conn, reason: listener.EndReason) {
  match reason {
    :full => _ = Net.write(socket, "ERR busy\n")
    :too_long => _ = Net.write(socket, "ERR too_long\n")
    :draining | :idle | :stopped(_) | :closed | :aborted => {}
  }
}
