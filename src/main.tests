// What the tests in scenes/ share. Each of those runs the real main on a simulated network, disk
// and clock, and begins just after 2027-03-01T09:00:00Z, which is a Monday.
import runtime
import time
import server/scenarios {
  close, connect_to, kill, move_clock, power_loss, send_sigterm, set_disk_fault, start, wait,
  write_bytes,
}

with scenarios

pub const staff_port: net.Port = scenarios.port
pub const label_port: net.Port = 7001
pub const staff_token = "staff-token-for-tests"
pub const label_token = "label-token-for-tests"

pub fn with_server(scene: fn(), flags: [Str] = []) {
  scenarios.run(
    main,
    settings: flags + [
      "--staff",
      "127.0.0.1:{staff_port.number()}",
      "--labels",
      "127.0.0.1:{label_port.number()}",
      "STAFF_TOKENS=pricing:{staff_token}",
      "LABEL_TOKENS=shelves:{label_token}",
    ],
    scene,
  )
}

// ## Writing times

pub const weekend = "2027-03-06T00:00:00Z 2027-03-08T00:00:00Z"
pub const always = "2027-01-01T00:00:00Z never"

pub fn stamp(moment: Moment) -> Text { "{time.Timestamp.of(moment)}" }

// Writes out J1 to J9, which stand for those days of June 2090.
pub fn dated(text: Str) -> Text {
  var written: Text = text
  for n in 1..=9 { written = written.replace("J{n}", "2090-06-0{n}T00:00:00Z") }

  written
}

// The time this many hours after the scene began, or `never`.
pub fn hour_text(hour: Int?) -> Text {
  hours = hour else return "never"
  first = time.parse("2027-03-01T09:00:00Z") else panic("that's a time")
  "{time.Timestamp.of(first + 1h * hours)}"
}

// ## Playing staff and labels

// Sends a line on the named connection, which stays open. Returns the reply, which is empty if
// there wasn't one.
pub fn send(connection: Str, line: Str) -> Text {
  write_bytes(connection, "{line}\n", 10s).bytes().utf8_lossy().trim_end()
}

pub fn sign_in(connection: Str) { expect send(connection, "AUTH {staff_token}") == "OK" }

// Signs in on a new connection, and returns the reply to one command.
pub fn staff(line: Str, connection: Str = "staff") -> Text {
  greeting = write_bytes(connection, "AUTH {staff_token}\n", 10s)

  // If the server has crashed since, another write would open a connection that isn't signed in.
  is_signed_in = greeting.bytes() == "OK\n" and not greeting.is_closed()
  reply: Text = if is_signed_in { send(connection, line) } else { "" }
  close(connection)
  reply
}

// Checks staff's reply to a command, where either may have those short dates.
pub fn check(command: Str, reply: Str) { expect staff(dated(command)) == dated(reply) }

// Connects a label, and returns what it's sent. An earlier connection stays open if it has another
// name.
pub fn hello(connection: Str, label: Str, report: Str) -> Text {
  connect_to(connection, label_port)
  send(connection, "HELLO {label} {label_token} {report}")
}

// Sends a line that gets no reply.
pub fn tell(connection: Str, line: Str) {
  expect write_bytes(connection, "{line}\n", 100ms).bytes() == ""
}

// Returns the next thing that a connection is sent, or nothing if it's silent for that long.
pub fn receive(connection: Str, timeout: Duration = 2s) -> Text {
  write_bytes(connection, "", timeout).bytes().utf8_lossy().trim_end()
}

pub fn push_numbers(pushes: Str) -> List<Int> {
  pushes.lines().map(line => line.words().get(1)?.to_int() else panic("that isn't a push"))
}

// ## Making trouble

pub type Stop = sigterm | kill | power_loss

pub fn stop(how: Stop) {
  match how {
    :sigterm => send_sigterm()
    :kill => kill()
    :power_loss => power_loss()
  }
}

pub fn run_short_of_memory() {
  runtime.simulate_memory_shortage(true)
  wait(2s)
  runtime.simulate_memory_shortage(false)
}

// ## Stocking the shop

pub fn stock_milk() {
  check("SET milk 1.99 {always}", "OK")
  check("ASSIGN a1 milk", "OK")
}

pub fn stock_pantry() {
  for (product, amount, label) in [
    ("tea", "3.00", "t1"),
    ("jam", "2.00", "j1"),
    ("ham", "5.00", "h1"),
  ] {
    check("SET {product} {amount} {always}", "OK")
    check("ASSIGN {label} {product}", "OK")
  }
}

pub const load_week = "PROMOTE week J2 J9 2\ntea 2.50\nham 4.00"

// ## The whole server against a model

type Product = milk | eggs
type Shelf = a1 | a2
type Flyer = week | flash
type Few = Int where 0 <= it <= 2

type Edit =
  | set(product: Product, cents: u8, starts_in: Few, extra_hours: Few?)
  | cancel(which: u8)
  | promote(Flyer, first: Product, is_for_both: Bool, cents: Few, starts_in: Few, extra_hours: Few)
  | withdraw(Flyer)
  | rename(old_name: Product, new_name: Product)
  | assign(Shelf, Product)
  | remove(Shelf)
  | forget(Shelf)

// These can also happen while the disk is full.
type Event =
  | connect(Shelf)
  | connect_wrong_and_drop(Shelf)
  | drop(Shelf)
  | acknowledge(Shelf, pushes_ago: Few)
  | pass_an_hour

type Action =
  | change(Edit)
  | happen(Event)
  | happen_on_full_disk(Event)
  | run_short_of_memory
  | restart(Stop)
  | restart_on_full_disk(after: Event, how: Stop, is_mended_first: Bool)

type Actions = List<Action> where it.size <= 16

// Times are in hours from the scene's start.
data ModelPrice { product: Product, amount: Text, from: Int, until: Int?, flyer: Text? = none }

type ModelLabel {
  product: Product? = :milk,  // This is none if it isn't on record.
  is_removed: Bool = false,
  is_connected: Bool = false,
  screen: Text = "blank",
  numbers: List<Int> = [],
  is_confirmed: Bool = false,  // Whether its latest push was acknowledged since the last start.
}

type Model {
  hour: Int = 0,
  prices: List<ModelPrice> = [],
  with_ended_price: Set<Product> = Set(),  // SCHEDULE lists one from SET until the next SET.
  labels: [ModelLabel; 2] = [ModelLabel {}, ModelLabel {}],
  is_disk_full: Bool = false,
  highest_number: Int = 0,
}

fn ModelPrice.window(self) -> Text { "{hour_text(@from)} {hour_text(@until)}" }

fn Model.price_at(self, product: Product, hour: Int) -> ModelPrice? {
  @prices
    .filter(price => price.product == product and price.from <= hour < (price.until else 99))
    .sorted_by(price => {
      rank = (price.until is none, -price.from, price.until else 99)
      (rank, price.flyer is not none, price.amount, Text(price.flyer else ""))
    })
    .first()
}

fn Model.wanted(self, shelf: Shelf) -> Text {
  if @labels[Int(shelf)].is_removed { return "blank" }
  product = @labels[Int(shelf)].product else return "blank"
  price = @price_at(product, @hour) else return "blank"
  for later in @hour..@hour + 6 {
    if @price_at(product, later) != price { return "{price.amount} {hour_text(later)}" }
  }

  "{price.amount} never"
}

fn Model.is_in_use(self, product: Product) -> Bool {
  @prices.any(price => price.product == product)
    or @with_ended_price.has(product)
    or @labels.any(label => label.product == product)
}

fn Model.rename(edit self, old_name: Product, new_name: Product) {
  reply = staff("RENAME {old_name.name} {new_name.name}")
  if not @is_in_use(old_name) {
    expect reply == "ERR no_such_product"
  } else if @is_in_use(new_name) {
    expect reply == "ERR product_exists"
  } else {
    expect reply == "OK"
    for edit price in @prices {
      if price.product == old_name { price.product = new_name }
    }

    if @with_ended_price.swap_remove(old_name) { @with_ended_price.add(new_name) }
    for edit label in @labels {
      if label.product == old_name { label.product = new_name }
    }
  }

  for shelf in Shelf.all {
    if @labels[Int(shelf)].is_connected { expect @exchange(shelf, "", 2s) == 0 }
  }
}

fn ModelLabel.forget(edit self) {
  @product = none
  @is_removed = false
  @is_confirmed = false
}

fn Model.change(edit self, change: Edit) {
  match change {
    :set(product, cents, starts_in, extra_hours) => {
      from = @hour + starts_in
      until = extra_hours.map(extra => from + 1 + extra)
      price = ModelPrice { product, amount: "1.{(Int(cents) % 100).zero_pad(2)}", from, until }
      check("SET {product.name} {price.amount} {price.window()}", "OK")
      started = @prices
        .filter(other => other.product == product and other.until is none and other.from <= @hour)
        .sorted_by(other => other.from)
      @prices.retain(other => not started.has(other) or started.last_items(2).has(other))
      @prices.retain(other => {
        other.product != product or other.window() != price.window() or other.flyer is not none
      })

      @prices.push(price)
      @with_ended_price.swap_remove(product)
    }
    :cancel(which) => if not @prices.is_empty() {
      price = @prices[which % @prices.size]
      found = @prices.find_where(other => {
        other.product == price.product and other.window() == price.window() and other.flyer is none
      })

      reply = staff("CANCEL {price.product.name} {price.window()}")
      expect reply == if found is none { "ERR no_such_price" } else { "OK" }
      if found is some(index) { _ = @prices.remove(index) }
    }
    :promote(flyer, first, is_for_both, cents, starts_in, extra_hours) => {
      from = @hour + starts_in
      prices = Product.all.filter(product => is_for_both or product == first).map(product => {
        amount = "1.0{if product == first { cents } else { 1 }}"
        ModelPrice { product, amount, from, until: from + 1 + extra_hours, flyer: flyer.name }
      })

      lines = prices.map(price => "{price.product.name} {price.amount}").join("\n")
      check("PROMOTE {flyer.name} {prices[0].window()} {prices.size}\n{lines}", "OK")
      @prices = @prices.filter(other => other.flyer != flyer.name) + prices
    }
    :withdraw(flyer) => {
      is_known = @prices.any(price => price.flyer == flyer.name)
      check("WITHDRAW {flyer.name}", if is_known { "OK" } else { "ERR no_such_promotion" })
      @prices.retain(price => price.flyer != flyer.name)
    }
    :rename(old_name, new_name) => @rename(old_name, new_name)
    :assign(shelf, product) => {
      check("ASSIGN {shelf.name} {product.name}", "OK")
      @labels[Int(shelf)].product = product
      @labels[Int(shelf)].is_removed = false
    }
    :remove(shelf) => {
      edit label = @labels[Int(shelf)]
      is_on_record = label.product is not none
      check("REMOVE {shelf.name}", if is_on_record { "OK" } else { "ERR no_such_label" })
      was_removed = replace(edit label.is_removed, is_on_record)
      if label.is_connected {
        expect @exchange(shelf, "", 2s) == if was_removed { 0 } else { 1 }
      }
    }
    :forget(shelf) => {
      edit label = @labels[Int(shelf)]
      expect (staff("FORGET {shelf.name}") == "OK") == (label.product is not none)
      label.forget()
    }
  }
}

fn Model.happen(edit self, event: Event) {
  match event {
    :connect(shelf) => {
      @happen(:drop(shelf))
      @labels[Int(shelf)].is_connected = true
      connect_to(shelf.name, label_port)
      line = "HELLO {shelf.name} {label_token} {@labels[Int(shelf)].screen}\n"
      expect @exchange(shelf, line, 10s) == 1
    }
    :connect_wrong_and_drop(shelf) => {
      @labels[Int(shelf)].screen = "9.99 never"
      @happen(:connect(shelf))
      @happen(:drop(shelf))
      @labels[Int(shelf)].screen = "9.99 never"  // The push was lost.
    }
    :drop(shelf) => if replace(edit @labels[Int(shelf)].is_connected, false) { close(shelf.name) }
    :acknowledge(shelf, pushes_ago) => {
      edit label = @labels[Int(shelf)]
      number = label.numbers.reversed().get(pushes_ago) else return
      if not label.is_connected { return }
      if pushes_ago == 0 and not @is_disk_full {
        if label.is_removed { label.forget() } else { label.is_confirmed = true }
      }

      _ = @exchange(shelf, "ACK {number}\n", 100ms)
    }
    :pass_an_hour => {
      move_clock(1h)
      @hour += 1
      for price in @prices {
        if price.flyer is none and price.until == @hour { @with_ended_price.add(price.product) }
      }

      @prices.retain(price => @hour < (price.until else 99))
    }
  }
}

// Sends what a label has to say, checks and shows the pushes that come back, and counts them.
fn Model.exchange(edit self, shelf: Shelf, line: Str, timeout: Duration) -> Int {
  reply = write_bytes(shelf.name, line, timeout)
  pushes = reply.bytes().utf8_lossy()
  wanted = @wanted(shelf)
  edit label = @labels[Int(shelf)]
  for index, number in push_numbers(pushes) {
    expect pushes.lines()[index] == "SHOW {number} {wanted}"
    expect (number == 0) == (@is_disk_full or label.product is none)
    expect number == 0 or (number > @highest_number and not label.numbers.has(number))
    label.numbers.push(number)
    label.screen = wanted
    label.is_confirmed = false
  }

  expect reply.is_closed() == (label.product is none and not @is_disk_full)
  label.is_connected = not reply.is_closed()
  pushes.lines().size
}

fn Model.set_disk(edit self, is_full: Bool) {
  set_disk_fault(if is_full { :full } else { :ok })
  @is_disk_full = is_full
  if not is_full { wait(10s) }
}

fn Model.stop_server(edit self, how: Stop) {
  for shelf in Shelf.all {
    @happen(:drop(shelf))
    @labels[Int(shelf)].is_confirmed = false
  }

  stop(how)
}

fn Model.compare(edit self) {
  wait(2s)
  for shelf in Shelf.all {
    if not @labels[Int(shelf)].is_connected { continue }
    _ = @exchange(shelf, "", 10ms)
    expect @labels[Int(shelf)].screen == @wanted(shelf)
  }

  @highest_number = @labels.flat_map(label => label.numbers).max() else 0
  listing = staff("BEHIND")
  rows = listing.lines()[1..]
  behind = Shelf.all.filter(shelf => {
    label = @labels[Int(shelf)]
    is_right = label.is_confirmed and label.screen == @wanted(shelf)
    label.product is not none and (label.is_removed or not is_right)
  })

  expect rows.map(row => Text(row.cut(' ').0)) == behind.map(shelf => Text(shelf.name))
  expect rows.map(row => row.contains(" removed "))
    == behind.map(shelf => @labels[Int(shelf)].is_removed)
}

fn play(actions: [Action]) {
  var model = Model {}
  model.change(:set(:milk, 99, 0, none))
  for shelf in Shelf.all {
    model.change(:assign(shelf, :milk))
    model.happen(:connect(shelf))
    model.happen(:acknowledge(shelf, 0))
  }

  for action in actions {
    match action {
      :change(change) => model.change(change)
      :happen(event) => model.happen(event)
      :happen_on_full_disk(event) => {
        model.set_disk(is_full: true)
        model.happen(event)
        model.compare()
        model.set_disk(is_full: false)
      }
      :run_short_of_memory => run_short_of_memory()
      :restart(how) => {
        model.stop_server(how)
        start([])
      }
      :restart_on_full_disk(event, how, is_mended_first) => {
        model.set_disk(is_full: true)
        model.happen(event)
        model.stop_server(how)
        model.set_disk(is_full: not is_mended_first)
        start([])
        model.compare()
        model.set_disk(is_full: false)
      }
    }

    model.compare()
  }

  for product in Product.all {
    listing = staff("SCHEDULE {product.name}").lines().map(line => Text(line))
    prices = model.prices.filter(price => price.product == product)
    expect prices.all(
      price => price.flyer is not none or listing.has("{price.amount} {price.window()}")
    )
    expect listing.filter(line => line.words().count() == 4).sorted()
      == prices.filter_map(price => "{price.amount} {price.window()} {try price.flyer}").sorted()
  }

  rows = ["flash", "week"].filter_map(name => {
    prices = model.prices.filter(price => price.flyer == name)
    "{name} {(try prices.first()).window()} {prices.size}"
  })

  check("PROMOTIONS", (["OK {rows.size}"] + rows).join("\n"))
}

test "every push and every BEHIND agrees with a model of the store" (actions: Actions) {
  with_server(() => play(actions))
}

// Generated actions seldom rename a product to a name whose only price has ended.
test "a rename after a price has ended agrees with the model" {
  ending = each(Edit.promote(:flash, :eggs, true, 0, 0, 0), :set(:eggs, 50, 0, 0))
  with_server(() => play([
    :change(ending),
    :change(:promote(:week, :milk, false, 2, 0, 2)),
    :happen(:pass_an_hour),
    :change(:rename(:milk, :eggs)),
    :restart(:kill),
    :happen(:connect(:a1)),
    :change(:rename(:eggs, :milk)),
    :change(:withdraw(:week)),
  ]))
}
