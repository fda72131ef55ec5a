// Compares the whole server with a model of the store, through generated actions.
import server/scenarios { close, connect_to, move_clock, set_disk_fault, start, wait, write_bytes }
import ../main {
  Stop, check, hour_text, label_port, label_token, push_numbers, run_short_of_memory, staff, stop,
  with_server,
}

with scenarios

type Product = milk | eggs
type Shelf = a1 | a2
type Flyer = week | flash
type Few = Int where 0 <= it <= 2

type Edit =
  | set(product: Product, cents: u8, starts_in: Few, extra_hours: Few?)
  | cancel(which: u8)
  | promote(Flyer, first: Product, is_for_both: Bool, cents: Few, starts_in: Few, extra_hours: Few)
  | withdraw(Flyer)
  | rename(old_name: Product, new_name: Product)
  | assign(Shelf, Product)
  | remove(Shelf)
  | forget(Shelf)

// These can also happen while the disk is full.
type Event =
  | connect(Shelf)
  | connect_wrong_and_drop(Shelf)
  | drop(Shelf)
  | acknowledge(Shelf, pushes_ago: Few)
  | pass_an_hour

type Action =
  | change(Edit)
  | happen(Event)
  | happen_on_full_disk(Event)
  | run_short_of_memory
  | restart(Stop)
  | restart_on_full_disk(after: Event, how: Stop, is_mended_first: Bool)

type Actions = List<Action> where it.size <= 16

// Times are in hours from the scene's start.
data ModelPrice { product: Product, amount: Text, from: Int, until: Int?, flyer: Text? = none }

type ModelLabel {
  product: Product? = :milk,  // This is none if it isn't on record.
  is_removed: Bool = false,
  is_connected: Bool = false,
  screen: Text = "blank",
  numbers: List<Int> = [],
  is_confirmed: Bool = false,  // Whether its latest push was acknowledged since the last start.
}

type Model {
  hour: Int = 0,
  prices: List<ModelPrice> = [],
  with_ended_price: Set<Product> = Set(),  // SCHEDULE lists one from SET until the next SET.
  labels: [ModelLabel; 2] = [ModelLabel {}, ModelLabel {}],
  is_disk_full: Bool = false,
  highest_number: Int = 0,
}

fn ModelPrice.window(self) -> Text { "{hour_text(@from)} {hour_text(@until)}" }

fn Model.price_at(self, product: Product, hour: Int) -> ModelPrice? {
  @prices
    .filter(price => price.product == product and price.from <= hour < (price.until else 99))
    .sorted_by(price => {
      rank = (price.until is none, -price.from, price.until else 99)
      (rank, price.flyer is not none, price.amount, Text(price.flyer else ""))
    })
    .first()
}

fn Model.wanted(self, shelf: Shelf) -> Text {
  if @labels[Int(shelf)].is_removed { return "blank" }
  product = @labels[Int(shelf)].product else return "blank"
  price = @price_at(product, @hour) else return "blank"
  for later in @hour..@hour + 6 {
    if @price_at(product, later) != price { return "{price.amount} {hour_text(later)}" }
  }

  "{price.amount} never"
}

fn Model.is_in_use(self, product: Product) -> Bool {
  @prices.any(price => price.product == product)
    or @with_ended_price.has(product)
    or @labels.any(label => label.product == product)
}

fn Model.rename(edit self, old_name: Product, new_name: Product) {
  reply = staff("RENAME {old_name.name} {new_name.name}")
  if not @is_in_use(old_name) {
    expect reply == "ERR no_such_product"
  } else if @is_in_use(new_name) {
    expect reply == "ERR product_exists"
  } else {
    expect reply == "OK"
    for edit price in @prices {
      if price.product == old_name { price.product = new_name }
    }

    if @with_ended_price.swap_remove(old_name) { @with_ended_price.add(new_name) }
    for edit label in @labels {
      if label.product == old_name { label.product = new_name }
    }
  }

  for shelf in Shelf.all {
    if @labels[Int(shelf)].is_connected { expect @exchange(shelf, "", 2s) == 0 }
  }
}

fn ModelLabel.forget(edit self) {
  @product = none
  @is_removed = false
  @is_confirmed = false
}

fn Model.change(edit self, change: Edit) {
  match change {
    :set(product, cents, starts_in, extra_hours) => {
      from = @hour + starts_in
      until = extra_hours.map(extra => from + 1 + extra)
      price = ModelPrice { product, amount: "1.{(Int(cents) % 100).zero_pad(2)}", from, until }
      check("SET {product.name} {price.amount} {price.window()}", "OK")
      started = @prices
        .filter(other => other.product == product and other.until is none and other.from <= @hour)
        .sorted_by(other => other.from)
      @prices.retain(other => not started.has(other) or started.last_items(2).has(other))
      @prices.retain(other => {
        other.product != product or other.window() != price.window() or other.flyer is not none
      })

      @prices.push(price)
      @with_ended_price.swap_remove(product)
    }
    :cancel(which) => if not @prices.is_empty() {
      price = @prices[which % @prices.size]
      found = @prices.find_where(other => {
        other.product == price.product and other.window() == price.window() and other.flyer is none
      })

      reply = staff("CANCEL {price.product.name} {price.window()}")
      expect reply == if found is none { "ERR no_such_price" } else { "OK" }
      if found is some(index) { _ = @prices.remove(index) }
    }
    :promote(flyer, first, is_for_both, cents, starts_in, extra_hours) => {
      from = @hour + starts_in
      prices = Product.all.filter(product => is_for_both or product == first).map(product => {
        amount = "1.0{if product == first { cents } else { 1 }}"
        ModelPrice { product, amount, from, until: from + 1 + extra_hours, flyer: flyer.name }
      })

      lines = prices.map(price => "{price.product.name} {price.amount}").join("\n")
      check("PROMOTE {flyer.name} {prices[0].window()} {prices.size}\n{lines}", "OK")
      @prices = @prices.filter(other => other.flyer != flyer.name) + prices
    }
    :withdraw(flyer) => {
      is_known = @prices.any(price => price.flyer == flyer.name)
      check("WITHDRAW {flyer.name}", if is_known { "OK" } else { "ERR no_such_promotion" })
      @prices.retain(price => price.flyer != flyer.name)
    }
    :rename(old_name, new_name) => @rename(old_name, new_name)
    :assign(shelf, product) => {
      check("ASSIGN {shelf.name} {product.name}", "OK")
      @labels[Int(shelf)].product = product
      @labels[Int(shelf)].is_removed = false
    }
    :remove(shelf) => {
      edit label = @labels[Int(shelf)]
      is_on_record = label.product is not none
      check("REMOVE {shelf.name}", if is_on_record { "OK" } else { "ERR no_such_label" })
      was_removed = replace(edit label.is_removed, is_on_record)
      if label.is_connected {
        expect @exchange(shelf, "", 2s) == if was_removed { 0 } else { 1 }
      }
    }
    :forget(shelf) => {
      edit label = @labels[Int(shelf)]
      expect (staff("FORGET {shelf.name}") == "OK") == (label.product is not none)
      label.forget()
    }
  }
}

fn Model.happen(edit self, event: Event) {
  match event {
    :connect(shelf) => {
      @happen(:drop(shelf))
      @labels[Int(shelf)].is_connected = true
      connect_to(shelf.name, label_port)
      line = "HELLO {shelf.name} {label_token} {@labels[Int(shelf)].screen}\n"
      expect @exchange(shelf, line, 10s) == 1
    }
    :connect_wrong_and_drop(shelf) => {
      @labels[Int(shelf)].screen = "9.99 never"
      @happen(:connect(shelf))
      @happen(:drop(shelf))
      @labels[Int(shelf)].screen = "9.99 never"  // The push was lost.
    }
    :drop(shelf) => if replace(edit @labels[Int(shelf)].is_connected, false) { close(shelf.name) }
    :acknowledge(shelf, pushes_ago) => {
      edit label = @labels[Int(shelf)]
      number = label.numbers.reversed().get(pushes_ago) else return
      if not label.is_connected { return }
      if pushes_ago == 0 and not @is_disk_full {
        if label.is_removed { label.forget() } else { label.is_confirmed = true }
      }

      _ = @exchange(shelf, "ACK {number}\n", 100ms)
    }
    :pass_an_hour => {
      move_clock(1h)
      @hour += 1
      for price in @prices {
        if price.flyer is none and price.until == @hour { @with_ended_price.add(price.product) }
      }

      @prices.retain(price => @hour < (price.until else 99))
    }
  }
}

// Sends what a label has to say, checks and shows the pushes that come back, and counts them.
fn Model.exchange(edit self, shelf: Shelf, line: Str, timeout: Duration) -> Int {
  reply = write_bytes(shelf.name, line, timeout)
  pushes = reply.bytes().utf8_lossy()
  wanted = @wanted(shelf)
  edit label = @labels[Int(shelf)]
  for index, number in push_numbers(pushes) {
    expect pushes.lines()[index] == "SHOW {number} {wanted}"
    expect (number == 0) == (@is_disk_full or label.product is none)
    expect number == 0 or (number > @highest_number and not label.numbers.has(number))
    label.numbers.push(number)
    label.screen = wanted
    label.is_confirmed = false
  }

  expect reply.is_closed() == (label.product is none and not @is_disk_full)
  label.is_connected = not reply.is_closed()
  pushes.lines().size
}

fn Model.set_disk(edit self, is_full: Bool) {
  set_disk_fault(if is_full { :full } else { :ok })
  @is_disk_full = is_full
  if not is_full { wait(10s) }
}

fn Model.stop_server(edit self, how: Stop) {
  for shelf in Shelf.all {
    @happen(:drop(shelf))
    @labels[Int(shelf)].is_confirmed = false
  }

  stop(how)
}

fn Model.compare(edit self) {
  wait(2s)
  for shelf in Shelf.all {
    if not @labels[Int(shelf)].is_connected { continue }
    _ = @exchange(shelf, "", 10ms)
    expect @labels[Int(shelf)].screen == @wanted(shelf)
  }

  @highest_number = @labels.flat_map(label => label.numbers).max() else 0
  listing = staff("BEHIND")
  rows = listing.lines()[1..]
  behind = Shelf.all.filter(shelf => {
    label = @labels[Int(shelf)]
    is_right = label.is_confirmed and label.screen == @wanted(shelf)
    label.product is not none and (label.is_removed or not is_right)
  })

  expect rows.map(row => Text(row.cut(' ').0)) == behind.map(shelf => Text(shelf.name))
  expect rows.map(row => row.contains(" removed "))
    == behind.map(shelf => @labels[Int(shelf)].is_removed)
}

fn play(actions: [Action]) {
  var model = Model {}
  model.change(:set(:milk, 99, 0, none))
  for shelf in Shelf.all {
    model.change(:assign(shelf, :milk))
    model.happen(:connect(shelf))
    model.happen(:acknowledge(shelf, 0))
  }

  for action in actions {
    match action {
      :change(change) => model.change(change)
      :happen(event) => model.happen(event)
      :happen_on_full_disk(event) => {
        model.set_disk(is_full: true)
        model.happen(event)
        model.compare()
        model.set_disk(is_full: false)
      }
      :run_short_of_memory => run_short_of_memory()
      :restart(how) => {
        model.stop_server(how)
        start([])
      }
      :restart_on_full_disk(event, how, is_mended_first) => {
        model.set_disk(is_full: true)
        model.happen(event)
        model.stop_server(how)
        model.set_disk(is_full: not is_mended_first)
        start([])
        model.compare()
        model.set_disk(is_full: false)
      }
    }

    model.compare()
  }

  for product in Product.all {
    listing = staff("SCHEDULE {product.name}").lines().map(line => Text(line))
    prices = model.prices.filter(price => price.product == product)
    expect prices.all(
      price => price.flyer is not none or listing.has("{price.amount} {price.window()}")
    )
    expect listing.filter(line => line.words().count() == 4).sorted()
      == prices.filter_map(price => "{price.amount} {price.window()} {try price.flyer}").sorted()
  }

  rows = ["flash", "week"].filter_map(name => {
    prices = model.prices.filter(price => price.flyer == name)
    "{name} {(try prices.first()).window()} {prices.size}"
  })

  check("PROMOTIONS", (["OK {rows.size}"] + rows).join("\n"))
}

test "every push and every BEHIND agrees with a model of the store" (actions: Actions) {
  with_server(() => play(actions))
}

// Generated actions seldom rename a product to a name whose only price has ended.
test "a rename after a price has ended agrees with the model" {
  ending = each(Edit.promote(:flash, :eggs, true, 0, 0, 0), :set(:eggs, 50, 0, 0))
  with_server(() => play([
    :change(ending),
    :change(:promote(:week, :milk, false, 2, 0, 2)),
    :happen(:pass_an_hour),
    :change(:rename(:milk, :eggs)),
    :restart(:kill),
    :happen(:connect(:a1)),
    :change(:rename(:eggs, :milk)),
    :change(:withdraw(:week)),
  ]))
}
