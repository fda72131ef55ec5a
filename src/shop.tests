import codec
import ./engine { Finding }
import ./schedule { Amount }

fn at(second: Int) -> Moment { Moment.from_seconds(second) }

fn Shop.set(edit self, product: Str, amount: Amount, from: Int, until: Int?) {
  price = Price { amount, window: Window { from: at(from), until: until.map(at) } }
  _ = @execute(:add_price(product, price, at(0)))
}

fn Shop.push_from(edit self, command: Command) -> Push {
  :pushed(push) = @execute(command) else panic("nothing was pushed")
  push
}

fn Shop.status_at(self, second: Int) -> Status {
  @label_rows(Unsaved { heard: Set.of(["a1"]) }, at(second))[0].status
}

// Milk is 1.99, apart from a discount from second 10 to 20, and has one label.
fn shop_with_milk() -> Shop {
  var shop = Shop.new()
  shop.set("milk", 1.99, 0, none)
  shop.set("milk", 1.49, 10, 20)
  _ = shop.execute(:assign("a1", "milk"))
  shop
}

test "only the latest push's number confirms it" {
  var shop = shop_with_milk()
  first = shop.push_from(:reconnect("a1", :blank, at(9)))
  second = shop.push_from(:push("a1", at(10)))
  for wrong in [first.number, 0, second.number + 1] {
    _ = shop.execute(:acknowledge("a1", wrong))
    expect shop.status_at(10) == :both
  }

  _ = shop.execute(:acknowledge("a1", second.number))
  expect shop.status_at(10) == :current
  expect shop.status_at(20) == :out_of_date
}

test "a number from before a label was forgotten confirms nothing afterward" {
  var shop = shop_with_milk()
  first = shop.push_from(:reconnect("a1", :blank, at(9)))
  _ = shop.execute(:forget("a1"))
  _ = shop.execute(:assign("a1", "milk"))
  _ = shop.push_from(:reconnect("a1", :blank, at(10)))
  _ = shop.execute(:acknowledge("a1", first.number))
  expect shop.status_at(10) == :both
}

test "a report of the right price doesn't confirm a push" {
  var shop = shop_with_milk()
  _ = shop.push_from(:reconnect("a1", :price(1.49, at(20)), at(10)))
  expect shop.status_at(10) == :unacknowledged
}

test "a label with the right amount is out of date if it has the wrong end" {
  var shop = shop_with_milk()
  push = shop.push_from(:reconnect("a1", none, at(1)))
  _ = shop.execute(:acknowledge("a1", push.number))
  shop.set("milk", 0.99, 5, 6)
  expect shop.status_at(1) == :out_of_date
}

test "a label is due if the display goes back to what it shows while a push is on its way" {
  var shop = shop_with_milk()
  first = shop.push_from(:reconnect("a1", :blank, at(1)))
  _ = shop.execute(:acknowledge("a1", first.number))
  _ = shop.push_from(:push("a1", at(10)))
  expect shop.due_labels(["a1"], at(10)) == []
  expect shop.due_labels(["a1"], at(1)) == ["a1"]
}

test "canceling a price leaves the product's other price, and other products" {
  var shop = shop_with_milk()
  shop.set("eggs", 3.00, 0, none)
  _ = shop.execute(:cancel_price("milk", Window { from: at(0), until: none }))
  expect shop.product_display("milk", at(0)) == :blank
  expect shop.product_display("milk", at(10)) == :price(1.49, at(20))
  expect shop.product_display("eggs", at(0)) == :price(3.00, none)
}

const day = 86_400

fn regular(from: Int) -> Price {
  Price { amount: 9.99, window: Window { from: at(from), until: none } }
}

test "years of daily regular prices leave room for another, and for a discount" {
  var shop = Shop.new()
  now = at(2000 * day)
  for index in 0..=1000 {
    _ = shop.execute(:add_price("salmon", regular(index * day), now))
  }

  last_three = [998, 999, 1000].map(index => regular(index * day))
  expect shop.list(:schedule("salmon", now)) == :prices(last_three)

  discount = Price { amount: 8.99, window: Window { from: now, until: at(9000 * day) } }
  _ = shop.execute(:add_price("salmon", discount, now))
  expect shop.list(:schedule("salmon", now)) == :prices(last_three[1..] + [discount])
}

test "regular prices fill a schedule only until three of them have started" {
  var shop = Shop.new()
  for index in 1..=1000 {
    _ = shop.execute(:add_price("salmon", regular(index * day), at(0)))
  }

  now = at(each(0, 3 * day - 1))
  expect shop.execute(:add_price("salmon", regular(1001 * day), now)) fails :bad_edit(
    :schedule_full
  )
  _ = shop.execute(:add_price("salmon", regular(1001 * day), at(3 * day)))
  expect shop.schedules["salmon"].prices
    == List.filled_by(1000, index => regular((index + 2) * day))
}

test "a refused price forgets nothing, even in a schedule that has superseded prices" {
  var shop = Shop.new()
  for from in 1..=5 { shop.set("cod", 9.99, from, none) }

  before = copy shop.schedules["cod"].prices
  window = Window { from: at(6), until: at(each(6, 7)) }
  expect shop.execute(:add_price("cod", Price { amount: 5.00, window }, at(8))) fails :bad_edit(_)
  expect shop.schedules["cod"].prices == before
}

test "a shortage of memory doesn't stop labels from being corrected" {
  expect not may_grow(
    each(Command.reconnect("a1", none, at(0)), :push("a1", at(0)), :acknowledge("a1", 1))
  )
}

test "a limit on its size refuses a finding, and never shortens it" (max_bytes: u8) {
  var shop = shop_with_milk()
  _ = shop.execute(:assign("a2", "milk"))
  _ = shop.execute(promote("week", 10, 20, [("milk", 1.20)]))
  none_heard = Unsaved {}
  query = each(
    ListingQuery.all_labels(none_heard, at(0)),
    :labels_behind(none_heard, at(0)),
    :promotions(at(0)),
  )
  whole = Finding.rows(shop.list(query))
  limited = engine.find(shop, :rows(query, Int(max_bytes)))
  expect limited == whole or limited is :rows(none)
  expect engine.find(shop, :rows(query, each(1000, none))) == whole
  expect engine.find(shop, :rows(query, 0)) is :rows(none)
}

type Step =
  | set(amount: Amount, starts_in: u8, lasts: u8)
  | cancel_first
  | reassign(is_milk: Bool)
  | remove
  | replace_record
  | pass_time(seconds: u8)
  | reconnect
  | push
  | deliver_push
  | deliver_acknowledgment(which: u8)

// This plays a real label, whose pushes may be lost, and whose acknowledgments may come late, twice
// or out of order.
test "a label that's listed as current really shows what it should" (steps: List<Step>) {
  var shop = shop_with_milk(), now = 0, product: Text = "milk"
  var screen = Display.blank, in_flight = Deque<Push>(), acknowledged = List<Int>()
  for step in steps {
    match step {
      :set(amount, starts_in, lasts) => {
        shop.set(product, amount, now + starts_in, now + starts_in + lasts + 1)
      }
      :cancel_first => {
        if shop.schedules.get(product) is some(prices) {
          _ = shop.execute(:cancel_price(product, prices.prices[0].window))
        }
      }
      :reassign(is_milk) => {
        product = if is_milk { "milk" } else { "eggs" }
        _ = shop.execute(:assign("a1", product))
      }
      :remove => _ = shop.execute(:mark_removed("a1"))
      :replace_record => {
        _ = shop.execute(:forget("a1"))
        _ = shop.execute(:assign("a1", product))
      }
      :pass_time(seconds) => now += seconds
      :reconnect => {
        in_flight.clear()
        in_flight.push_back(shop.push_from(:reconnect("a1", screen, at(now))))
      }
      :push => in_flight.push_back(shop.push_from(:push("a1", at(now))))
      :deliver_push => {
        push = in_flight.pop_front() else continue
        screen = push.display
        acknowledged.push(push.number)
      }
      :deliver_acknowledgment(which) => {
        if acknowledged.is_empty() { continue }
        _ = shop.execute(:acknowledge("a1", acknowledged.reversed()[which % acknowledged.size]))
      }
    }

    // A label that has left the record is blank for good, until staff put it back.
    if not shop.labels.has("a1") {
      expect screen == :blank and in_flight.is_empty()
      _ = shop.execute(:assign("a1", product))
    }

    if shop.status_at(now) is :current {
      expect screen == shop.product_display(product, at(now)) and in_flight.is_empty()
    }
  }
}

// ## Promotions

fn promote(name: Str, from: Int, until: Int, lines: [(Text, Amount)], now: Int = 0) -> Command {
  window = Window { from: at(from), until: at(until) }
  :promote(name, Promotion { window, amounts: Map.of_pairs(copy lines) }, at(now))
}

fn Shop.promotions_on(self, product: Str) -> List<Text> {
  found = @schedules.get(product) else return []
  found.prices.filter_map(price => price.promotion)
}

test "loading a name again replaces its window, products and amounts, and no other price" {
  var shop = shop_with_milk()
  _ = shop.execute(promote("other", 10, 20, [("milk", 1.30)]))
  _ = shop.execute(promote("week", 10, 20, [("milk", 1.20), ("egs", 2.00)]))
  _ = shop.execute(promote("week", 30, 40, [("eggs", 2.00), ("milk", 1.10)]))
  expect shop.schedules["milk"].prices.map(price => price.amount) == [1.99, 1.49, 1.30, 1.10]
  expect shop.product_display("milk", at(30)) == :price(1.10, at(40))
  expect shop.schedules.keys().sorted() == ["eggs", "milk"]
}

test "a load that finds no room names the first such line, and changes nothing" {
  var shop = shop_with_milk()
  _ = shop.execute(promote("week", 10, 20, [("milk", 1.20)]))
  _ = shop.execute(promote("past", 0, 1, [("milk", 1.20)]))
  for index in 0..1000 {
    _ = shop.execute(promote("p{index}", 0, 50, [("oat", 1.00), ("rye", 1.00)]))
  }

  before = bytes.encode(shop)
  load = promote("week", 10, 20, [("milk", 1.00), ("rye", 1.00), ("oat", 1.00)], now: 5)
  expect shop.execute(load) fails :no_room(2)
  expect bytes.encode(shop) == before

  // The price that it replaces leaves room.
  _ = shop.execute(promote("p7", 10, 20, [("rye", 2.00)]))
  expect shop.schedules["rye"].prices.size == 1000
}

test "prices that SET would forget leave room for a promotion, which doesn't forget them" {
  var shop = Shop.new()
  for from in 1..=999 { shop.set("rye", 9.99, from * 10, none) }

  shop.set("rye", 5.00, 0, 5)
  expect shop.execute(promote("a", 0, 99, [("rye", 1.00)], now: 4)) fails :no_room(1)
  _ = shop.execute(promote("a", 0, 99, [("rye", 1.00)], now: 5))
  expect shop.execute(promote("b", 0, 99, [("rye", 1.00)], now: 29)) fails :no_room(1)
  _ = shop.execute(promote("b", 0, 99, [("rye", 1.00)], now: 30))
  expect shop.schedules["rye"].prices.size == 1002
}

test "ended promotions don't pile up, even on products that are never edited again" {
  var shop = Shop.new()
  for week in 0..50 {
    _ = shop.execute(
      promote("w{week}", week, week + 2, [("milk", 1.00), ("p{week}", 1.00)], now: week)
    )
  }

  expect shop.promotions.keys() == ["w48", "w49"] and shop.promotions_on("milk") == ["w48", "w49"]
  expect shop.schedules.keys().sorted() == ["milk", "p48", "p49"]
}

test "an ended promotion isn't listed, and is still whole if the clock goes back after a SET" {
  var shop = Shop.new()
  _ = shop.execute(promote("week", 10, 20, [("milk", 1.20), ("eggs", 2.00)]))
  _ = shop.execute(:add_price("milk", regular(0), at(20)))
  expect shop.list(:promotions(at(20))) == :promotions([])
  expect shop.list(:schedule("milk", at(20))) == :prices([regular(0)])
  expect shop.list(:schedule("eggs", at(20))) == :prices([])
  expect shop.product_display("milk", at(19)) == :price(1.20, at(20))
  expect shop.product_display("eggs", at(19)) == :price(2.00, at(20))
}

test "loading a promotion and withdrawing it leaves the shop as it was, old prices and all" {
  var shop = shop_with_milk()
  for from in 1..=4 { shop.set("milk", 9.99, from, none) }

  _ = shop.execute(promote("other", 10, 20, [("milk", 1.30)]))
  before = bytes.encode(shop)
  _ = shop.execute(promote("week", 10, 20, [("milk", 1.20), ("egs", 2.00)], now: 9))
  _ = shop.execute(:withdraw("week", at(each(9, 10, 19))))
  expect bytes.encode(shop) == before
}

test "a withdrawal forgets the promotions that have ended, unless it's refused" {
  var shop = Shop.new()
  _ = shop.execute(promote("past", 0, 5, [("eggs", 1.00)]))
  _ = shop.execute(promote("week", 0, 9, [("milk", 1.00)]))
  expect shop.execute(:withdraw("past", at(5))) fails :no_such_promotion
  expect shop.promotions.size == 2
  _ = shop.execute(:withdraw("week", at(5)))
  expect shop.promotions.is_empty() and shop.schedules.is_empty()
}

test "when memory is short, a promotion can be withdrawn but not loaded" {
  expect may_grow(promote("week", 10, 20, [("milk", 1.20)]))
  expect not may_grow(:withdraw("week", at(0)))
}

test "a sweep forgets just the promotions that have ended, and isn't logged if there are none" {
  var shop = Shop.new()
  shop.set("milk", 1.99, 0, 3)
  _ = shop.execute(promote("past", 0, 5, [("milk", 1.00), ("eggs", 1.00)]))
  _ = shop.execute(promote("week", 0, 6, [("milk", 1.20)]))
  expect shop.precheck(:sweep(at(4))) fails :nothing_to_sweep

  sweep = Command.sweep(at(5))
  expect not may_grow(sweep)
  shop.precheck(sweep)
  _ = shop.execute(sweep)
  expect shop.promotions.keys() == ["week"] and shop.schedules.keys() == ["milk"]
  expect shop.schedules["milk"].prices.map(price => price.amount) == [1.99, 1.20]
}

// ## Renaming a product

test "a promotion's price keeps a name in use until it ends, and one from SET while it's listed" {
  var shop = shop_with_milk()
  shop.set("cod", 5.00, 0, 5)
  _ = shop.execute(promote("week", 10, 20, [("eggs", 2.00), ("rye", 1.00)]))
  expect shop.execute(:rename("milk", "eggs", at(each(0, 19)))) fails :product_exists
  expect shop.execute(:rename("milk", "cod", at(20))) fails :product_exists
  expect shop.execute(:rename("eggs", "duck", at(20))) fails :no_such_product
  expect shop.execute(:rename("rye", "spelt", at(19))) == :done
  expect shop.execute(:rename("cod", "hake", at(20))) == :done
}

test "a rename drops the new name's line in an ended promotion, and no other product's" {
  var shop = shop_with_milk()
  _ = shop.execute(:assign("b1", "bran"))
  _ = shop.execute(promote("both", 0, 5, [("milk", 1.20), ("oat", 2.00), ("rye", 3.00)]))
  _ = shop.execute(promote("solo", 5, 8, [("oat", 2.10)]))

  // Milk has prices and a line of its own to move, and bran has neither.
  old_name = each("milk", "bran")
  before = copy shop
  _ = shop.execute(:rename(old_name, "oat", at(8)))
  for second in 0..=20 {
    expect shop.product_display("oat", at(second)) == before.product_display(old_name, at(second))
    expect shop.product_display(old_name, at(second)) == :blank
    expect shop.product_display("rye", at(second)) == before.product_display("rye", at(second))
  }

  // The next load still finds all that's left of them.
  _ = shop.execute(promote("next", 30, 40, [("rye", 1.00)], now: 8))
  expect shop.promotions.keys() == ["next"]
  expect shop.schedules.keys().flat_map(product => shop.promotions_on(product)) == ["next"]
}

expect may_grow(:rename("milk", "whole-milk", at(0)))

// ## What the first layout in saved/ wrote

// Milk got four regular prices, a1 and b1 were assigned to it, a1 took a push, and b1 was removed.
const first_log: List<Text> = [
  "c3e4e4446d696c6b82af16cc3982b815fa9b1a40420fe018c71a809698",
  "c3e4e4446d696c6b82af16cc3982b815fa9b1a80841ee018c71a809698",
  "c3e4e4446d696c6b82af16cc3982b815fa9b1ac0c62de018c71a809698",
  "c3e4e4446d696c6b82af16cc3982b815fa9b1a00093de018c71a809698",
  "c218a9426131446d696c6b",
  "c218a9426231446d696c6b",
  "c3ce7e426131c0ae731a809698",
  "c2e50342613101",
  "c16fce426231",
]

const first_snapshot: Text =
  "838925b49350a90162446d696c6b81623ea402af16cc3982b815fa9b1a40420fe018c782b815fa9b1a80841e"
    + "e018c782b815fa9b1ac0c62de018c782b815fa9b1a00093de018c762426131833f89c29064a4c26e4e18c7e0"
    + "e0446d696c6b"

fn from_hex(text: Str) -> List<u8> { codec.from_hex(text) else panic("that's hex") }

test "an old snapshot, or an old log, gives the prices and labels that it did" {
  snapshot = bytes.try_decode<Shop>(from_hex(first_snapshot)) else panic("it can't be read")
  var replayed = Shop.new()
  for record in first_log {
    _ = replayed.execute(bytes.try_decode<Command>(from_hex(record)) else panic("it can't be read"))
  }

  for shop in [snapshot, replayed] {
    expect shop.schedules["milk"].prices.map(price => price.window.from)
      == [at(1), at(2), at(3), at(4)]
    expect shop.labels.keys() == ["a1"] and shop.status_at(10) == :current
  }
}

// ## What the last layout before promotions wrote

// Milk got a regular price and a discount, and a1 was assigned to it and then removed.
const fourth_log: List<Text> = [
  "c32de3446d696c6b82af16cc3982b815fa9b1a40420fe019e7031a404b4c",
  "c32de3446d696c6b82af16cc3982b815fa9b1a8096981b002d310118951a404b4c",
  "c218a9426131446d696c6b",
  "c1a975426131",
]

const fourth_snapshot: Text =
  "838925b49350a90062446d696c6b81623ea202af16cc3982b815fa9b1a40420fe019e70382b815fa9b1a8096"
    + "981b002d310118956242613184bb883f89c29064a4c05300e0e0446d696c6b"

test "a snapshot or a log from before promotions gives the prices and labels that it did" {
  snapshot = bytes.try_decode<Shop>(from_hex(fourth_snapshot)) else panic("it can't be read")
  var replayed = Shop.new()
  for record in fourth_log {
    _ = replayed.execute(bytes.try_decode<Command>(from_hex(record)) else panic("it can't be read"))
  }

  discount = Price { amount: 1.49, window: Window { from: at(10), until: at(20) } }
  for shop in [snapshot, replayed] {
    expect shop.schedules["milk"].prices == [regular(1), discount]
    expect shop.labels.keys() == ["a1"] and shop.status_at(10) == :removed
  }
}

// ## What the layout that added sweeps wrote

expect bytes.try_decode<Command>(from_hex("c1b0f51a404b4c")) == :sweep(at(5))
