fn at(second: Int) -> Moment { Moment.from_seconds(second) }

fn price(amount: Amount, from: Int, until: Int?) -> Price {
  Price { amount, window: Window { from: at(from), until: until.map(at) } }
}

fn promoted(name: Str, amount: Amount, from: Int, until: Int) -> Price {
  Price { ..price(amount, from, until), promotion: name }
}

fn schedule_of(prices: [Price]) -> Schedule {
  var schedule = Schedule.new()
  for each in prices {
    if each.promotion is none { schedule.set(each, at(0)) } else { schedule.prices.push(each) }
  }

  schedule
}

test "a window includes its start and excludes its end" {
  schedule = schedule_of([price(0.50, 10, 20)])
  expect schedule.display_at(at(10) - 1us) == :blank
  expect schedule.display_at(at(10)) == :price(0.50, at(20))
  expect schedule.display_at(at(20) - 1us) == :price(0.50, at(20))
  expect schedule.display_at(at(20)) == :blank
}

test "a new regular price waits for a discount to end" {
  schedule = schedule_of([price(1.99, 0, none), price(1.49, 10, 20), price(2.09, 15, none)])
  expect schedule.display_at(at(5)) == :price(1.99, at(10))
  expect schedule.display_at(at(10)) == :price(1.49, at(20))
  expect schedule.display_at(at(15)) == :price(1.49, at(20))
  expect schedule.display_at(at(20)) == :price(2.09, none)
}

test "of two discounts, the later start wins, and then the sooner end" {
  schedule = schedule_of([price(3.00, 10, 40), price(2.00, 10, 30), price(4.00, 20, 50)])
  expect schedule.display_at(at(10)) == :price(2.00, at(20))
  expect schedule.display_at(at(20)) == :price(4.00, at(50))
}

test "a full schedule takes a replacement, and has room again once a price has ended" {
  var schedule = schedule_of(List.filled_by(max_prices, i => price(1.00, i, i + 1)))
  expect schedule.set(price(2.00, 0, none), at(0)) fails :schedule_full
  schedule.set(price(2.00, 5, 6), at(0))
  schedule.set(price(2.00, 0, none), at(1))
  expect schedule.prices.size == max_prices
}

test "in one window, SET's price wins, then the lowest amount, and then the first name by bytes" {
  ranked = [
    price(3.00, 10, 20),
    promoted("z", 1.00, 10, 20),
    promoted("B", 2.00, 10, 20),
    promoted("a", 2.00, 10, 20),
    promoted("ab", 2.00, 10, 20),
  ]

  best = each(0..5)
  schedule =
    schedule_of(if each(true, false) { copy ranked[best..] } else { ranked[best..].reversed() })
  expect schedule.price_at(at(10)) == ranked[best]
  expect schedule.display_at(at(10)) == :price(ranked[best].amount, at(20))
}

test "a promotion's price is ranked by its window first" {
  schedule =
    schedule_of([price(1.00, 10, 40), promoted("b", 3.00, 20, 30), promoted("a", 2.00, 20, 35)])
  expect schedule.display_at(at(10)) == :price(1.00, at(20))
  expect schedule.display_at(at(20)) == :price(3.00, at(30))
  expect schedule.display_at(at(30)) == :price(2.00, at(35))
}

test "SET and CANCEL leave a promotion's price, even one that has ended" {
  offers = [promoted("week", 2.50, 10, 20), promoted("past", 2.00, 0, 5)]
  var schedule = schedule_of(offers)
  expect not schedule.cancel(offers[0].window)
  schedule.set(price(2.75, 10, 20), at(5))
  expect schedule.prices == offers[..] + [price(2.75, 10, 20)]
  expect schedule.cancel(offers[0].window) and schedule.prices == offers
}

test "promotions' prices take room from SET until they end" {
  var schedule = schedule_of(List.filled_by(max_prices, i => promoted("p{i}", 1.00, 0, i + 1)))
  expect schedule.set(price(2.00, 0, 5), at(0)) fails :schedule_full
  schedule.set(price(2.00, 0, 5), at(1))
  expect schedule.set(price(2.00, 0, 6), at(1)) fails :schedule_full
}

// With so few times, windows often overlap and share an edge.
type Second = Int where 0 <= it <= 6
type Entry { amount: Amount, from: Second, until: Second? }

// A slow model, which sorts the entries by rank and returns the position of the best.
fn model_choice(entries: [Entry], second: Int) -> Int? {
  var ranked = List<(Bool, Int, Int, Int)>()
  for position, entry in entries {
    end: Int = entry.until else 99
    if entry.from <= second < end { ranked.push((end != 99, entry.from, -end, position)) }
  }

  ranked.sorted().last().map(rank => rank.3)
}

test "forgetting changes no later display, even once the latest regular price is canceled" (
  entries: List<Entry>,
  now: Second,
) {
  var whole = Schedule.new()
  for entry in entries {
    whole.set(price(entry.amount, entry.from, entry.until), at(0)) catch :empty_window {}
  }

  var trimmed = copy whole
  trimmed.forget_superseded(at(now))
  started = whole.prices.filter(each => each.window.until is none and each.window.from <= at(now))
  expect trimmed.prices.size == whole.prices.size - max(started.size - 2, 0)
  for second in now..8 {
    expect trimmed.display_at(at(second)) == whole.display_at(at(second))
  }

  mistake = started.max_by(each => each.window.from) else return
  expect whole.cancel(mistake.window) and trimmed.cancel(mistake.window)
  for second in now..8 {
    expect trimmed.display_at(at(second)) == whole.display_at(at(second))
  }
}

test "what's displayed agrees with a model that tries each second" (entries: List<Entry>) {
  var schedule = Schedule.new()
  for entry in entries {
    schedule.set(price(entry.amount, entry.from, entry.until), at(0)) catch :empty_window {}
  }

  for second in 0..8 {
    choice = model_choice(entries, second)
    var until: Moment? = none
    for later in reverse second..8 {
      if model_choice(entries, later) != choice { until = at(later) }
    }

    expected: Display = if choice is some(i) { :price(entries[i].amount, until) } else { :blank }
    expect schedule.display_at(at(second)) == expected
  }
}

// ## How a promotion's price fares

type Source = set | a | b | c
type Cents = Int where 0 <= it <= 2
type Offer { source: Source, cents: Cents, from: Second, until: Second? }

// Like a shop, this keeps one price for each promotion, and one from SET for each window.
fn prices_from(offers: [Offer]) -> List<Price> {
  amounts: [Amount; 3] = [1.00, 1.01, 1.02]
  var prices = List<Price>()
  for offer in offers {
    amount = amounts[offer.cents]
    added = if offer.source is :set {
      price(amount, offer.from, offer.until)
    } else {
      promoted(offer.source.name, amount, offer.from, offer.until else 7)
    }

    if added.window.has_ended(added.window.from) { continue }
    prices.retain(other => {
      other.promotion != added.promotion or (offer.source is :set and other.window != added.window)
    })

    prices.push(added)
  }

  prices
}

// A slow model, which sorts the prices that are effective so that the winner comes first.
fn model_winner(prices: [Price], second: Int) -> Price? {
  prices
    .filter(each => each.window.from <= at(second) < (each.window.until else at(99)))
    .sorted_by(each => {
      rank = (each.window.until is none, -each.window.from.seconds(), each.window.until else at(99))
      (rank, each.promotion is not none, each.amount, Text(each.promotion else ""))
    })
    .first()
}

test "the winner and each promotion's standing agree with a model that tries each second" (
  offers: List<Offer>,
  now: Second,
  is_late_in_second: Bool,
) {
  prices = prices_from(offers)
  schedule = schedule_of(prices)
  for second in 0..8 {
    expect schedule.price_at(at(second)) == model_winner(prices, second)
  }

  for own in prices.filter(each => each.promotion is not none) {
    var expected = Standing {}
    for second in now..8 {
      if not (own.window.from <= at(second) < (own.window.until else at(99))) { continue }
      if model_winner(prices, second) != own {
        expected.is_outranked = true
      } else if model_winner(prices.filter(each => each != own), second) is some(without) {
        if without.amount <= own.amount { expected.is_not_cheaper = true }
      }
    }

    moment = at(now) + if is_late_in_second { 999ms } else { 0s }
    expect schedule.standing_of(own, moment) == expected
  }
}

test "a cheaper price only counts while the promotion's wins, and it would be the next best" {
  own = promoted("week", 2.00, 10, 20)
  cheaper = price(1.00, 0, 15)
  expect schedule_of([own, cheaper]).standing_of(own, at(14)) == Standing { is_not_cheaper: true }
  expect schedule_of([own, cheaper]).standing_of(own, at(15)) == Standing {}
  expect schedule_of([own, cheaper, price(3.00, 5, 15)]).standing_of(own, at(0)) == Standing {}
  expect schedule_of([own, cheaper, price(3.00, 10, 15)]).standing_of(own, at(0))
    == Standing { is_outranked: true }
}
