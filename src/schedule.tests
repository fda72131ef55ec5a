fn at(second: Int) -> Moment { Moment.from_seconds(second) }

fn price(amount: Amount, from: Int, until: Int?) -> Price {
  Price { amount, window: Window { from: at(from), until: until.map(at) } }
}

fn schedule_of(prices: [Price]) -> Schedule {
  var schedule = Schedule.new()
  for each in prices { schedule.set(each, at(0)) }

  schedule
}

test "a window includes its start and excludes its end" {
  schedule = schedule_of([price(0.50, 10, 20)])
  expect schedule.display_at(at(10) - 1us) == :blank
  expect schedule.display_at(at(10)) == :price(0.50, at(20))
  expect schedule.display_at(at(20) - 1us) == :price(0.50, at(20))
  expect schedule.display_at(at(20)) == :blank
}

test "a new regular price waits for a discount to end" {
  schedule = schedule_of([price(1.99, 0, none), price(1.49, 10, 20), price(2.09, 15, none)])
  expect schedule.display_at(at(5)) == :price(1.99, at(10))
  expect schedule.display_at(at(10)) == :price(1.49, at(20))
  expect schedule.display_at(at(15)) == :price(1.49, at(20))
  expect schedule.display_at(at(20)) == :price(2.09, none)
}

test "of two discounts, the later start wins, and then the sooner end" {
  schedule = schedule_of([price(3.00, 10, 40), price(2.00, 10, 30), price(4.00, 20, 50)])
  expect schedule.display_at(at(10)) == :price(2.00, at(20))
  expect schedule.display_at(at(20)) == :price(4.00, at(50))
}

test "a full schedule takes a replacement, and has room again once a price has ended" {
  var schedule = schedule_of(List.filled_by(max_prices, i => price(1.00, i, i + 1)))
  expect schedule.set(price(2.00, 0, none), at(0)) fails :schedule_full
  schedule.set(price(2.00, 5, 6), at(0))
  schedule.set(price(2.00, 0, none), at(1))
  expect schedule.prices.size == max_prices
}

// With so few times, windows often overlap and share an edge.
type Second = Int where 0 <= it <= 6
type Entry { amount: Amount, from: Second, until: Second? }

// A slow model, which sorts the entries by rank and returns the position of the best.
fn model_choice(entries: [Entry], second: Int) -> Int? {
  var ranked = List<(Bool, Int, Int, Int)>()
  for position, entry in entries {
    end: Int = entry.until else 99
    if entry.from <= second < end { ranked.push((end != 99, entry.from, -end, position)) }
  }

  ranked.sorted().last().map(rank => rank.3)
}

test "forgetting changes no later display, even once the latest regular price is canceled" (
  entries: List<Entry>,
  now: Second,
) {
  var whole = Schedule.new()
  for entry in entries {
    whole.set(price(entry.amount, entry.from, entry.until), at(0)) catch :empty_window {}
  }

  var trimmed = copy whole
  trimmed.forget_superseded(at(now))
  started = whole.prices.filter(each => each.window.until is none and each.window.from <= at(now))
  expect trimmed.prices.size == whole.prices.size - max(started.size - 2, 0)
  for second in now..8 {
    expect trimmed.display_at(at(second)) == whole.display_at(at(second))
  }

  mistake = started.max_by(each => each.window.from) else return
  expect whole.cancel(mistake.window) and trimmed.cancel(mistake.window)
  for second in now..8 {
    expect trimmed.display_at(at(second)) == whole.display_at(at(second))
  }
}

test "what's displayed agrees with a model that tries each second" (entries: List<Entry>) {
  var schedule = Schedule.new()
  for entry in entries {
    schedule.set(price(entry.amount, entry.from, entry.until), at(0)) catch :empty_window {}
  }

  for second in 0..8 {
    choice = model_choice(entries, second)
    var until: Moment? = none
    for later in reverse second..8 {
      if model_choice(entries, later) != choice { until = at(later) }
    }

    expected: Display = if choice is some(i) { :price(entries[i].amount, until) } else { :blank }
    expect schedule.display_at(at(second)) == expected
  }
}
