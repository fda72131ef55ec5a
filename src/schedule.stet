// One product's prices, each with the window in which it's effective.
import bytes { Bytes }

pub const max_prices = 1_000  // For each product.

pub type Money = Decimal(2)
pub type Amount = Money where 0 <= it <= 999_999.99

// A window includes `from` and excludes `until`. With no `until`, it never ends.
pub data Window { from: Moment, until: Moment? }

pub fn Window.has_ended(self, now: Moment) -> Bool { @until is some(end) and end <= now }

fn Window.contains(self, now: Moment) -> Bool { @from <= now and not @has_ended(now) }

// Decides between two windows that overlap. One that ends beats one that doesn't, so that a new
// regular price can't cut a discount short. Then the later start wins, and then the sooner end.
fn Window.outranks(self, other: Window) -> Bool {
  match (@until, other.until) {
    (some(end), some(other_end)) => @from > other.from or (@from == other.from and end < other_end)
    (some(_), none) => true
    (none, some(_)) => false
    (none, none) => @from > other.from
  }
}

// A price is from SET, unless it names the promotion that it belongs to.
pub data Price { amount: Amount, window: Window, promotion: Text? = none }

pub type PriceFromSet = Price where it.promotion is none

// Where the windows are the same, the price from SET wins, so that staff can override one line of a
// flyer. Then the lowest amount wins, and then the first promotion by name.
pub fn Price.outranks(self, other: Price) -> Bool {
  if @window != other.window { return @window.outranks(other.window) }
  other_name = other.promotion else return false
  name = @promotion else return true
  @amount < other.amount or (@amount == other.amount and name < other_name)
}

fn Price.was_set_for(self, window: Window) -> Bool { @promotion is none and @window == window }

pub fn Price.is_from_ended_promotion(self, now: Moment) -> Bool {
  @promotion is not none and @window.has_ended(now)
}

// The claims' own statement of when a price is effective, which shares no code with Window's.
pub spec fn is_effective(price: Price, at: Moment) -> Bool {
  price.window.from <= at and if price.window.until is some(end) { at < end } else { true }
}

// Whether a price has to outlast an edit that sets `added`: it isn't replaced, and hasn't ended.
pub spec fn outlasts(price: Price, added: Price, now: Moment) -> Bool {
  (price.promotion is not none or price.window != added.window)
    and if price.window.until is some(end) { now < end } else { true }
}

// The prices after a SET that wasn't refused. A promotion's prices stay, even if they've ended.
pub spec fn after_set(prices: [Price], added: Price, now: Moment) -> [Price] {
  prices.filter(price => price.promotion is not none or outlasts(price, added, now)) + [added]
}

// Whether this is a regular price, and two regular prices with later starts have started.
pub spec fn is_superseded(price: Price, prices: [Price], now: Moment) -> Bool {
  price.window.until is none and any newer in prices {
    any newest in prices {
      newer.window.until is none
        and newest.window.until is none
        and price.window.from < newer.window.from < newest.window.from <= now
    }
  }
}

pub spec fn without_superseded(prices: [Price], now: Moment) -> [Price] {
  prices.filter(price => not is_superseded(price, prices, now))
}

// Whether a schedule has to accept a price: it will be effective at some time, and there's room.
pub spec fn can_add(prices: [Price], added: Price, now: Moment) -> Bool {
  is_effective(added, max(added.window.from, now))
    and prices.count(price => outlasts(price, added, now)) < 1_000
}

// Whether a price outlasts a load or withdrawal of this promotion: it's from SET, or from another
// promotion that hasn't ended.
pub spec fn stays(price: Price, promotion: Str, now: Moment) -> Bool {
  name = price.promotion else return true
  name != promotion and if price.window.until is some(end) { now < end } else { true }
}

// Whether there's room for a promotion's price. Those that SET would forget don't count, nor does
// the one that's being replaced.
pub spec fn can_promote(prices: [Price], promotion: Str, now: Moment) -> Bool {
  taken = prices.count(price => {
    price.promotion != promotion
      and not is_superseded(price, prices, now)
      and if price.window.until is some(end) { now < end } else { true }
  })

  taken < 1_000
}

pub type Schedule { pub readonly prices: List<Price> = [] }
  claim every price in @prices { is_effective(price, price.window.from) }

  // No two prices from SET have the same window, so there's never a tie.
  // allow(slow-guard): there are at most `max_prices` of those, read only from our own disk.
  claim every a in @prices {
    a.promotion is not none
      or every b in @prices { b.promotion is not none or a.window != b.window or a == b }
  }

pub Schedule is Bytes

pub type EditError = empty_window | already_ended | schedule_full

pub fn Schedule.new() -> Schedule { Schedule {} }

pub fn Window.check(self, now: Moment) fails EditError {
  if @has_ended(@from) { fail EditError.empty_window }
  if @has_ended(now) { fail EditError.already_ended }
}

// Adds a price, in place of any from SET with the same window, so an edit is safe to repeat. It
// also forgets the prices from SET that have ended. A promotion's are left, since they all go
// together.
pub fn Schedule.set(edit self, price: PriceFromSet, now: Moment) fails EditError {
  claim succeeds == can_add(old @prices, price, now)
  claim if fails { @prices == old @prices }
  claim if succeeds { @prices == after_set(old @prices, price, now) }
  claim if succeeds { @prices.has(price) }

  // No other price that's still to come is lost, and none appears from nowhere.
  claim every other in old @prices {
    @prices.has(other)
      or (other.promotion is none and other.window == price.window)
      or (other.promotion is none and other.window.until is some(end) and end <= now)
  }

  claim if succeeds {
    every kept in @prices {
      kept == price
        or ((old @prices).has(kept) and (kept.promotion is not none or kept.window != price.window))
    }
  }

  // Outside the new price's window, shoppers go on paying what they would have.
  claim every later: Moment {
    if now <= later and not is_effective(price, later) {
      @price_at(later) == (old self).price_at(later)
    }
  }

  price.window.check(now)
  taken =
    @prices.count(other => not other.was_set_for(price.window) and not other.window.has_ended(now))
  if taken >= max_prices { fail EditError.schedule_full }

  @prices.retain(other => {
    other.promotion is not none
      or (other.window != price.window and not other.window.has_ended(now))
  })

  @prices.push(price)
  prove every other: Price {
    every later: Moment {
      if now <= later and is_effective(other, later) and not is_effective(price, later) {
        @prices.has(other) == (old @prices).has(other)
      }
    }
  }
}

// Of the regular prices that have started, keeps the latest, and the one that canceling it would
// bring back.
pub fn Schedule.forget_superseded(edit self, now: Moment) {
  claim @prices == without_superseded(old @prices, now)
  claim every price in old @prices { price.window.until is none or @prices.has(price) }
  claim every later: Moment {
    if now <= later { @price_at(later) == (old self).price_at(later) }
  }

  oldest = @oldest_start_to_keep(now) else return
  @prices.retain(price => price.window.until is not none or oldest <= price.window.from)
}

// Returns the moment before which a regular price's start means that it's superseded, or none if
// fewer than two have started.
fn Schedule.oldest_start_to_keep(self, now: Moment) -> Moment? {
  claim every price in @prices {
    is_superseded(price, @prices, now)
      == (price.window.until is none and result is some(oldest) and price.window.from < oldest)
  }

  starts = @prices
    .filter(price => price.window.until is none and price.window.from <= now)
    .map(price => price.window.from)
  prove every price in @prices {
    if price.window.until is none and price.window.from <= now { starts.has(price.window.from) }
  }

  latest = try starts.max()
  previous = try starts.filter(start => start < latest).max()
  prove any newest in @prices { newest.window == Window { from: latest, until: none } }
  prove previous < latest <= now
  previous
}

// Returns whether there's room for a promotion's price, in place of any that it has here already.
pub fn Schedule.has_room_for(self, promotion: Str, now: Moment) -> Bool {
  claim result == can_promote(@prices, promotion, now)

  if @prices.size < max_prices { return true }

  oldest = @oldest_start_to_keep(now)
  taken = @prices.count(price => {
    is_old = price.window.until is none and oldest is some(start) and price.window.from < start
    not (is_old or price.window.has_ended(now) or price.promotion == promotion)
  })

  taken < max_prices
}

// It's for the caller to see that there's room, since a promotion needs it for all of its products.
pub fn Schedule.add_promoted(edit self, take price: Price) {
  proved require price.promotion is not none and is_effective(price, price.window.from)
  claim @prices == old @prices + [price]

  // A list that's read from a snapshot has no spare room, and would double from whatever size it
  // has. Growing to a power of two keeps it no larger than it was before the restart.
  @prices.reserve_exact((1 << @prices.size.bit_width()) - @prices.size)
  @prices.push(price)
}

pub fn Schedule.remove_promoted(edit self, promotion: Str) {
  claim @prices == (old @prices).filter(price => price.promotion != promotion)

  @prices.retain(price => price.promotion != promotion)
}

// Removes the prices of promotions that have ended, and frees the room that they took.
pub fn Schedule.sweep(edit self, now: Moment) {
  claim @prices == (old @prices).filter(price => not price.is_from_ended_promotion(now))

  size = @prices.size
  @prices.retain(price => not price.is_from_ended_promotion(now))
  if @prices.size < size { @prices.shrink_to_fit() }
}

// Removes the price from SET with this window, and returns whether there was one.
pub fn Schedule.cancel(edit self, window: Window) -> Bool {
  claim result == (old @prices).any(price => price.promotion is none and price.window == window)
  claim @prices
    == (old @prices).filter(price => price.promotion is not none or price.window != window)

  was_scheduled = @prices.any(price => price.was_set_for(window))
  @prices.retain(price => not price.was_set_for(window))
  was_scheduled
}

// Chooses the price that applies at an instant.
pub fn Schedule.price_at(self, now: Moment) -> read Price? {
  claim if result is some(chosen) { @prices.has(chosen) and is_effective(chosen, now) }
  claim (result is none) == every price in @prices { not is_effective(price, now) }
  claim if result is some(chosen) {
    every rival in @prices { not (is_effective(rival, now) and rival.outranks(chosen)) }
  }

  // There's never a tie, so the order in which prices were added doesn't matter.
  claim if result is some(chosen) {
    every rival in @prices {
      not is_effective(rival, now) or rival == chosen or chosen.outranks(rival)
    }
  }

  // In one window, a promotion's price never beats the one from SET, nor a cheaper promotion's.
  claim if result is some(chosen) and chosen.promotion is not none {
    every rival in @prices {
      rival.window != chosen.window
        or (rival.promotion is not none and chosen.amount <= rival.amount)
    }
  }

  var best: read Price? = none
  for price in @prices {
    if not price.window.contains(now) { continue }
    if best is some(leader) and not price.outranks(leader) { continue }
    best = price
  }

  best
}

// What a label shows. A price stops applying at `until`, when the label has to blank itself.
pub type Display = blank | price(amount: Amount, until: Moment?)

// Whether a shopper can trust a display: it's one of these prices, that price is effective now, and
// the display runs out no later than the price does. A blank is only right if there's no price.
pub spec fn is_honest(display: Display, prices: [Price], now: Moment) -> Bool {
  match display {
    :blank => every price in prices { not is_effective(price, now) }
    :price(amount, until) => any price in prices {
      price.amount == amount
        and is_effective(price, now)
        and if price.window.until is some(last) { until is some(end) and end <= last }
    }
  }
}

// Returns what a label should show. The price stops applying when its window ends, or sooner if
// another price takes over.
pub fn Schedule.display_at(self, now: Moment) -> Display {
  claim is_honest(result, @prices, now)
  claim match result {
    :blank => @price_at(now) is none
    :price(amount, _) => @price_at(now) is some(chosen) and chosen.amount == amount
  }

  // The price applies for all the time that the label may show it, and no longer.
  claim if result is :price(_, until) {
    every later: Moment {
      if now <= later and not (until is some(end) and end <= later) {
        @price_at(later) == @price_at(now)
      }
    }
  }

  claim if result is :price(_, some(end)) { now < end and @price_at(end) != @price_at(now) }

  chosen = @price_at(now) else return :blank
  var until = chosen.window.until
  for index, rival in @prices {
    invariant if chosen.window.until is some(last) { until is some(end) and end <= last }
    invariant every seen in @prices[..index] {
      if now < seen.window.from and seen.window.outranks(chosen.window) {
        not is_before(seen.window.from, until)
      }
    }

    start = rival.window.from
    takes_over = now < start and rival.window.outranks(chosen.window)
    if takes_over and is_before(start, until) { until = start }
  }

  :price(chosen.amount, until)
}

fn is_before(moment: Moment, until: Moment?) -> Bool {
  if until is some(end) { moment < end } else { true }
}

// How a promotion's price fares in what's left of its window. Both can be true, at different times.
pub data Standing { is_outranked: Bool = false, is_not_cheaper: Bool = false }

// This steps through the moments when the best of the other prices may change. Calling `price_at`
// at each would hold up the labels for a minute, for a long flyer whose schedules are full.
pub fn Schedule.standing_of(self, own: Price, now: Moment) -> Standing {
  var to_come = List.filled_by(@prices.size, index => index).filter(index => @prices[index] != own)
  to_come.sort_with((a, b) => @prices[a].window.from > @prices[b].window.from)

  var standing = Standing {}, started = Heap<Int>(), at = max(own.window.from, now)
  while not own.window.has_ended(at) {
    while to_come.last() is some(index) and @prices[index].window.from <= at {
      started.push(index, (a, b) => @prices[a].outranks(@prices[b]))
      to_come.pop()
    }

    while started.peek() is some(index) and @prices[index].window.has_ended(at) {
      started.pop((a, b) => @prices[a].outranks(@prices[b]))
    }

    var next_change = to_come.last().map(index => @prices[index].window.from)
    if started.peek() is some(index) {
      rival = @prices[index]
      if rival.outranks(own) {
        standing.is_outranked = true
      } else if rival.amount <= own.amount {
        standing.is_not_cheaper = true
      }

      if rival.window.until is some(end) and is_before(end, next_change) { next_change = end }
    }

    at = next_change else break
  }

  standing
}
