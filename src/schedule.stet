// One product's prices, each with the window in which it's effective.
import bytes { Bytes }

pub const max_prices = 1_000  // For each product.

pub type Money = Decimal(2)
pub type Amount = Money where 0 <= it <= 999_999.99

// A window includes `from` and excludes `until`. With no `until`, it never ends.
pub data Window { from: Moment, until: Moment? }

pub fn Window.has_ended(self, now: Moment) -> Bool { @until is some(end) and end <= now }

pub data Price { amount: Amount, window: Window }

pub type Schedule { pub readonly prices: List<Price> = [] }

pub Schedule is Bytes

pub type EditError = empty_window | already_ended | schedule_full

pub fn Schedule.new() -> Schedule { Schedule {} }

// Adds a price, in place of any with the same window, so an edit is safe to repeat. It also forgets
// the prices that have ended.
pub fn Schedule.set(edit self, price: Price, now: Moment) fails EditError {
  claim if fails { @prices == old @prices }
  claim if succeeds { @prices.has(price) }

  // No other price that's still to come is lost, and none appears from nowhere.
  claim every other in old @prices {
    @prices.has(other) or other.window == price.window or other.window.has_ended(now)
  }

  claim if succeeds {
    every kept in @prices {
      kept == price or ((old @prices).has(kept) and kept.window != price.window)
    }
  }

  if price.window.has_ended(price.window.from) { fail EditError.empty_window }
  if price.window.has_ended(now) { fail EditError.already_ended }

  var prices = @prices.filter(other => {
    other.window != price.window and not other.window.has_ended(now)
  })

  if prices.size >= max_prices { fail EditError.schedule_full }
  prices.push(price)
  @prices = prices
}
