// What each product costs, and the prices that staff set and cancel one at a time.
part of shop

spec fn is_over(window: Window, now: Moment) -> Bool { window.until is some(end) and end <= now }

spec fn Shop.prices_of(self, product: Str) -> [Price] {
  if @schedules.get(product) is some(found) { found.prices } else { [] }
}

spec fn Shop.costs_the_same(self, other: Shop, product: Str, at: Moment) -> Bool {
  @schedules.get(product)?.price_at(at) == other.schedules.get(product)?.price_at(at)
}

spec fn Shop.all_cost_the_same_from(self, other: Shop, now: Moment) -> Bool {
  every product: Text {
    every later: Moment {
      if now <= later { @costs_the_same(other, product, later) }
    }
  }
}

// What a product's labels should show. This is kept apart from `product_display`, which it checks.
spec fn Shop.right_display(self, product: Str, now: Moment) -> Display {
  if @schedules.has(product) { @schedules[product].display_at(now) } else { :blank }
}

pub fn Shop.product_display(self, product: Str, now: Moment) -> Display {
  claim result == @right_display(product, now)

  if @schedules.get(product) is some(prices) { prices.display_at(now) } else { :blank }
}

// ## SET

// Superseded prices take up no room, and are the only others that go before they've ended. Whatever
// is forgotten, shoppers go on paying what they would have outside the new price's window.
spec fn Shop.obeys_set(
  self,
  before: Shop,
  product: Str,
  price: Price,
  now: Moment,
  is_taken: Bool,
) -> Bool {
  kept = schedule.without_superseded(before.prices_of(product), now)
  is_taken == schedule.can_add(kept, price, now)
    and (if is_taken { @prices_of(product) == schedule.after_set(kept, price, now) })
    and every later: Moment {
      if now <= later and not schedule.is_effective(price, later) {
        @costs_the_same(before, product, later)
      }
    }
}

// This edits a copy, so that nothing is forgotten if the price is refused.
fn Shop.add_price(edit self, product: Str, price: PriceFromSet, now: Moment) fails Refusal {
  claim @obeys_set(old self, product, price, now, succeeds)
  claim if (old self).has_whole_promotions() { @has_whole_promotions() }

  var edited = copy @schedules.get(product) else Schedule.new()
  edited.forget_superseded(now)
  edited.set(price, now) catch e { fail Refusal.bad_edit(e) }
  @schedules[product] = edited
}

// ## CANCEL

spec fn Shop.obeys_cancel(
  self,
  before: Shop,
  product: Str,
  window: Window,
  is_taken: Bool,
) -> Bool {
  was = before.prices_of(product)
  is_taken == was.any(price => price.promotion is none and price.window == window)
    and @prices_of(product)
      == was.filter(price => price.promotion is not none or price.window != window)
}

fn Shop.cancel_price(edit self, product: Str, window: Window) fails Refusal {
  claim @obeys_cancel(old self, product, window, succeeds)

  edit edited = @schedules.get(product) else fail Refusal.no_such_price
  if not edited.cancel(window) { fail Refusal.no_such_price }
  if edited.prices.is_empty() { @schedules.swap_remove(product) }
}

// ## SET in the logs of earlier builds, which kept superseded prices

spec fn Shop.obeys_set_v1(
  self,
  before: Shop,
  product: Str,
  price: Price,
  now: Moment,
  is_taken: Bool,
) -> Bool {
  was = before.prices_of(product)
  is_taken == schedule.can_add(was, price, now)
    and if is_taken { @prices_of(product) == schedule.after_set(was, price, now) }
}

fn Shop.add_price_v1(edit self, product: Str, price: PriceFromSet, now: Moment) fails Refusal {
  claim @obeys_set_v1(old self, product, price, now, succeeds)
  claim if (old self).has_whole_promotions() { @has_whole_promotions() }

  var edited = copy @schedules.get(product) else Schedule.new()
  edited.set(price, now) catch e { fail Refusal.bad_edit(e) }
  @schedules[product] = edited
}
