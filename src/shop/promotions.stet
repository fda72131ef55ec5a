// Loading and withdrawing promotions, each whole or not at all.
part of shop

// Whether the schedules have every price of every promotion, and none from any other. This isn't a
// claim on Shop, since each start would then search a schedule for each of those prices.
spec fn Shop.has_whole_promotions(self) -> Bool {
  every product: Text {
    every price: Price {
      if price.promotion is some(name) {
        @prices_of(product).has(price)
          == (@promotions.get(name) is some(promotion)
            and promotion.window == price.window
            and promotion.amounts.get(product) == price.amount)
      }
    }
  }
}

spec fn Shop.running(self, name: Str, now: Moment) -> Promotion? {
  if @promotions.get(name) is some(found) and not is_over(found.window, now) { found } else { none }
}

// One that has ended isn't found, though it's kept until the next sweep.
fn Shop.find_promotion(self, name: Str, now: Moment) -> read Promotion? {
  promotion = try @promotions.get(name)
  if promotion.window.has_ended(now) { none } else { promotion }
}

// Whether this has what's left of `before`'s promotions, apart from the one with this name.
spec fn Shop.keeps_other_promotions(self, before: Shop, name: Str, now: Moment) -> Bool {
  every other: Text {
    other == name or identical(@promotions.get(other), before.running(other, now))
  }
}

spec fn Shop.prices_without(self, name: Str, product: Str, now: Moment) -> [Price] {
  @prices_of(product).filter(price => schedule.stays(price, name, now))
}

// A load and a withdrawal both begin with this, so that ended promotions can't pile up.
fn Shop.sweep_and_take_away(edit self, name: Str, now: Moment) {
  claim not @promotions.has(name) and @keeps_other_promotions(old self, name, now)
  claim if (old self).has_whole_promotions() {
    @has_whole_promotions() and every product: Text {
      @prices_of(product) == (old self).prices_without(name, product, now)
    }
  }

  @sweep_their_products(now)
  @take_away(name)
  prove every product: Text {
    (old self).prices_without(name, product, now)
      == (old self).swept_prices(product, now).filter(price => price.promotion != name)
  } by {
    filters_combine((old self).prices_of(product), name, now)
  }
}

// The prover doesn't see two filters in a row as one.
proof fn filters_combine(prices: [Price], name: Str, now: Moment) {
  claim prices.filter(price => schedule.stays(price, name, now))
    == prices
      .filter(price => price.promotion is none or not is_over(price.window, now))
      .filter(price => price.promotion != name)
}

// Takes away any promotion with this name, and its prices.
fn Shop.take_away(edit self, name: Str) {
  claim not @promotions.has(name)
  claim every other: Text {
    other == name or identical(@promotions.get(other), (old @promotions).get(other))
  }

  claim if (old self).has_whole_promotions() {
    @has_whole_promotions() and every product: Text {
      @prices_of(product) == (old self).prices_of(product).filter(price => price.promotion != name)
    }
  }

  promotion = @promotions.swap_remove(name) else return
  for product, _ in promotion.amounts {
    invariant every other: Text {
      @prices_of(other)
        == if promotion.amounts.has(other) and not _rest.has(other) {
          (old self).prices_of(other).filter(price => price.promotion != name)
        } else {
          (old self).prices_of(other)
        }
    }

    edit edited = @schedules.get(product) else panic("a promotion's products have its prices")
    edited.remove_promoted(name)
    if edited.prices.is_empty() { @schedules.swap_remove(product) }
  }
}

// ## PROMOTE

// The one price that a promotion gives a product, if it has a line for it.
spec fn offer(name: Str, promotion: Promotion, product: Str) -> [Price] {
  amount = promotion.amounts.get(product) else return []
  [Price { amount, window: promotion.window, promotion: name }]
}

spec fn Shop.can_load(self, name: Str, promotion: Promotion, now: Moment) -> Bool {
  not is_over(promotion.window, max(promotion.window.from, now))
    and every product, _ in promotion.amounts {
      schedule.can_promote(@prices_of(product), name, now)
    }
}

// A load takes away just its name's earlier prices and ended promotions, and adds one price for
// each line.
spec fn Shop.obeys_promote(
  self,
  before: Shop,
  name: Str,
  promotion: Promotion,
  now: Moment,
  is_taken: Bool,
) -> Bool {
  is_taken == before.can_load(name, promotion, now)
    and if is_taken {
      identical(@promotions.get(name), promotion)
        and @keeps_other_promotions(before, name, now)
        and if before.has_whole_promotions() {
          every product: Text {
            @prices_of(product)
              == before.prices_without(name, product, now) + offer(name, promotion, product)
          }
        }
    }
}

// Nothing is changed until every product is known to have room.
fn Shop.promote(edit self, name: Str, promotion: Promotion, now: Moment) fails Refusal {
  claim @obeys_promote(old self, name, promotion, now, succeeds)
  claim if fails { identical(self, old self) }
  claim if (old self).has_whole_promotions() { @has_whole_promotions() }

  promotion.window.check(now) catch e { fail Refusal.bad_edit(e) }
  if promotion.amounts.keys().find_where(product => not @has_room(product, name, now))
      is some(index) {
    fail Refusal.no_room(index + 1)
  }

  @sweep_and_take_away(name, now)
  @promotions[name] = promotion
  spec dropped = self
  for product, amount in promotion.amounts {
    invariant every other: Text {
      @prices_of(other)
        == dropped.prices_of(other)
          + if _rest.has(other) { [] } else { offer(name, promotion, other) }
    }

    @schedules.get_or_insert(product, Schedule.new()).add_promoted(promotion.price(name, amount))
  }
}

fn Shop.has_room(self, product: Str, promotion: Str, now: Moment) -> Bool {
  if @schedules.get(product) is some(prices) { prices.has_room_for(promotion, now) } else { true }
}

// ## WITHDRAW

spec fn Shop.obeys_withdraw(self, before: Shop, name: Str, now: Moment, is_taken: Bool) -> Bool {
  is_taken == (before.running(name, now) is not none)
    and if is_taken {
      not @promotions.has(name)
        and @keeps_other_promotions(before, name, now)
        and if before.has_whole_promotions() {
          every product: Text {
            @prices_of(product) == before.prices_without(name, product, now)
          }
        }
    }
}

fn Shop.withdraw(edit self, name: Str, now: Moment) fails Refusal {
  claim @obeys_withdraw(old self, name, now, succeeds)

  if @find_promotion(name, now) is none { fail Refusal.no_such_promotion }
  @sweep_and_take_away(name, now)
}

// Nothing calls this. It states that a promotion which is loaded under a new name, and withdrawn
// while it lasts, leaves every product costing what it would have from then on.
pub fn withdrawing_undoes_loading(
  before: Shop,
  name: Str,
  promotion: Promotion,
  loaded_at: Moment,
  now: Moment,
) -> Shop {
  proved require before.has_whole_promotions() and before.running(name, loaded_at) is none
  proved require before.can_load(name, promotion, loaded_at)
  proved require loaded_at <= now and not is_over(promotion.window, now)
  claim succeeds and result.all_cost_the_same_from(before, now)

  var after = copy before
  _ = after.execute(:promote(name, promotion, loaded_at))
  _ = after.execute(:withdraw(name, now))
  prove every product: Text {
    every price: Price {
      if not is_over(price.window, now) {
        after.prices_of(product).has(price) == before.prices_of(product).has(price)
      }
    }
  }

  after
}
