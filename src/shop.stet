// All that the server saves, and the commands and queries on it. Nothing here waits or reads the
// clock, since a restart runs the logged commands again.
part shop/prices, shop/renames, shop/labels, shop/listings

import bytes { Bytes }
import ./label { Label, Push, Service, Status }
import ./promotion { Promotion }
import ./schedule { Amount, Display, Price, PriceFromSet, Schedule, Standing, Window }

pub type Shop {
  schedules: Map<Text, Schedule> = Map(),  // By product.
  labels: Map<Text, Label> = Map(),
  // All labels share one count, so a number isn't reused even if a label is forgotten and put back.
  last_push_number: Int = 0,
  // By name. Their prices are in the schedules too, so a label's price takes just one lookup.
  promotions: Map<Text, Promotion> = Map(),
}
  claim @last_push_number >= 0
  claim every _, known in @labels {
    if known.awaited is some(push) { 1 <= push.number <= @last_push_number }
  }
  claim every method { @last_push_number >= old @last_push_number }

pub Shop is Bytes

pub fn Shop.new() -> Shop {
  claim result.has_whole_promotions()

  Shop {}
}

// ## Terms for the claims

// The one price that a promotion gives a product, if it has a line for it.
spec fn offer(name: Str, promotion: Promotion, product: Str) -> [Price] {
  amount = promotion.amounts.get(product) else return []
  [Price { amount, window: promotion.window, promotion: name }]
}

// Whether the schedules have every price of every promotion, and none from any other. This isn't a
// claim on Shop, since each start would then search a schedule for each of those prices.
spec fn Shop.has_whole_promotions(self) -> Bool {
  every product: Text {
    every price: Price {
      if price.promotion is some(name) {
        @prices_of(product).has(price)
          == (@promotions.get(name) is some(promotion)
            and promotion.window == price.window
            and promotion.amounts.get(product) == price.amount)
      }
    }
  }
}

// Whether this has what's left of `before`'s promotions, apart from the one with this name.
spec fn Shop.keeps_other_promotions(self, before: Shop, name: Str, now: Moment) -> Bool {
  every other: Text {
    other == name or identical(@promotions.get(other), before.running(other, now))
  }
}

spec fn Shop.running(self, name: Str, now: Moment) -> Promotion? {
  if @promotions.get(name) is some(found) and not is_over(found.window, now) { found } else { none }
}

spec fn Shop.can_load(self, name: Str, promotion: Promotion, now: Moment) -> Bool {
  not is_over(promotion.window, max(promotion.window.from, now))
    and every product, _ in promotion.amounts {
      schedule.can_promote(@prices_of(product), name, now)
    }
}

spec fn Shop.prices_without(self, name: Str, product: Str, now: Moment) -> [Price] {
  @prices_of(product).filter(price => schedule.stays(price, name, now))
}

// Whether this has just `before`'s promotions and prices, less those of promotions that have ended.
spec fn Shop.is_swept(self, before: Shop, now: Moment) -> Bool {
  every name: Text { identical(@promotions.get(name), before.running(name, now)) }
    and every product: Text {
      @prices_of(product) == before.prices_of(product)
        .filter(price => price.promotion is none or not is_over(price.window, now))
    }
}

// ## Commands

pub type Command =
  | add_price(product: Text, price: PriceFromSet, now: Moment)
  | cancel_price(product: Text, window: Window)
  | promote(name: Text, promotion: Promotion, now: Moment)
  | withdraw(name: Text, now: Moment)
  | forget_ended(now: Moment)
  | rename(old_name: Text, new_name: Text, now: Moment)
  | assign(label: Text, product: Text)
  | mark_removed(label: Text)
  | forget(label: Text)
  | reconnect(label: Text, shown: Display?, now: Moment)
  | push(label: Text, now: Moment)
  | acknowledge(label: Text, number: Int)
  // This is only found in the logs of earlier builds, whose SET kept superseded prices.
  | add_price_v1(product: Text, price: PriceFromSet, now: Moment)

// A logged command has to mean what it did when it was written, so it keeps its name on the disk.
pub Command is Bytes {
  forget as "remove"
  add_price_v1 as "set_price"
}

pub type Answer = done | pushed(Push) | forgotten

pub type Refusal =
  | bad_edit(schedule.EditError)
  | no_room(line: Int)  // A promotion's lines count from 1.
  | no_such_price
  | no_such_promotion
  | no_such_label
  | no_such_product
  | product_exists

// When memory is short only these are refused, so the labels are still kept up to date.
pub fn may_grow(command: Command) -> Bool {
  command is :add_price(_, _, _) | :promote(_, _, _) | :rename(_, _, _) | :assign(_, _)
}

// What's refused here isn't logged, so looking for ended promotions writes nothing if there are
// none.
pub fn Shop.precheck(self, command: Command) fails Refusal {
  claim fails
    == (command is :forget_ended(now)
      and every _, promotion in @promotions { not is_over(promotion.window, now) })

  :forget_ended(now) = command else return
  has_ended = @promotions.any((_, promotion) => promotion.window.has_ended(now))
  if not has_ended { fail Refusal.no_such_promotion }
}

pub fn Shop.execute(edit self, command: Command) -> Answer fails Refusal {
  claim if fails { identical(self, old self) }

  // No command leaves a promotion partly there, and only four can change one at all.
  claim if (old self).has_whole_promotions() { @has_whole_promotions() }
  claim command is :promote(_, _, _) | :withdraw(_, _) | :forget_ended(_) | :rename(_, _, _)
    or identical(@promotions, old @promotions)

  // A load takes away just its name's earlier prices and ended promotions, and adds one price for
  // each line.
  claim if command is :promote(name, promotion, now) and (old self).has_whole_promotions() {
    succeeds == (old self).can_load(name, promotion, now)
      and if succeeds {
        identical(@promotions.get(name), promotion)
          and @keeps_other_promotions(old self, name, now)
          and every product: Text {
            @prices_of(product)
              == (old self).prices_without(name, product, now) + offer(name, promotion, product)
          }
      }
  }

  claim if command is :withdraw(name, now) and (old self).has_whole_promotions() {
    succeeds == ((old self).running(name, now) is not none)
      and if succeeds {
        not @promotions.has(name)
          and @keeps_other_promotions(old self, name, now)
          and every product: Text {
            @prices_of(product) == (old self).prices_without(name, product, now)
          }
      }
  }

  // Every promotion that has ended can be forgotten, and nothing else goes with it.
  claim if command is :forget_ended(now) { succeeds and @is_swept(old self, now) }

  // No shopper can tell.
  claim if command is :forget_ended(now) {
    every product: Text {
      every later: Moment {
        if now <= later {
          @schedules.get(product)?.price_at(later) == (old @schedules).get(product)?.price_at(later)
        }
      }
    }
  }

  // Each command obeys the rule that's stated beside its code.
  claim match command {
    :add_price(product, price, now) => @obeys_set(old self, product, price, now, succeeds)
    :add_price_v1(product, price, now) => @obeys_set_v1(old self, product, price, now, succeeds)
    :cancel_price(product, window) => @obeys_cancel(old self, product, window, succeeds)
    :rename(old_name, new_name, now) => @is_same_to_labels(old self)
      and match (old self).rename_refusal(old_name, new_name, now) {
        some(reason) => fails reason
        none => succeeds and @is_renamed(old self, old_name, new_name)
      }
    :assign(name, product) => succeeds and @obeys_assign(old self, name, product)
    :mark_removed(name) => @obeys_remove(old self, name, succeeds)
    :forget(name) => succeeds == (old @labels).has(name) and not @labels.has(name)
    :reconnect(name, shown, now) => succeeds == (old @labels).has(name)
      and if succeeds {
        result is :pushed(push) and @obeys_reconnect(old self, name, shown, now, push)
      }
    :push(name, now) => succeeds == (old @labels).has(name)
      and if succeeds {
        result is :pushed(push) and @obeys_push(old self, name, now, push)
      }
    :acknowledge(name, number) => @obeys_acknowledge(old self, name, number, succeeds)
    else => true
  }

  // And it does nothing else.
  claim @keeps_other_schedules(old self, command)
  claim @keeps_other_labels(old self, command)
  claim @loses_no_label(old self, command)
  claim if succeeds and result is :pushed(_) { command is :reconnect(_, _, _) | :push(_, _) }
  claim (succeeds and result is :forgotten)
    == (command is :acknowledge(name, number) and (old self).confirms_removal(name, number))

  match command {
    :add_price(product, price, now) => @add_price(product, price, now)
    :add_price_v1(product, price, now) => @add_price_v1(product, price, now)
    :cancel_price(product, window) => @cancel_price(product, window)
    :promote(name, promotion, now) => @promote(name, promotion, now)
    :withdraw(name, now) => {
      if @find_promotion(name, now) is none { fail Refusal.no_such_promotion }
      @drop_promotion(name, now)
    }
    :forget_ended(now) => @forget_ended(now)
    :rename(old_name, new_name, now) => @rename(old_name, new_name, now)
    :assign(name, product) => @assign(name, product)
    :mark_removed(name) => @mark_removed(name)
    :forget(name) => @forget(name)
    :reconnect(name, shown, now) => return :pushed(@reconnect(name, shown, now))
    :push(name, now) => return :pushed(@push(name, now))
    :acknowledge(name, number) => return @acknowledge(name, number)
  }

  :done
}

// A schedule is only changed by a promotion or an edit that names its product, and so never by a
// label.
spec fn Shop.keeps_other_schedules(self, before: Shop, command: Command) -> Bool {
  every product: Text {
    @prices_of(product) == before.prices_of(product)
      or command is :promote(_, _, _) | :withdraw(_, _) | :forget_ended(_)
      or (command is :add_price(named, _, _) | :add_price_v1(named, _, _) | :cancel_price(named, _)
        and named == product)
      or (command is :rename(old_name, new_name, _)
        and (product == old_name or product == new_name))
  }
}

// A label's record is only changed by a command that names it, or that renames its product.
spec fn Shop.keeps_other_labels(self, before: Shop, command: Command) -> Bool {
  every name: Text {
    @labels.get(name) == before.labels.get(name)
      or command.is_about(name)
      or (command is :rename(old_name, _, _) and before.labels.get(name)?.product == old_name)
  }
}

spec fn Command.is_about(self, label: Str) -> Bool {
  match self {
    :add_price(_, _, _) | :add_price_v1(_, _, _) | :cancel_price(_, _) => false
    :promote(_, _, _) | :withdraw(_, _) | :forget_ended(_) | :rename(_, _, _) => false
    :assign(name, _) | :mark_removed(name) | :forget(name) => name == label
    :reconnect(name, _, _) | :push(name, _) | :acknowledge(name, _) => name == label
  }
}

// A label only leaves the record if staff forget it, or it has been removed and is now blank.
spec fn Shop.loses_no_label(self, before: Shop, command: Command) -> Bool {
  every name, _ in before.labels {
    @labels.has(name)
      or command == :forget(name)
      or (command is :acknowledge(named, number) and before.confirms_removal(named, number))
  }
}

// Nothing is changed until every product is known to have room.
fn Shop.promote(edit self, name: Str, promotion: Promotion, now: Moment) fails Refusal {
  claim succeeds == (old self).can_load(name, promotion, now)
  claim if fails { identical(self, old self) }
  claim if succeeds {
    identical(@promotions.get(name), promotion) and @keeps_other_promotions(old self, name, now)
  }

  claim if succeeds and (old self).has_whole_promotions() {
    every product: Text {
      @prices_of(product)
        == (old self).prices_without(name, product, now) + offer(name, promotion, product)
    }
  }

  claim if (old self).has_whole_promotions() { @has_whole_promotions() }

  promotion.window.check(now) catch e { fail Refusal.bad_edit(e) }
  if promotion.amounts.keys().find_where(product => not @has_room(product, name, now))
      is some(index) {
    fail Refusal.no_room(index + 1)
  }

  @drop_promotion(name, now)
  @promotions[name] = promotion
  spec dropped = self
  for product, amount in promotion.amounts {
    invariant every other: Text {
      @prices_of(other)
        == dropped.prices_of(other)
          + if _rest.has(other) { [] } else { offer(name, promotion, other) }
    }

    @schedules.get_or_insert(product, Schedule.new()).add_promoted(promotion.price(name, amount))
  }
}

fn Shop.has_room(self, product: Str, promotion: Str, now: Moment) -> Bool {
  if @schedules.get(product) is some(prices) { prices.has_room_for(promotion, now) } else { true }
}

// One that has ended isn't found, though it's kept until the next load, withdrawal or sweep.
fn Shop.find_promotion(self, name: Str, now: Moment) -> read Promotion? {
  promotion = try @promotions.get(name)
  if promotion.window.has_ended(now) { none } else { promotion }
}

// Takes away any promotion with this name. Those that have ended go too, so they can't pile up.
fn Shop.drop_promotion(edit self, name: Str, now: Moment) {
  claim not @promotions.has(name) and @keeps_other_promotions(old self, name, now)
  claim if (old self).has_whole_promotions() {
    every product: Text {
      @prices_of(product) == (old self).prices_without(name, product, now)
    }
  }

  claim if (old self).has_whole_promotions() { @has_whole_promotions() }

  var products = Set<Text>()
  for other, promotion in @promotions {
    invariant every done, gone in @promotions {
      if not _rest.has(done) and (done == name or is_over(gone.window, now)) {
        every product, _ in gone.amounts { products.has(product) }
      }
    }

    if other == name or promotion.window.has_ended(now) {
      products.extend(promotion.amounts.keys())
    }
  }

  prove if @has_whole_promotions() {
    every product: Text {
      products.has(product)
        or every price in @prices_of(product) { schedule.stays(price, name, now) }
    }
  }

  for product in products {
    invariant every other: Text {
      @prices_of(other)
        == if products.has(other) and not _rest.has(other) {
          (old self).prices_without(name, other, now)
        } else {
          (old self).prices_of(other)
        }
    }

    edit edited = @schedules.get(product) else panic("a promotion's products have its prices")
    edited.drop_promotion(name, now)
    if edited.prices.is_empty() { @schedules.swap_remove(product) }
  }

  @promotions.retain((other, promotion) => other != name and not promotion.window.has_ended(now))
}

// This runs when memory is short, so it visits every schedule, where `drop_promotion` collects the
// names of those to visit.
fn Shop.forget_ended(edit self, now: Moment) {
  claim @is_swept(old self, now)
  claim if (old self).has_whole_promotions() { @has_whole_promotions() }

  for _, edit edited in @schedules { edited.forget_ended_promotions(now) }

  @schedules.retain((_, left) => not left.prices.is_empty())
  @promotions.retain((_, promotion) => not promotion.window.has_ended(now))
  @schedules.shrink_to_fit()
  @promotions.shrink_to_fit()
}

// Nothing calls this. It states that a promotion which is loaded under a new name, and withdrawn
// while it lasts, leaves every product costing what it would have from then on.
pub fn withdrawing_undoes_loading(
  before: Shop,
  name: Str,
  promotion: Promotion,
  loaded_at: Moment,
  now: Moment,
) -> Shop {
  proved require before.has_whole_promotions() and before.running(name, loaded_at) is none
  proved require before.can_load(name, promotion, loaded_at)
  proved require loaded_at <= now and not is_over(promotion.window, now)
  claim succeeds and every product: Text {
    every later: Moment {
      if now <= later {
        result.schedules.get(product)?.price_at(later)
          == before.schedules.get(product)?.price_at(later)
      }
    }
  }

  var after = copy before
  _ = after.execute(:promote(name, promotion, loaded_at))
  _ = after.execute(:withdraw(name, now))
  prove every product: Text {
    every price: Price {
      if not is_over(price.window, now) {
        after.prices_of(product).has(price) == before.prices_of(product).has(price)
      }
    }
  }

  after
}
