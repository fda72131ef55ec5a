// All that the server saves, and the commands that change it. Each part has some of the commands or
// queries, with their rules. Nothing here waits or reads the clock, since a restart runs the logged
// commands again.
part shop/prices, shop/promotions, shop/sweeps, shop/renames, shop/labels, shop/listings

import bytes { Bytes }
import ./label { Label, Push, Service, Status }
import ./promotion { Promotion }
import ./schedule { Amount, Display, Price, PriceFromSet, Schedule, Standing, Window }
import ./unsaved { Unsaved }

pub type Shop {
  schedules: Map<Text, Schedule> = Map(),  // By product.
  labels: Map<Text, Label> = Map(),
  // All labels share one count, so a number isn't reused even if a label is forgotten and put back.
  last_push_number: Int = 0,
  // By name. Their prices are in the schedules too, so a label's price takes just one lookup.
  promotions: Map<Text, Promotion> = Map(),
}
  claim @last_push_number >= 0
  claim every _, known in @labels {
    if known.awaited is some(push) { 1 <= push.number <= @last_push_number }
  }
  claim every method { @last_push_number >= old @last_push_number }

pub Shop is Bytes

pub fn Shop.new() -> Shop {
  claim result.has_whole_promotions()

  Shop {}
}

pub type Command =
  | add_price(product: Text, price: PriceFromSet, now: Moment)
  | cancel_price(product: Text, window: Window)
  | promote(name: Text, promotion: Promotion, now: Moment)
  | withdraw(name: Text, now: Moment)
  | sweep(now: Moment)
  | rename(old_name: Text, new_name: Text, now: Moment)
  | assign(label: Text, product: Text)
  | mark_removed(label: Text)
  | forget(label: Text)
  | reconnect(label: Text, shown: Display?, now: Moment)
  | push(label: Text, now: Moment)
  | acknowledge(label: Text, number: Int)
  // This is only found in the logs of earlier builds, whose SET kept superseded prices.
  | add_price_v1(product: Text, price: PriceFromSet, now: Moment)

// A logged command has to mean what it did when it was written, so it keeps its name on the disk.
pub Command is Bytes {
  sweep as "forget_ended"
  forget as "remove"
  add_price_v1 as "set_price"
}

pub type Answer = done | pushed(Push) | forgotten

pub type Refusal =
  | bad_edit(schedule.EditError)
  | no_room(line: Int)  // A promotion's lines count from 1.
  | no_such_price
  | no_such_promotion
  | no_such_label
  | no_such_product
  | product_exists
  | nothing_to_sweep

// When memory is short only these are refused, so the labels are still kept up to date.
pub fn may_grow(command: Command) -> Bool {
  command is :add_price(_, _, _) | :promote(_, _, _) | :rename(_, _, _) | :assign(_, _)
}

// What's refused here isn't logged, so a sweep writes nothing unless a promotion has ended.
pub fn Shop.precheck(self, command: Command) fails Refusal {
  claim fails
    == (command is :sweep(now)
      and every _, promotion in @promotions { not is_over(promotion.window, now) })

  :sweep(now) = command else return
  has_ended = @promotions.any((_, promotion) => promotion.window.has_ended(now))
  if not has_ended { fail Refusal.nothing_to_sweep }
}

pub fn Shop.execute(edit self, command: Command) -> Answer fails Refusal {
  claim if fails { identical(self, old self) }

  // Each command obeys the rule that's stated beside its code.
  claim match command {
    :add_price(product, price, now) => @obeys_set(old self, product, price, now, succeeds)
    :add_price_v1(product, price, now) => @obeys_set_v1(old self, product, price, now, succeeds)
    :cancel_price(product, window) => @obeys_cancel(old self, product, window, succeeds)
    :promote(name, promotion, now) => @obeys_promote(old self, name, promotion, now, succeeds)
    :withdraw(name, now) => @obeys_withdraw(old self, name, now, succeeds)
    :sweep(now) => succeeds and @is_swept(old self, now) and @all_cost_the_same_from(old self, now)
    :rename(old_name, new_name, now) => @is_same_to_labels(old self)
      and match (old self).rename_refusal(old_name, new_name, now) {
        some(reason) => fails reason
        none => succeeds and @is_renamed(old self, old_name, new_name)
      }
    :assign(name, product) => succeeds and @obeys_assign(old self, name, product)
    :mark_removed(name) => @obeys_remove(old self, name, succeeds)
    :forget(name) => succeeds == (old @labels).has(name) and not @labels.has(name)
    :reconnect(name, shown, now) => succeeds == (old @labels).has(name)
      and if succeeds {
        result is :pushed(push) and @obeys_reconnect(old self, name, shown, now, push)
      }
    :push(name, now) => succeeds == (old @labels).has(name)
      and if succeeds {
        result is :pushed(push) and @obeys_push(old self, name, now, push)
      }
    :acknowledge(name, number) => @obeys_acknowledge(old self, name, number, succeeds)
  }

  // No command leaves a promotion partly there, and only four can change one at all.
  claim if (old self).has_whole_promotions() { @has_whole_promotions() }
  claim command is :promote(_, _, _) | :withdraw(_, _) | :sweep(_) | :rename(_, _, _)
    or identical(@promotions, old @promotions)

  // None does anything else.
  claim @keeps_other_schedules(old self, command)
  claim @keeps_other_labels(old self, command)
  claim @loses_no_label(old self, command)
  claim if succeeds and result is :pushed(_) { command is :reconnect(_, _, _) | :push(_, _) }
  claim (succeeds and result is :forgotten)
    == (command is :acknowledge(name, number) and (old self).confirms_removal(name, number))

  match command {
    :add_price(product, price, now) => @add_price(product, price, now)
    :add_price_v1(product, price, now) => @add_price_v1(product, price, now)
    :cancel_price(product, window) => @cancel_price(product, window)
    :promote(name, promotion, now) => @promote(name, promotion, now)
    :withdraw(name, now) => @withdraw(name, now)
    :sweep(now) => @sweep_all_products(now)
    :rename(old_name, new_name, now) => @rename(old_name, new_name, now)
    :assign(name, product) => @assign(name, product)
    :mark_removed(name) => @mark_removed(name)
    :forget(name) => @forget(name)
    :reconnect(name, shown, now) => return :pushed(@reconnect(name, shown, now))
    :push(name, now) => return :pushed(@push(name, now))
    :acknowledge(name, number) => return @acknowledge(name, number)
  }

  :done
}

// A schedule is only changed by a promotion or an edit that names its product, and so never by a
// label.
spec fn Shop.keeps_other_schedules(self, before: Shop, command: Command) -> Bool {
  every product: Text {
    @prices_of(product) == before.prices_of(product)
      or command is :promote(_, _, _) | :withdraw(_, _) | :sweep(_)
      or (command is :add_price(named, _, _) | :add_price_v1(named, _, _) | :cancel_price(named, _)
        and named == product)
      or (command is :rename(old_name, new_name, _)
        and (product == old_name or product == new_name))
  }
}

// A label's record is only changed by a command that names it, or that renames its product.
spec fn Shop.keeps_other_labels(self, before: Shop, command: Command) -> Bool {
  every name: Text {
    @labels.get(name) == before.labels.get(name)
      or command.is_about(name)
      or (command is :rename(old_name, _, _) and before.labels.get(name)?.product == old_name)
  }
}

spec fn Command.is_about(self, label: Str) -> Bool {
  match self {
    :add_price(_, _, _) | :add_price_v1(_, _, _) | :cancel_price(_, _) => false
    :promote(_, _, _) | :withdraw(_, _) | :sweep(_) | :rename(_, _, _) => false
    :assign(name, _) | :mark_removed(name) | :forget(name) => name == label
    :reconnect(name, _, _) | :push(name, _) | :acknowledge(name, _) => name == label
  }
}

// A label only leaves the record if staff forget it, or it has been removed and is now blank.
spec fn Shop.loses_no_label(self, before: Shop, command: Command) -> Bool {
  every name, _ in before.labels {
    @labels.has(name)
      or command == :forget(name)
      or (command is :acknowledge(named, number) and before.confirms_removal(named, number))
  }
}
