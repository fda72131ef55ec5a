// All that the server saves, and the commands and queries on it. Nothing here waits or reads the
// clock, since a restart runs the logged commands again.
import bytes { Bytes }
import server/state_machine
import ./schedule { Display, Price, Schedule, Window }

pub shared port Engine = state_machine.Machine<Shop, Command, Query, Answer, Refusal, Finding>

pub type Shop { schedules: Map<Text, Schedule> = Map() }

pub Shop is Bytes

pub fn Shop.new() -> Shop { Shop {} }

pub type Command =
  | set_price(product: Text, price: Price, now: Moment)
  | cancel_price(product: Text, window: Window)

pub Command is Bytes

pub type Answer = done
pub type Refusal = bad_edit(schedule.EditError) | no_such_price

pub type Query = schedule(product: Text) | price(product: Text, at: Moment)
pub type Finding = prices(List<Price>) | display(Display)

pub fn Shop.execute(edit self, command: Command) -> Answer fails Refusal {
  match command {
    :set_price(product, price, now) => @set_price(product, price, now)
    :cancel_price(product, window) => @cancel_price(product, window)
  }

  :done
}

pub fn Shop.look_up(self, query: Query) -> Finding {
  match query {
    :schedule(product) => :prices(copy @schedules.get(product)?.prices else [])
    :price(product, at) => :display(@display_for(product, at))
  }
}

fn Shop.set_price(edit self, product: Str, price: Price, now: Moment) fails Refusal {
  var edited = copy @schedules.get(product) else Schedule.new()
  edited.set(price, now) catch e { fail Refusal.bad_edit(e) }
  @schedules[product] = edited
}

fn Shop.cancel_price(edit self, product: Str, window: Window) fails Refusal {
  edit edited = @schedules.get(product) else fail Refusal.no_such_price
  if not edited.cancel(window) { fail Refusal.no_such_price }
  if edited.prices.is_empty() { @schedules.swap_remove(product) }
}

fn Shop.display_for(self, product: Str, now: Moment) -> Display {
  if @schedules.get(product) is some(prices) { prices.display_at(now) } else { :blank }
}
