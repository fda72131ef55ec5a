// All that the server saves, and the commands and queries on it. Nothing here waits or reads the
// clock, since a restart runs the logged commands again.
import bytes { Bytes }
import server/state_machine
import ./schedule { Price, Schedule }

pub shared port Engine = state_machine.Machine<Shop, Command, Query, Answer, Refusal, Finding>

pub type Shop { schedules: Map<Text, Schedule> = Map() }

pub Shop is Bytes

pub fn Shop.new() -> Shop { Shop {} }

pub type Command = set_price(product: Text, price: Price, now: Moment)

pub Command is Bytes

pub type Answer = done
pub type Refusal = bad_edit(schedule.EditError)

pub type Query = schedule(product: Text)
pub type Finding = prices(List<Price>)

pub fn Shop.execute(edit self, command: Command) -> Answer fails Refusal {
  match command {
    :set_price(product, price, now) => @set_price(product, price, now)
  }

  :done
}

pub fn Shop.look_up(self, query: Query) -> Finding {
  match query {
    :schedule(product) => :prices(copy @schedules.get(product)?.prices else [])
  }
}

fn Shop.set_price(edit self, product: Str, price: Price, now: Moment) fails Refusal {
  var edited = copy @schedules.get(product) else Schedule.new()
  edited.set(price, now) catch e { fail Refusal.bad_edit(e) }
  @schedules[product] = edited
}
