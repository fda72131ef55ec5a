// Reads one of staff's commands.
import server/listener
import ./flyer
import ./listing { Listing }
import ./promotion { Promotion }
import ./schedule { Price, Window }
import ./shop { Command }
import ./words { BadWord }

pub const max_line_size = 1024

pub type Request = change(Command) | price(product: Text, at: Moment) | list(Listing)

// Returns none if what's read isn't a command.
pub fn read(edit connection: listener.Connection) -> Request? {
  line = connection.read_line(max_line_size)
  now = Clock.now()
  match (try line.utf8()).words().list() {
    ["SET", product, amount, from, until] => {
      price = Price { amount: words.read_amount(amount), window: read_window(from, until, now) }
      :change(:add_price(words.read_name(product), price, now))
    }
    ["CANCEL", product, from, until] => {
      :change(:cancel_price(words.read_name(product), read_window(from, until, now)))
    }
    ["PRICE", product, at] => :price(words.read_name(product), read_start(at, now))
    ["SCHEDULE", product] => :list(:schedule(words.read_name(product), now))
    ["PROMOTE", name, from, until, count] => {
      lines = try flyer.read(edit connection, count, max_line_size)
      window = Window { from: read_start(from, now), until: words.read_time(until) }
      :change(load_command(words.read_name(name), window, lines, Clock.now()))
    }
    ["WITHDRAW", name] => :change(:withdraw(words.read_name(name), now))
    ["PROMOTIONS"] => :list(:promotions(now))
    ["PROMOTION", name] => :list(:promotion(words.read_name(name), now))
    ["RENAME", old_name, new_name] => {
      :change(:rename(words.read_name(old_name), words.read_name(new_name), now))
    }
    ["ASSIGN", label, product] => :change(:assign(words.read_name(label), words.read_name(product)))
    ["REMOVE", label] => :change(:mark_removed(words.read_name(label)))
    ["FORGET", label] => :change(:forget(words.read_name(label)))
    ["LABELS"] => :list(:all_labels)
    ["BEHIND"] => :list(:labels_behind)
    else => none
  }
}

// A bad window is reported ahead of a bad line, which the shop never sees.
fn load_command(name: Str, window: Window, take lines: flyer.Flyer, now: Moment) -> Command {
  window.check(now)
  if lines.first_bad is some(bad) { fail bad }
  :promote(name, Promotion { window, amounts: lines.amounts }, now)
}

fn read_window(from: Str, until: Str, now: Moment) -> Window fails BadWord {
  Window { from: read_start(from, now), until: words.read_end(until) }
}

fn read_start(word: Str, now: Moment) -> Moment fails BadWord {
  if word == "now" { now.round_down(1s) } else { words.read_time(word) }
}
