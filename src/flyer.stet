// Reads the product lines that follow a PROMOTE.
import server/listener
import ./schedule { Amount }
import ./words

const max_products = 10_000

pub type Fault = bad_name | bad_amount | duplicate
pub data BadLine { fault: Fault, number: Int }

// `amounts` has the lines before the first bad one, in order.
pub data Flyer { amounts: Map<Text, Amount> = Map(), first_bad: BadLine? = none }

// Reads every line, even after a bad one, so that none is then taken for a command. Returns none at
// once if the count is bad, or if a line doesn't have two words.
pub fn read(edit connection: listener.Connection, count: Str, max_line_size: Int) -> Flyer? {
  // A flyer that's cut short is never taken for a whole one.
  claim if succeeds and result is some(whole) and whole.first_bad is none {
    count.parse_digits(10) == whole.amounts.size
  }

  size = try count.parse_digits(10)
  if not (1 <= size <= max_products) { return none }

  var flyer = Flyer {}
  for index in 0..size {
    invariant flyer.first_bad is not none or flyer.amounts.size == index

    // This puts the time limit on each line, so that a long flyer can come over a slow network.
    connection.mark_idle()
    line = connection.read_line(max_line_size).utf8_lossy()
    [product, amount] = line.words().list() else return none
    if flyer.first_bad is not none { continue }
    flyer.add(product, amount) catch fault {
      flyer.first_bad = BadLine { fault, number: index + 1 }
    }
  }

  flyer
}

fn Flyer.add(edit self, product_word: Str, amount_word: Str) fails Fault {
  product = words.read_name(product_word) catch _ { fail Fault.bad_name }
  amount = words.read_amount(amount_word) catch _ { fail Fault.bad_amount }
  if @amounts.has(product) { fail Fault.duplicate }
  @amounts[product] = amount
}
