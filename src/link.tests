fn at(second: Int) -> Moment { Moment.from_seconds(second) }

fn lines_in(input: Str) -> List<Incoming> {
  var link = Link.new()
  link.receive(input)
}

test "lines mean the same however they're split" {
  input = "HELLO a1 secret 1.49 1970-01-01T00:00:20Z\r\nACK 7\nPING\nAC"
  cut = each(0..input.size)
  var link = Link.new()
  expect link.receive(input[..cut]) + link.receive(input[cut..])
    == [:hello("a1", "secret", :price(1.49, at(20))), :acknowledge(7), :ping]
}

expect lines_in("HELLO a1 secret blank\n") == [:hello("a1", "secret", :blank)]
expect lines_in("HELLO a1 secret 1.99 never\n") == [:hello("a1", "secret", :price(1.99, none))]

// These are the first and last seconds that RFC 3339 can write.
type Second = Int where -62_167_219_200 <= it <= 253_402_300_799

test "what a label is told to show reads back as the same amount and end" (
  amount: schedule.Amount,
  until: Second?,
) {
  display = Display.price(amount, until.map(at))
  text = Message.show(Push { number: 7, display }).line().strip_prefix("SHOW 7 ")
    else panic("that isn't the push")
  expect lines_in("HELLO a1 secret {text}") == [:hello("a1", "secret", display)]
}

test "a label with a garbled report is still heard" {
  report = each("", "1.99", "1.9 never", "1.99 soon", "blank blank blank")
  expect lines_in("HELLO a1 secret {report}\n") == [:hello("a1", "secret", none)]
}

test "anything else is refused" {
  line = each("", "HELLO a1", "ACK", "ACK -1", "ACK 99999999999999999999", "GET / HTTP/1.1")
  expect lines_in("{line}\n") == [:bad_input(:bad_line)]
}

test "a label's name follows the same rules as it does for staff" {
  expect lines_in("HELLO {each("mjölk", "x".repeat(65))} secret blank\n") == [:bad_input(:bad_line)]
  expect lines_in("HELLO {"x".repeat(64)} secret blank\n")
    == [:hello("x".repeat(64), "secret", :blank)]
}

test "a line can't grow without limit" {
  var link = Link.new()
  expect link.receive("x".repeat(4096)) == []
  expect link.receive("x") == [:bad_input(:too_much_input)]
}

test "no input causes a panic" (chunks: List<List<u8>>) {
  var link = Link.new()
  for chunk in chunks { _ = link.receive(chunk) }
}

test "a price is only sent while it applies" {
  var link = Link.new()
  push = Push { number: 7, display: :price(1.49, at(20)) }
  expect link.show(push, at(10), at(20) - 1us).line() == "SHOW 7 1.49 1970-01-01T00:00:20Z\n"
  expect link.show(push, at(10), at(20)).line() == "SHOW 0 blank\n"
  expect link.show(push, at(10), at(9)).line() == "SHOW 0 blank\n"  // The clock was set back.
}

test "a ping isn't answered before the label is corrected" {
  var link = Link.new()
  expect link.pong() is none
  _ = link.show(Push { number: 1, display: :blank }, at(0), at(0))
  expect link.pong() == :pong
}
