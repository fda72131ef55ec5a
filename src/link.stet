// The protocol on one label's connection: what its lines mean, and what it may be sent.
import ./label { Push }
import ./schedule { Display }
import ./words

// A label that gets this far ahead of the server, in one line or in many, is disconnected.
const max_unread_bytes = 4096

// The number on a push that isn't on record, and that no acknowledgment can confirm.
pub const unrecorded = 0
pub const unrecorded_blank: Push = Push { number: unrecorded, display: :blank }

pub type Incoming =
  | hello(label: words.Name, token: Text, shown: Display?)
  | acknowledge(number: Int)
  | ping
  | bad_input(BadInput)

pub type BadInput = too_much_input | bad_line

pub type Message = show(Push) | pong

pub type Link {
  unread: List<u8> = [],
  pub readonly last_sent: Display? = none,
  // The number of the last push that was sent, if it's on record and has yet to be acknowledged.
  pub readonly awaited: Int? = none,
  sent: ProofOnly<List<Message>> = proof_only([]),
}
  // A connection's first message says what to show.
  claim if @sent.first() is some(first) { first is :show(_) }
  claim (@last_sent is none) == @sent.is_empty()
  claim @awaited is none or @last_sent is not none
  claim every method except [show, acknowledge] { @awaited == old @awaited }

pub fn Link.new() -> Link { Link {} }

// Returns the lines that these bytes complete. Bad input takes its turn among them, so that the
// lines before it count, just as they would have if they'd arrived by themselves.
pub fn Link.receive(edit self, bytes: [u8]) -> List<Incoming> {
  room = max_unread_bytes - @unread.size
  @unread.extend(bytes.first_items(room))

  var lines = List<Incoming>()
  if @unread.find_last('\n') is some(end) {
    for line in @unread[..end].split('\n') { lines.push(parse(line) else :bad_input(:bad_line)) }

    @unread.remove_range(0, end + 1)
  }

  if bytes.size > room { lines.push(:bad_input(:too_much_input)) }
  lines
}

fn parse(line: [u8]) -> Incoming? {
  parts = line.utf8_lossy().words().map(word => Text(word))
  match parts {
    ["HELLO", name, token, ..] => {
      label = words.read_name(name) catch _ { return none }
      :hello(label, token, parse_report(parts[3..]))
    }
    ["ACK", number] => :acknowledge(try number.parse_digits(10))
    ["PING"] => :ping
    else => none
  }
}

// A report that can't be read isn't an error, since a confused label needs correcting most of all.
fn parse_report(parts: [Text]) -> Display? {
  match parts {
    ["blank"] => :blank
    [amount, until] => {
      (Display.price(words.read_amount(amount), words.read_end(until))) catch _ { return none }
    }
    else => none
  }
}

// Returns the message for a push that was worked out at `as_of`. Saving a push takes time, so if
// its price doesn't apply any more, the label is blanked instead.
pub fn Link.show(edit self, push: Push, as_of: Moment, now: Moment) -> Message {
  spec holds_now = match push.display {
    :blank => true
    :price(_, until) => as_of <= now and if until is some(end) { now < end } else { true }
  }

  claim result == :show(if holds_now { push } else { Push { number: unrecorded, display: :blank } })
  claim @sent == old @sent + [result]
  claim @awaited == if holds_now and push.number != unrecorded { push.number } else { none }

  has_lapsed =
    push.display is :price(_, until) and (now < as_of or (until is some(end) and end <= now))
  safe = if has_lapsed { unrecorded_blank } else { push }
  @last_sent = safe.display
  @awaited = if safe.number == unrecorded { none } else { safe.number }
  @sent = proof_only(@sent + [:show(safe)])
  :show(safe)
}

// Returns whether an acknowledgment is worth saving, which only the first for the last push is.
pub fn Link.acknowledge(edit self, number: Int) -> Bool {
  claim result == (old @awaited == number)
  claim @awaited == if result { none } else { old @awaited }

  if @awaited != number { return false }
  @awaited = none
  true
}

// Returns the answer to a ping, or none if the label has yet to be corrected.
pub fn Link.pong(edit self) -> Message? {
  claim @sent == if result is some(message) { old @sent + [message] } else { old @sent }
  claim (result is none) == (old @sent).is_empty()

  if @last_sent is none { return none }
  @sent = proof_only(@sent + [:pong])
  :pong
}

pub fn Message.line(self) -> Text {
  match self {
    :show(push) => "SHOW {push.number} {words.display_text(push.display)}\n"
    :pong => "PONG\n"
  }
}
