// How names, amounts and times are written, for both staff and labels.
import time
import ./schedule { Amount, Display, Money }

const max_name_size = 64

const name_characters = ascii_set_where(c => {
  c is 'a'..='z' | 'A'..='Z' | '0'..='9' | '-' | '_' | '.' | ':'
})

pub type Name = Text where it.size <= max_name_size

pub type BadWord = bad_name | bad_amount | bad_time

pub fn read_name(word: Str) -> Name fails BadWord {
  is_valid = 1 <= word.size <= max_name_size and word.bytes.all(byte => name_characters.has(byte))
  if not is_valid { fail BadWord.bad_name }
  word
}

// Both decimal places are required, so that 199 meant as cents can't become a price of 199.00.
pub fn read_amount(word: Str) -> Amount fails BadWord {
  money = Money.read(word) else fail BadWord.bad_amount
  if money.text() != word { fail BadWord.bad_amount }
  Amount.of(money) else fail BadWord.bad_amount
}

// Reads an RFC 3339 time, which has to be a whole second.
pub fn read_time(word: Str) -> Moment fails BadWord {
  moment = time.parse(word) else fail BadWord.bad_time
  if moment != moment.round_down(1s) { fail BadWord.bad_time }
  moment
}

pub fn read_end(word: Str) -> Moment? fails BadWord {
  if word == "never" { none } else { read_time(word) }
}

pub fn time_text(moment: Moment) -> Text { "{time.Timestamp.of(moment)}" }

pub fn end_text(until: Moment?) -> Text {
  if until is some(end) { time_text(end) } else { "never" }
}

pub fn display_text(display: Display) -> Text {
  match display {
    :blank => "blank"
    :price(amount, until) => "{amount} {end_text(until)}"
  }
}
