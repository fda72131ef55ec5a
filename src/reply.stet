// How the replies to staff are written.
import error
import ./schedule { Display, Price, Window }
import ./shop { LabelRow, ProductRow, PromotionRow, Refusal, Rows }
import ./words

pub const unavailable = "ERR unavailable\n"

pub fn for_refusal(refusal: Refusal) -> Text {
  match refusal {
    :bad_edit(reason) => "ERR {reason.name}\n"
    :no_room(line) => "ERR schedule_full {line}\n"
    :no_such_price => "ERR no_such_price\n"
    :no_such_promotion => "ERR no_such_promotion\n"
    :no_such_label => "ERR no_such_label\n"
    :no_such_product => "ERR no_such_product\n"
    :product_exists => "ERR product_exists\n"
    :nothing_to_sweep => "ERR nothing_to_sweep\n"  // No command of staff's gets this.
  }
}

pub fn for_failure(failure: error.Error) -> Text {
  if failure.had_no_effect() { unavailable } else { "ERR outcome_unknown\n" }
}

pub fn for_price(display: Display) -> Text { "OK {words.display_text(display)}\n" }

pub fn for_rows(found: Rows) -> Text {
  match found {
    :prices(prices) => counted_lines(prices.sorted_by(price => price.window.from), price_text)
    :promotions(rows) => counted_lines(rows.sorted_by(row => row.name[..]), promotion_text)
    :products(rows) => counted_lines(rows.sorted_by(row => row.product[..]), product_text)
    :no_such_promotion => for_refusal(:no_such_promotion)
    :labels(rows) => counted_lines(rows.sorted_by(row => row.name[..]), label_text)
  }
}

fn counted_lines<Row>(rows: [Row], line_of: fn(Row) -> Text) -> Text {
  var text = "OK {rows.size}\n"
  for row in rows { text.add("{line_of(row)}\n") }

  text
}

fn price_text(price: Price) -> Text {
  text = "{price.amount} {window_text(price.window)}"
  if price.promotion is some(name) { "{text} {name}" } else { text }
}

fn promotion_text(row: PromotionRow) -> Text { "{row.name} {window_text(row.window)} {row.count}" }

fn product_text(row: ProductRow) -> Text {
  var notes = List<Str>()
  if not row.has_label { notes.push("no_label") }
  if row.standing.is_outranked { notes.push("outranked") }
  if row.standing.is_not_cheaper { notes.push("not_cheaper") }
  if notes.is_empty() { notes.push("ok") }
  "{row.product} {row.amount} {notes.join(",")}"
}

fn label_text(row: LabelRow) -> Text {
  shown: Text = if row.shown is some(display) { words.display_text(display) } else { "unknown" }
  "{row.name} {row.product} {row.status.word} {shown}"
}

fn window_text(window: Window) -> Text {
  "{words.time_text(window.from)} {words.end_text(window.until)}"
}
