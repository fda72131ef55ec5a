// The rows of each of staff's listings.
part of shop

pub type ListingQuery =
  | schedule(product: Text, now: Moment)
  | promotions(now: Moment)
  | promotion(name: Text, now: Moment)
  | all_labels(unsaved: Unsaved, now: Moment)
  | labels_behind(unsaved: Unsaved, now: Moment)

pub data LabelRow { name: Text, product: Text, status: Status, shown: Display? }
pub data PromotionRow { name: Text, window: Window, count: Int }
pub data ProductRow { product: Text, amount: Amount, has_label: Bool, standing: Standing }

pub type Rows =
  | prices(List<Price>)
  | promotions(List<PromotionRow>)
  | products(List<ProductRow>)
  | no_such_promotion
  | labels(List<LabelRow>)

// Whether a label is on record, and may be showing the wrong thing.
spec fn Shop.is_behind(self, name: Str, unsaved: Unsaved, now: Moment) -> Bool {
  @labels.get(name) is some(known)
    and (known.service is not :in_service
      or unsaved.owed.has(name)
      or not unsaved.heard.has(name)
      or known.awaited is not none
      or known.shown != @right_for_label(known, now))
}

spec fn Shop.is_true_row(self, row: LabelRow, unsaved: Unsaved, now: Moment) -> Bool {
  @labels.get(row.name) is some(known)
    and row.product == known.product
    and row.shown == known.shown
    and row.status == known.status(
      @right_for_label(known, now),
      unsaved.owed.has(row.name),
      unsaved.heard.has(row.name),
    )
}

pub fn Shop.list(self, query: ListingQuery) -> Rows {
  claim if query is :schedule(product, now) {
    result is :prices(prices)
      and prices == @prices_of(product)
        .filter(price => price.promotion is none or not is_over(price.window, now))
  }

  // The promotions that haven't ended are found, each with all of its lines, and no others are.
  claim if query is :promotions(now) {
    result is :promotions(rows)
      and every name, _ in @promotions {
        @running(name, now) is none or rows.any(row => row.name == name)
      }
      and every row in rows {
        @running(row.name, now) is some(found)
          and row.window == found.window
          and row.count == found.amounts.size
      }
  }

  claim if query is :promotion(name, now) {
    match @running(name, now) {
      some(found) => result is :products(rows)
        and rows.map(row => row.product) == found.amounts.keys()
        and every row in rows { found.amounts.get(row.product) == row.amount }
      none => result is :no_such_promotion
    }
  }

  // LABELS lists each label once, and BEHIND lists exactly those that are behind.
  claim if query is :all_labels(unsaved, now) {
    result is :labels(rows)
      and rows.map(row => row.name) == @labels.keys()
      and every row in rows { @is_true_row(row, unsaved, now) }
  }

  claim if query is :labels_behind(unsaved, now) {
    result is :labels(rows)
      and every name, _ in @labels {
        if @is_behind(name, unsaved, now) { rows.any(row => row.name == name) }
      }
      and every row in rows {
        @is_behind(row.name, unsaved, now) and @is_true_row(row, unsaved, now)
      }
  }

  match query {
    :schedule(product, now) => :prices(@listed_prices(product, now))
    :promotions(now) => :promotions(@promotion_rows(now))
    :promotion(name, now) => @product_rows(name, now)
    :all_labels(unsaved, now) => :labels(@label_rows(unsaved, now))
    :labels_behind(unsaved, now) =>
      :labels(@label_rows(unsaved, now).filter(row => row.status is not :current))
  }
}

fn Shop.listed_prices(self, product: Str, now: Moment) -> List<Price> {
  found = @schedules.get(product) else return []
  found.prices.filter(price => not price.is_from_ended_promotion(now))
}

fn Shop.promotion_rows(self, now: Moment) -> List<PromotionRow> {
  @promotions
    .map((name, promotion) => PromotionRow {
      name,
      window: promotion.window,
      count: promotion.amounts.size,
    })
    .filter(row => not row.window.has_ended(now))
}

fn Shop.product_rows(self, name: Str, now: Moment) -> Rows {
  promotion = @find_promotion(name, now) else return :no_such_promotion
  var labeled = Set<Text>()
  for _, known in @labels {
    if not known.is_removed() { labeled.add(known.product) }
  }

  :products(promotion.amounts.map((product, amount) => {
    prices = @schedules.get(product) else panic("a promotion's products have its prices")
    standing = prices.standing_of(promotion.price(name, amount), now)
    ProductRow { product, amount, has_label: labeled.has(product), standing }
  }))
}

fn Shop.label_rows(self, unsaved: Unsaved, now: Moment) -> List<LabelRow> {
  owed = Set.of(unsaved.owed)
  @labels.map((name, known) => {
    wanted = @label_display(known, now)
    status = known.status(wanted, owed.has(name), unsaved.heard.has(name))
    LabelRow { name, product: known.product, status, shown: known.shown }
  })
}
