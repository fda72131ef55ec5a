// Moving a product's prices, its lines in promotions and its labels to a new name.
part of shop

// Whether SCHEDULE lists a price for a product, or LABELS lists a label with it.
spec fn Shop.is_product_listed(self, product: Str, now: Moment) -> Bool {
  @prices_of(product).any(price => price.promotion is none or not is_over(price.window, now))
    or any _, known in @labels { known.product == product }
}

fn Shop.is_in_use(self, product: Str, now: Moment) -> Bool {
  claim result == @is_product_listed(product, now)

  not @listed_prices(product, now).is_empty() or @labels.any((_, known) => known.product == product)
}

// A product only moves to a name that isn't in use, so a rename never merges two.
spec fn Shop.rename_refusal(self, old_name: Str, new_name: Str, now: Moment) -> Refusal? {
  if not @is_product_listed(old_name, now) { return :no_such_product }
  if @is_product_listed(new_name, now) { :product_exists } else { none }
}

// Whether a map by product has the old name's entry under the new name, and is otherwise the same.
spec fn is_moved<V>(
  after: Map<Text, V>,
  before: Map<Text, V>,
  old_name: Str,
  new_name: Str,
) -> Bool {
  not after.has(old_name)
    and identical(after.get(new_name), before.get(old_name))
    and every other: Text {
      other == old_name or other == new_name or identical(after.get(other), before.get(other))
    }
}

spec fn Shop.has_renamed_line(self, before: Shop, name: Str, old_name: Str, new_name: Str) -> Bool {
  was = before.promotions.get(name) else return not @promotions.has(name)
  @promotions.get(name) is some(promotion)
    and promotion.window == was.window
    and is_moved(promotion.amounts, was.amounts, old_name, new_name)
}

spec fn Shop.has_renamed_label(
  self,
  before: Shop,
  name: Str,
  old_name: Str,
  new_name: Str,
) -> Bool {
  was = before.labels.get(name) else return not @labels.has(name)
  product: Str = if was.product == old_name { new_name } else { was.product }
  @records(name, product, was.shown, was.awaited, was.service)
}

// Whether this is `before` with a product's prices, promotion lines and labels under its new name.
spec fn Shop.is_renamed(self, before: Shop, old_name: Str, new_name: Str) -> Bool {
  is_moved(@schedules, before.schedules, old_name, new_name)
    and every name: Text { @has_renamed_line(before, name, old_name, new_name) }
    and every name: Text { @has_renamed_label(before, name, old_name, new_name) }
}

// No shopper can tell: each label should show what it would have, and is due a push just when it
// would have been.
spec fn Shop.is_same_to_labels(self, before: Shop) -> Bool {
  every name, was in before.labels {
    every at: Moment {
      @labels.get(name) is some(known)
        and @right_for_label(known, at) == before.right_for_label(was, at)
        and @was_told(name, at) == before.was_told(name, at)
    }
  }
}

fn Shop.rename(edit self, old_name: Str, new_name: Str, now: Moment) fails Refusal {
  claim if fails { identical(self, old self) }
  claim if (old self).rename_refusal(old_name, new_name, now) is some(reason) {
    fails reason
  } else {
    succeeds and @is_renamed(old self, old_name, new_name)
  }

  claim @is_same_to_labels(old self)
  claim if (old self).has_whole_promotions() { @has_whole_promotions() }

  if not @is_in_use(old_name, now) { fail Refusal.no_such_product }
  if @is_in_use(new_name, now) { fail Refusal.product_exists }

  move_entry(edit @schedules, old_name, new_name)
  for _, edit promotion in @promotions {
    invariant every name: Text {
      if _rest.has(name) {
        identical(@promotions.get(name), (old @promotions).get(name))
      } else {
        @has_renamed_line(old self, name, old_name, new_name)
      }
    }

    move_entry(edit promotion.amounts, old_name, new_name)
  }

  for _, edit known in @labels {
    invariant every name: Text {
      if _rest.has(name) {
        @labels.get(name) == (old @labels).get(name)
      } else {
        @has_renamed_label(old self, name, old_name, new_name)
      }
    }

    if known.product == old_name { known.rename_product(new_name) }
  }
}

// A name that isn't in use can still have entries from promotions that have ended. Those were some
// other product's, so they go even if there's nothing to move.
fn move_entry<V>(edit by_product: Map<Text, V>, old_name: Str, new_name: Str) {
  _ = by_product.swap_remove(new_name)
  if by_product.swap_remove(old_name) is some(moved) { by_product[new_name] = moved }
}
