// A sweep takes away every promotion that has ended. The two here have the same effect, and differ
// only in how they find the schedules to sweep, since one has to be quick and the other frugal.
part of shop

spec fn Shop.swept_prices(self, product: Str, now: Moment) -> [Price] {
  @prices_of(product).filter(price => price.promotion is none or not is_over(price.window, now))
}

spec fn Shop.has_just_running_promotions(self, before: Shop, now: Moment) -> Bool {
  every name: Text { identical(@promotions.get(name), before.running(name, now)) }
}

// Whether this has just `before`'s promotions and prices, less those of promotions that have ended.
spec fn Shop.is_swept(self, before: Shop, now: Moment) -> Bool {
  @has_just_running_promotions(before, now)
    and every product: Text { @prices_of(product) == before.swept_prices(product, now) }
}

// This runs at each load and withdrawal, so it lists the ended promotions' products and visits just
// those. Its time doesn't grow with the number of products in the store.
fn Shop.sweep_their_products(edit self, now: Moment) {
  claim @has_just_running_promotions(old self, now)
  claim if (old self).has_whole_promotions() {
    @is_swept(old self, now) and @has_whole_promotions()
  }

  var products = Set<Text>()
  for _, promotion in @promotions {
    invariant every done, ended in @promotions {
      if not _rest.has(done) and is_over(ended.window, now) {
        every product, _ in ended.amounts { products.has(product) }
      }
    }

    if promotion.window.has_ended(now) { products.extend(promotion.amounts.keys()) }
  }

  prove if @has_whole_promotions() {
    every product: Text {
      products.has(product) or every price in @prices_of(product) {
        price.promotion is none or not is_over(price.window, now)
      }
    }
  }

  for product in products {
    invariant every other: Text {
      @prices_of(other)
        == if products.has(other) and not _rest.has(other) {
          (old self).swept_prices(other, now)
        } else {
          (old self).prices_of(other)
        }
    }

    edit edited = @schedules.get(product) else panic("a promotion's products have its prices")
    edited.sweep(now)
    if edited.prices.is_empty() { @schedules.swap_remove(product) }
  }

  @promotions.retain((_, promotion) => not promotion.window.has_ended(now))
}

// This runs when memory is short, and there may be no room for such a list. It also frees the room
// that the maps have to spare.
fn Shop.sweep_all_products(edit self, now: Moment) {
  claim @is_swept(old self, now)
  claim if (old self).has_whole_promotions() { @has_whole_promotions() }

  for _, edit edited in @schedules { edited.sweep(now) }

  @schedules.retain((_, left) => not left.prices.is_empty())
  @promotions.retain((_, promotion) => not promotion.window.has_ended(now))
  @schedules.shrink_to_fit()
  @promotions.shrink_to_fit()
}
