// A named set of prices that share one window, and are loaded and withdrawn together.
import ./schedule { Amount, Price, Window }

// It has to end, or SET would forget its prices one by one, as it does old regular prices.
pub data Promotion {
  window: Window,
  amounts: Map<Text, Amount>,  // By product. A load has them in the order of its lines.
} where window.until is not none

pub fn Promotion.price(self, name: Str, amount: Amount) -> Price {
  Price { amount, window: @window, promotion: name }
}
