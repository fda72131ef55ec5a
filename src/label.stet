// What the server knows about one shelf label.
import bytes { Bytes }
import ./schedule { Display }

pub data Push { number: Int, display: Display }

// A label that staff have removed is due a blank, and then waits to acknowledge it.
pub type Service = in_service | blank_due | blank_sent

pub type Label {
  pub readonly product: Text,
  // What it last reported or acknowledged, or none if that isn't known.
  pub readonly shown: Display? = none,
  // The latest push, until it's acknowledged. It replaces any earlier one.
  pub readonly awaited: Push? = none,
  pub readonly service: Service = :in_service,
}

pub Label is Bytes

pub fn Label.new(product: Str) -> Label { Label { product } }

pub fn Label.is_removed(self) -> Bool { @service is not :in_service }

pub fn Label.assign(edit self, product: Str) {
  @product = product
  @service = :in_service
}

// Unlike `assign`, this leaves a removed label out of service.
pub fn Label.rename_product(edit self, product: Str) { @product = product }

pub fn Label.remove(edit self) {
  if @service is :in_service { @service = :blank_due }
}

// A report doesn't confirm a push, since only an acknowledgment can.
pub fn Label.report(edit self, shown: Display?) { @shown = shown }

pub fn Label.await_acknowledgment(edit self, push: Push) {
  @awaited = push
  if @service is :blank_due { @service = :blank_sent }
}

pub fn Label.acknowledge(edit self, number: Int) {
  claim if old @awaited is some(push) and push.number == number {
    @awaited is none and @shown == push.display and @product == old @product
  } else {
    self == old self
  }

  if @awaited is some(push) and push.number == number {
    @shown = push.display
    @awaited = none
  }
}

// Returns whether the label would be wrong even after it took its latest push, or has been removed
// since that push.
pub fn Label.needs_push(self, wanted: Display) -> Bool {
  if @service is :blank_due { return true }
  if @awaited is some(push) { push.display != wanted } else { @shown != wanted }
}

pub table Status | word: Str {
  current        | "current"
  unheard        | "unheard"
  unacknowledged | "unacknowledged"
  out_of_date    | "out_of_date"
  both           | "unacknowledged,out_of_date"
  removed        | "removed"
}

// A label that's owed a push may have been sent one that isn't on record, so it's never current.
// Nor is one that hasn't been heard from since the server started.
pub fn Label.status(self, wanted: Display, is_owed: Bool, is_heard: Bool) -> Status {
  claim if result is :current | :unheard { (result is :current) == is_heard }
  claim (result is :removed) == (@service is not :in_service)
  claim if @service is :in_service { (result is :out_of_date | :both) == (@shown != wanted) }
  claim if @service is :in_service {
    (result is :unacknowledged | :both) == (@awaited is not none or (is_owed and @shown == wanted))
  }

  if @is_removed() { return :removed }
  if @shown != wanted {
    return if @awaited is none { :out_of_date } else { :both }
  }

  if @awaited is not none or is_owed { return :unacknowledged }
  if is_heard { :current } else { :unheard }
}
