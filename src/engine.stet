// The task that owns the shop, and the questions that it answers. It has one type for all of their
// findings, so each question has a function here that returns just its own.
import server/state_machine
import ./listing
import ./schedule { Display }
import ./shop { Answer, Command, ListingQuery, Refusal, Rows, Shop }

pub shared port Engine = state_machine.Machine<Shop, Command, Query, Answer, Refusal, Finding>

pub type Query =
  | price(product: Text, at: Moment)
  | rows(ListingQuery, max_bytes: Int?)
  | due_labels(labels: List<Text>, now: Moment)
  | label_displays(labels: List<Text>, now: Moment)

pub type Finding =
  | price(Display)
  | rows(Rows?)
  | due_labels(List<Text>)
  | label_displays(List<Display>)

// This is what the engine runs.
pub fn find(store: Shop, query: Query) -> Finding {
  // Each query gets the shop's own answer, in the case with the same name.
  claim match query {
    :price(product, at) => result == :price(store.product_display(product, at))
    :rows(_, _) => result is :rows(_)
    :due_labels(labels, now) => result == :due_labels(store.due_labels(labels, now))
    :label_displays(labels, now) => result == :label_displays(store.label_displays(labels, now))
  }

  // A listing's rows are all there, or else it's refused, and then only for being over its limit.
  claim if query is :rows(wanted, max_bytes) {
    whole = store.list(wanted)
    is_too_large = max_bytes is some(limit) and listing.memory_for(whole) > limit
    if is_too_large { result is :rows(none) } else { result == :rows(whole) }
  }

  match query {
    :price(product, at) => :price(store.product_display(product, at))
    :rows(wanted, max_bytes) => :rows(listing.if_it_fits(store.list(wanted), max_bytes))
    :due_labels(labels, now) => :due_labels(store.due_labels(labels, now))
    :label_displays(labels, now) => :label_displays(store.label_displays(labels, now))
  }
}

fn look_up(take query: Query) -> Finding { state_machine.look_up(Engine, query) }

const mismatch = "`find` answers each query in its own case"

pub fn price(product: Str, at: Moment) -> Display {
  :price(display) = look_up(:price(product, at)) else panic("{mismatch}")
  display
}

// Returns none if they'd take more memory than `max_bytes`.
pub fn rows(take query: ListingQuery, max_bytes: Int?) -> Rows? {
  :rows(found) = look_up(:rows(query, max_bytes)) else panic("{mismatch}")
  found
}

pub fn due_labels(take labels: List<Text>, now: Moment) -> List<Text> {
  :due_labels(due) = look_up(:due_labels(labels, now)) else panic("{mismatch}")
  due
}

pub fn label_displays(take labels: List<Text>, now: Moment) -> List<Display> {
  :label_displays(displays) = look_up(:label_displays(labels, now)) else panic("{mismatch}")
  displays
}
