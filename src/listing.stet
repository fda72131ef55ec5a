// Answers a listing in full, or with just `ERR unavailable` if there's no memory for it. Three
// things keep a listing from costing more than that:
// - It's made in a task of its own. When memory is short, the runtime stops a task that needs much
//   of it, and the connection outlives that one.
// - Long listings take turns, since the runtime doesn't limit the rows that the engine makes.
// - The engine drops a long listing's rows if there's no room to hand them over.
import runtime
import tasks
import server/slots
import ./engine
import ./reply
import ./shop { ListingQuery, Rows }
import ./unsaved { Board }

// Rows are held three times over before they're text: as the engine made them, as the listing's
// task got them, and sorted.
const copies_of_the_rows = 3

// Roughly the bytes that one row takes, apart from the characters of its names.
const label_row_size = 100
const promotion_row_size = 64

pub type Listing =
  | schedule(product: Text, now: Moment)
  | promotions(now: Moment)
  | promotion(name: Text, now: Moment)
  | all_labels
  | labels_behind

// Only a schedule is always short.
fn Listing.may_be_long(self) -> Bool { self is not :schedule(_, _) }

// A query about labels is large itself, so it isn't made until the listing has its turn and task.
fn Listing.query(self) -> ListingQuery {
  match self {
    :schedule(product, now) => :schedule(product, now)
    :promotions(now) => :promotions(now)
    :promotion(name, now) => :promotion(name, now)
    :all_labels => :all_labels(Board.read_all(), Clock.now())
    :labels_behind => :labels_behind(Board.read_all(), Clock.now())
  }
}

pub fn answer(listing: Listing) -> Text {
  if not listing.may_be_long() { return make_in_own_task(listing, max_bytes: none) }

  slots.run_when_free("listing", () => 1, forever, () => {
    make_in_own_task(listing, max_bytes: free_memory() / copies_of_the_rows)
  }) else reply.unavailable
}

fn make_in_own_task(listing: Listing, max_bytes: Int?) -> Text {
  tasks.isolated(() => {
    rows = engine.rows(listing.query(), max_bytes) else return reply.unavailable
    reply.for_rows(rows)
  }) catch tasks.StopReport(_) {
    reply.unavailable
  }
}

fn free_memory() -> Int {
  (runtime.read(:memory_limit) else Int.max_value()) - (runtime.read(:memory) else 0)
}

// The engine calls this before it hands the rows over.
pub fn if_it_fits(take rows: Rows, max_bytes: Int?) -> Rows? {
  if max_bytes is some(limit) and memory_for(rows) > limit { none } else { rows }
}

// Estimates the bytes that rows take. Those that have a bound, as a flyer's do, aren't counted.
pub fn memory_for(rows: Rows) -> Int {
  match rows {
    :labels(labels) => labels.sum(row => label_row_size + row.name.size + row.product.size)
    :promotions(promotions) => promotions.sum(row => promotion_row_size + row.name.size)
    :prices(_) | :products(_) | :no_such_promotion => 0
  }
}
