// The labels' records: which product each is for, what it has been sent, and what it has confirmed.
part of shop

// ## What a label should show

spec fn Shop.right_for_label(self, known: Label, now: Moment) -> Display {
  if known.service is :in_service { @right_display(known.product, now) } else { :blank }
}

fn Shop.label_display(self, known: Label, now: Moment) -> Display {
  if known.is_removed() { :blank } else { @product_display(known.product, now) }
}

pub fn Shop.label_displays(self, names: [Text], now: Moment) -> List<Display> {
  // What labels are sent while nothing can be saved is just what a recorded push would have had.
  claim result.size == names.size and every index, name in names {
    result[index]
      == if @labels.get(name) is some(known) { @right_for_label(known, now) } else { Display.blank }
  }

  names.map(name => {
    if @labels.get(name) is some(known) { @label_display(known, now) } else { Display.blank }
  })
}

// Whether a label is on record, and the last thing that it was sent or reported is right. One
// that's removed has to have been sent something since.
spec fn Shop.was_told(self, name: Str, now: Moment) -> Bool {
  known = @labels.get(name) else return false
  latest = known.awaited?.display else known.shown
  known.service is not :blank_due and latest == @right_for_label(known, now)
}

// Returns those of these connected labels that have to be sent something.
pub fn Shop.due_labels(self, names: [Text], now: Moment) -> List<Text> {
  // A label is found due just if its display has changed, or it has been removed or forgotten.
  claim result == names.filter(name => not @was_told(name, now))

  names.filter(name => {
    known = @labels.get(name) else return true
    known.needs_push(@label_display(known, now))
  })
}

// ## Staff's commands

// Whether the label is on record with exactly these facts.
spec fn Shop.records(
  self,
  name: Str,
  product: Str,
  shown: Display?,
  awaited: Push?,
  service: Service,
) -> Bool {
  @labels.get(name) is some(known)
    and known.product == product
    and known.shown == shown
    and known.awaited == awaited
    and known.service == service
}

// Moving a label or putting it back confirms nothing, and nothing is known of a new label.
spec fn Shop.obeys_assign(self, before: Shop, name: Str, product: Str) -> Bool {
  was = before.labels.get(name)
  @records(name, product, was?.shown, was?.awaited, :in_service)
}

fn Shop.assign(edit self, name: Str, product: Str) {
  claim @obeys_assign(old self, name, product)

  @labels.get_or_insert(name, Label.new(product)).assign(product)
}

// Removing a label loses nothing that was known of it, and doing so again changes nothing.
spec fn Shop.obeys_remove(self, before: Shop, name: Str, is_taken: Bool) -> Bool {
  was = before.labels.get(name) else return not is_taken
  service = if was.service is :in_service { Service.blank_due } else { was.service }
  is_taken and @records(name, was.product, was.shown, was.awaited, service)
}

fn Shop.mark_removed(edit self, name: Str) fails Refusal {
  claim @obeys_remove(old self, name, succeeds)

  edit known = @labels.get(name) else fail Refusal.no_such_label
  known.remove()
}

fn Shop.forget(edit self, name: Str) fails Refusal {
  if @labels.swap_remove(name) is none { fail Refusal.no_such_label }
}

// ## Pushes and acknowledgments

// A push is worked out from the schedule of the label's own product, for the command's moment, and
// a removed label gets a blank. It has a higher number than all before it.
spec fn Shop.is_right_push(self, before: Shop, name: Str, now: Moment, push: Push) -> Bool {
  known = @labels.get(name) else return false
  push.display == @right_for_label(known, now)
    and before.last_push_number < push.number == @last_push_number
    and if known.service is :in_service {
      schedule.is_honest(push.display, @prices_of(known.product), now)
    }
}

spec fn service_after_push(was: Label) -> Service {
  if was.service is :in_service { :in_service } else { :blank_sent }
}

// The label gets a new push to acknowledge.
spec fn Shop.obeys_push(self, before: Shop, name: Str, now: Moment, push: Push) -> Bool {
  was = before.labels.get(name) else return false
  @records(name, was.product, was.shown, push, service_after_push(was))
    and @is_right_push(before, name, now, push)
}

fn Shop.push(edit self, name: Str, now: Moment) -> Push fails Refusal {
  claim succeeds == (old @labels).has(name)
  claim if succeeds { @obeys_push(old self, name, now, result) }

  known = @labels.get(name) else fail Refusal.no_such_label
  push = Push { number: @last_push_number + 1, display: @label_display(known, now) }
  @last_push_number = push.number
  @labels[name].await_acknowledgment(push)
  push
}

// A report is taken as it is, even if it's unknown, and the label gets a new push to acknowledge.
spec fn Shop.obeys_reconnect(
  self,
  before: Shop,
  name: Str,
  shown: Display?,
  now: Moment,
  push: Push,
) -> Bool {
  was = before.labels.get(name) else return false
  @records(name, was.product, shown, push, service_after_push(was))
    and @is_right_push(before, name, now, push)
}

fn Shop.reconnect(edit self, name: Str, shown: Display?, now: Moment) -> Push fails Refusal {
  claim if succeeds { @obeys_reconnect(old self, name, shown, now, result) }

  edit known = @labels.get(name) else fail Refusal.no_such_label
  known.report(shown)
  @push(name, now)
}

// Whether this is the number of a removed label's latest push, which is a blank.
spec fn Shop.confirms_removal(self, name: Str, number: Int) -> Bool {
  @labels.get(name) is some(known)
    and known.service is not :in_service
    and known.awaited is some(push)
    and push.number == number
    and push.display is :blank
}

// An acknowledgment confirms the latest push if it has that push's number, and otherwise nothing.
spec fn Shop.obeys_acknowledge(self, before: Shop, name: Str, number: Int, is_taken: Bool) -> Bool {
  if before.confirms_removal(name, number) {
    not @labels.has(name)
  } else if before.labels.get(name) is some(was)
      and was.awaited is some(push)
      and push.number == number {
    is_taken and @records(name, was.product, push.display, none, was.service)
  } else {
    is_taken == before.labels.has(name) and @labels.get(name) == before.labels.get(name)
  }
}

fn Shop.acknowledge(edit self, name: Str, number: Int) -> Answer fails Refusal {
  claim @obeys_acknowledge(old self, name, number, succeeds)

  edit known = @labels.get(name) else fail Refusal.no_such_label
  if known.is_removed() and known.awaited == (Push { number, display: :blank }) {
    @labels.swap_remove(name)
    return :forgotten
  }

  known.acknowledge(number)
  :done
}
