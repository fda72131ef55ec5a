// The one loop that holds every label's connection. Each round reads what has arrived, saves it all
// with one wait for the disk, and then sends the pushes.
import conns { Conns }
import net
import tasks
import server/config
import server/state_machine
import ./badge { Badge }
import ./engine { Engine, Finding, Query }
import ./label { Push }
import ./link { Link }
import ./places { Places }
import ./schedule { Display }
import ./shop { Answer, Command, Refusal, Shop }
import ./unsaved { Board }

const hello_timeout = 10s
const max_accepts_per_round = 256

type Call = state_machine.Call<Command, Query>
type Reply = state_machine.Reply<Answer, Refusal, Finding>
type SessionId = distinct Int

type Session {
  socket: net.ConnId,
  opened: MonotonicTime,
  link: Link = Link.new(),
  badge: Badge? = none,  // This is none until its HELLO has been accepted.
}
  claim if @badge is some(held) { held.socket == @socket } else { @link.last_sent is none }

// A command about a label, and the connection that gets its answer.
type Order { label: Text, session: SessionId?, command: Command }
  claim @command is :reconnect(name, _, _) | :push(name, _) | :acknowledge(name, _)
    and name == @label

// The work that one round has collected, in the order in which it's done.
type Round {
  began: Moment,  // Its pushes are worked out for this moment.
  orders: List<Order> = [],
  pings: List<SessionId> = [],
  endings: List<SessionId> = [],
}

type Hub {
  connections: Conns<SessionId>,
  places: Places,
  sessions: Map<SessionId, Session> = Map(),
  online: Map<Text, SessionId> = Map(),  // By label.
  // The labels whose records may not match what they were last sent. Each is owed a recorded push,
  // even if it has gone offline, since that puts it on the staff's list.
  owed: Set<Text> = Set(),
  session_count: Int = 0,
  last_tick: Moment? = none,
  // Labels aren't told why they're turned away, so the latest reason is logged at each tick.
  last_rejection: LogLine? = none,
}
  claim every id, _ in @sessions { Int(id) <= @session_count }
  claim every name, id in @online { @is_signed_in_as(id, name) }
  claim every method {
    every order: Order {
      if (old self).is_addressed(order) { @is_addressed(order) }
    }
  }
  claim every method except [finish, settle, dismiss] {
    every name in old @owed { @owed.has(name) }
  }

spec fn Hub.is_signed_in_as(self, id: SessionId, name: Str) -> Bool {
  @sessions.get(id)?.badge is some(held) and held.label == name
}

// Whether an order's answer would go to a connection of its own label, or else nowhere.
spec fn Hub.is_addressed(self, order: Order) -> Bool {
  id = order.session else return true
  Int(id) <= @session_count and (@is_signed_in_as(id, order.label) or not @sessions.has(id))
}

spec fn Hub.is_open(self, order: Order) -> Bool { order.session is some(id) and @sessions.has(id) }

spec fn Hub.are_addressed(self, orders: [Order]) -> Bool {
  every order in orders { @is_addressed(order) }
}

spec fn Hub.has_queued_push(self, round: Round, name: Str) -> Bool {
  round.orders.any(order => {
    order.command == :push(name, round.began) and order.session == @online.get(name)
  })
}

spec fn are_pushes_written() -> Bool {
  after Conns.send returned _ { Conns.wait_and_accept called }
}

fn Hub.new(max_connections: Size) -> Hub {
  limits = conns.Limits {
    max_connections,
    max_unsent_bytes: 4096,
    idle_timeout: 10m,
    write_timeout: 1m,
  }

  Hub { connections: Conns<SessionId>.new(limits), places: Places(max_connections) }
}

// Serves labels until the task is canceled.
pub fn run(door: net.ConnId, tokens: config.Tokens, max_connections: Size) {
  // Everything that's written to a label goes through its Link.
  claim never uses Net.write except [Conns.add, Conns.wait_and_accept]
  claim never uses Conns.send except [Hub.send]
  claim never uses Hub.send except [Hub.show, Hub.pong]
  claim never uses Link.show except [Hub.show]

  // A push is checked against the clock as it's queued, so it mustn't then sit through a wait for
  // the disk. It's `wait_and_accept` that writes it.
  claim before state_machine.call_all(_, _) { are_pushes_written() }
  claim before state_machine.look_up(_, _) { are_pushes_written() }

  // That call writes nothing while an event is pending, and an abort makes one. So connections are
  // only aborted while events are being handled.
  claim never uses Conns.abort except [Hub.handle]

  var hub = Hub.new(max_connections)
  while not tasks.is_canceled() {
    // This call is what writes the last round's pushes, so it's made even if a tick is due.
    patience = hub.time_to_tick(Clock.now())
    tasks.limit_waits(patience, () => hub.connections.wait_and_accept([door]))

    round = hub.collect(tokens)
    hub.places.log_if_full()
    hub.finish(round)
  }
}

// Begins a round, with the work of any tick that's due and of the events that have come.
fn Hub.collect(edit self, tokens: config.Tokens) -> Round {
  claim @are_addressed(result.orders)

  var round = Round { began: Clock.now() }, overdue = List<SessionId>()
  if @time_to_tick(round.began) == 0s {
    overdue = @overdue_sessions()
    @tick(edit round)
  }

  while @connections.next() is some(event) {
    invariant @are_addressed(round.orders)

    @handle(take event, tokens, edit round)
  }

  // Any whose HELLO was among those events was in time after all.
  round.endings.extend(overdue.filter(id => @sessions.get(id)?.badge is none))
  round
}

// Returns the sessions whose time to sign in is up. One with unread input is spared, since after a
// wait for the disk that may be a HELLO that came in time.
fn Hub.overdue_sessions(self) -> List<SessionId> {
  cutoff = Clock.monotonic() - hello_timeout
  var overdue = List<SessionId>()
  for id, session in @sessions {
    if session.badge is none and session.opened <= cutoff {
      if Net.peek(session.socket) is not :has_input { overdue.push(id) }
    }
  }

  overdue
}

fn Hub.time_to_tick(self, now: Moment) -> Duration {
  this_second = now.round_down(1s)
  if @last_tick == this_second { this_second + 1s - now } else { 0s }
}

// This runs at the start of each second, which is when prices change.
fn Hub.tick(edit self, edit round: Round) {
  @last_tick = round.began.round_down(1s)
  if @last_rejection.take() is some(reason) { Log.line("a label was turned away: {reason}") }
  @queue_pushes(edit round)
}

// Comparing every connected label with its schedule takes the place of timers and of notices from
// staff, so there's nothing to miss when the clock jumps or an edit's connection dies.
fn Hub.queue_pushes(edit self, edit round: Round) {
  // Every connected label is asked about, and each that's due or owed gets a push.
  claim state_machine.look_up called or (@online.is_empty() and @owed.is_empty())
  claim every state_machine.look_up<Shop, Command, Query>(_, query) returned _ {
    query == :due_labels(@online.keys(), round.began)
  }

  claim every state_machine.look_up<Shop, Command, Query, Answer, Refusal, Finding> returned finding {
    if finding is :due_labels(due) {
      every name in due { @owed.has(name) }
        and every name in @owed { @has_queued_push(round, name) }
    }
  }

  claim if (old self).are_addressed(old round.orders) { @are_addressed(round.orders) }

  if @online.is_empty() and @owed.is_empty() { return }

  // The engine logs its own failures, and the next tick asks again.
  due = engine.due_labels(@online.keys(), round.began) catch _ { return }
  @owed.extend(due)
  for label in @owed {
    round.orders.push(Order {
      label,
      session: @online.get(label),
      command: :push(label, round.began),
    })
  }
}

// ## Reading

fn Hub.handle(
  edit self,
  take event: conns.Event<SessionId>,
  tokens: config.Tokens,
  edit round: Round,
) {
  claim if (old self).are_addressed(old round.orders) { @are_addressed(round.orders) }

  match take event {
    :accepted(socket, door) => {
      @open(take socket)
      @accept_waiting(door)
    }
    :data(id, bytes) => {
      @read(id, bytes, tokens, edit round) catch reason {
        @last_rejection = "{reason}"
        round.endings.push(id)
      }
    }
    :read_closed(id) => round.endings.push(id)
    :closed(id, _) => {
      @places.free_one()
      round.endings.push(id)
    }
    :writable(_) => {}  // A connection whose buffer fills is ended.
  }
}

fn Hub.open(edit self, take socket: net.Conn) {
  @session_count += 1
  id = SessionId(@session_count)
  session = Session { socket: socket.id(), opened: Clock.monotonic() }
  if @connections.add(id, take socket) {
    @places.take_one()
    @sessions[id] = session
  } else {
    @last_rejection = "there was no room for it"
  }
}

// Each wait visits every connection but accepts only one, which is too slow when all the labels
// come back after a restart.
fn Hub.accept_waiting(edit self, door: net.ConnId) {
  tasks.limit_waits(1ms, () => {
    for _ in 0..min(max_accepts_per_round, @places.free) {
      :ok(socket) = Net.accept(door) else return
      @open(take socket)
    }
  })
}

type Rejection = bad_token | out_of_turn | has_newer_connection

// Whether every session but this one is as it was, unless it was an earlier connection of the label
// that this one has signed in as, and has ended.
spec fn Hub.keeps_other_sessions(self, before: Hub, id: SessionId) -> Bool {
  every other: SessionId {
    other == id
      or @sessions.get(other) == before.sessions.get(other)
      or (Int(other) < Int(id)
        and not @sessions.has(other)
        and @sessions.get(id)?.badge is some(held)
        and before.is_signed_in_as(other, held.label))
  }
}

// Whether each label that was online still is, on the same connection or a later one.
spec fn Hub.keeps_labels_online(self, before: Hub) -> Bool {
  every name, was in before.online {
    @online.get(name) is some(current) and Int(was) <= Int(current)
  }
}

fn Hub.read(edit self, id: SessionId, bytes: [u8], tokens: config.Tokens, edit round: Round) {
  // Until a connection's token is accepted, nothing that it sends is saved or answered, or disturbs
  // another connection.
  claim if @sessions.get(id)?.badge is none {
    identical(round, old round) and identical(self, Hub { ..old self, sessions: @sessions })
  }

  // After that, it can only speak for its own label, and is corrected as of this round.
  claim every order in round.orders {
    (old round.orders).has(order)
      or (order.session == id
        and @is_signed_in_as(id, order.label)
        and (order.command is :acknowledge(_, _)
          or (order.command is :reconnect(_, _, now) and now == round.began)))
  }

  // A label's connection only gives way to one that was opened later, whichever is read first.
  claim before Conns<SessionId>.abort(_, other) { Int(other) < Int(id) }
  claim @keeps_other_sessions(old self, id) and @keeps_labels_online(old self)

  // A label only counts as heard once it acknowledges a push that this connection was sent.
  claim before Board.mark_heard(name) {
    last Link.acknowledge returned true and (old self).is_signed_in_as(id, name)
  }

  // However much it sends at once, that costs at most one small command.
  claim round.orders.size <= old round.orders.size + 1
  claim every order in round.orders { (old round.orders).has(order) or order.label.size <= 64 }

  claim if (old self).are_addressed(old round.orders) { @are_addressed(round.orders) }

  edit reader = @sessions.get(id) else return
  for line in reader.link.receive(bytes) {
    invariant @sessions.has(id)
    invariant @keeps_other_sessions(old self, id) and @keeps_labels_online(old self)
    invariant round.orders.size == old round.orders.size
      or (round.orders.size == old round.orders.size + 1
        and @sessions[id].badge is not none
        and @sessions[id].link.awaited is none)
    invariant @sessions[id].link.awaited is none
      or @sessions[id].badge == (old @sessions).get(id)?.badge

    edit session = @sessions[id]
    match (line, session.badge) {
      (:hello(name, token, shown), none) => {
        issued = badge.issue(session.socket, name, token, tokens) else fail Rejection.bad_token
        @sign_in(id, issued)
        command = Command.reconnect(name, shown, round.began)
        round.orders.push(Order { label: name, session: id, command })
      }
      (:acknowledge(number), some(Badge { label: name, .. })) => {
        if not session.link.acknowledge(number) { continue }

        // This needn't wait for the disk, since its record awaits the push until then.
        Board.mark_heard(name)
        round.orders.push(Order { label: name, session: id, command: :acknowledge(name, number) })
      }
      (:ping, some(_)) => round.pings.push(id)
      (:hello(_, _, _), some(_)) | (:acknowledge(_) | :ping, none) => fail Rejection.out_of_turn
      (:bad_input(reason), _) => fail reason
    }
  }
}

// Makes this its label's connection, in place of any other. The old one may look open long after
// the label has dropped it, and its HELLO may even be read after the new one's.
fn Hub.sign_in(edit self, id: SessionId, take issued: Badge) fails Rejection {
  proved require @sessions.get(id) is some(session)
    and session.badge is none
    and session.socket == issued.socket

  claim if fails { identical(self, old self) }
  claim if succeeds {
    @sessions.get(id) == Session { ..(old @sessions)[id], badge: issued }
  }

  claim @keeps_other_sessions(old self, id) and @keeps_labels_online(old self)

  rival = @online.get(issued.label)
  if rival is some(other) and Int(id) < Int(other) { fail Rejection.has_newer_connection }
  @online[issued.label] = id
  @sessions[id].badge = issued
  if rival is some(other) { @abort(other) }
}

// ## Saving and sending

fn Hub.finish(edit self, round: Round) {
  proved require @are_addressed(round.orders)

  // Each order is settled with its own reply.
  claim before Hub.settle(_, order, reply, as_of) {
    as_of == round.began
      and last save(saved) returned replies
      and identical(saved, round.orders)
      and any index in 0..replies.size {
        round.orders.get(index) == order and identical(replies[index], reply)
      }
  }

  // What's shown in place of an unsaved push was looked up for the moment that it's checked
  // against.
  claim before Hub.show_fallback(_, fallback) {
    last look_up_displays(now: fallback.as_of) returned fallback.displays
  }

  // By the end of each round, staff can see which labels are owed a push.
  claim last Board.post_owed(names) returned _ and names == @owed.keys()

  replies = save(round.orders)

  // This may wait for the disk too, so it comes before anything is queued.
  fallback = look_up_fallback(round.orders, replies)

  for index, reply in replies {
    invariant @are_addressed(round.orders)

    @settle(round.orders[index], reply, round.began)
  }

  @show_fallback(fallback)
  for id in round.pings { @pong(id) }
  for id in round.endings { @end(id) }

  Board.post_owed(@owed.keys())
}

fn save(orders: [Order]) -> List<Reply> {
  // Nothing that a label sends can edit a schedule, or assign or remove a label.
  claim before state_machine.call_all<Shop, Command, Query>(_, calls) {
    every call in calls {
      call is :execute(:reconnect(_, _, _) | :push(_, _) | :acknowledge(_, _))
    }
  }

  // The orders are run in turn, and their replies are passed on as they are.
  claim orders.is_empty()
    or any state_machine.call_all<Shop, Command, Query, Answer, Refusal, Finding>(
      _, calls,
    ) returned replies {
      identical(calls, orders.map(order => Call.execute(order.command)))
        and identical(result, replies)
    }

  if orders.is_empty() { return [] }
  state_machine.call_all(Engine, orders.map(order => Call.execute(order.command)))
}

// Acts on what became of one order.
fn Hub.settle(edit self, order: Order, reply: Reply, as_of: Moment) {
  proved require @is_addressed(order)

  // A label is owed a push if its order wasn't saved, or if it was sent something else instead.
  claim if reply is :failed(_) { @owed.has(order.label) }
  claim if reply is :answered(:pushed(push)) and (old self).is_open(order) {
    Link.show returned :show(push) or @owed.has(order.label)
  }

  // It stays owed until a push has been saved, or it turns out not to be assigned.
  claim every name in old @owed {
    @owed.has(name) or (name == order.label and reply is :answered(:pushed(_)) | :refused(_))
  }

  // A removed label is disconnected once it has acknowledged its blank.
  claim if reply is :answered(:forgotten) { not @is_open(order) }

  match reply {
    :answered(:pushed(push)) => {
      @owed.swap_remove(order.label)
      @show(order, push, as_of)
    }
    :answered(:done) => {}
    :answered(:forgotten) => if order.session is some(id) { @end(id) }
    :refused(_) => @dismiss(order, as_of)
    :failed(_) => @owed.add(order.label)
    :looked_up(_) => panic("no query was made")
  }
}

// Blanks and disconnects a label that the shop doesn't have.
fn Hub.dismiss(edit self, order: Order, now: Moment) {
  proved require @is_addressed(order)

  @owed.swap_remove(order.label)
  id = order.session else return
  @last_rejection = "it isn't assigned to a product"
  @show(order, link.unrecorded_blank, now)
  @end(id)
}

// Keeps the shelves right while nothing can be saved, as when the disk is full. The labels whose
// orders failed are sent their displays with no number.
type Fallback {
  orders: List<Order>,
  displays: List<Display>?,  // One for each order, or none if the schedules can't be read either.
  as_of: Moment,
}

fn look_up_fallback(orders: [Order], replies: [Reply]) -> Fallback {
  claim every order in result.orders { orders.has(order) }

  var failed = List<Order>()
  for index, reply in replies {
    if reply is :failed(_) and orders[index].session is not none { failed.push(orders[index]) }
  }

  now = Clock.now()
  displays = look_up_displays(failed.map(order => order.label), now)
  Fallback { orders: failed, displays, as_of: now }
}

fn look_up_displays(labels: [Text], now: Moment) -> List<Display>? {
  if labels.is_empty() { return [] }
  engine.label_displays(labels, now) catch _ { none }
}

fn Hub.show_fallback(edit self, fallback: Fallback) {
  proved require @are_addressed(fallback.orders)

  // Such a push has no number that could be confirmed, and is checked against its own moment.
  claim before Hub.show(_, _, push, as_of) { push.number == 0 and as_of == fallback.as_of }

  // A shutdown cancels the query, and that's no reason to blank a label.
  if tasks.is_canceled() { return }

  for index, order in fallback.orders {
    invariant @are_addressed(fallback.orders)

    id = order.session else continue
    last_sent = (@sessions.get(id) else continue).link.last_sent

    // If the schedules can't be read, a label keeps what this connection last gave it, until that
    // runs out. One that has just connected could be showing anything, so it's blanked.
    display = fallback.displays?.get(index) else last_sent else Display.blank
    if display != last_sent {
      @show(order, Push { number: link.unrecorded, display }, fallback.as_of)
    }
  }
}

fn Hub.show(edit self, order: Order, push: Push, as_of: Moment) {
  proved require @is_addressed(order)

  // The message goes to the order's own label, once it has been checked against the clock.
  claim before Hub.send(hub, to, sent) {
    hub.is_signed_in_as(to, order.label)
      and last Clock.now returned now
      and last Link.show(_, push, as_of, now) returned sent
  }

  // A Link counts the label as corrected once it has made a push, so that push can't be left
  // unsent.
  claim (Link.show called) == (old self).is_open(order)
  claim (Hub.send called) == (old self).is_open(order)

  id = order.session else return
  edit session = @sessions.get(id) else return
  message = session.link.show(push, as_of, Clock.now())
  if message != :show(push) { @owed.add(order.label) }
  @send(id, message)
}

fn Hub.pong(edit self, id: SessionId) {
  claim before Hub.send(hub, to, sent) {
    sent is :pong and hub.sessions.get(to)?.link.last_sent is not none
  }

  edit session = @sessions.get(id) else return
  if session.link.pong() is some(message) { @send(id, message) }
}

fn Hub.send(edit self, id: SessionId, message: link.Message) {
  // A connection is sent nothing until its token has been accepted.
  proved require @sessions.get(id)?.badge is not none
  claim before Conns<SessionId>.send(_, to, bytes) { to == id and bytes == message.line().bytes }
  claim Conns.send called
  claim not Conns.send returned :full or not @sessions.has(id)

  // A label that misses a message has to reconnect, which corrects it.
  if @connections.send(id, message.line()) is :full { @end(id) }
}

// Closes a connection once its messages have been sent. It may have ended already.
fn Hub.end(edit self, id: SessionId) {
  session = @sessions.swap_remove(id) else return
  if session.badge?.label is some(name) and @online.get(name) == id { @online.swap_remove(name) }
  @connections.close(id)
}

// Frees a connection's place at once, where `end` would wait for the label to hang up too.
fn Hub.abort(edit self, id: SessionId) {
  @connections.abort(id)
  @end(id)
}
