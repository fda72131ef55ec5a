// Handles one staff connection: it reads each line, runs it and sends the reply.
import error
import net
import runtime
import tasks
import server/auth_throttle
import server/config
import server/listener
import server/slots
import server/state_machine
import ./backlog { Owed }
import ./change
import ./flyer { BadLine }
import ./reply { unavailable }
import ./request { Request, max_line_size }
import ./roll_call { RollCall }
import ./schedule { EditError }
import ./shop { Engine, Query, Refusal, Unsaved }
import ./words { BadWord }

const sign_in_timeout = 10s

pub const options: listener.Options = listener.Options {
  max_connections: 100,
  files_per_connection: 0,
  idle_timeout: 10m,
  request_read_timeout: 1m,
  shutdown_timeout: 4s,
}

fn unsaved() -> Unsaved { Unsaved { owed: Owed.labels(), heard: RollCall.heard() } }

pub fn handle_connection(edit connection: listener.Connection, tokens: config.Tokens) {
  // Nothing is read or changed for a client without a staff token.
  claim before state_machine.execute(_, _) {
    auth_throttle.verify_token_text(tokens: tokens) returned :valid(_)
  }

  claim before state_machine.look_up(_, _) {
    auth_throttle.verify_token_text(tokens: tokens) returned :valid(_)
  }

  connection.mark_idle()
  greeting =
    tasks.limit_waits(sign_in_timeout, () => connection.read_line(max_line_size)).utf8_lossy()
  ["AUTH", token] = greeting.words().list() else return connection.send("ERR denied\n")
  match auth_throttle.verify_token_text(connection.socket, token, tokens) {
    :valid(_) => connection.send("OK\n")
    :invalid => return connection.send("ERR denied\n")
    :try_later => return connection.send("ERR busy\n")
  }

  loop {
    connection.mark_idle()
    parsed = request.read(edit connection) catch e {
      match e {
        BadWord(reason) => connection.send("ERR {reason.name}\n")
        EditError(reason) => connection.send("ERR {reason.name}\n")
        BadLine(bad) => connection.send("ERR {bad.fault.name} {bad.number}\n")
        listener.EndReason(reason) => fail reason
      }

      continue
    }

    // This closes the connection, since the client may be speaking some other protocol.
    asked = parsed else return connection.send("ERR bad_command\n")
    connection.send(reply_to(asked))
  }
}

fn reply_to(asked: Request) -> Text {
  run(asked) catch e {
    match e {
      Refusal(refusal) => reply.for_refusal(refusal)
      error.Error(failure) => reply.for_failure(failure)
    }
  }
}

fn run(asked: Request) -> Text {
  match asked {
    :change(command) => {
      change.save(command)
      "OK\n"
    }
    :ask(query) if query is :price(_, _) => answer(query)
    :ask(query) if query is :schedule(_, _) => list(() => query)
    :ask(query) => list_in_turn(() => query)
    :all_labels => list_in_turn(() => :all_labels(unsaved(), Clock.now()))
    :labels_behind => list_in_turn(() => :labels_behind(unsaved(), Clock.now()))
  }
}

fn answer(take query: Query) -> Text { reply.for_finding(state_machine.look_up(Engine, query)) }

// When memory is short, the runtime stops a task that needs much of it. So a listing is made in a
// task of its own, and the connection outlives that.
fn list(make_query: concurrent fn() -> Query) -> Text {
  tasks.isolated(() => answer(make_query())) catch tasks.StopReport(_) { unavailable }
}

// The runtime doesn't limit the memory that the engine's findings take. So long ones are made one
// at a time, and only handed over if there's room to copy and sort them too.
fn list_in_turn(make_query: concurrent fn() -> Query) -> Text {
  slots.run_when_free("listing", () => 1, forever, () => {
    room = (runtime.read(:memory_limit) else Int.max_value()) - (runtime.read(:memory) else 0)
    list(() => :within(room / 3, make_query()))
  }) else unavailable
}

// The listener calls this whenever a connection ends, unless handle_connection returned normally.
pub fn send_goodbye(socket: net.Conn, reason: listener.EndReason) {
  match reason {
    :full => _ = Net.write(socket, "ERR busy\n")
    :too_long => _ = Net.write(socket, "ERR too_long\n")
    :draining | :idle | :stopped(_) | :closed | :aborted => {}
  }
}
