// Handles one staff connection: it reads each line, runs it and sends the reply.
import error
import net
import tasks
import server/auth_throttle
import server/config
import server/listener
import server/state_machine
import ./change
import ./engine
import ./flyer { BadLine }
import ./listing
import ./reply
import ./request { Request, max_line_size }
import ./schedule { EditError }
import ./shop { Refusal }
import ./words { BadWord }

const sign_in_timeout = 10s

pub const options: listener.Options = listener.Options {
  max_connections: 100,
  files_per_connection: 0,
  idle_timeout: 10m,
  request_read_timeout: 1m,
  shutdown_timeout: 4s,
}

pub fn handle_connection(edit connection: listener.Connection, tokens: config.Tokens) {
  // Nothing is read or changed for a client without a staff token.
  claim before state_machine.execute(_, _) {
    auth_throttle.verify_token_text(tokens: tokens) returned :valid(_)
  }

  claim before state_machine.look_up(_, _) {
    auth_throttle.verify_token_text(tokens: tokens) returned :valid(_)
  }

  connection.mark_idle()
  greeting =
    tasks.limit_waits(sign_in_timeout, () => connection.read_line(max_line_size)).utf8_lossy()
  ["AUTH", token] = greeting.words().list() else return connection.send("ERR denied\n")
  match auth_throttle.verify_token_text(connection.socket, token, tokens) {
    :valid(_) => connection.send("OK\n")
    :invalid => return connection.send("ERR denied\n")
    :try_later => return connection.send("ERR busy\n")
  }

  loop {
    connection.mark_idle()
    parsed = request.read(edit connection) catch e {
      match e {
        BadWord(reason) => connection.send("ERR {reason.name}\n")
        EditError(reason) => connection.send("ERR {reason.name}\n")
        BadLine(bad) => connection.send("ERR {bad.fault.name} {bad.number}\n")
        listener.EndReason(reason) => fail reason
      }

      continue
    }

    // This closes the connection, since the client may be speaking some other protocol.
    asked = parsed else return connection.send("ERR bad_command\n")
    connection.send(reply_to(asked))
  }
}

fn reply_to(asked: Request) -> Text {
  run(asked) catch e {
    match e {
      Refusal(refusal) => reply.for_refusal(refusal)
      error.Error(failure) => reply.for_failure(failure)
    }
  }
}

fn run(asked: Request) -> Text {
  match asked {
    :change(command) => {
      change.save(command)
      "OK\n"
    }
    :price(product, at) => reply.for_price(engine.price(product, at))
    :list(wanted) => listing.answer(wanted)
  }
}

// The listener calls this whenever a connection ends, unless handle_connection returned normally.
pub fn send_goodbye(socket: net.Conn, reason: listener.EndReason) {
  match reason {
    :full => _ = Net.write(socket, "ERR busy\n")
    :too_long => _ = Net.write(socket, "ERR too_long\n")
    :draining | :idle | :stopped(_) | :closed | :aborted => {}
  }
}
