// shelf-labels --staff HOST:PORT --labels HOST:PORT [--data DIR]
//
// Pushes scheduled prices to a store's shelf labels. README.md has the protocols.
import cli
import net
import system
import tasks
import server/config
import server/listener
import server/state_machine
import ./engine { Engine }
import ./hub
import ./places
import ./shop { Shop }
import ./staff
import ./sweeper
import ./unsaved { Board, Unsaved }

// There are only three ways to run a command, and each has claims that say who may run what.
claim never uses state_machine.execute except [staff.handle_connection, sweeper.sweep]

claim never uses state_machine.call_all except [
  state_machine.execute,
  state_machine.look_up,
  hub.save,
]

// There's only one way to count a label as heard, and its claims say when.
claim never uses Board.mark_heard except [hub.Hub.read]

data Options is cli.Cli {
  staff: net.Address,   // where staff connect
  labels: net.Address,  // where labels connect
  data: cli.File?,      // the folder for the saved data (data by default)
}

fn serve(options: Options, staff_tokens: config.Tokens, label_tokens: config.Tokens) {
  label_door = net.listen(options.labels.host, options.labels.port)
  place_count = places.count_that_fit()
  Log.line("{place_count} labels fit, within the limits on open files and memory")
  has_listened = listener.serve(
    options.staff.host,
    options.staff.port,
    staff.options,
    port => Console.line(
      "staff on {options.staff.line_with_port(port)}, labels on {options.labels}"
    ),
    connection => staff.handle_connection(edit connection, staff_tokens),
    staff.send_goodbye,
    background: () => {
      _ = tasks.all(() => hub.run(label_door.id(), label_tokens, place_count), sweeper.run)
    },
  )
  if not has_listened { tasks.quit(1) }
}

// The exit code is 2 for a bad setting, 3 if the data is in use, 4 if it's damaged, and 1 for any
// other failure.
fn main() {
  system.private_file_modes()
  options = cli.read<Options>("shelf-labels")
  staff_tokens = config.tokens_from_env("STAFF_TOKENS")
  label_tokens = config.tokens_from_env("LABEL_TOKENS")

  // Anyone can take a label off a shelf and read its token.
  if label_tokens.overlaps(staff_tokens) {
    fail config.invalid("LABEL_TOKENS", "can't share a token with STAFF_TOKENS")
  }

  folder: Path = options.data?.path() else "data"
  with Engine = state_machine.new(), Board = Unsaved {} {
    state_machine.run(
      Engine,
      folder,
      Shop.new,
      state_machine.Config<shop.Command> { may_grow: shop.may_grow },
      execute: (state, command) => state.execute(command),
      look_up: engine.find,
      precheck: (state, command) => state.precheck(command),
      serve: () => serve(options, staff_tokens, label_tokens),
    )
  }
}
