// Saves one of staff's edits.
import error
import server/state_machine
import ./engine { Engine }
import ./shop { Command }
import ./sweeper

// An edit that's refused for want of memory is tried once more, after a sweep. The sweeper's own
// turn may be yet to come, and the engine may refuse edits sooner than the sweeper expects.
pub fn save(command: Command) {
  _ = state_machine.execute(Engine, command) catch error.Error(failure) {
    if not is_for_want_of_memory(failure) { fail failure }
    sweeper.sweep()
    state_machine.execute(Engine, command)
  }
}

// A full disk has the same status. Either way, the command had no effect.
fn is_for_want_of_memory(failure: error.Error) -> Bool {
  failure.status == 507 and failure.cause is not :full
}
