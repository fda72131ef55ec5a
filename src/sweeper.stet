// Sweeps away the promotions that have ended, when memory is short. A load would too, but loads are
// refused then.
import tasks
import server/config
import server/state_machine
import ./engine { Engine, Query }
import ./shop { Command, Shop }

// The longest flyer takes about 2 MB, and is copied twice on its way to the engine. With less than
// this to spare, its connection could be ended before the load had even been refused.
const room_for_a_flyer = 6 << 20

// Sweeps each second that memory is short, until the task is canceled.
pub fn run() {
  while tasks.sleep(1s) is :woke {
    if not config.has_memory_for_growth(room_for_a_flyer) { sweep() }
  }
}

pub fn sweep() {
  // It runs no other command, and only sweeps what has ended by the clock.
  claim before state_machine.execute<Shop, Command, Query>(_, command) {
    last Clock.now returned now and command is :sweep(as_of) and as_of == now
  }

  // The usual answer is `nothing_to_sweep`. The engine logs its own failures.
  _ = state_machine.execute(Engine, :sweep(Clock.now())) catch _ { return }
}
