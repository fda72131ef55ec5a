// Fills the built server's memory with promotions, and edits it once they've ended.
import tasks
import ./harness { Flyers, Site, as_staff, ask, check, far_off, fill_memory, kill, stamp }

const set_milk = "SET milk 2.19 now never"
const assign_label = "ASSIGN a2 milk"
const promote_eggs = "PROMOTE later now {far_off} 1\neggs 1.00"

// Staff may have to wait 10 seconds, but these tests don't need that long.
const patience = 2s

// Fills memory with promotions that last this long, and returns when they end.
fn fill_for(site: Site, lifetime: Duration, flyers: Flyers = Flyers {}) -> Moment {
  end = Clock.now().round_down(1s) + lifetime
  _ = fill_memory(site.staff_port(), Flyers { ..flyers, until: stamp(end) })
  end
}

fn wait_until(moment: Moment) { _ = tasks.sleep(moment - Clock.now()) }

fn check_edits(site: Site, edits: [Str]) {
  as_staff(site.staff_port(), staff => {
    for request in edits { check(ask(edit staff, request), "OK") }

    check(ask(edit staff, "PRICE milk now"), "OK 2.19 never")
  })
}

fn edit_afterward(site: Site, lifetime: Duration, edits: [Str]) {
  server = site.open_with_labels(0)
  wait_until(fill_for(site, lifetime) + patience)
  check_edits(site, edits)
  kill(server)
}

fn edit_after_a_restart(site: Site) {
  server = site.open_with_labels(0)
  end = fill_for(site, 20s)
  kill(server)
  wait_until(end)
  restarted = site.start()
  _ = tasks.sleep(patience)
  check_edits(site, [set_milk])
  kill(restarted)
}

fn small(name: Str, slot: Int) -> Site { Site { name, slot, memory_mb: 64 } }

fn main() {
  _ = tasks.all(
    () => {
      large = Site { name: "large", memory_mb: 256 }
      edit_afterward(large, 40s, [set_milk, assign_label, promote_eggs])
    },
    () => {
      edit_afterward(small("set", 1), 20s, [set_milk, assign_label, promote_eggs])
      edit_afterward(small("assign", 1), 20s, [assign_label, promote_eggs, set_milk])
    },
    () => {
      edit_afterward(small("promote", 2), 20s, [promote_eggs, set_milk, assign_label])
      edit_after_a_restart(small("restart", 2))
    },
  )
}
