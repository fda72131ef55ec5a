// Fills the built server's memory with promotions, and edits it once they've ended.
import tasks
import ./harness { Flyers, Site, ask, check, far_off, kill, longest_flyer, stamp }

const set_milk = "SET milk 2.19 now never"
const assign_label = "ASSIGN a2 milk"
const promote_eggs = "PROMOTE later now {far_off} 1\neggs 1.00"

// Staff may have to wait 10 seconds, but these tests don't need that long.
const patience = 2s

// Fills memory with promotions that last this long, and returns when they end.
fn fill_for(site: Site, lifetime: Duration, flyers: Flyers = Flyers {}) -> Moment {
  end = Clock.now().round_down(1s) + lifetime
  _ = site.fill_memory(Flyers { ..flyers, until: stamp(end) })
  end
}

fn wait_until(moment: Moment) { _ = tasks.sleep(moment - Clock.now()) }

fn check_edits(site: Site, edits: [Str]) {
  site.as_staff(staff => {
    for request in edits { check(ask(edit staff, request), "OK") }

    check(ask(edit staff, "PRICE milk now"), "OK 2.19 never")
  })
}

fn edit_afterward(site: Site, lifetime: Duration, edits: [Str]) {
  server = site.open_with_labels(0)
  wait_until(fill_for(site, lifetime) + patience)
  check_edits(site, edits)
  kill(server)
}

fn edit_after_a_restart(site: Site) {
  server = site.open_with_labels(0)
  end = fill_for(site, 20s)
  kill(server)
  wait_until(end)
  restarted = site.start()
  _ = tasks.sleep(patience)
  check_edits(site, [set_milk])
  kill(restarted)
}

// However promotions filled memory, once they've ended any edit is taken, even from several staff
// at once, and the promotions that haven't ended are all still there.
fn edit_after_any_filling(site: Site, flyers: Flyers, lasting_count: Int, first: Str) {
  server = site.open_with_labels(0)
  site.make_edits(List.filled_by(10_000, i => "SET {Flyers {}.product(i)} 1.99 now never"))
  site.as_staff(staff => {
    for i in 0..lasting_count { check(ask(edit staff, Flyers {}.request("k{i}", i)), "OK") }
  })

  wait_until(fill_for(site, 15s, flyers) + patience)
  site.make_edits([first, set_milk, assign_label, "RENAME {Flyers {}.product(0)} oats"])
  _ = site.listing("PROMOTIONS", lasting_count + 1)
  kill(server)
}

fn small(name: Str, slot: Int) -> Site { Site { name, slot, memory_mb: 64 } }

fn main() {
  _ = tasks.all(
    () => {
      large = Site { name: "large", memory_mb: 256 }
      edit_afterward(large, 40s, [set_milk, assign_label, promote_eggs])
    },
    () => {
      edit_afterward(small("set", 1), 20s, [set_milk, assign_label, promote_eggs])
      edit_afterward(small("assign", 1), 20s, [assign_label, promote_eggs, set_milk])
    },
    () => {
      edit_afterward(small("promote", 2), 20s, [promote_eggs, set_milk, assign_label])
      edit_after_a_restart(small("restart", 2))
    },
    () => {
      // Just reading this flyer takes more memory than is left.
      tiny = Site { name: "tiny", slot: 3, memory_mb: 48 }
      longest = longest_flyer.request("longest")
      edit_after_any_filling(tiny, Flyers { product_count: 1_000_000 }, 0, longest)
      edit_after_any_filling(small("mixed", 3), Flyers {}, 400, promote_eggs)
    },
    () => {
      // These make every schedule grow at once. After such a jump, the engine refuses edits while
      // there's still memory to spare.
      jumpy = Site { name: "jumpy", slot: 4, memory_mb: 80 }
      edit_after_any_filling(jumpy, Flyers { size: 10_000 }, 0, promote_eggs)
    },
  )
}
