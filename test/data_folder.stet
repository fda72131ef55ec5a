// How the built server treats its folder: one that's in use, missing, or from an earlier build.
import codec
import io
import tasks
import ./harness { Site, acknowledge_until, check, kill }

fn check_start_is_refused(site: Site, exit_code: Int) {
  server = site.launch()
  :exited(code) = tasks.limit_waits(1m, () => Exec.wait(server)) else panic("it didn't exit")
  check("exit code {code}", "exit code {exit_code}")
}

fn refuse_a_folder_in_use_or_missing() {
  site = Site { name: "busy" }
  server = site.start()
  check_start_is_refused(Site { ..site, slot: 1 }, 3)
  check_start_is_refused(Site { name: "missing", slot: 1, requires_data: true }, 2)
  site.check_reply("PRICE milk now", "OK blank")
  kill(server)
}

// What a build with the eighth layout in saved/ left at a clean stop. Tea got a regular price, a
// promotion and the labels t1 and t2, and was renamed chai. t2 was removed, and t1 took a push.
const eighth_snapshot: Text =
  "0a0a0a0a0a0a0a0a0a0a0a0a0a0a0a0a0a0a0a0a0a0a0a0a0a0a0a0a0a0a0a0a0a0a0a0a0a0a0a0a0a0a0a0a"
    + "0a0a0a383833323633343733202332203236360a0a3239373137383134373220302053848925b49350a92bae"
    + "0162446368616981623ea203af16cc3921d182b815fa9b1e0040fac1089b05e0192c01e082b815fa9b1e0040"
    + "6fe01e800d1e00e052b1ab800d18fa447765656b6442743184bb883f89c29064a4c0e960c26e4e192c011e00"
    + "406fe01e800de0446368616942743284bb883f89c29064a4c05300e0e0446368616962447765656b82af16ed"
    + "4482b815fa9b1e00406fe01e800d1e00e052b1ab800d62446368616918fa0a0a323138343231333439362031"
    + "200a"

fn check_listing(site: Site, request: Str, rows: [Text]) {
  check(site.listing(request, rows.size).join("\n"), rows.join("\n"))
}

fn open_an_earlier_builds_folder() {
  io.make_folders("earlier")
  io.save("earlier/state_machine.0", "\n{"-".repeat(62)}\n")
  io.save("earlier/state_machine.1", codec.from_hex(eighth_snapshot) else panic("that's hex"))

  site = Site { name: "earlier", requires_data: true }
  server = site.start()
  labels: List<Text> = ["t1 chai unheard 3.00 2090-06-02T00:00:00Z", "t2 chai removed unknown"]
  check_listing(site, "LABELS", labels)
  check_listing(site, "PROMOTION week", ["chai 2.50 ok"])
  check(acknowledge_until(site.dial("t2"), "blank")[0], "SHOW 2 blank")
  site.check_reply("WITHDRAW week", "OK")
  check_listing(site, "SCHEDULE chai", ["3.00 2020-01-01T00:00:00Z never"])
  kill(server)
}

fn main() {
  refuse_a_folder_in_use_or_missing()
  open_an_earlier_builds_folder()
}
