// With many waivers of the largest size running today, no read that judges them should take much
// longer than judging each of them once.
import settings
import web
import ./support/built { add_control, add_system, approve, ask, hire, record, sign_in, start, stop }

const waiver_count = 260

fn time_of(reader: web.Client, path: Url) -> Duration {
  began = Clock.monotonic()
  _ = reader.get(path)
  Clock.monotonic() - began
}

fn main() {
  url = settings.url("URL") else panic("URL isn't set")
  server = start()
  (_, admin) = sign_in(url, "/login", "root")
  (tester, member) = (hire(url, admin, "tester"), hire(url, admin, "committee"))

  // Each waiver names most of the others' controls, and stands on "fallback".
  systems = List.filled_by(50, at => "system-{at}")
  controls = List.filled_by(57, at => "control-{at}")
  for control in controls + ["fallback"] { add_control(admin, control) }
  for system in systems {
    add_system(admin, system)
    record(tester, "fallback", system, true)
  }

  ids = List.filled_by(waiver_count + 1, at => {
    control = controls[at % controls.size]
    others = controls.filter(other => other != control)
    sets = List.filled_by(7, set => copy others[8 * set..8 * set + 8]) + [["fallback"]]
    ask(admin, control, systems, sets, 30)
  })

  (pending, granted) = (ids[0], ids[1])
  for id in ids[1..] { approve(member, id) }

  // The search for circles judges every waiver once, so it shows how fast this machine is.
  limit = time_of(member, "/circles") * 4 + 500ms
  paths: List<Url> = [
    "/waivers?limit=200",
    "/waivers?limit=200&status=in_force",
    "/waivers?status=suspended",
    "/waivers?status=pending",
    "/waivers/{granted}",
    "/waivers/{granted}/footing",
    "/waivers/{pending}/assessment",
    "/exposure",
    "/tests-due?limit=200",
  ]

  for path in paths {
    taken = time_of(member, path)
    if taken > limit { panic("a read took too long") }
  }

  stop(server)
}
