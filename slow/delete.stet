// Deletes a tender that has 160 of the largest dry runs. It takes a few gigabytes, so the gate
// doesn't run it. After `stet build`, run it from the project's top:
//
//     PROGRAM=$PWD/tmp/main DATA=$(mktemp -d) PORT=8123 URL=http://127.0.0.1:8123 \
//       stet run slow/delete.stet
import exec
import web
import ../test/built { large_reply }

fn check_only_deleted(api: web.Client, deleted: Str, kept: Str, kept_run: Str) {
  if api.send("/tenders/{deleted}", web.Request {}).status() != 404 {
    panic("the tender is still there")
  }

  _ = api.request("/tenders/{kept}/bill", large_reply)
  _ = api.request("/tenders/{kept}/dry-runs/{kept_run}", large_reply)
}

fn main() {
  var server = built.start()
  api = built.hire_director()
  (tender, other) = (built.add_sectioned(api, 1), built.add_sectioned(api, 1))
  other_run = built.cut_every_section(api, other, 1)
  for _ in 0..160 { _ = built.cut_every_section(api, tender, 1) }

  began = Clock.monotonic()
  status = api.send("/tenders/{tender}", web.Request { method: "DELETE" }).status()
    else panic("there was no reply")
  taken = Clock.monotonic() - began
  Console.print("deleting gave {status} after {taken}")
  if status != 204 or taken > 3s { panic("the tender wasn't deleted in time") }
  check_only_deleted(api, tender, other, other_run)

  _ = exec.stop(server, :kill, 0s)
  server = built.start()
  check_only_deleted(api, tender, other, other_run)
  _ = exec.stop(server, :term, 10s)
}
