// Deletes a tender from a server whose memory is full, and then one that has 160 of the largest dry
// runs. That takes a few gigabytes, so the gate doesn't run it. After `stet build`, run:
//
//     PROGRAM=$PWD/tmp/main DATA=$(mktemp -d) PORT=8123 URL=http://127.0.0.1:8123 \
//       stet run slow/delete.stet
import exec
import web
import ../test/built

fn check_only_deleted(api: web.Client, deleted: Str, kept: Str, kept_run: Str) {
  if api.send("/tenders/{deleted}", web.Request {}).status() != 404 {
    panic("the tender is still there")
  }

  built.show_bill_and_run(api, kept, kept_run)
}

fn delete(api: web.Client, tender: Str) -> Int {
  api.send("/tenders/{tender}", web.Request { method: "DELETE" }).status()
    else panic("there was no reply")
}

// Adds bills of about 200 KB until the server refuses one.
fn fill_memory(api: web.Client) {
  rows = List.filled_by(20, index => "I{index},{"W".repeat(10_000)},m,1,1\n")
  file = "ref,description,unit,quantity,rate\n{rows.join("")}"
  for _ in 0..2000 {
    _ = built.add_tender_with(api, file) catch _ { return }
  }

  panic("the server never filled")
}

fn delete_when_full(api: web.Client) {
  tender = built.add_sectioned(api, 1)
  for _ in 0..3 { _ = built.cut_every_section(api, tender, 1) }
  fill_memory(api)

  // The store compacts its journal during changes, and gives that up once it has failed two.
  var status = delete(api, tender)
  for _ in 0..2 {
    if status == 500 { status = delete(api, tender) }
  }

  Console.print("deleting from a full server gave {status}")
  if status != 204 { panic("the tender wasn't deleted") }
}

fn main() {
  var server = built.start([exec.EnvVar { name: "STET_MEMORY", value: "256MB" }])
  api = built.hire_director()
  delete_when_full(api)
  _ = exec.stop(server, :term, 10s)

  server = built.start()
  (tender, other) = (built.add_sectioned(api, 1), built.add_sectioned(api, 1))
  other_run = built.cut_every_section(api, other, 1)
  for _ in 0..160 { _ = built.cut_every_section(api, tender, 1) }

  began = Clock.monotonic()
  status = delete(api, tender)
  taken = Clock.monotonic() - began
  Console.print("deleting gave {status} after {taken}")
  if status != 204 or taken > 3s { panic("the tender wasn't deleted in time") }
  check_only_deleted(api, tender, other, other_run)

  _ = exec.stop(server, :kill, 0s)
  server = built.start()
  check_only_deleted(api, tender, other, other_run)
  _ = exec.stop(server, :term, 10s)
}
