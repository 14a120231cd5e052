// These scenes try every route, so they find a new one by themselves. Those about one subject are
// in scenes/.
import server/access_test { Customer }
import server/request_search
import server/scenarios { anonymous }
import server/two_worlds
import ./samples { costly_road_bill, depot_bill, road_bill, sectioned_bill }
import ./scenes/firm {
  accept, add_dry_run, add_tender, add_tender_with, hire, log_in, try_accept, try_dry_run,
  try_fixing, try_upload, with_server,
}

with scenarios

test "neither the admin nor a stranger can tell what a bill costs" {
  set_time_limit(5m)
  two_worlds.run(with_server, worlds => {
    (root, dora) = (log_in("root"), hire("dora", "director"))
    road = add_tender(dora)
    _ = worlds.secretly_either(
      owner: dora,
      outsiders: [root, anonymous()],
      () => try_upload(dora, road, road_bill),
      () => try_upload(dora, road, costly_road_bill),
    )
    accept(dora, add_dry_run(dora, road, 26_000))
  })
}

// Sends each kind of request once, for the next two tests to vary.
fn set_up_team(name: Str) -> Customer {
  root = log_in("root")
  (director, estimator) = (hire(name, "director"), hire("{name}-estimator", "estimator"))
  (open, agreed) =
    (add_tender_with(estimator, road_bill, name), add_tender_with(estimator, road_bill, name))
  _ = try_fixing(estimator, open, "C1")
  _ = add_dry_run(estimator, open, 26_000)
  _ = try_dry_run(estimator, add_tender_with(estimator, depot_bill), 31_147.25, balancing: "A1")
  _ = try_dry_run(estimator, add_tender_with(estimator, sectioned_bill), 35_680, [
    ("Earthworks", 19_200),
  ])
  _ = try_accept(director, add_dry_run(estimator, agreed, 26_000))
  Customer {
    people: [director, estimator],
    staff: [root],
    staff_only: ["/people/*"],
    refused: [
      (root, "/tenders/*"),
      (estimator, "/tenders/:id/dry-runs/:run_id/accept"),
      (estimator, "/tenders/:id/reopen"),
      (estimator, "/tenders/:id/client-copy"),
    ],
  }
}

test "each route refuses strangers and the wrong roles" {
  set_time_limit(5m)
  access_test.run(with_server, set_up_team, [:shared("/*")])
}

test "no sequence of requests breaks a rule" (seed: request_search.Seed) {
  set_time_limit(5m)
  request_search.run(with_server, seed, set_up_team)
}
