// Accepting a dry run, reopening a tender, and the copy that goes to the client.
import tasks
import server/scenarios
import ../samples { costly_road_bill, road_bill }
import ./firm {
  accept, add_dry_run, add_tender_with, hire, log_in, try_accept, try_dry_run, try_fixing,
  try_upload, with_server,
}

with scenarios

test "only a director accepts a dry run or reopens a tender" {
  with_server(() => {
    (ed, dora) = (hire("ed", "estimator"), hire("dora", "director"))
    road = add_tender_with(ed, road_bill)
    run = add_dry_run(ed, road, 26_000)
    for other in [ed, log_in("root")] {
      expect try_accept(other, run).status() == 403
      expect other.post("{road}/reopen", "").status() == 403
    }

    for _ in 0..2 {
      expect try_accept(dora, run).text_at("accepted.signed.by") == "dora"
    }

    expect ed.get(run).text_at("status") == "accepted"
  })
}

test "an accepted tender is locked until it's reopened" {
  with_server(() => {
    dora = hire("dora", "director")
    road = add_tender_with(dora, road_bill)
    accept(dora, add_dry_run(dora, road, 26_000))
    second = add_dry_run(dora, road, 25_000)
    refusals = [
      try_fixing(dora, road, "C1"),
      try_upload(dora, road, road_bill.replace("1200", "1300")),
      try_accept(dora, second),
      dora.delete(road),
    ]

    expect refusals.all(reply => reply.text_at("error") == "tender_accepted")
    expect dora.post("{road}/reopen", "").json_at("accepted") == "null"
    accept(dora, second)
  })
}

test "a dry run can't be accepted once the bill has changed" {
  with_server(() => {
    dora = hire("dora", "director")
    road = add_tender_with(dora, road_bill)
    run = add_dry_run(dora, road, 26_000)
    expect try_fixing(dora, road, "C1").status() == 200
    expect try_accept(dora, run).text_at("error") == "stale_dry_run"
    expect dora.get("{road}/dry-runs").text_at("dry_runs.0.status") == "stale"
  })
}

test "of two acceptances and a mark that race, exactly one succeeds" {
  with_server(() => {
    (ed, dora, dan) = (hire("ed", "estimator"), hire("dora", "director"), hire("dan", "director"))
    road = add_tender_with(ed, road_bill)
    (first, second) = (add_dry_run(ed, road, 26_000), add_dry_run(ed, road, 25_000))
    statuses = simulate(only: [], () => tasks.map_index(3, i => match i {
      0 => try_accept(dora, first).status()
      1 => try_accept(dan, second).status()
      else => try_fixing(ed, road, "C1").status()
    }))

    expect statuses.sorted() == [200, 409, 409]
  })
}

test "the client copy has the accepted prices, and nothing else" {
  with_server(() => {
    (ed, dora) = (hire("ed", "estimator"), hire("dora", "director"))
    road = add_tender_with(ed, road_bill)
    run = add_dry_run(ed, road, 26_000)
    expect dora.get("{road}/client-copy").text_at("error") == "not_accepted"
    accept(dora, run)
    _ = add_dry_run(ed, road, 25_000)

    expect ed.get("{road}/client-copy").status() == 403
    sheet = dora.get("{road}/client-copy").body
    expect sheet.starts_with("\u{feff}")  // Excel needs this to read the file as UTF-8.
    expect sheet.lines() == [
      "ref,description,unit,quantity,rate,amount",
      "A1,Site set-up,sum,1.000,4730.00,4730.00",
      `B1,"Excavate, north",m3,1200.000,8.06,9672.00`,
      `B2,"Excavate, south",m3,300.000,8.06,2418.00`,
      "C1,Concrete,m3,40.000,104.50,4180.00",
      "P1,Provisional sum,sum,1.000,5000.00,5000.00",
      ",Sum of the items,,,,26000.00",
      ",Rounding remainder,,,,0.00",
      ",Bid total,,,,26000.00",
    ]

    expect dora.post("{road}/reopen", "").status() == 200
    expect dora.get("{road}/client-copy").text_at("error") == "not_accepted"
  })
}

test "a bid at a loss gives the same client copy as one at a profit" {
  with_server(() => {
    dora = hire("dora", "director")
    copies = tasks.map_index(2, i => {
      road = add_tender_with(dora, road_bill)
      if i == 1 {
        expect try_upload(dora, road, costly_road_bill).json_at("cost") == "38250.00"
      }

      accept(dora, add_dry_run(dora, road, 26_000.07))
      dora.get("{road}/client-copy")
    })

    expect copies[0].status() == 200 and copies[0].body == copies[1].body
  })
}

test "whatever fails, an acknowledged acceptance is kept and a retried dry run is saved once" {
  with_server(() => {
    dora = hire("dora", "director")
    road = add_tender_with(dora, road_bill)
    run = add_dry_run(dora, road, 26_000)
    retrying = dora.with_header("idempotency-key", "second-run")
    acceptance = simulate(() => {
      _ = try_dry_run(retrying, road, 25_000)
      try_accept(dora, run)
    })

    if acceptance.end is not :status(200) { accept(dora, run) }
    expect dora.get("{road}/client-copy").contains("Bid total,,,,26000.00")
    expect try_dry_run(retrying, road, 25_000).status() == 201
    expect dora.get("{road}/dry-runs").int_at("dry_runs.size") == 2
  })
}
