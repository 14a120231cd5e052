// Trying a target on the whole of a bill.
import tasks
import server/scenarios
import ../item { Item }
import ../money { Money }
import ../samples { depot_bill, file_of, priced, road_bill }
import ./firm {
  add_dry_run, add_tender_with, column, hire, refusal, run_path, try_dry_run, try_fixing,
  with_server,
}

with scenarios

test "a dry run prices the target, and leaves the bill as it was" {
  with_server(() => {
    ed = hire("ed", "estimator")
    road = add_tender_with(ed, road_bill)
    before = ed.get("{road}/bill").body
    run = ed.get(add_dry_run(ed, road, 26_000))
    expect column(run, "lines", "rate") == "4730.00 8.06 8.06 104.50 5000.00"
    expect run.json_at("lines.1.old_rate") == "8.50" and run.json_at("lines.1.amount") == "9672.00"
    expect run.json_at("subtotal") == "26000.00" and run.json_at("remainder") == "0.00"
    expect run.json_at("margin") == "2750.00" and run.text_at("made.by") == "ed"
    expect ed.get("{road}/bill").body == before
  })
}

test "once the other rates reach their floors, a small cut takes a rate with no floor to nil" {
  with_server(() => {
    ed = hire("ed", "estimator")
    dig = Item { ..priced("Dig", 100_000, 10), floor: 9.80 }
    tender = add_tender_with(ed, file_of([dig, priced("Hall", 1, 30_000)]))
    run = ed.get(add_dry_run(ed, tender, 980_000))
    expect column(run, "lines", "rate") == "9.80 0.00" and run.json_at("remainder") == "0.00"
  })
}

test "a target outside the range is refused with the range, and isn't saved" {
  with_server(() => {
    ed = hire("ed", "estimator")
    road = add_tender_with(ed, road_bill)
    outside: List<Money> = [24_174.99, 31_000.01, -1, 90_000_000_000_000_000]
    for target in outside {
      refused = try_dry_run(ed, road, target)
      expect refused.status() == 422 and refused.text_at("error") == "out_of_range"
      expect refused.text_at("message") == "the target must be from 24175.00 to 31000.00"
    }

    expect ed.post("{road}/dry-runs", `{"target":26000.001}`).status() == 400
    expect ed.get("{road}/dry-runs").int_at("dry_runs.size") == 0
  })
}

test "a dry run that races with a mark either respects it or is stale" {
  with_server(() => {
    ed = hire("ed", "estimator")
    road = add_tender_with(ed, road_bill)
    replies = simulate(only: [], () => tasks.map_index(2, i => {
      if i == 0 { try_dry_run(ed, road, 26_000) } else { try_fixing(ed, road, "C1") }
    }))

    made = replies[0]
    run = if made.status() == 201 { ed.get(run_path(road, made)) } else { made }
    if run.status() == 200 {
      expect run.json_at("lines.3.rate") == "110.00"
    } else {
      expect run.text_at("error") == "stale_dry_run"
    }
  })
}

test "a retried dry run gets its first reply, unless the bill has changed so that it's refused" {
  with_server(() => {
    ed = hire("ed", "estimator")
    depot = add_tender_with(ed, depot_bill)
    retrying = ed.with_header("idempotency-key", "balanced")
    first = try_dry_run(retrying, depot, 31_147.25, balancing: "A1")
    second = try_dry_run(retrying, depot, 31_147.25, balancing: "A1")
    expect first.status() == 201 and second.status() == 201 and second.body == first.body

    expect try_fixing(ed, depot, "A1").status() == 200
    third = try_dry_run(retrying, depot, 31_147.25, balancing: "A1")
    expect refusal(third) == "422 cannot_balance A1"
    expect third.text_at("message") == "A1: can't take the remainder, since its rate is fixed"
    expect column(ed.get("{depot}/dry-runs"), "dry_runs", "status") == `"stale"`
  })
}

test "section targets may be left out, but can't be null" {
  with_server(() => {
    ed = hire("ed", "estimator")
    depot = add_tender_with(ed, depot_bill)
    expect ed.post("{depot}/dry-runs", `{"target":31140}`).status() == 201
    refused = ed.post("{depot}/dry-runs", `{"target":31140,"section_targets":null}`)
    expect refused.status() == 400 and refused.text_at("field") == "section_targets"
  })
}
