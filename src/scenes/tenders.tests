// Adding, listing and deleting tenders.
import tasks
import server/scenarios { anonymous, becomes_true, stored_rows, wait }
import ../samples { road_bill }
import ./firm {
  add_dry_run, add_tender, add_tender_with, hire, log_in, try_accept, try_dry_run, try_upload,
  with_server,
}

with scenarios

test "a tender needs a title, and an estimator or a director" {
  with_server(() => {
    ed = hire("ed", "estimator")
    expect ed.post("/tenders", `{"title":"Ring road"}`).text_at("title") == "Ring road"
    expect ed.post("/tenders", `{"title":" "}`).status() == 400
    expect anonymous().post("/tenders", `{"title":"Ring road"}`).status() == 401
    expect log_in("root").post("/tenders", `{"title":"Ring road"}`).status() == 403
  })
}

test "tenders are listed newest first, until they're deleted" {
  with_server(() => {
    ed = hire("ed", "estimator")
    (road, _) = (add_tender_with(ed, road_bill), add_tender(ed, "School"))
    first = ed.get("/tenders?limit=1")
    expect first.text_at("tenders.0.title") == "School"
    expect ed.get("/tenders?from={first.text_at("next")}").text_at("tenders.0.title") == "Ring road"

    expect ed.delete(road).status() == 204
    expect ed.get(road).status() == 404 and ed.get("{road}/bill").status() == 404
    expect try_upload(ed, road, road_bill).status() == 404
    expect ed.get("/tenders").int_at("tenders.size") == 1
  })
}

type RunCount = Int where 0 <= it <= 45

test "a tender with any number of dry runs is deleted, and they're all freed" (count: RunCount) {
  set_time_limit(5m)
  with_server(() => {
    dora = hire("dora", "director")
    (earlier, road, later) = (
      add_tender_with(dora, road_bill),
      add_tender_with(dora, road_bill),
      add_tender_with(dora, road_bill),
    )
    kept = [add_dry_run(dora, earlier, 26_000), add_dry_run(dora, later, 26_000)]
    runs = List.filled_by(count, _ => add_dry_run(dora, road, 26_000))

    expect dora.delete(road).status() == 204
    for run in runs.last_items(1) {
      expect dora.get(run).status() == 404 and try_accept(dora, run).status() == 404
    }

    expect dora.get(road).status() == 404 and dora.get("{road}/dry-runs").status() == 404
    expect becomes_true(5s, () => stored_rows("dry_runs").size == kept.size)
    expect kept.all(run => dora.get(run).status() == 200)
  })
}

test "whatever fails, a tender keeps all of its dry runs or is deleted with them all" {
  set_time_limit(5m)
  with_server(() => {
    ed = hire("ed", "estimator")
    road = add_tender_with(ed, road_bill)
    for _ in 0..21 { _ = add_dry_run(ed, road, 26_000) }
    deletion = simulate(() => {
      reply = ed.delete(road)
      wait(1s)
      reply
    })

    if deletion.end is not :status(204) and ed.get(road).status() == 200 {
      expect ed.get("{road}/dry-runs").int_at("dry_runs.size") == 21
      expect ed.delete(road).status() == 204
    }

    expect ed.get(road).status() == 404
    expect becomes_true(2m, () => stored_rows("dry_runs").is_empty())
  })
}

fn race_a_deletion(run_count: Int) {
  with_server(() => {
    (ed, dora) = (hire("ed", "estimator"), hire("dora", "director"))
    road = add_tender_with(ed, road_bill)
    runs = List.filled_by(run_count, _ => add_dry_run(ed, road, 26_000))
    statuses = simulate(only: [], () => tasks.map_index(3, i => match i {
      0 => ed.delete(road).status()
      1 => try_accept(dora, runs[run_count - 1]).status()
      else => try_dry_run(ed, road, 25_000).status()
    }))

    wait(5s)
    if statuses[0] == 204 {
      expect statuses[1] == 404 and stored_rows("dry_runs").is_empty()
    } else {
      expect statuses == [409, 200, 201] and stored_rows("dry_runs").size == run_count + 1
    }
  })
}

test "a deletion that races with an acceptance and a dry run leaves everything or nothing" {
  race_a_deletion(1)
}

test "a deletion that takes several changes races in the same way" {
  set_time_limit(5m)
  race_a_deletion(21)
}
