// These tests run the real server on a simulated network, disk and clock.
import tasks
import server/access_test { Customer }
import server/request_search
import server/rules
import server/scenarios { anonymous, kill, start, TestClient }
import server/two_worlds
import ./adjust
import ./bill { Bill }
import ./client
import ./item { Item }
import ./money { Money }
import ./samples {
  costly_road_bill, depot_bill, excavation, file_of, hall, priced, road_bill, sectioned_bill, strip,
}
import ./state { DryRun, Signature, Tender }
import ./upload
import ./scenes/firm {
  accept, add_dry_run, add_tender, add_tender_with, column, hire, log_in, run_path, try_accept,
  try_dry_run, try_fixing, try_marks, try_upload, with_server,
}

with scenarios

test "only a director accepts a dry run or reopens a tender" {
  with_server(() => {
    (ed, dora) = (hire("ed", "estimator"), hire("dora", "director"))
    road = add_tender_with(ed, road_bill)
    run = add_dry_run(ed, road, 26_000)
    for other in [ed, log_in("root")] {
      expect try_accept(other, run).status() == 403
      expect other.post("{road}/reopen", "").status() == 403
    }

    for _ in 0..2 {
      expect try_accept(dora, run).text_at("accepted.signed.by") == "dora"
    }

    expect ed.get(run).text_at("status") == "accepted"
  })
}

test "an accepted tender is locked until it's reopened" {
  with_server(() => {
    dora = hire("dora", "director")
    road = add_tender_with(dora, road_bill)
    accept(dora, add_dry_run(dora, road, 26_000))
    second = add_dry_run(dora, road, 25_000)
    refusals = [
      try_fixing(dora, road, "C1"),
      try_upload(dora, road, road_bill.replace("1200", "1300")),
      try_accept(dora, second),
      dora.delete(road),
    ]

    expect refusals.all(reply => reply.text_at("error") == "tender_accepted")
    expect dora.post("{road}/reopen", "").json_at("accepted") == "null"
    accept(dora, second)
  })
}

test "a dry run can't be accepted once the bill has changed" {
  with_server(() => {
    dora = hire("dora", "director")
    road = add_tender_with(dora, road_bill)
    run = add_dry_run(dora, road, 26_000)
    expect try_fixing(dora, road, "C1").status() == 200
    expect try_accept(dora, run).text_at("error") == "stale_dry_run"
    expect dora.get("{road}/dry-runs").text_at("dry_runs.0.status") == "stale"
  })
}

test "of two acceptances and a mark that race, exactly one succeeds" {
  with_server(() => {
    (ed, dora, dan) = (hire("ed", "estimator"), hire("dora", "director"), hire("dan", "director"))
    road = add_tender_with(ed, road_bill)
    (first, second) = (add_dry_run(ed, road, 26_000), add_dry_run(ed, road, 25_000))
    statuses = simulate(only: [], () => tasks.map_index(3, i => match i {
      0 => try_accept(dora, first).status()
      1 => try_accept(dan, second).status()
      else => try_fixing(ed, road, "C1").status()
    }))

    expect statuses.sorted() == [200, 409, 409]
  })
}

test "the client copy has the accepted prices, and nothing else" {
  with_server(() => {
    (ed, dora) = (hire("ed", "estimator"), hire("dora", "director"))
    road = add_tender_with(ed, road_bill)
    run = add_dry_run(ed, road, 26_000)
    expect dora.get("{road}/client-copy").text_at("error") == "not_accepted"
    accept(dora, run)
    _ = add_dry_run(ed, road, 25_000)

    expect ed.get("{road}/client-copy").status() == 403
    sheet = dora.get("{road}/client-copy").body
    expect sheet.starts_with("\u{feff}")  // Excel needs this to read the file as UTF-8.
    expect sheet.lines() == [
      "ref,description,unit,quantity,rate,amount",
      "A1,Site set-up,sum,1.000,4730.00,4730.00",
      `B1,"Excavate, north",m3,1200.000,8.06,9672.00`,
      `B2,"Excavate, south",m3,300.000,8.06,2418.00`,
      "C1,Concrete,m3,40.000,104.50,4180.00",
      "P1,Provisional sum,sum,1.000,5000.00,5000.00",
      ",Sum of the items,,,,26000.00",
      ",Rounding remainder,,,,0.00",
      ",Bid total,,,,26000.00",
    ]

    expect dora.post("{road}/reopen", "").status() == 200
    expect dora.get("{road}/client-copy").text_at("error") == "not_accepted"
  })
}

test "a bid at a loss gives the same client copy as one at a profit" {
  with_server(() => {
    dora = hire("dora", "director")
    copies = tasks.map_index(2, i => {
      road = add_tender_with(dora, road_bill)
      if i == 1 {
        expect try_upload(dora, road, costly_road_bill).json_at("cost") == "38250.00"
      }

      accept(dora, add_dry_run(dora, road, 26_000.07))
      dora.get("{road}/client-copy")
    })

    expect copies[0].status() == 200 and copies[0].body == copies[1].body
  })
}

test "neither the admin nor a stranger can tell what a bill costs" {
  set_time_limit(5m)
  two_worlds.run(with_server, worlds => {
    (root, dora) = (log_in("root"), hire("dora", "director"))
    road = add_tender(dora)
    _ = worlds.secretly_either(
      owner: dora,
      outsiders: [root, anonymous()],
      () => try_upload(dora, road, road_bill),
      () => try_upload(dora, road, costly_road_bill),
    )
    accept(dora, add_dry_run(dora, road, 26_000))
  })
}

test "whatever fails, an acknowledged acceptance is kept and a retried dry run is saved once" {
  with_server(() => {
    dora = hire("dora", "director")
    road = add_tender_with(dora, road_bill)
    run = add_dry_run(dora, road, 26_000)
    retrying = dora.with_header("idempotency-key", "second-run")
    acceptance = simulate(() => {
      _ = try_dry_run(retrying, road, 25_000)
      try_accept(dora, run)
    })

    if acceptance.end is not :status(200) { accept(dora, run) }
    expect dora.get("{road}/client-copy").contains("Bid total,,,,26000.00")
    expect try_dry_run(retrying, road, 25_000).status() == 201
    expect dora.get("{road}/dry-runs").int_at("dry_runs.size") == 2
  })
}

// Saves what the server could before it had allowances or refused suspect links and large steps.
fn save_old_data() {
  with saved_state.Store = database.open() {
    database.change(rules.no_caller(), (saved, tx) => {
      for id in ["gate", "dig", "strip"] {
        saved.tenders.insert(id, Tender { title: "Old", created_at: tx.now })
      }

      saved.save_items("dig", excavation("dig", "dgi"))
      saved.save_items("strip", [strip, hall])
      saved.save_items("gate", [priced("Dig", 1_000_000, 1), priced("Gate", 1, 500)])
      made = Signature { by: "ed", at: tx.now }
      run = DryRun {
        revision: 1,
        target: 996_500,
        rates: [1, 0],
        remainder: -3500,
        margin: none,
        made,
      }

      saved.dry_runs.insert(("gate", "old"), run)
    })

    database.close()
  }
}

fn main_on_old_data() -> u8 {
  save_old_data() catch _ { panic("the old data wasn't saved") }
  main()
}

test "an old dry run keeps its rates, and an old bill with a suspect link can be used" {
  scenarios.run(main_on_old_data, settings: firm.admin_settings, () => {
    dora = hire("dora", "director")
    expect dora.get("/tenders/gate/dry-runs/old").json_at("lines.1.rate") == "0.00"
    accept(dora, "/tenders/gate/dry-runs/old")
    expect dora.get(add_dry_run(dora, "/tenders/gate", 996_500)).json_at("lines.1.rate") == "487.55"
    printed = client.read_and_check(dora.get("/tenders/gate/client-copy").body)
    expect printed.lines[1].rate == 0 and printed.remainder == -3500_00

    dig = "/tenders/dig"
    expect dora.get("{dig}/bill").text_at("items.1.link") == "dgi"
    expect try_upload(dora, dig, file_of(excavation("dig", "dgi"))).text_at("error")
      == "suspect_link"
    expect try_fixing(dora, dig, "C1").status() == 200
    expect try_dry_run(dora, dig, 17_000).status() == 201
  })
}

test "an old bill with a step above its rate is shown, marked and priced as it was" {
  scenarios.run(main_on_old_data, settings: firm.admin_settings, () => {
    (ed, tender) = (hire("ed", "estimator"), "/tenders/strip")
    expect column(ed.get("{tender}/bill"), "items", "rate") == "0.40 200000.00"
    expect try_marks(ed, tender, `{"items":[{"ref":"Hall","floor":100000}]}`).status() == 200
    expect column(ed.get(add_dry_run(ed, tender, 240_000)), "lines", "rate") == "0.00 240000.00"
  })
}

test "an old tender has no sections and prints as it did, until it's given some" {
  scenarios.run(main_on_old_data, settings: firm.admin_settings, () => {
    (dora, tender) = (hire("dora", "director"), "/tenders/gate")
    accept(dora, "{tender}/dry-runs/old")
    expect dora.get("{tender}/client-copy").body
      == [
        "\u{feff}ref,description,unit,quantity,rate,amount",
        "Dig,Work,m,1000000.000,1.00,1000000.00",
        "Gate,Work,m,1.000,0.00,0.00",
        ",Sum of the items,,,,1000000.00",
        `"","Rounding remainder","","","","-3500.00"`,
        ",Bid total,,,,996500.00\r\n",
      ].join("\r\n")
    expect dora.get("{tender}/bill").json_at("sections") == "[]"
    expect dora.get("{tender}/dry-runs/old").json_at("section_targets") == "[]"
    expect dora.get("{tender}/dry-runs/old").json_at("balancing_item") == "null"

    expect dora.post("{tender}/reopen", "").status() == 200
    expect try_upload(dora, tender, sectioned_bill).status() == 200
    run = dora.get(add_dry_run(dora, tender, 35_680, [("Earthworks", 19_200)]))
    expect column(run, "lines", "rate") == "4750.00 5000.00 8.50 18.00 8.50 104.50"
  })
}

type Choice = Int where 0 <= it <= 4
type Action = upload | toggle_fixed(Choice) | dry_run(Choice) | accept(Choice) | reopen | crash
type Actions = List<Action> where it.size <= 12

// Whether these are in the road bill's range depends on what's fixed.
const targets: [Money; 5] = [26_000.07, 24_175, 27_150, 31_000, 31_000.01]

data ModelRun { path: Text, revision: Int, target: Money, remainder: Text }

// What the server should know of one tender.
data ModelTender {
  path: Text,
  items: List<Item>,
  revision: Int = 1,
  runs: List<ModelRun> = [],
  accepted: ModelRun? = none,
}

fn ModelTender.change_bill(edit self, take items: List<Item>, status: Int) {
  expect status == if @accepted is none { 200 } else { 409 }
  if @accepted is none and items != @items { (@items, @revision) = (items, @revision + 1) }
}

fn ModelTender.dry_run(edit self, by: TestClient, target: Money) {
  (made, range) = (try_dry_run(by, @path, target), Bill(@items).permitted_range())
  expect made.status() == if range.lowest <= target <= range.highest { 201 } else { 422 }
  if made.status() != 201 { return }
  @runs.insert(0, ModelRun {
    path: run_path(@path, made),
    revision: @revision,
    target,
    remainder: made.json_at("remainder"),
  })
}

fn ModelTender.act(edit self, by: TestClient, action: Action) {
  match action {
    :upload => @change_bill(upload.read_items(road_bill), try_upload(by, @path, road_bill).status())
    :toggle_fixed(at) => {
      var items = copy @items
      items[at].is_fixed = not items[at].is_fixed
      marked = try_fixing(by, @path, items[at].work.ref, items[at].is_fixed)
      @change_bill(items, marked.status())
    }
    :dry_run(at) => @dry_run(by, targets[at])
    :accept(age) => {
      run = @runs[age % @runs.size]
      if @accepted is none and run.revision == @revision { @accepted = run }
      expect try_accept(by, run.path).status() == if @accepted == run { 200 } else { 409 }
    }
    :reopen => {
      expect by.post("{@path}/reopen", "").status() == 200
      @accepted = none
    }
    :crash => {
      kill()
      start([])
    }
  }
}

fn ModelTender.check_client_copy(self, by: TestClient) {
  sent = by.get("{@path}/client-copy")
  expect sent.status() == if @accepted is none { 409 } else { 200 }
  run = @accepted else return
  printed = client.read_and_check(sent.body)
  expect printed.bid == run.target.units and "{Money.units(printed.remainder)}" == run.remainder
  expect printed.lines.map(line => Money.units(line.rate))
    == adjust.to_target(Bill(@items), run.target)
}

test "the client copy follows any history of a tender" (actions: Actions) {
  set_time_limit(5m)
  with_server(() => {
    dora = hire("dora", "director")
    var model = ModelTender {
      path: add_tender_with(dora, road_bill),
      items: upload.read_items(road_bill),
    }

    first: List<Action> = [:dry_run(0)]
    for action in first + actions + [:dry_run(2), :accept(0)] {
      model.act(dora, action)
      model.check_client_copy(dora)
    }
  })
}

// Sends each kind of request once, for the next two tests to vary.
fn set_up_team(name: Str) -> Customer {
  root = log_in("root")
  (director, estimator) = (hire(name, "director"), hire("{name}-estimator", "estimator"))
  (open, agreed) =
    (add_tender_with(estimator, road_bill, name), add_tender_with(estimator, road_bill, name))
  _ = try_fixing(estimator, open, "C1")
  _ = add_dry_run(estimator, open, 26_000)
  _ = try_dry_run(estimator, add_tender_with(estimator, depot_bill), 31_147.25, balancing: "A1")
  _ = try_dry_run(estimator, add_tender_with(estimator, sectioned_bill), 35_680, [
    ("Earthworks", 19_200),
  ])
  _ = try_accept(director, add_dry_run(estimator, agreed, 26_000))
  Customer {
    people: [director, estimator],
    staff: [root],
    staff_only: ["/people/*"],
    refused: [
      (root, "/tenders/*"),
      (estimator, "/tenders/:id/dry-runs/:run_id/accept"),
      (estimator, "/tenders/:id/reopen"),
      (estimator, "/tenders/:id/client-copy"),
    ],
  }
}

test "each route refuses strangers and the wrong roles" {
  set_time_limit(5m)
  access_test.run(with_server, set_up_team, [:shared("/*")])
}

test "no sequence of requests breaks a rule" (seed: request_search.Seed) {
  set_time_limit(5m)
  request_search.run(with_server, seed, set_up_team)
}
