// These tests run the real server on a simulated network, disk and clock.
import tasks
import server/access_test { Customer }
import server/request_search
import server/rules
import server/scenarios { anonymous, kill, start, TestClient }
import server/two_worlds
import ./adjust
import ./bill { Bill }
import ./client
import ./item { Item }
import ./money { Money }
import ./samples {
  costly_road_bill, depot_bill, excavation, file_of, hall, hall_bill, in_section, priced, road_bill,
  sectioned_bill, strip,
}
import ./state { DryRun, Signature, Tender }
import ./upload
import ./scenes/firm {
  accept, add_dry_run, add_tender, add_tender_with, column, hire, log_in, refusal, run_path,
  try_accept, try_dry_run, try_fixing, try_marks, try_upload, with_server,
}

with scenarios

test "only a director accepts a dry run or reopens a tender" {
  with_server(() => {
    (ed, dora) = (hire("ed", "estimator"), hire("dora", "director"))
    road = add_tender_with(ed, road_bill)
    run = add_dry_run(ed, road, 26_000)
    for other in [ed, log_in("root")] {
      expect try_accept(other, run).status() == 403
      expect other.post("{road}/reopen", "").status() == 403
    }

    for _ in 0..2 {
      expect try_accept(dora, run).text_at("accepted.signed.by") == "dora"
    }

    expect ed.get(run).text_at("status") == "accepted"
  })
}

test "an accepted tender is locked until it's reopened" {
  with_server(() => {
    dora = hire("dora", "director")
    road = add_tender_with(dora, road_bill)
    accept(dora, add_dry_run(dora, road, 26_000))
    second = add_dry_run(dora, road, 25_000)
    refusals = [
      try_fixing(dora, road, "C1"),
      try_upload(dora, road, road_bill.replace("1200", "1300")),
      try_accept(dora, second),
      dora.delete(road),
    ]

    expect refusals.all(reply => reply.text_at("error") == "tender_accepted")
    expect dora.post("{road}/reopen", "").json_at("accepted") == "null"
    accept(dora, second)
  })
}

test "a dry run can't be accepted once the bill has changed" {
  with_server(() => {
    dora = hire("dora", "director")
    road = add_tender_with(dora, road_bill)
    run = add_dry_run(dora, road, 26_000)
    expect try_fixing(dora, road, "C1").status() == 200
    expect try_accept(dora, run).text_at("error") == "stale_dry_run"
    expect dora.get("{road}/dry-runs").text_at("dry_runs.0.status") == "stale"
  })
}

test "of two acceptances and a mark that race, exactly one succeeds" {
  with_server(() => {
    (ed, dora, dan) = (hire("ed", "estimator"), hire("dora", "director"), hire("dan", "director"))
    road = add_tender_with(ed, road_bill)
    (first, second) = (add_dry_run(ed, road, 26_000), add_dry_run(ed, road, 25_000))
    statuses = simulate(only: [], () => tasks.map_index(3, i => match i {
      0 => try_accept(dora, first).status()
      1 => try_accept(dan, second).status()
      else => try_fixing(ed, road, "C1").status()
    }))

    expect statuses.sorted() == [200, 409, 409]
  })
}

test "the client copy has the accepted prices, and nothing else" {
  with_server(() => {
    (ed, dora) = (hire("ed", "estimator"), hire("dora", "director"))
    road = add_tender_with(ed, road_bill)
    run = add_dry_run(ed, road, 26_000)
    expect dora.get("{road}/client-copy").text_at("error") == "not_accepted"
    accept(dora, run)
    _ = add_dry_run(ed, road, 25_000)

    expect ed.get("{road}/client-copy").status() == 403
    sheet = dora.get("{road}/client-copy").body
    expect sheet.starts_with("\u{feff}")  // Excel needs this to read the file as UTF-8.
    expect sheet.lines() == [
      "ref,description,unit,quantity,rate,amount",
      "A1,Site set-up,sum,1.000,4730.00,4730.00",
      `B1,"Excavate, north",m3,1200.000,8.06,9672.00`,
      `B2,"Excavate, south",m3,300.000,8.06,2418.00`,
      "C1,Concrete,m3,40.000,104.50,4180.00",
      "P1,Provisional sum,sum,1.000,5000.00,5000.00",
      ",Sum of the items,,,,26000.00",
      ",Rounding remainder,,,,0.00",
      ",Bid total,,,,26000.00",
    ]

    expect dora.post("{road}/reopen", "").status() == 200
    expect dora.get("{road}/client-copy").text_at("error") == "not_accepted"
  })
}

const unsectioned_bill: Text =
  sectioned_bill.replace("Prelims", "").replace("Earthworks", "").replace("Drainage", "")

test "an upload has a section for every item or for none, and keeps each one together" {
  with_server(() => {
    ed = hire("ed", "estimator")
    tender = add_tender_with(ed, sectioned_bill)
    missing = try_upload(ed, tender, sectioned_bill.replace("Prelims,A1", ",A1"))
    expect refusal(missing) == "422 missing_section A1"
    split = try_upload(ed, tender, sectioned_bill.replace("Drainage,C2", "Earthworks,C2"))
    expect refusal(split) == "422 split_section C2"

    expect try_upload(ed, tender, sectioned_bill.replace(",B2", " ,B2")).int_at("revision") == 1
    expect ed.get("{tender}/bill").text_at("items.3.section") == "Earthworks"
    expect try_upload(ed, tender, unsectioned_bill).int_at("revision") == 2
    expect ed.get("{tender}/bill").json_at("items.3.section") == "null"
    expect ed.get("{tender}/bill").json_at("sections") == "[]"
  })
}

test "a bill shows each section's total, cost and range as a part" {
  with_server(() => {
    ed = hire("ed", "estimator")
    shown = ed.get("{add_tender_with(ed, sectioned_bill)}/bill")
    expect shown.json_at("total") == "37150.00"
    expect shown.json_at("permitted_range") == `{"lowest":32175.00,"highest":43500.00}`
    expect column(shown, "sections", "name") == `"Prelims" "Earthworks" "Drainage"`
    expect column(shown, "sections", "total") == "10000.00 20200.00 6950.00"
    expect column(shown, "sections", "cost") == "9200.00 16400.00 5650.00"
    expect column(shown, "sections", "permitted_range.lowest") == "9500.00 18200.00 6350.00"
    expect column(shown, "sections", "permitted_range.highest") == "11000.00 22700.00 7550.00"

    partly_costed = ed.get("{add_tender_with(ed, sectioned_bill.replace("88.75", ""))}/bill")
    expect partly_costed.json_at("cost") == "null"
    expect column(partly_costed, "sections", "cost") == "9200.00 16400.00 null"
  })
}

test "a named section is priced to its own target, and the client copy has each section's total" {
  with_server(() => {
    dora = hire("dora", "director")
    tender = add_tender_with(dora, sectioned_bill)
    run = add_dry_run(dora, tender, 35_680, [("Earthworks", 19_200)])
    shown = dora.get(run)
    expect column(shown, "lines", "rate") == "4750.00 5000.00 8.50 18.00 8.50 104.50"
    expect shown.json_at("remainder") == "0.00"
    expect column(shown, "sections", "name") == `"Prelims" "Earthworks" "Drainage"`
    expect column(shown, "sections", "old_total") == "10000.00 20200.00 6950.00"
    expect column(shown, "sections", "total") == "9750.00 19200.00 6730.00"
    expect column(shown, "sections", "margin") == "550.00 2800.00 1080.00"

    accept(dora, run)
    expect dora.get("{tender}/client-copy").body.lines() == [
      "ref,description,unit,quantity,rate,amount",
      ",Prelims,,,,",
      "A1,Site set-up,sum,1.000,4750.00,4750.00",
      "A2,Provisional sum,sum,1.000,5000.00,5000.00",
      ",Total of Prelims,,,,9750.00",
      ",Earthworks,,,,",
      "B1,Excavate,m3,1200.000,8.50,10200.00",
      "B2,Fill,m3,500.000,18.00,9000.00",
      ",Total of Earthworks,,,,19200.00",
      ",Drainage,,,,",
      "C1,Excavate,m3,300.000,8.50,2550.00",
      "C2,Concrete,m3,40.000,104.50,4180.00",
      ",Total of Drainage,,,,6730.00",
      ",Sum of the items,,,,35680.00",
      ",Rounding remainder,,,,0.00",
      ",Bid total,,,,35680.00",
    ]
  })
}

test "a section has a margin if all of its own items have a cost" {
  with_server(() => {
    ed = hire("ed", "estimator")
    tender = add_tender_with(ed, sectioned_bill.replace("88.75", ""))
    expect column(ed.get(add_dry_run(ed, tender, 33_935)), "sections", "margin")
      == "300.00 1780.00 null"
    expect ed.get(add_dry_run(ed, add_tender_with(ed, road_bill), 26_000)).json_at("sections")
      == "[]"
  })
}

test "a link moves if all of its items are in the rest" {
  with_server(() => {
    ed = hire("ed", "estimator")
    tender = add_tender_with(ed, sectioned_bill)
    named = ed.get(add_dry_run(ed, tender, 34_435, [("Prelims", 10_000)]))
    expect column(named, "lines", "rate") == "5000.00 5000.00 7.65 18.00 7.65 99.00"

    for body in [`{"target":33935,"section_targets":[]}`, `{"target":33935}`] {
      made = ed.post("{tender}/dry-runs", body)
      expect made.json_at("section_targets") == "[]"
      expect column(ed.get(run_path(tender, made)), "lines", "rate")
        == "4500.00 5000.00 7.65 18.00 7.65 99.00"
    }
  })
}

test "a dry run shows its section targets in the order given, even once it's stale" {
  with_server(() => {
    ed = hire("ed", "estimator")
    tender = add_tender_with(ed, sectioned_bill)
    expect try_dry_run(ed, tender, 34_435, [("Prelims", 10_000)]).status() == 201
    made = try_dry_run(ed, tender, 36_000, [(" Drainage\u{a0}", 7000), ("Prelims", 9800)])
    both = `[{"section":"Drainage","target":7000.00},{"section":"Prelims","target":9800.00}]`
    expect made.json_at("section_targets") == both
    expect ed.get(run_path(tender, made)).json_at("section_targets") == both

    expect try_fixing(ed, tender, "B2").status() == 200
    kill()
    start([])
    listed = ed.get("{tender}/dry-runs")
    expect column(listed, "dry_runs", "status") == `"stale" "stale"`
    expect listed.json_at("dry_runs.0.section_targets") == both
    expect listed.json_at("dry_runs.1.section_targets")
      == `[{"section":"Prelims","target":10000.00}]`
  })
}

test "a faulty section target or bid is refused, and isn't saved" {
  with_server(() => {
    ed = hire("ed", "estimator")
    tender = add_tender_with(ed, sectioned_bill)
    low = try_dry_run(ed, tender, 35_680, [("Earthworks", 18_199.99)])
    expect refusal(low) == "422 out_of_range Earthworks"
    expect low.text_at("message") == "Earthworks: the target must be from 18200.00 to 22700.00"

    for name in ["earthworks", "x".repeat(101)] {
      expect refusal(try_dry_run(ed, tender, 35_680, [("{name} ", 19_200)]))
        == "422 unknown_section {name}"
    }

    expect refusal(try_dry_run(ed, tender, 35_680, [(" ", 19_200)])) == "422 unknown_section "

    earthworks: (Str, Money) = ("Earthworks", 19_200)
    expect refusal(try_dry_run(ed, tender, 35_680, [earthworks, earthworks]))
      == "422 repeated_section Earthworks"
    expect refusal(try_dry_run(ed, add_tender_with(ed, unsectioned_bill), 35_680, [earthworks]))
      == "422 unknown_section Earthworks"

    short = try_dry_run(ed, tender, 35_049.99, [earthworks])
    expect short.status() == 422
    expect short.body
      == `{"error":"out_of_range","message":"the target must be from 35050.00 to 37750.00"}`
    expect ed.get("{tender}/dry-runs").int_at("dry_runs.size") == 0

    lowest = ed.get(add_dry_run(ed, tender, 35_050, [earthworks]))
    expect column(lowest, "lines", "rate") == "4500.00 5000.00 8.50 18.00 8.50 95.00"
  })
}

test "section targets that no bid could cover are out of range" {
  with_server(() => {
    ed = hire("ed", "estimator")
    tender = add_tender_with(ed, file_of([
      in_section("a", priced("A", 5000, 1)),
      in_section("b", priced("B", 5000, 1)),
    ]))
    refused = try_dry_run(ed, tender, money.max_total + 1, [("a", money.max_total), ("b", 1)])
    expect refused.status() == 422
    expect refused.body
      == `{"error":"out_of_range","message":"no bid of 15 digits would do for these section targets"}`
  })
}

test "a balancing item takes the remainder, and the client copy doesn't mark it" {
  with_server(() => {
    dora = hire("dora", "director")
    tender = add_tender_with(dora, depot_bill)
    for body in [`{"target":31147.25}`, `{"target":31147.25,"balancing_item":null}`] {
      plain = dora.get(run_path(tender, dora.post("{tender}/dry-runs", body)))
      expect column(plain, "lines", "rate") == "18000.00 7.65 99.00"
      expect plain.json_at("remainder") == "7.25" and plain.json_at("balancing_item") == "null"
      expect plain.json_at("margin") == "3197.25"
    }

    run = add_dry_run(dora, tender, 31_147.25, balancing: "A1")
    shown = dora.get(run)
    expect column(shown, "lines", "rate") == "18007.25 7.65 99.00"
    expect shown.json_at("subtotal") == "31147.25" and shown.json_at("remainder") == "0.00"
    expect shown.json_at("margin") == "3197.25"

    accept(dora, run)
    sheet = dora.get("{tender}/client-copy").body
    expect sheet.lines() == [
      "ref,description,unit,quantity,rate,amount",
      "A1,Site set-up,sum,1.000,18007.25,18007.25",
      "B1,Excavate,m3,1200.000,7.65,9180.00",
      "C1,Concrete,m3,40.000,99.00,3960.00",
      ",Sum of the items,,,,31147.25",
      ",Rounding remainder,,,,0.00",
      ",Bid total,,,,31147.25",
    ]

    kill()
    start([])
    expect dora.get("{tender}/client-copy").body == sheet
  })
}

test "a balancing item takes a negative remainder, or one of nothing" {
  with_server(() => {
    ed = hire("ed", "estimator")
    tender = add_tender_with(ed, depot_bill)
    cases: List<(Money, Str)> = [(31_133.01, "17993.01"), (31_140, "18000.00")]
    for (bid, rate) in cases {
      run = ed.get(add_dry_run(ed, tender, bid, balancing: "A1"))
      expect column(run, "lines", "rate") == "{rate} 7.65 99.00"
      expect run.json_at("remainder") == "0.00" and run.text_at("balancing_item") == "A1"
    }
  })
}

test "a dry run shows its trimmed balancing item even once it's stale, and leaves the bill alone" {
  typed = each("A1 ", "\u{200b}A1\u{a0}", "A1{" ".repeat(100)}")
  with_server(() => {
    ed = hire("ed", "estimator")
    tender = add_tender_with(ed, depot_bill)
    made = try_dry_run(ed, tender, 31_147.25, balancing: typed)
    expect made.text_at("balancing_item") == "A1"
    expect column(ed.get(run_path(tender, made)), "lines", "rate") == "18007.25 7.65 99.00"

    expect try_fixing(ed, tender, "C1").status() == 200
    (listed, shown) = (ed.get("{tender}/dry-runs"), ed.get("{tender}/bill"))
    expect listed.text_at("dry_runs.0.status") == "stale"
    expect listed.text_at("dry_runs.0.balancing_item") == "A1"
    expect listed.json_at("dry_runs.0.remainder") == "0.00"
    expect shown.json_at("items.0.rate") == "20000.00" and shown.json_at("items.0.step") == "100.00"
  })
}

test "an unknown or unsuitable balancing item is refused last, and nothing is saved" {
  with_server(() => {
    ed = hire("ed", "estimator")
    tender = add_tender_with(ed, depot_bill)
    for ref in ["a1", "", "x".repeat(101)] {
      expect refusal(try_dry_run(ed, tender, 31_147.25, balancing: ref)) == "422 unknown_ref {ref}"
      expect refusal(try_dry_run(ed, tender, 31_147.25, balancing: " {ref} "))
        == "422 unknown_ref {ref}"
    }

    refused = try_dry_run(ed, tender, 31_147.25, balancing: "C1")
    expect refusal(refused) == "422 cannot_balance C1"
    expect refused.text_at("message")
      == "C1: can't take the remainder, since its quantity isn't exactly 1"
    expect refusal(try_dry_run(ed, tender, 31_140, balancing: "C1 ")) == "422 cannot_balance C1"

    expect try_dry_run(ed, tender, -1, balancing: "a1").text_at("error") == "out_of_range"
    expect refusal(try_dry_run(ed, tender, 31_140, [("Roads", 1)], balancing: "C1"))
      == "422 unknown_section Roads"
    expect try_dry_run(ed, add_tender(ed), 31_140, balancing: "").text_at("error") == "no_bill"

    expect try_marks(ed, tender, `{"items":[{"ref":"A1","floor":17993.01}]}`).status() == 200
    expect try_dry_run(ed, tender, 31_133, balancing: "A1").text_at("message")
      == "A1: can't take the remainder, since its rate would go below its floor"
    expect ed.get("{tender}/dry-runs").int_at("dry_runs.size") == 0
    expect try_dry_run(ed, tender, 31_133.01, balancing: "A1").status() == 201
  })
}

test "a balancing item that's fixed at the same time is refused, or its dry run is stale" {
  with_server(() => {
    ed = hire("ed", "estimator")
    tender = add_tender_with(ed, depot_bill)
    replies = simulate(only: [], () => tasks.map_index(2, i => match i {
      0 => try_dry_run(ed, tender, 31_147.25, balancing: "A1")
      else => try_fixing(ed, tender, "A1")
    }))

    run = if replies[0].status() == 201 { ed.get(run_path(tender, replies[0])) } else { replies[0] }
    expect run.text_at("error") is "cannot_balance" | "stale_dry_run"
  })
}

test "a section's total and margin include the remainder that its balancing item took" {
  with_server(() => {
    dora = hire("dora", "director")
    tender = add_tender_with(dora, hall_bill)
    plain = dora.get(add_dry_run(dora, tender, 1_046_500))
    expect column(plain, "lines", "rate") == "1.00 48755.00"
    expect plain.json_at("remainder") == "-2255.00"

    run = add_dry_run(dora, tender, 1_046_500, balancing: "Hall")
    shown = dora.get(run)
    expect column(shown, "lines", "rate") == "1.00 46500.00"
      and shown.json_at("remainder") == "0.00"
    expect column(shown, "sections", "total") == "1000000.00 46500.00"
    expect column(shown, "sections", "margin") == "200000.00 6500.00"
    accept(dora, run)
    expect dora.get("{tender}/client-copy").contains(",Total of Buildings,,,,46500.00")
  })
}

test "a balancing item may be in the rest, but not in a named section" {
  with_server(() => {
    ed = hire("ed", "estimator")
    tender = add_tender_with(ed, hall_bill.replace("40000,", "40000,1000"))
    earthworks: (Str, Money) = ("Earthworks", 996_500)
    plain = ed.get(add_dry_run(ed, tender, 1_046_300, [earthworks]))
    expect column(plain, "lines", "rate") == "1.00 46000.00"
    expect plain.json_at("remainder") == "300.00"

    run = ed.get(add_dry_run(ed, tender, 1_046_300, [earthworks], balancing: "Hall"))
    expect column(run, "lines", "rate") == "1.00 46300.00" and run.json_at("remainder") == "0.00"
    expect refusal(try_dry_run(ed, tender, 1_046_300, [("Buildings ", 46_000)], balancing: "Hall"))
      == "422 cannot_balance Hall"
  })
}

test "a bid at a loss gives the same client copy as one at a profit" {
  with_server(() => {
    dora = hire("dora", "director")
    copies = tasks.map_index(2, i => {
      road = add_tender_with(dora, road_bill)
      if i == 1 {
        expect try_upload(dora, road, costly_road_bill).json_at("cost") == "38250.00"
      }

      accept(dora, add_dry_run(dora, road, 26_000.07))
      dora.get("{road}/client-copy")
    })

    expect copies[0].status() == 200 and copies[0].body == copies[1].body
  })
}

test "neither the admin nor a stranger can tell what a bill costs" {
  set_time_limit(5m)
  two_worlds.run(with_server, worlds => {
    (root, dora) = (log_in("root"), hire("dora", "director"))
    road = add_tender(dora)
    _ = worlds.secretly_either(
      owner: dora,
      outsiders: [root, anonymous()],
      () => try_upload(dora, road, road_bill),
      () => try_upload(dora, road, costly_road_bill),
    )
    accept(dora, add_dry_run(dora, road, 26_000))
  })
}

test "whatever fails, an acknowledged acceptance is kept and a retried dry run is saved once" {
  with_server(() => {
    dora = hire("dora", "director")
    road = add_tender_with(dora, road_bill)
    run = add_dry_run(dora, road, 26_000)
    retrying = dora.with_header("idempotency-key", "second-run")
    acceptance = simulate(() => {
      _ = try_dry_run(retrying, road, 25_000)
      try_accept(dora, run)
    })

    if acceptance.end is not :status(200) { accept(dora, run) }
    expect dora.get("{road}/client-copy").contains("Bid total,,,,26000.00")
    expect try_dry_run(retrying, road, 25_000).status() == 201
    expect dora.get("{road}/dry-runs").int_at("dry_runs.size") == 2
  })
}

// Saves what the server could before it had allowances or refused suspect links and large steps.
fn save_old_data() {
  with saved_state.Store = database.open() {
    database.change(rules.no_caller(), (saved, tx) => {
      for id in ["gate", "dig", "strip"] {
        saved.tenders.insert(id, Tender { title: "Old", created_at: tx.now })
      }

      saved.save_items("dig", excavation("dig", "dgi"))
      saved.save_items("strip", [strip, hall])
      saved.save_items("gate", [priced("Dig", 1_000_000, 1), priced("Gate", 1, 500)])
      made = Signature { by: "ed", at: tx.now }
      run = DryRun {
        revision: 1,
        target: 996_500,
        rates: [1, 0],
        remainder: -3500,
        margin: none,
        made,
      }

      saved.dry_runs.insert(("gate", "old"), run)
    })

    database.close()
  }
}

fn main_on_old_data() -> u8 {
  save_old_data() catch _ { panic("the old data wasn't saved") }
  main()
}

test "an old dry run keeps its rates, and an old bill with a suspect link can be used" {
  scenarios.run(main_on_old_data, settings: firm.admin_settings, () => {
    dora = hire("dora", "director")
    expect dora.get("/tenders/gate/dry-runs/old").json_at("lines.1.rate") == "0.00"
    accept(dora, "/tenders/gate/dry-runs/old")
    expect dora.get(add_dry_run(dora, "/tenders/gate", 996_500)).json_at("lines.1.rate") == "487.55"
    printed = client.read_and_check(dora.get("/tenders/gate/client-copy").body)
    expect printed.lines[1].rate == 0 and printed.remainder == -3500_00

    dig = "/tenders/dig"
    expect dora.get("{dig}/bill").text_at("items.1.link") == "dgi"
    expect try_upload(dora, dig, file_of(excavation("dig", "dgi"))).text_at("error")
      == "suspect_link"
    expect try_fixing(dora, dig, "C1").status() == 200
    expect try_dry_run(dora, dig, 17_000).status() == 201
  })
}

test "an old bill with a step above its rate is shown, marked and priced as it was" {
  scenarios.run(main_on_old_data, settings: firm.admin_settings, () => {
    (ed, tender) = (hire("ed", "estimator"), "/tenders/strip")
    expect column(ed.get("{tender}/bill"), "items", "rate") == "0.40 200000.00"
    expect try_marks(ed, tender, `{"items":[{"ref":"Hall","floor":100000}]}`).status() == 200
    expect column(ed.get(add_dry_run(ed, tender, 240_000)), "lines", "rate") == "0.00 240000.00"
  })
}

test "an old tender has no sections and prints as it did, until it's given some" {
  scenarios.run(main_on_old_data, settings: firm.admin_settings, () => {
    (dora, tender) = (hire("dora", "director"), "/tenders/gate")
    accept(dora, "{tender}/dry-runs/old")
    expect dora.get("{tender}/client-copy").body
      == [
        "\u{feff}ref,description,unit,quantity,rate,amount",
        "Dig,Work,m,1000000.000,1.00,1000000.00",
        "Gate,Work,m,1.000,0.00,0.00",
        ",Sum of the items,,,,1000000.00",
        `"","Rounding remainder","","","","-3500.00"`,
        ",Bid total,,,,996500.00\r\n",
      ].join("\r\n")
    expect dora.get("{tender}/bill").json_at("sections") == "[]"
    expect dora.get("{tender}/dry-runs/old").json_at("section_targets") == "[]"
    expect dora.get("{tender}/dry-runs/old").json_at("balancing_item") == "null"

    expect dora.post("{tender}/reopen", "").status() == 200
    expect try_upload(dora, tender, sectioned_bill).status() == 200
    run = dora.get(add_dry_run(dora, tender, 35_680, [("Earthworks", 19_200)]))
    expect column(run, "lines", "rate") == "4750.00 5000.00 8.50 18.00 8.50 104.50"
  })
}

type Choice = Int where 0 <= it <= 4
type Action = upload | toggle_fixed(Choice) | dry_run(Choice) | accept(Choice) | reopen | crash
type Actions = List<Action> where it.size <= 12

// Whether these are in the road bill's range depends on what's fixed.
const targets: [Money; 5] = [26_000.07, 24_175, 27_150, 31_000, 31_000.01]

data ModelRun { path: Text, revision: Int, target: Money, remainder: Text }

// What the server should know of one tender.
data ModelTender {
  path: Text,
  items: List<Item>,
  revision: Int = 1,
  runs: List<ModelRun> = [],
  accepted: ModelRun? = none,
}

fn ModelTender.change_bill(edit self, take items: List<Item>, status: Int) {
  expect status == if @accepted is none { 200 } else { 409 }
  if @accepted is none and items != @items { (@items, @revision) = (items, @revision + 1) }
}

fn ModelTender.dry_run(edit self, by: TestClient, target: Money) {
  (made, range) = (try_dry_run(by, @path, target), Bill(@items).permitted_range())
  expect made.status() == if range.lowest <= target <= range.highest { 201 } else { 422 }
  if made.status() != 201 { return }
  @runs.insert(0, ModelRun {
    path: run_path(@path, made),
    revision: @revision,
    target,
    remainder: made.json_at("remainder"),
  })
}

fn ModelTender.act(edit self, by: TestClient, action: Action) {
  match action {
    :upload => @change_bill(upload.read_items(road_bill), try_upload(by, @path, road_bill).status())
    :toggle_fixed(at) => {
      var items = copy @items
      items[at].is_fixed = not items[at].is_fixed
      marked = try_fixing(by, @path, items[at].work.ref, items[at].is_fixed)
      @change_bill(items, marked.status())
    }
    :dry_run(at) => @dry_run(by, targets[at])
    :accept(age) => {
      run = @runs[age % @runs.size]
      if @accepted is none and run.revision == @revision { @accepted = run }
      expect try_accept(by, run.path).status() == if @accepted == run { 200 } else { 409 }
    }
    :reopen => {
      expect by.post("{@path}/reopen", "").status() == 200
      @accepted = none
    }
    :crash => {
      kill()
      start([])
    }
  }
}

fn ModelTender.check_client_copy(self, by: TestClient) {
  sent = by.get("{@path}/client-copy")
  expect sent.status() == if @accepted is none { 409 } else { 200 }
  run = @accepted else return
  printed = client.read_and_check(sent.body)
  expect printed.bid == run.target.units and "{Money.units(printed.remainder)}" == run.remainder
  expect printed.lines.map(line => Money.units(line.rate))
    == adjust.to_target(Bill(@items), run.target)
}

test "the client copy follows any history of a tender" (actions: Actions) {
  set_time_limit(5m)
  with_server(() => {
    dora = hire("dora", "director")
    var model = ModelTender {
      path: add_tender_with(dora, road_bill),
      items: upload.read_items(road_bill),
    }

    first: List<Action> = [:dry_run(0)]
    for action in first + actions + [:dry_run(2), :accept(0)] {
      model.act(dora, action)
      model.check_client_copy(dora)
    }
  })
}

// Sends each kind of request once, for the next two tests to vary.
fn set_up_team(name: Str) -> Customer {
  root = log_in("root")
  (director, estimator) = (hire(name, "director"), hire("{name}-estimator", "estimator"))
  (open, agreed) =
    (add_tender_with(estimator, road_bill, name), add_tender_with(estimator, road_bill, name))
  _ = try_fixing(estimator, open, "C1")
  _ = add_dry_run(estimator, open, 26_000)
  _ = try_dry_run(estimator, add_tender_with(estimator, depot_bill), 31_147.25, balancing: "A1")
  _ = try_dry_run(estimator, add_tender_with(estimator, sectioned_bill), 35_680, [
    ("Earthworks", 19_200),
  ])
  _ = try_accept(director, add_dry_run(estimator, agreed, 26_000))
  Customer {
    people: [director, estimator],
    staff: [root],
    staff_only: ["/people/*"],
    refused: [
      (root, "/tenders/*"),
      (estimator, "/tenders/:id/dry-runs/:run_id/accept"),
      (estimator, "/tenders/:id/reopen"),
      (estimator, "/tenders/:id/client-copy"),
    ],
  }
}

test "each route refuses strangers and the wrong roles" {
  set_time_limit(5m)
  access_test.run(with_server, set_up_team, [:shared("/*")])
}

test "no sequence of requests breaks a rule" (seed: request_search.Seed) {
  set_time_limit(5m)
  request_search.run(with_server, seed, set_up_team)
}
