// Bills that have sections, and dry runs that give them their own targets.
import server/scenarios { kill, start }
import ../item { Item, Label }
import ../money { Money }
import ../samples { file_of, in_section, priced, road_bill, sectioned_bill }
import ./firm {
  accept, add_dry_run, add_tender_with, column, hire, refusal, run_path, try_dry_run, try_fixing,
  try_upload, with_server,
}

with scenarios

const unsectioned_bill: Text =
  sectioned_bill.replace("Prelims", "").replace("Earthworks", "").replace("Drainage", "")

test "an upload has a section for every item or for none, and keeps each one together" {
  with_server(() => {
    ed = hire("ed", "estimator")
    tender = add_tender_with(ed, sectioned_bill)
    missing = try_upload(ed, tender, sectioned_bill.replace("Prelims,A1", ",A1"))
    expect refusal(missing) == "422 missing_section A1"
    split = try_upload(ed, tender, sectioned_bill.replace("Drainage,C2", "Earthworks,C2"))
    expect refusal(split) == "422 split_section C2"

    expect try_upload(ed, tender, sectioned_bill.replace(",B2", " ,B2")).int_at("revision") == 1
    expect ed.get("{tender}/bill").text_at("items.3.section") == "Earthworks"
    expect try_upload(ed, tender, unsectioned_bill).int_at("revision") == 2
    expect ed.get("{tender}/bill").json_at("items.3.section") == "null"
    expect ed.get("{tender}/bill").json_at("sections") == "[]"
  })
}

test "a bill shows each section's total, cost and range as a part" {
  with_server(() => {
    ed = hire("ed", "estimator")
    shown = ed.get("{add_tender_with(ed, sectioned_bill)}/bill")
    expect shown.json_at("total") == "37150.00"
    expect shown.json_at("permitted_range") == `{"lowest":32175.00,"highest":43500.00}`
    expect column(shown, "sections", "name") == `"Prelims" "Earthworks" "Drainage"`
    expect column(shown, "sections", "total") == "10000.00 20200.00 6950.00"
    expect column(shown, "sections", "cost") == "9200.00 16400.00 5650.00"
    expect column(shown, "sections", "permitted_range.lowest") == "9500.00 18200.00 6350.00"
    expect column(shown, "sections", "permitted_range.highest") == "11000.00 22700.00 7550.00"

    partly_costed = ed.get("{add_tender_with(ed, sectioned_bill.replace("88.75", ""))}/bill")
    expect partly_costed.json_at("cost") == "null"
    expect column(partly_costed, "sections", "cost") == "9200.00 16400.00 null"
  })
}

test "a named section is priced to its own target, and the client copy has each section's total" {
  with_server(() => {
    dora = hire("dora", "director")
    tender = add_tender_with(dora, sectioned_bill)
    run = add_dry_run(dora, tender, 35_680, [("Earthworks", 19_200)])
    shown = dora.get(run)
    expect column(shown, "lines", "rate") == "4750.00 5000.00 8.50 18.00 8.50 104.50"
    expect shown.json_at("remainder") == "0.00"
    expect column(shown, "sections", "name") == `"Prelims" "Earthworks" "Drainage"`
    expect column(shown, "sections", "old_total") == "10000.00 20200.00 6950.00"
    expect column(shown, "sections", "total") == "9750.00 19200.00 6730.00"
    expect column(shown, "sections", "margin") == "550.00 2800.00 1080.00"

    accept(dora, run)
    expect dora.get("{tender}/client-copy").body.lines() == [
      "ref,description,unit,quantity,rate,amount",
      ",Prelims,,,,",
      "A1,Site set-up,sum,1.000,4750.00,4750.00",
      "A2,Provisional sum,sum,1.000,5000.00,5000.00",
      ",Total of Prelims,,,,9750.00",
      ",Earthworks,,,,",
      "B1,Excavate,m3,1200.000,8.50,10200.00",
      "B2,Fill,m3,500.000,18.00,9000.00",
      ",Total of Earthworks,,,,19200.00",
      ",Drainage,,,,",
      "C1,Excavate,m3,300.000,8.50,2550.00",
      "C2,Concrete,m3,40.000,104.50,4180.00",
      ",Total of Drainage,,,,6730.00",
      ",Sum of the items,,,,35680.00",
      ",Rounding remainder,,,,0.00",
      ",Bid total,,,,35680.00",
    ]
  })
}

test "a section has a margin if all of its own items have a cost" {
  with_server(() => {
    ed = hire("ed", "estimator")
    tender = add_tender_with(ed, sectioned_bill.replace("88.75", ""))
    expect column(ed.get(add_dry_run(ed, tender, 33_935)), "sections", "margin")
      == "300.00 1780.00 null"
    expect ed.get(add_dry_run(ed, add_tender_with(ed, road_bill), 26_000)).json_at("sections")
      == "[]"
  })
}

test "a link moves if all of its items are in the rest" {
  with_server(() => {
    ed = hire("ed", "estimator")
    tender = add_tender_with(ed, sectioned_bill)
    named = ed.get(add_dry_run(ed, tender, 34_435, [("Prelims", 10_000)]))
    expect column(named, "lines", "rate") == "5000.00 5000.00 7.65 18.00 7.65 99.00"

    for body in [`{"target":33935,"section_targets":[]}`, `{"target":33935}`] {
      made = ed.post("{tender}/dry-runs", body)
      expect made.json_at("section_targets") == "[]"
      expect column(ed.get(run_path(tender, made)), "lines", "rate")
        == "4500.00 5000.00 7.65 18.00 7.65 99.00"
    }
  })
}

test "an item with no quantity follows its link in one part, and holds it across two" {
  with_server(() => {
    ed = hire("ed", "estimator")
    tender = add_tender_with(ed, file_of([
      in_section("E", Item { ..priced("Dig", 100_000, 8.50), link: "dig" }),
      in_section("E", priced("Fill", 2500, 20)),
      in_section("D", priced("Pipe", 100, 100)),
      in_section("D", Item { ..priced("Spare", 0, 8.50), link: "dig" }),
    ]))

    whole = ed.get(add_dry_run(ed, tender, 819_000))
    expect column(whole, "lines", "rate") == "7.65 18.00 90.00 7.65"
    in_parts = ed.get(add_dry_run(ed, tender, 865_000, [("D", 10_000)]))
    expect column(in_parts, "lines", "rate") == "8.50 2.00 100.00 8.50"
    expect whole.json_at("remainder") == "0.00" and in_parts.json_at("remainder") == "0.00"
  })
}

test "with every section named, their rounding adds up in the remainder" {
  with_server(() => {
    ed = hire("ed", "estimator")
    names: List<Label> = ["A", "B", "C"]
    items = names.map(name => in_section(name, priced(name, 1_000_000, 1)))
    tender = add_tender_with(ed, file_of(items))
    run = ed.get(add_dry_run(ed, tender, 2_988_000, [
      ("A", 996_000),
      ("B", 996_000),
      ("C", 996_000),
    ]))
    expect column(run, "lines", "rate") == "1.00 1.00 1.00"
    expect run.json_at("remainder") == "-12000.00"
  })
}

test "a dry run shows its section targets in the order given, even once it's stale" {
  with_server(() => {
    ed = hire("ed", "estimator")
    tender = add_tender_with(ed, sectioned_bill)
    expect try_dry_run(ed, tender, 34_435, [("Prelims", 10_000)]).status() == 201
    made = try_dry_run(ed, tender, 36_000, [(" Drainage\u{a0}", 7000), ("Prelims", 9800)])
    both = `[{"section":"Drainage","target":7000.00},{"section":"Prelims","target":9800.00}]`
    expect made.json_at("section_targets") == both
    expect ed.get(run_path(tender, made)).json_at("section_targets") == both

    expect try_fixing(ed, tender, "B2").status() == 200
    kill()
    start([])
    listed = ed.get("{tender}/dry-runs")
    expect column(listed, "dry_runs", "status") == `"stale" "stale"`
    expect listed.json_at("dry_runs.0.section_targets") == both
    expect listed.json_at("dry_runs.1.section_targets")
      == `[{"section":"Prelims","target":10000.00}]`
  })
}

test "a faulty section target or bid is refused, and isn't saved" {
  with_server(() => {
    ed = hire("ed", "estimator")
    tender = add_tender_with(ed, sectioned_bill)
    low = try_dry_run(ed, tender, 35_680, [("Earthworks", 18_199.99)])
    expect refusal(low) == "422 out_of_range Earthworks"
    expect low.text_at("message") == "Earthworks: the target must be from 18200.00 to 22700.00"

    for name in ["earthworks", "x".repeat(101)] {
      expect refusal(try_dry_run(ed, tender, 35_680, [("{name} ", 19_200)]))
        == "422 unknown_section {name}"
    }

    expect refusal(try_dry_run(ed, tender, 35_680, [(" ", 19_200)])) == "422 unknown_section "

    earthworks: (Str, Money) = ("Earthworks", 19_200)
    expect refusal(try_dry_run(ed, tender, 35_680, [earthworks, earthworks]))
      == "422 repeated_section Earthworks"
    expect refusal(try_dry_run(ed, add_tender_with(ed, unsectioned_bill), 35_680, [earthworks]))
      == "422 unknown_section Earthworks"

    short = try_dry_run(ed, tender, 35_049.99, [earthworks])
    expect short.status() == 422
    expect short.body
      == `{"error":"out_of_range","message":"the target must be from 35050.00 to 37750.00"}`
    expect ed.get("{tender}/dry-runs").int_at("dry_runs.size") == 0

    lowest = ed.get(add_dry_run(ed, tender, 35_050, [earthworks]))
    expect column(lowest, "lines", "rate") == "4500.00 5000.00 8.50 18.00 8.50 95.00"
  })
}

test "section targets that no bid could cover are out of range" {
  with_server(() => {
    ed = hire("ed", "estimator")
    tender = add_tender_with(ed, file_of([
      in_section("a", priced("A", 5000, 1)),
      in_section("b", priced("B", 5000, 1)),
    ]))
    refused = try_dry_run(ed, tender, money.max_total + 1, [("a", money.max_total), ("b", 1)])
    expect refused.status() == 422
    expect refused.body
      == `{"error":"out_of_range","message":"no bid of 15 digits would do for these section targets"}`
  })
}
