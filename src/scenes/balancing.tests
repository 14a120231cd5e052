// Dry runs that put their remainder on a balancing item.
import tasks
import server/scenarios { kill, start }
import ../money { Money }
import ../samples { depot_bill, hall_bill }
import ./firm {
  accept, add_dry_run, add_tender, add_tender_with, column, hire, refusal, run_path, try_dry_run,
  try_fixing, try_marks, with_server,
}

with scenarios

test "a balancing item takes the remainder, and the client copy doesn't mark it" {
  with_server(() => {
    dora = hire("dora", "director")
    tender = add_tender_with(dora, depot_bill)
    for body in [`{"target":31147.25}`, `{"target":31147.25,"balancing_item":null}`] {
      plain = dora.get(run_path(tender, dora.post("{tender}/dry-runs", body)))
      expect column(plain, "lines", "rate") == "18000.00 7.65 99.00"
      expect plain.json_at("remainder") == "7.25" and plain.json_at("balancing_item") == "null"
      expect plain.json_at("margin") == "3197.25"
    }

    run = add_dry_run(dora, tender, 31_147.25, balancing: "A1")
    shown = dora.get(run)
    expect column(shown, "lines", "rate") == "18007.25 7.65 99.00"
    expect shown.json_at("subtotal") == "31147.25" and shown.json_at("remainder") == "0.00"
    expect shown.json_at("margin") == "3197.25"

    accept(dora, run)
    sheet = dora.get("{tender}/client-copy").body
    expect sheet.lines() == [
      "ref,description,unit,quantity,rate,amount",
      "A1,Site set-up,sum,1.000,18007.25,18007.25",
      "B1,Excavate,m3,1200.000,7.65,9180.00",
      "C1,Concrete,m3,40.000,99.00,3960.00",
      ",Sum of the items,,,,31147.25",
      ",Rounding remainder,,,,0.00",
      ",Bid total,,,,31147.25",
    ]

    kill()
    start([])
    expect dora.get("{tender}/client-copy").body == sheet
  })
}

test "a balancing item takes a negative remainder, or one of nothing" {
  with_server(() => {
    ed = hire("ed", "estimator")
    tender = add_tender_with(ed, depot_bill)
    cases: List<(Money, Str)> = [(31_133.01, "17993.01"), (31_140, "18000.00")]
    for (bid, rate) in cases {
      run = ed.get(add_dry_run(ed, tender, bid, balancing: "A1"))
      expect column(run, "lines", "rate") == "{rate} 7.65 99.00"
      expect run.json_at("remainder") == "0.00" and run.text_at("balancing_item") == "A1"
    }
  })
}

test "a dry run shows its trimmed balancing item even once it's stale, and leaves the bill alone" {
  typed = each("A1 ", "\u{200b}A1\u{a0}", "A1{" ".repeat(100)}")
  with_server(() => {
    ed = hire("ed", "estimator")
    tender = add_tender_with(ed, depot_bill)
    made = try_dry_run(ed, tender, 31_147.25, balancing: typed)
    expect made.text_at("balancing_item") == "A1"
    expect column(ed.get(run_path(tender, made)), "lines", "rate") == "18007.25 7.65 99.00"

    expect try_fixing(ed, tender, "C1").status() == 200
    (listed, shown) = (ed.get("{tender}/dry-runs"), ed.get("{tender}/bill"))
    expect listed.text_at("dry_runs.0.status") == "stale"
    expect listed.text_at("dry_runs.0.balancing_item") == "A1"
    expect listed.json_at("dry_runs.0.remainder") == "0.00"
    expect shown.json_at("items.0.rate") == "20000.00" and shown.json_at("items.0.step") == "100.00"
  })
}

test "an unknown or unsuitable balancing item is refused last, and nothing is saved" {
  with_server(() => {
    ed = hire("ed", "estimator")
    tender = add_tender_with(ed, depot_bill)
    for ref in ["a1", "", "x".repeat(101)] {
      expect refusal(try_dry_run(ed, tender, 31_147.25, balancing: ref)) == "422 unknown_ref {ref}"
      expect refusal(try_dry_run(ed, tender, 31_147.25, balancing: " {ref} "))
        == "422 unknown_ref {ref}"
    }

    refused = try_dry_run(ed, tender, 31_147.25, balancing: "C1")
    expect refusal(refused) == "422 cannot_balance C1"
    expect refused.text_at("message")
      == "C1: can't take the remainder, since its quantity isn't exactly 1"
    expect refusal(try_dry_run(ed, tender, 31_140, balancing: "C1 ")) == "422 cannot_balance C1"

    expect try_dry_run(ed, tender, -1, balancing: "a1").text_at("error") == "out_of_range"
    expect refusal(try_dry_run(ed, tender, 31_140, [("Roads", 1)], balancing: "C1"))
      == "422 unknown_section Roads"
    expect try_dry_run(ed, add_tender(ed), 31_140, balancing: "").text_at("error") == "no_bill"

    expect try_marks(ed, tender, `{"items":[{"ref":"A1","floor":17993.01}]}`).status() == 200
    expect try_dry_run(ed, tender, 31_133, balancing: "A1").text_at("message")
      == "A1: can't take the remainder, since its rate would go below its floor"
    expect ed.get("{tender}/dry-runs").int_at("dry_runs.size") == 0
    expect try_dry_run(ed, tender, 31_133.01, balancing: "A1").status() == 201
  })
}

test "a balancing item that's fixed at the same time is refused, or its dry run is stale" {
  with_server(() => {
    ed = hire("ed", "estimator")
    tender = add_tender_with(ed, depot_bill)
    replies = simulate(only: [], () => tasks.map_index(2, i => match i {
      0 => try_dry_run(ed, tender, 31_147.25, balancing: "A1")
      else => try_fixing(ed, tender, "A1")
    }))

    run = if replies[0].status() == 201 { ed.get(run_path(tender, replies[0])) } else { replies[0] }
    expect run.text_at("error") is "cannot_balance" | "stale_dry_run"
  })
}

test "a section's total and margin include the remainder that its balancing item took" {
  with_server(() => {
    dora = hire("dora", "director")
    tender = add_tender_with(dora, hall_bill)
    plain = dora.get(add_dry_run(dora, tender, 1_046_500))
    expect column(plain, "lines", "rate") == "1.00 48755.00"
    expect plain.json_at("remainder") == "-2255.00"

    run = add_dry_run(dora, tender, 1_046_500, balancing: "Hall")
    shown = dora.get(run)
    expect column(shown, "lines", "rate") == "1.00 46500.00"
      and shown.json_at("remainder") == "0.00"
    expect column(shown, "sections", "total") == "1000000.00 46500.00"
    expect column(shown, "sections", "margin") == "200000.00 6500.00"
    accept(dora, run)
    expect dora.get("{tender}/client-copy").contains(",Total of Buildings,,,,46500.00")
  })
}

test "a balancing item may be in the rest, but not in a named section" {
  with_server(() => {
    ed = hire("ed", "estimator")
    tender = add_tender_with(ed, hall_bill.replace("40000,", "40000,1000"))
    earthworks: (Str, Money) = ("Earthworks", 996_500)
    plain = ed.get(add_dry_run(ed, tender, 1_046_300, [earthworks]))
    expect column(plain, "lines", "rate") == "1.00 46000.00"
    expect plain.json_at("remainder") == "300.00"

    run = ed.get(add_dry_run(ed, tender, 1_046_300, [earthworks], balancing: "Hall"))
    expect column(run, "lines", "rate") == "1.00 46300.00" and run.json_at("remainder") == "0.00"
    expect refusal(try_dry_run(ed, tender, 1_046_300, [("Buildings ", 46_000)], balancing: "Hall"))
      == "422 cannot_balance Hall"
  })
}
