// Marking a bill's items, and how a ref that's typed in is trimmed.
import tasks
import server/scenarios
import ../samples { depot_bill, hall_bill, road_bill }
import ./firm {
  add_tender, add_tender_with, column, hire, refusal, try_dry_run, try_fixing, try_marks,
  try_upload, with_server,
}

with scenarios

test "marks change just what they name, and are saved together or not at all" {
  with_server(() => {
    ed = hire("ed", "estimator")
    road = add_tender_with(ed, road_bill)
    marks = `{"items":[{"ref":"B2","fixed":true},{"ref":"A1","floor":null,"ceiling":5500}]}`
    marked = try_marks(ed, road, marks)
    expect marked.json_at("permitted_range") == `{"lowest":21550.00,"highest":28250.00}`

    before = ed.get("{road}/bill").body
    unknown =
      try_marks(ed, road, `{"items":[{"ref":"P1","fixed":false},{"ref":"Z9","fixed":true}]}`)
    expect refusal(unknown) == "422 unknown_ref Z9"
    unsound =
      try_marks(ed, road, `{"items":[{"ref":"P1","fixed":false},{"ref":"C1","ceiling":100}]}`)
    expect refusal(unsound) == "422 above_ceiling C1"
    expect ed.get("{road}/bill").body == before
  })
}

test "a null doesn't free a fixed rate, but uploading the same file again does" {
  with_server(() => {
    ed = hire("ed", "estimator")
    depot = add_tender_with(ed, depot_bill)
    expect try_fixing(ed, depot, "A1").status() == 200
    marks = `{"items":[{"ref":"A1","fixed":null,"floor":19000}]}`
    expect try_marks(ed, depot, marks).int_at("revision") == 3
    marked = ed.get("{depot}/bill")
    expect marked.json_at("items.0.fixed") == "true"
    expect marked.json_at("items.0.floor") == "19000.00"

    expect try_upload(ed, depot, depot_bill).int_at("revision") == 4
    replaced = ed.get("{depot}/bill")
    expect replaced.json_at("items.0.fixed") == "false"
    expect replaced.json_at("items.0.floor") == "null"
  })
}

test "marks that are sent at the same time are all kept" {
  with_server(() => {
    ed = hire("ed", "estimator")
    road = add_tender_with(ed, road_bill)
    refs = ["A1", "C1"]
    _ = simulate(only: [], () => tasks.map_index(2, i => try_fixing(ed, road, refs[i]).status()))
    expect column(ed.get("{road}/bill"), "items", "fixed") == "true false false true true"
  })
}

test "an item can be marked by the ref that it was uploaded with" {
  ref = each(" C1 ", "C1\u{a0}")
  with_server(() => {
    ed = hire("ed", "estimator")
    tender = add_tender(ed)
    expect try_upload(ed, tender, road_bill.replace("C1", ref)).status() == 200
    expect try_fixing(ed, tender, ref).status() == 200
    expect ed.get("{tender}/bill").json_at("items.3.fixed") == "true"
  })
}

test "a mark's ref is trimmed before it's held to 100 bytes" {
  with_server(() => {
    ed = hire("ed", "estimator")
    (longest, spaces) = ("r".repeat(100), " ".repeat(100))
    bill = "ref,description,unit,quantity,rate\nB,Work,m,1,10\n{longest} ,Work,m,1,10"
    cases: List<(Text, Str)> = [
      ("{longest} ", "false true"),
      ("\u{a0}{longest}", "false true"),
      ("B{spaces}", "true false"),
    ]
    for (ref, fixed) in cases {
      tender = add_tender_with(ed, bill)
      expect try_fixing(ed, tender, ref).status() == 200
      expect column(ed.get("{tender}/bill"), "items", "fixed") == fixed
    }

    expect refusal(try_fixing(ed, add_tender_with(ed, bill), "Z{spaces}")) == "422 unknown_ref Z"
  })
}

type LabelSize = Int where 1 <= it <= 100
type SpaceCount = Int where 0 <= it <= 120

test "every route knows a ref or a section by the text that an upload accepted for it" (
  size: LabelSize,
  before: SpaceCount,
  after: SpaceCount,
) {
  set_time_limit(5m)
  typed = "{"\u{a0}".repeat(before)}{"x".repeat(size)}{" ".repeat(after)}"
  with_server(() => {
    ed = hire("ed", "estimator")
    tender = add_tender_with(ed, hall_bill.replace("Earthworks", typed).replace("Hall", typed))
    expect try_dry_run(ed, tender, 1_046_300, [(typed, 996_500)], balancing: typed).status() == 201
    expect try_fixing(ed, tender, typed).status() == 200
    expect column(ed.get("{tender}/bill"), "items", "fixed") == "false true"
  })
}

test "a mark and a balancing item each refuse an unknown or blank ref in their own way" {
  with_server(() => {
    ed = hire("ed", "estimator")
    depot = add_tender_with(ed, depot_bill)
    expect try_fixing(ed, depot, "Z9").body
      == `{"error":"unknown_ref","message":"Z9: isn't in the bill","field":"Z9"}`
    expect try_dry_run(ed, depot, 31_140, balancing: "Z9").body
      == `{"error":"unknown_ref","message":"the bill has no item with that ref","field":"Z9"}`

    for (ref, trimmed) in [("Z9", "Z9"), (" ", "")] {
      expect refusal(try_fixing(ed, depot, ref)) == "422 unknown_ref {ref}"
      expect refusal(try_dry_run(ed, depot, 31_140, balancing: ref)) == "422 unknown_ref {trimmed}"
    }
  })
}

test "a mark whose ref is too long or blank is refused" {
  with_server(() => {
    ed = hire("ed", "estimator")
    road = add_tender_with(ed, road_bill)
    for ref in ["r".repeat(101), " {"r".repeat(101)}", "", " ".repeat(101)] {
      refused = try_fixing(ed, road, ref)
      expect refused.status() == 400
      expect refused.text_at("message") == "items[0].ref: must have 1 to 100 bytes"
    }

    for blank in ["\u{a0}", " ".repeat(100)] {
      expect refusal(try_fixing(ed, road, blank)) == "422 unknown_ref {blank}"
    }
  })
}
