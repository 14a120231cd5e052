// Uploading a bill, and its refusals for a suspect link or a step above its rate.
import server/scenarios { TestClient }
import ../item { Item, Label }
import ../money { Money }
import ../samples { depot_bill, excavation, file_of, hall, priced, road_bill, strip }
import ./firm {
  accept, add_dry_run, add_tender, add_tender_with, column, hire, refusal, try_upload, with_server,
}

with scenarios

test "an uploaded bill shows its total, its cost and its permitted range" {
  with_server(() => {
    ed = hire("ed", "estimator")
    expect ed.get("{add_tender(ed)}/bill").text_at("error") == "no_bill"

    shown = ed.get("{add_tender_with(ed, road_bill)}/bill")
    expect shown.json_at("total") == "27150.00" and shown.json_at("cost") == "23250.00"
    expect shown.json_at("permitted_range") == `{"lowest":24175.00,"highest":31000.00}`
    expect shown.text_at("items.1.description") == "Excavate, north"
    expect shown.json_at("items.1.amount") == "10200.00"
  })
}

test "an empty row is skipped wherever it stands, but is counted in a refusal's line number" {
  with_server(() => {
    ed = hire("ed", "estimator")
    tender = add_tender(ed)
    lines = depot_bill.lines()
    for empty in [" ", "\t", "\u{a0}", `""`, ",,", ",,,,,,", ",,,,,,,,,"] {
      for at in [0, 2, lines.size] {
        reply = try_upload(ed, tender, (lines[..at] + [empty] + lines[at..]).join("\n"))
        expect reply.int_at("item_count") == 3 and reply.json_at("total") == "34600.00"
      }
    }

    refused = try_upload(ed, tender, ",,\n{depot_bill}\n \nD1,x")
    expect refused.status() == 400 and refused.text_at("message").contains("line 7")
  })
}

test "a heading row is refused for its missing quantity" {
  with_server(() => {
    ed = hire("ed", "estimator")
    refused = try_upload(ed, add_tender(ed), depot_bill.replace("B1,", "B,Earthworks,,,,,\nB1,"))
    expect refused.status() == 400 and refused.text_at("field") == "quantity"
    expect refused.text_at("message").contains("line 3")
  })
}

test "only a sound and different bill makes a new revision" {
  with_server(() => {
    ed = hire("ed", "estimator")
    tender = add_tender_with(ed, road_bill)
    refused = try_upload(ed, tender, road_bill.replace("40,110", "40,90"))
    expect refusal(refused) == "422 below_floor C1"
    expect refused.text_at("message") == "C1: has a rate below its floor"
    expect try_upload(ed, tender, road_bill).int_at("revision") == 1

    partly_costed = try_upload(ed, tender, road_bill.replace("88.75", ""))
    expect partly_costed.int_at("revision") == 2 and partly_costed.json_at("cost") == "null"
  })
}

test "a no-break space after a link doesn't unlink its item" {
  with_server(() => {
    ed = hire("ed", "estimator")
    road = add_tender(ed)
    pasted = road_bill.replace(",,,dig\nC1", ",,yes,dig\u{a0}\nC1")
    expect try_upload(ed, road, pasted).status() == 200
    run = ed.get(add_dry_run(ed, road, 27_000))
    expect run.json_at("lines.1.rate") == "8.50" and run.json_at("lines.2.rate") == "8.50"
  })
}

test "a mistyped link is refused, and the tender keeps its bill and its dry runs" {
  with_server(() => {
    ed = hire("ed", "estimator")
    tender = add_tender(ed)
    expect try_upload(ed, tender, file_of(excavation("dig", "dig\u{a0}"))).status() == 200
    (before, run) = (ed.get("{tender}/bill").body, add_dry_run(ed, tender, 16_500))

    refused = try_upload(ed, tender, file_of(excavation("dig", "dgi")))
    expect refusal(refused) == "422 suspect_link B1"
    expect refused.text_at("message") == `B1: has the link "dig", which no other item has`
    expect try_upload(ed, tender, file_of(excavation("dig", "Dig"))).text_at("message")
      == `B1: has the link "dig", which differs only in case from "Dig"`

    expect ed.get("{tender}/bill").body == before
    expect column(ed.get(run), "lines", "rate") == "8.40 8.40 97.50"
  })
}

// Uploads B1, B2 and so on with these links, and returns the ref that's refused, if any.
fn suspect_among(by: TestClient, links: [Str]) -> Text? {
  items = List.filled_by(links.size, at => {
    Item { ..priced("B{at + 1}", 100, 8.50), link: Label.of(links[at]) }
  })

  reply = try_upload(by, add_tender(by), file_of(items))
  if reply.status() == 200 { return none }
  ref = reply.text_at("field")
  expect refusal(reply) == "422 suspect_link {ref}"
  ref
}

test "the first item with a suspect link is named, but a slip that's made twice is a link" {
  with_server(() => {
    ed = hire("ed", "estimator")
    expect suspect_among(ed, ["dig", "dig", "Dig", "Dig"]) == "B1"
    expect suspect_among(ed, ["dig", "dig", "", "fill"]) == "B4"
    expect suspect_among(ed, ["dig", "dig", "dgi", "dgi"]) is none
    expect suspect_among(ed, ["é", "é", "É", "É"]) is none
  })
}

// Spellings have the same `word` if they differ only in the case of A to Z.
table Spelling     | text: Str | word: Int {
  blank            | ""        | 0
  lower            | "dig"     | 1
  capital          | "Dig"     | 1
  upper            | "DIG"     | 1
  swapped          | "dgi"     | 2
  accented         | "déblai"  | 3
  accented_capital | "Déblai"  | 3
  accented_upper   | "DÉBLAI"  | 4
}

test "an upload is accepted just if each link is shared, and is written one way" (
  twice: List<Spelling>,
  once: List<Spelling>,
) {
  set_time_limit(5m)
  links = twice.first_items(3) + once.first_items(2) + twice.first_items(3) + [Spelling.blank]
  first = links.find_where(link => {
    alike = links.filter(other => other.word == link.word)
    link is not :blank and (alike.size == 1 or alike.any(other => other != link))
  })

  with_server(() => {
    named = suspect_among(hire("ed", "estimator"), links.map(link => link.text))
    expect named == first.map(at => "B{at + 1}")
  })
}

test "any other refusal comes before a suspect link's" {
  with_server(() => {
    dora = hire("dora", "director")
    road = add_tender_with(dora, road_bill)
    mistyped = road_bill.replace("dig\nC1", "dgi\nC1")
    expect try_upload(dora, road, mistyped).text_at("error") == "suspect_link"
    expect try_upload(dora, road, mistyped.replace("40,110", "40,x")).status() == 400
    expect try_upload(dora, road, mistyped.replace("40,110", "40,90")).text_at("error")
      == "below_floor"
    expect try_upload(dora, "/tenders/unknown", mistyped).status() == 404

    accept(dora, add_dry_run(dora, road, 26_000))
    expect try_upload(dora, road, mistyped).text_at("error") == "tender_accepted"
  })
}

test "a step above its rate is refused, and the tender keeps its bill and its dry runs" {
  with_server(() => {
    ed = hire("ed", "estimator")
    road = add_tender_with(ed, road_bill)
    (before, run) = (ed.get("{road}/bill").body, add_dry_run(ed, road, 26_000))
    unsound = [
      strip,
      Item { ..strip, rate: 0.99 },
      Item { ..strip, is_fixed: true },
      Item { ..priced("Strip", 0, 0.40), step: 1 },
    ]

    for first in unsound {
      refused = try_upload(ed, road, file_of([first, hall]))
      expect refusal(refused) == "422 step_too_large Strip"
      expect refused.text_at("message")
        == "Strip: has a rate of {first.rate}, which is less than its step of 1.00"
    }

    expect ed.get("{road}/bill").body == before and ed.get(run).text_at("status") == "current"
  })
}

test "a rate of one step, a nil rate, a credit and a blank step are accepted" {
  with_server(() => {
    ed = hire("ed", "estimator")
    for rate in ["1.00", "0.00", "-0.40"] {
      file = file_of([strip, hall]).replace("0.40", rate)
      expect try_upload(ed, add_tender(ed), file).status() == 200
    }

    tender = add_tender_with(ed, file_of([strip, hall]).replace("0.40,,,,1.00", "0.40,,,,"))
    run = ed.get(add_dry_run(ed, tender, 240_000))
    expect column(run, "lines", "rate") == "0.40 200000.00" and run.json_at("remainder") == "0.00"
  })
}

type FewCents = Int where -2 <= it <= 9
type StepCents = Int where 1 <= it <= 5
data Stepped { rate: FewCents, step: StepCents, has_quantity: Bool, is_fixed: Bool }
type SteppedBill = List<Stepped> where 1 <= it.size <= 5

test "an upload is accepted just if rounding down to its step would wipe out no price" (
  bills: [SteppedBill; 8],
) {
  set_time_limit(5m)
  with_server(() => {
    ed = hire("ed", "estimator")
    tender = add_tender(ed)
    for drawn in bills {
      items = List.filled_by(drawn.size, at => {
        Stepped { rate, step, has_quantity, is_fixed } = drawn[at]
        plain = priced("A{at}", if has_quantity { 100 } else { 0 }, Money.units(rate))
        Item { ..plain, step: Money.units(step), is_fixed }
      })

      reply = try_upload(ed, tender, file_of(items))
      match drawn.find_where(own => own.rate > 0 and own.rate / own.step == 0) {
        some(at) => expect refusal(reply) == "422 step_too_large A{at}"
        none => expect reply.status() == 200
      }
    }
  })
}

test "any other refusal comes before a step's" {
  with_server(() => {
    dora = hire("dora", "director")
    road = add_tender_with(dora, road_bill)
    file = file_of([strip, hall])
    cases: List<(List<Item>, Str)> = [
      ([strip, Item { ..hall, link: "x" }], "422 suspect_link Hall"),
      ([strip, Item { ..hall, ceiling: 5 }], "422 above_ceiling Hall"),
      ([Item { ..strip, floor: 0.30, ceiling: 0.50 }, hall], "422 no_rounded_rate Strip"),
    ]

    for (items, expected) in cases {
      expect refusal(try_upload(dora, road, file_of(items))) == expected
    }

    expect try_upload(dora, road, "{file}D1,x").status() == 400
    expect try_upload(dora, "/tenders/unknown", file).status() == 404

    accept(dora, add_dry_run(dora, road, 26_000))
    expect try_upload(dora, road, file).text_at("error") == "tender_accepted"
  })
}
