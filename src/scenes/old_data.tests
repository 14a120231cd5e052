// Bills and dry runs that an earlier version saved, and that this one would refuse or price
// differently.
import server/rules
import server/saved_state
import server/scenarios
import ../client
import ../dry_run { DryRun }
import ../main
import ../samples { excavation, file_of, hall, priced, sectioned_bill, strip }
import ../state { database }
import ../tender { Signature, Tender }
import ./firm { accept, add_dry_run, column, hire, try_dry_run, try_fixing, try_marks, try_upload }

with scenarios

// Saves what the server could before it had allowances or refused suspect links and large steps.
fn save_old_data() {
  with saved_state.Store = database.open() {
    database.change(rules.no_caller(), (saved, tx) => {
      for id in ["gate", "dig", "strip"] {
        saved.tenders.insert(id, Tender { title: "Old", created_at: tx.now })
      }

      saved.save_items("dig", excavation("dig", "dgi"))
      saved.save_items("strip", [strip, hall])
      saved.save_items("gate", [priced("Dig", 1_000_000, 1), priced("Gate", 1, 500)])
      made = Signature { by: "ed", at: tx.now }
      run = DryRun {
        revision: 1,
        target: 996_500,
        rates: [1, 0],
        remainder: -3500,
        margin: none,
        made,
      }

      saved.dry_runs.insert(("gate", "old"), run)
    })

    database.close()
  }
}

fn main_on_old_data() -> u8 {
  save_old_data() catch _ { panic("the old data wasn't saved") }
  main.main()
}

test "an old dry run keeps its rates, and an old bill with a suspect link can be used" {
  scenarios.run(main_on_old_data, settings: firm.admin_settings, () => {
    dora = hire("dora", "director")
    expect dora.get("/tenders/gate/dry-runs/old").json_at("lines.1.rate") == "0.00"
    accept(dora, "/tenders/gate/dry-runs/old")
    expect dora.get(add_dry_run(dora, "/tenders/gate", 996_500)).json_at("lines.1.rate") == "487.55"
    printed = client.read_and_check(dora.get("/tenders/gate/client-copy").body)
    expect printed.lines[1].rate == 0 and printed.remainder == -3500_00

    dig = "/tenders/dig"
    expect dora.get("{dig}/bill").text_at("items.1.link") == "dgi"
    expect try_upload(dora, dig, file_of(excavation("dig", "dgi"))).text_at("error")
      == "suspect_link"
    expect try_fixing(dora, dig, "C1").status() == 200
    expect try_dry_run(dora, dig, 17_000).status() == 201
  })
}

test "an old bill with a step above its rate is shown, marked and priced as it was" {
  scenarios.run(main_on_old_data, settings: firm.admin_settings, () => {
    (ed, tender) = (hire("ed", "estimator"), "/tenders/strip")
    expect column(ed.get("{tender}/bill"), "items", "rate") == "0.40 200000.00"
    expect try_marks(ed, tender, `{"items":[{"ref":"Hall","floor":100000}]}`).status() == 200
    expect column(ed.get(add_dry_run(ed, tender, 240_000)), "lines", "rate") == "0.00 240000.00"
  })
}

test "an old tender has no sections and prints as it did, until it's given some" {
  scenarios.run(main_on_old_data, settings: firm.admin_settings, () => {
    (dora, tender) = (hire("dora", "director"), "/tenders/gate")
    accept(dora, "{tender}/dry-runs/old")
    expect dora.get("{tender}/client-copy").body
      == [
        "\u{feff}ref,description,unit,quantity,rate,amount",
        "Dig,Work,m,1000000.000,1.00,1000000.00",
        "Gate,Work,m,1.000,0.00,0.00",
        ",Sum of the items,,,,1000000.00",
        `"","Rounding remainder","","","","-3500.00"`,
        ",Bid total,,,,996500.00\r\n",
      ].join("\r\n")
    expect dora.get("{tender}/bill").json_at("sections") == "[]"
    expect dora.get("{tender}/dry-runs/old").json_at("section_targets") == "[]"
    expect dora.get("{tender}/dry-runs/old").json_at("balancing_item") == "null"

    expect dora.post("{tender}/reopen", "").status() == 200
    expect try_upload(dora, tender, sectioned_bill).status() == 200
    run = dora.get(add_dry_run(dora, tender, 35_680, [("Earthworks", 19_200)]))
    expect column(run, "lines", "rate") == "4750.00 5000.00 8.50 18.00 8.50 104.50"
  })
}
