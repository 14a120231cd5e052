// Helpers for the scripts that run the built server.
import exec
import json { Json }
import settings
import web

type Money = Decimal(2)

data Login is Json { name: Text, password: Text }
data Session is Json { token: Text }
pub data Saved is Json { id: Text }
data SectionTarget { section: Text, target: Money }
data NewRun is Json { target: Int, section_targets: List<SectionTarget> }

pub const item_count = 50_000
pub const large_reply = web.Request { max_body: 64 << 20 }

// Starts the server, and waits until it says that it's ready.
pub fn start(more_settings: List<exec.EnvVar> = []) -> exec.Child {
  program = settings.program("PROGRAM") else panic("PROGRAM isn't set")
  admin: List<exec.EnvVar> = [
    exec.EnvVar { name: "ADMIN_NAME", value: "root" },
    exec.EnvVar { name: "ADMIN_PASSWORD", value: "a long password" },
  ]
  options = exec.Start {
    output: :pipe,
    error: :inherit,
    settings: admin + more_settings,
    overrides: exec.any_environment(),
  }

  :started(server) = exec.start(program, options) else panic("the server didn't start")
  if Exec.stream(server, :output)?.next() is none { panic("the server didn't start") }
  server
}

fn log_in(name: Str) -> web.Client {
  url = settings.url("URL") else panic("URL isn't set")
  var api = web.Client { site: web.site(url) }
  login = Login { name, password: "a long password" }
  token = api.post_json<Session>("/login", json.encode(login)).token
  api.auth = web.bearer_from_secret(copy token, url)
  api
}

pub fn hire_director() -> web.Client {
  director = `{"name":"dora","password":"a long password","role":"director"}`
  _ = log_in("root").post_json<Saved>("/people", director)
  log_in("dora")
}

// Returns the id of a new tender that has this bill.
pub fn add_tender_with(api: web.Client, bill: Str) -> Text {
  tender = api.post_json<Saved>("/tenders", `{"title":"Ring road"}`).id
  _ = api.request("/tenders/{tender}/bill", web.Request {
    method: "PUT",
    body: :bytes("text/csv", bill),
  })

  tender
}

pub fn accept(api: web.Client, tender: Str, run: Str) {
  _ = api.post("/tenders/{tender}/dry-runs/{run}/accept", :empty)
}

// Fails unless the bill and the dry run can both be shown.
pub fn show_bill_and_run(api: web.Client, tender: Str, run: Str) {
  _ = api.request("/tenders/{tender}/bill", large_reply)
  _ = api.request("/tenders/{tender}/dry-runs/{run}", large_reply)
}

// Each name is as long as it may be.
pub fn section_name(index: Int) -> Text { "{index}".pad_start(100, 'S') }

// Returns the id of a new tender with the most items, each 1 at 1.00.
pub fn add_sectioned(api: web.Client, section_size: Int) -> Text {
  var file = "section,ref,description,unit,quantity,rate\n"
  for index in 0..item_count {
    file.add("{section_name(index / section_size)},I{index},Work,m,1,1\n")
  }

  add_tender_with(api, file)
}

// Returns the id of a new dry run that names every section of that tender, with a cut of a tenth.
pub fn cut_every_section(api: web.Client, tender: Str, section_size: Int) -> Text {
  section_targets = List.filled_by(item_count / section_size, index => {
    SectionTarget { section: section_name(index), target: Money.units(90 * section_size) }
  })

  body = json.encode(NewRun { target: 45_000, section_targets })
  made = api.request("/tenders/{tender}/dry-runs", web.Request {
    ..large_reply,
    method: "POST",
    body: :bytes("application/json", body),
  })

  json.decode<Saved>(made.full_body()).id
}
