// Helpers for the scenes, which run the real server on a simulated network, disk and clock. These
// set up a firm's people and tenders through the API, and read its replies.
import json
import server/scenarios { Reply, TestClient, anonymous, as_user }
import ../main
import ../money { Money }
import ../sections { SectionTarget }

pub const admin_settings: List<Str> = ["ADMIN_NAME=root", "ADMIN_PASSWORD=root's password"]

pub fn with_server(scene: fn()) { scenarios.run(main.main, settings: admin_settings, scene) }

pub fn try_login(name: Str, password: Str) -> Reply {
  anonymous().post("/login", json.object().put("name", name).put("password", password).finish())
}

pub fn log_in(name: Str) -> TestClient {
  as_user(name).with_login(try_login(name, "{name}'s password"))
}

pub fn add_person(by: TestClient, name: Str, role: Str) -> Reply {
  person = json.object().put("name", name).put("password", "{name}'s password").put("role", role)
  by.post("/people", person.finish())
}

pub fn hire(name: Str, role: Str) -> TestClient {
  expect add_person(log_in("root"), name, role).status() == 201
  log_in(name)
}

// Returns the new tender's path.
pub fn add_tender(by: TestClient, title: Str = "Ring road") -> Text {
  id = by.post("/tenders", json.object().put("title", title).finish()).text_at("id")
  "/tenders/{id}"
}

pub fn try_upload(by: TestClient, tender: Str, file: Str) -> Reply {
  by.put("{tender}/bill", file, :text)
}

// Returns the path of a new tender that has this bill.
pub fn add_tender_with(by: TestClient, bill: Str, title: Str = "Ring road") -> Text {
  tender = add_tender(by, title)
  expect try_upload(by, tender, bill).status() == 200
  tender
}

pub fn try_marks(by: TestClient, tender: Str, marks: Str) -> Reply {
  by.patch("{tender}/bill", marks)
}

// Marks one item as fixed, or frees it.
pub fn try_fixing(by: TestClient, tender: Str, ref: Str, is_fixed: Bool = true) -> Reply {
  mark = json.object().put("ref", ref).put("fixed", is_fixed).finish()
  try_marks(by, tender, `{"items":[` + mark + "]}")
}

// The request leaves out each option that isn't given.
pub fn try_dry_run(
  by: TestClient,
  tender: Str,
  bid: Money,
  named: [(Str, Money)] = [],
  balancing: Str? = none,
) -> Reply {
  var body = json.object().put("target", bid)
  if not named.is_empty() {
    targets = named.map(((section, target)) => SectionTarget { section, target })
    body = body.put("section_targets", targets)
  }

  if balancing is some(ref) { body = body.put("balancing_item", ref) }
  by.post("{tender}/dry-runs", body.finish())
}

// The path of the dry run that a request made.
pub fn run_path(tender: Str, made: Reply) -> Text { "{tender}/dry-runs/{made.text_at("id")}" }

// Returns the new dry run's path.
pub fn add_dry_run(
  by: TestClient,
  tender: Str,
  bid: Money,
  named: [(Str, Money)] = [],
  balancing: Str? = none,
) -> Text {
  run_path(tender, try_dry_run(by, tender, bid, named, balancing))
}

pub fn try_accept(by: TestClient, run: Str) -> Reply { by.post("{run}/accept", "") }
pub fn accept(by: TestClient, run: Str) { expect try_accept(by, run).status() == 200 }

// One field from each entry of a list in the reply, as JSON, with spaces between them.
pub fn column(reply: Reply, list: Str, field: Str) -> Text {
  List.filled_by(reply.int_at("{list}.size"), at => reply.json_at("{list}.{at}.{field}")).join(" ")
}

// The status, the error and the field of a refusal that names one, as in "422 unknown_ref Z9".
pub fn refusal(reply: Reply) -> Text {
  "{reply.status()} {reply.text_at("error")} {reply.text_at("field")}"
}
